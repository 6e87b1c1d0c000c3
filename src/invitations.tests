// What becomes of an invitation when its sender is disabled or demoted.
import random { Rng }
import tasks
import test_tabs { css }
import server/scenarios { Reply, TestClient, anonymous, kill, start, wait }
import ./account
import ./helpers { id_of, invite, invited, signed_in }
import ./main { play }
import ./people
import ./reset
import ./roles { Role }

with scenarios

// Tries to accept an invitation.
fn link_works(code: Str) -> Bool {
  anonymous().post_call(Server.reset.set_password(code, "a-password")).status() == 200
}

fn listed(staff: TestClient) -> List<Text> {
  staff.send(Server.people.list()).map(it => Text(it.email.cut('@').0)).sorted()
}

test "disabling an admin withdraws her open invitations for good, and says whose" with test_tabs {
  play(() => {
    ((eve, _), admin) = (invited("eve", :admin), signed_in("admin"))
    (x, y, w) = (invite(eve, "x", :admin), invite(eve, "y"), invite(admin, "w"))
    expect link_works(invite(eve, "zoe"))
    tab = admin.open_tab("/people")
    tab.set_network(each(:ok, :lost_reply(1)))
    tab.click("Disable eve@example.com")
    wait(1m)
    expect not link_works(x) and not link_works(y)
    expect listed(admin) == ["admin", "eve", "w", "zoe"]
    expect tab.is_visible("These invitations from eve were withdrawn: x@example.com, y@example.com")
    expect not tab.has_text(css(".list"), "x@example.com")
    expect signed_in("zoe").send(Server.account.my_name()) == "zoe" and link_works(w)

    tab.click("Enable eve@example.com")
    expect not link_works(x) and not link_works(y)
    expect link_works(invite(admin, "y"))
  })
}

test "demoting a lead withdraws what they were the last to send, and promoting them doesn't"
    with test_tabs {
  play(() => {
    ((lee, _), admin) = (invited("lee", :lead), signed_in("admin"))
    (p, first_q, q) = (invite(lee, "p"), invite(lee, "q"), invite(admin, "q"))
    kill()
    start([])
    (tab, role) = (admin.open_tab("/people"), each(Role.member, Role.admin))
    tab.click("Make lee@example.com {role.name}")
    expect link_works(p) == (role == :admin)
    expect tab.is_visible("This invitation from lee was withdrawn: p@example.com")
      == (role == :member)
    expect not link_works(first_q) and link_works(q)
  })
}

test "a deleted invitation's link is refused, and it isn't withdrawn again when its sender goes"
    with test_tabs {
  play(() => {
    (lee, _) = invited("lee", :lead)
    (code, tab) = (invite(lee, "p"), lee.open_tab("/people"))
    tab.click("Delete p@example.com")
    expect not tab.has_text(css(".list"), "p@example.com")
    expect anonymous().send(Server.reset.set_password(code, "a-password")) fails e
      and e.message == "This link has been used or has expired."
    tab.close()

    office = signed_in("admin").open_tab("/people")
    office.click("Disable lee@example.com")
    expect office.is_visible("Enable lee@example.com")
    expect not office.has_text(css("body"), "withdrawn")
  })
}

test "no invitation outlasts its sender, even one that's sent or accepted as they go" (
  head_start: u8,
  is_demoted: Bool,
) {
  play(() => {
    ((eve, eve_id), admin) = (invited("eve", :admin), signed_in("admin"))
    code = invite(eve, "x", :admin)
    replies = tasks.map_index(6, i => {
      wait(1ms * (Int(head_start) >> i & 1))
      match i {
        0 => anonymous().post_call(Server.reset.set_password(code, "a-password"))
        3 if is_demoted => admin.post_call(Server.people.set_role(eve_id, :member))
        3 => admin.post_call(Server.people.set_disabled(eve_id, true))
        else => eve.post_call(Server.people.invite("y", "y{i}@example.com", :admin))
      }
    })

    has_joined = replies[0].status() == 200
    expect listed(admin).join(" ") == if has_joined { "admin eve x" } else { "admin eve" }
    expect replies[3].contains("x@example.com") != has_joined
    for i in [1, 2, 4, 5] {
      expect replies[3].contains("y{i}@example.com") == (replies[i].status() == 200)
    }
  })
}

// ## Drawn changes

// `sender` is none once they've accepted, and `code` is their link's, while that should work.
data Account { role: Role, is_disabled: Bool = false, sender: Text? = none, code: Text? = none }

// A model of the accounts, by name. It's written from NOTES.md.
type Team { accounts: Map<Text, Account>, ended_codes: List<Text> = [] }

const names: [Str] = ["ann", "bo", "cy", "di", "eve", "flo"]

fn Team.end_code(edit self, name: Str) {
  if edit @accounts.get(name) is some(account) and account.code.take() is some(code) {
    @ended_codes.push(code)
  }
}

// Returns the addresses that they'd invited.
fn Team.lose_sender(edit self, sender: Str) -> List<Text> {
  invitees = @accounts.keys().filter(name => @accounts[name].sender == sender)
  for name in invitees {
    @end_code(name)
    _ = @accounts.swap_remove(name)
  }

  invitees.sorted().map(name => Text("{name}@example.com"))
}

fn Team.take_step(edit self, edit rng: Rng) {
  staff = @accounts.keys().filter(it => {
    @accounts[it].role != :member and not @accounts[it].is_disabled and @accounts[it].sender is none
  })

  (actor, name) = (copy staff[rng.below(staff.size)], names[rng.below(names.size)])
  (client, is_admin) = (signed_in(actor), @accounts[actor].role == :admin)
  role = if is_admin { Role.all[rng.below(3)] } else { Role.member }
  account = copy @accounts.get(name) else return @invite(client, actor, name, role)
  if name == actor or not (is_admin or account.role == :member) { return }
  id = id_of(client, name)
  match rng.below(7) {
    0 | 1 if account.sender is not none and not account.is_disabled =>
      @invite(client, actor, name, role)
    2..=4 if account.code is some(code) => {
      expect link_works(code)
      @accounts[name] = Account { role: account.role }
    }
    0 | 2 | 5 if is_admin => {
      withdrawn = if role.rank() < account.role.rank() { @lose_sender(name) } else { [] }
      check_told(client.post_call(Server.people.set_role(id, role)), withdrawn)
      @accounts[name].role = role
    }
    else => {
      withdrawn = if account.is_disabled { [] } else { @lose_sender(name) }
      check_told(
        client.post_call(Server.people.set_disabled(id, not account.is_disabled)),
        withdrawn,
      )
      @accounts[name].is_disabled = not account.is_disabled
      @end_code(name)
    }
  }
}

fn Team.invite(edit self, client: TestClient, sender: Str, name: Str, role: Role) {
  @end_code(name)
  @accounts[name] = Account { role, sender, code: invite(client, name, role) }
}

fn check_told(reply: Reply, withdrawn: [Text]) {
  expect reply.status() == 200
  expect names.map(name => Text("{name}@example.com")).filter(it => reply.contains(it)) == withdrawn
}

test "just the links work whose latest sender hasn't since been disabled or demoted" (seed: u32) {
  set_time_limit(5m)
  play(() => {
    var rng = random.new(seed), team = Team { accounts: Map() }
    team.accounts["admin"] = Account { role: :admin }
    for (name, role) in [("ann", Role.admin), ("bo", Role.lead)] {
      _ = invited(name, role)
      team.accounts[name] = Account { role }
    }

    admin = signed_in("admin")
    for _ in 0..30 {
      team.take_step(edit rng)
      expect listed(admin) == team.accounts.keys().sorted()
      if rng.below(15) == 0 {
        kill()
        start([])
      }
    }

    for code in team.ended_codes { expect not link_works(code) }
    for _, account in team.accounts {
      if account.code is some(code) { expect link_works(code) }
    }
  })
}
