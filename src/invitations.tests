// What becomes of an invitation when its sender is disabled or demoted.
import test_tabs { css }
import server/scenarios { TestClient, anonymous, checkpoint, kill, start, wait }
import ./account { mailed_code, signed_in }
import ./main { play }
import ./people { invited }
import ./reset
import ./roles { Role }

with scenarios

// Returns the code in their link.
fn invite(sender: TestClient, name: Str, role: Role = :member) -> Text {
  since = checkpoint()
  sender.send(Server.people.invite(name, "{name}@example.com", role))
  mailed_code(name, since)
}

// Tries to accept an invitation.
fn link_works(code: Str) -> Bool {
  anonymous().post_call(Server.reset.set_password(code, "a-password")).status() == 200
}

fn listed(staff: TestClient) -> List<Text> {
  staff.send(Server.people.list()).map(it => Text(it.email.cut('@').0)).sorted()
}

test "disabling an admin withdraws her open invitations for good, and says whose" with test_tabs {
  play(() => {
    ((eve, _), admin) = (invited("eve", :admin), signed_in("admin"))
    (x, y, w) = (invite(eve, "x", :admin), invite(eve, "y"), invite(admin, "w"))
    expect link_works(invite(eve, "zoe"))
    tab = admin.open_tab("/people")
    tab.set_network(each(:ok, :lost_reply(1)))
    tab.click("Disable eve@example.com")
    wait(1m)
    expect not link_works(x) and not link_works(y)
    expect listed(admin) == ["admin", "eve", "w", "zoe"]
    expect tab.is_visible("These invitations from eve were withdrawn: x@example.com, y@example.com")
    expect not tab.has_text(css(".list"), "x@example.com")
    expect signed_in("zoe").send(Server.account.my_name()) == "zoe" and link_works(w)

    tab.click("Enable eve@example.com")
    expect not link_works(x) and not link_works(y)
    expect link_works(invite(admin, "y"))
  })
}

test "demoting a lead withdraws what they were the last to send, and promoting them doesn't"
    with test_tabs {
  play(() => {
    ((lee, _), admin) = (invited("lee", :lead), signed_in("admin"))
    (p, first_q, q) = (invite(lee, "p"), invite(lee, "q"), invite(admin, "q"))
    kill()
    start([])
    (tab, role) = (admin.open_tab("/people"), each(Role.member, Role.admin))
    tab.click("Make lee@example.com {role.name}")
    expect link_works(p) == (role == :admin)
    expect tab.is_visible("This invitation from lee was withdrawn: p@example.com")
      == (role == :member)
    expect not link_works(first_q) and link_works(q)
  })
}
