// The leads' list of accounts. For anyone else the query is refused, and they get the error page.
import avatar { Avatar }
import widgets/toasts
import ../../src/account
import ../../src/people { Person }
import ../../src/roles { Role }
import ./layout { Field, Shell }

view PeopleScreen() at "/people" in Shell {
  live everyone = await Server.people.list()
  live is_admin = await Server.account.is_admin()

  <title>"People"</title>
  <h1>"People"</h1>
  <div class="columns">
    <section class="wide">
      <h2>"Accounts"</h2>
      <ul class="list">
        for person in @everyone { <PersonRow person={person} is_admin={@is_admin}/> }
      </ul>
    </section>
    <section><h2>"Invite someone"</h2><InviteForm is_admin={@is_admin}/></section>
  </div>
}

view InviteForm(is_admin: Bool) {
  <form
    on.submit={
      await Server.people.invite(form)
      form.reset()
    }
  >
    <Field label="Their name" name="name" required autocomplete="off"/>
    <Field label="Their email" name="email" type="email" required autocomplete="off"/>
    <label>
      "Their role"
      <select name="role">
        for role in Role.all.filter(it => is_admin or it is :member) key role {
          <option value={role}>{role.name}</option>
        }
      </select>
    </label>
    if is_admin {
      <p class="muted">"An admin can demote or disable any other admin, including you."</p>
    }
    <button class="primary">"Invite"</button>
  </form>
}

// This stays until it's dismissed, since nothing else lists the addresses to invite again.
fn tell_of(sender: Person, withdrawn: [Text]) {
  if withdrawn.is_empty() { return }
  (these, were) = if withdrawn.size == 1 {
    ("This invitation", "was")
  } else {
    ("These invitations", "were")
  }

  text: Text = "{these} from {sender.name} {were} withdrawn: {withdrawn.join(", ")}"
  toasts.show(text, kind: :warning, duration: 0s)
}

view PersonRow(person: Person, is_admin: Bool) {
  <li tabindex="-1">
    <Avatar name={person.name}/>
    <div>
      {person.name}
      <small>
        "{person.email} · {person.role.name}"
        if person.is_disabled { ", disabled" }
        if person.is_invited { ", invited" }
      </small>
    </div>
    if person.may_change {
      <span class="row">
        for role in Role.all.filter(it => is_admin and it != person.role) key role {
          <button
            class="ghost small"
            aria-label="Make {person.email} {role.name}"
            on.click={tell_of(person, await Server.people.set_role(person.id, role))}
          >
            "Make {role.name}"
          </button>
        }
        verb = if person.is_disabled { "Enable" } else { "Disable" }
        <button
          class="ghost small"
          aria-label="{verb} {person.email}"
          on.click={tell_of(
            person,
            await Server.people.set_disabled(person.id, not person.is_disabled),
          )}
        >
          {verb}
        </button>
        if person.is_invited {
          <button
            class="ghost small"
            aria-label="Delete {person.email}"
            on.click={await Server.people.withdraw(person.id)}
          >
            "Delete"
          </button>
        }
      </span>
    }
  </li>
}
