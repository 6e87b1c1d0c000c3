// A lead's screen: whose hours aren't confirmed, and how long a reply takes.
import editing { Draft }
import extra/data_table
import widgets/toasts
import ../../src/lead { Confirmation, ReplyMinutes, Standing }
import ./layout { Shell }
import ./words

view LeadScreen() at "/team" in Shell {
  live everyone = await Server.lead.confirmations()
  live reply_minutes = await Server.lead.reply_minutes()
  live waiting = @everyone.count(person => person.standing != :confirmed)

  <title>"Team"</title>
  <header>
    <hgroup>
      <h1>"Team"</h1>
      <p>
        if @waiting == 0 {
          "Everyone has confirmed their hours this week."
        } else {
          "{@waiting} of {@everyone.size} still to confirm their hours this week."
        }
      </p>
    </hgroup>
    <a class="button" href="/people">"Invite someone"</a>
  </header>
  <div class="columns">
    <section class="wide">
      <h2>"This week's confirmations"</h2>
      <Confirmations everyone={@everyone}/>
    </section>
    <section>
      <h2>"Reply time"</h2>
      <ReplyTimeForm saved={@reply_minutes}/>
    </section>
  </div>
}

view Confirmations(everyone: List<Confirmation>) {
  live columns = [
    data_table.column("name", "Name"),
    data_table.column("standing", "This week"),
    data_table.column("confirmed_on", "Last confirmed"),
    data_table.column("zone_name", "Time zone"),
  ]
  live table = data_table.table(everyone, person => person.id, @columns, is_paged: false)

  <data_table.Table table={@table} label="Confirmations" class="confirmations">
    view cell(person, field) {
      match field {
        "standing" => <StandingBadge standing={person.standing}/>
        "confirmed_on" => "{person.confirmed_on.map(date => words.day(date)) else "Never"}"
        "zone_name" => "{words.zone_label(person.zone_name else "None")}"
        else => "{person.name}"
      }
    }
  </data_table.Table>
}

view StandingBadge(standing: Standing) {
  match standing {
    :not_posted => <span class="badge danger">"No hours yet"</span>
    :unconfirmed => <span class="badge warning">"Not confirmed"</span>
    :confirmed => <span class="badge success">"Confirmed"</span>
  }
}

view ReplyTimeForm(saved: ReplyMinutes) {
  var draft = Draft.of(saved)

  <form
    edits={edit @draft}
    key={1}
    on.submit={
      await Server.lead.set_reply_minutes(form)
      toasts.show("Every plan now uses that reply time.", kind: :success)
    }
  >
    <p class="muted">
      "How much of their working time someone usually needs to notice a message and reply to it."
    </p>
    <div>
      <label>"Minutes for a reply" <input inputmode="numeric" value={edit @draft} required/></label>
    </div>
    <button class="primary">"Save reply time"</button>
  </form>
}
