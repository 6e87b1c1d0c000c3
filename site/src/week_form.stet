// The form for a person's time zone and usual week.
import editing { Draft }
import locale
import widgets/combobox
import widgets/toasts
import ../../share/day_hours { DayHours }
import ../../src/hours { Pattern }
import ./stretch_fields { StretchFields, office_hours }
import ./words

fn suggestion(zone_name: Str) -> Pattern {
  workday: DayHours = [office_hours()]
  Pattern { zone_name, week: [workday, workday, workday, workday, workday, [], []] }
}

pub view WeekForm(saved: Pattern?) {
  var draft = Draft.of(saved).preset((edit new) => {
    if saved is none { new.set(suggestion(locale.zone_name() else "UTC")) }
  })

  fn copy_monday() {
    monday = copy @draft.week[0]
    for day in 1..5 { @draft.week[day] = monday }
  }

  <form
    edits={edit @draft}
    key={1}
    on.submit={
      await Server.hours.save(form)
      toasts.show("Your hours are saved, and confirmed for this week.", kind: :success)
    }
  >
    <ZoneField zone_name={edit @draft.zone_name}/>
    <div>
      for i, _ in @draft.week key i {
        day = locale.weekday_name(i + 1)
        <div class="day" role="group" aria-label={day}>
          <strong>{day}</strong>
          <div><StretchFields hours={edit @draft.week[i]} day={day}/></div>
        </div>
      }
    </div>
    <footer>
      <button type="button" class="ghost" on.click={copy_monday()}>
        "Copy Monday to weekdays"
      </button>
      <button class="primary">"Save hours"</button>
    </footer>
  </form>
}

// What's typed goes straight into the draft, and the server refuses a zone that it doesn't offer.
view ZoneField(edit zone_name: Draft<Text>) {
  live typed = words.zone_label(@zone_name.text())
  live found = Server.hours.find_zones(@typed)

  <div>
    <label>
      "Time zone"
      <combobox.Combobox
        text={@typed}
        options={@found else []}
        mode={:auto_highlight}
        placeholder="Type a large city near you"
        no_options="Try a larger city nearby."
        required
        on.input={@zone_name.set(value.replace(" ", "_"))}
        on.pick={@zone_name.set(value)}
      >
        view row(name) { {words.zone_label(name)} }
      </combobox.Combobox>
    </label>
  </div>
}
