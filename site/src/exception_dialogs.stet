// The dialogs in which people check in their exceptions.
import editing { Draft }
import icons { Icon }
import time { TimeOfDay }
import widgets/dialog
import ../../share/day_hours { DayHours, Stretch, minutes_per_day }
import ../../src/exceptions { Exception, Upcoming }
import ./layout { Field }
import ./stretch_fields { StretchFields }
import ./words

pub view NewExceptionDialog(suggested: Exception, on.close) {
  var draft = Draft<Exception>.blank().preset((edit new) => new.set(suggested))

  <dialog.Dialog aria-label="Add an exception" on.close={on.close()}>
    <form
      edits={edit @draft}
      key={suggested.hours.size}
      on.submit={
        await Server.exceptions.add(form)
        await on.close()
      }
    >
      <h2>"Add an exception"</h2>
      <ExceptionFields exception={edit @draft}/>
      <Buttons on.cancel={on.close()}/>
    </form>
  </dialog.Dialog>
}

pub view ChangeExceptionDialog(saved: Exception, on.close) {
  var draft = Draft.of(saved)

  <dialog.Dialog aria-label="Change this exception" on.close={on.close()}>
    <form
      edits={edit @draft}
      key={saved.date}
      on.submit={
        await Server.exceptions.change(saved.date, form)
        await on.close()
      }
    >
      <h2>"Change this exception"</h2>
      <ExceptionFields exception={edit @draft}/>
      <Buttons on.cancel={on.close()}/>
    </form>
  </dialog.Dialog>
}

pub view LeaveEarlyButton(upcoming: Upcoming) {
  var is_open = false

  if not upcoming.hours_today.is_empty() {
    <button on.click={@is_open = true}>
      <Icon name={icons.door_open}/>"Leave early today"
    </button>
  }
  if @is_open {
    <LeaveEarlyDialog upcoming={upcoming} on.close={@is_open = false}/>
  }
}

view LeaveEarlyDialog(upcoming: Upcoming, on.close) {
  // These two don't follow `upcoming`, so the server refuses them if they go out of date.
  var today = upcoming.today
  var ticked: List<Stretch> = []

  var leaving: TimeOfDay? = none

  // A tick stops counting if they change to a time that's after its stretch begins.
  live kept: DayHours = @leaving.map(it => day_hours.not_begun(@ticked, it)) else []

  fn tick(stretch: Stretch, is_ticked: Bool) {
    @ticked =
      upcoming.hours_today.filter(it => if it == stretch { is_ticked } else { @ticked.has(it) })
  }

  <dialog.Dialog aria-label="Leaving early" on.close={on.close()}>
    <form
      on.submit={
        await Server.exceptions.leave_early(@today, form, kept: @kept) catch error {
          // If a new day has begun they've now been told, so their next try is for that one.
          if error.kind is :invalid { @today = upcoming.today }
          if error.code == "stale_tick" { @ticked = [] }
          fail error
        }

        await on.close()
      }
    >
      <hgroup>
        <h2>"Leaving early"</h2>
        <p>"Your hours today: {words.hours(upcoming.hours_today)}"</p>
      </hgroup>
      if upcoming.hours_today.any(it => it.end_minute() == minutes_per_day) {
        <p class="alert">
          "Any hours after midnight belong to tomorrow, and need their own exception."
        </p>
      }
      <Field
        label="I'm leaving at"
        name="leaving"
        type="time"
        value={edit @leaving}
        required
        autofocus
      />
      if @leaving is some(leaving) {
        later = day_hours.in_order(day_hours.not_begun(upcoming.hours_today, leaving))
        left = day_hours.cut_short(upcoming.hours_today, leaving, @kept)
        if not later.is_empty() {
          <fieldset>
            <legend>"Tick any that you'll still work"</legend>
            for stretch in later key stretch.start {
              <label>
                <input
                  type="checkbox"
                  checked={@ticked.has(stretch)}
                  on.change={tick(stretch, checked)}
                />
                {words.hours([stretch])}
              </label>
            }
          </fieldset>
        }
        <p role="status">"You'll be left with: " <strong>{words.hours(left)}</strong></p>
      }
      <ReasonField name="reason"/>
      <Buttons on.cancel={on.close()}/>
    </form>
  </dialog.Dialog>
}

view ExceptionFields(edit exception: Draft<Exception>) {
  <Field label="Date" type="date" value={edit @exception.date} required/>
  if @exception.hours.is_empty() or @exception.until.is_on() {
    <Field label="Last day off (optional)" type="date" value={edit @exception.until}/>
  }
  <fieldset>
    <legend>"Hours that day"</legend>
    <StretchFields hours={edit @exception.hours} day="Exception"/>
  </fieldset>
  <ReasonField value={edit @exception.reason}/>
}

view ReasonField(...input) {
  <div>
    <label>
      "Private reason (optional)"
      <input aria-label="Private reason" autocomplete="off" data-never-store="" .../>
      <small>"Only you see this. Colleagues and leads see just the hours."</small>
    </label>
  </div>
}

view Buttons(on.cancel) {
  <footer>
    <button type="button" on.click={on.cancel()}>"Cancel"</button>
    <button class="primary">"Save exception"</button>
  </footer>
}
