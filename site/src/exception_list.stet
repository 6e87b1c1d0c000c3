// A person's own exceptions, from today on.
import calls
import icons { Icon }
import widgets/dialog
import ../../share/day_hours { DayHours }
import ../../src/exceptions { Exception, Upcoming }
import ./exception_dialogs { ChangeExceptionDialog, LeaveEarlyButton, NewExceptionDialog }
import ./hours_in_words { HoursInWords }
import ./stretch_fields { office_hours }
import ./words

pub view ExceptionList(upcoming: Upcoming) {
  var adding: Exception? = none
  live working_day: DayHours = if upcoming.hours_today.is_empty() {
    [office_hours()]
  } else {
    upcoming.hours_today
  }

  <div class="row">
    <LeaveEarlyButton upcoming={upcoming}/>
    <button on.click={@adding = Exception { date: upcoming.today, hours: @working_day }}>
      <Icon name={icons.clock}/>"Different hours"
    </button>
    <button on.click={@adding = Exception { date: upcoming.today, hours: [] }}>
      <Icon name={icons.calendar_off}/>"Time off"
    </button>
  </div>
  if upcoming.exceptions.is_empty() {
    <p class="empty">"Nothing is coming up, so your usual week applies."</p>
  }
  <ul class="list exceptions">
    for exception in upcoming.exceptions { <ExceptionRow exception={exception}/> }
  </ul>
  if @adding is some(suggested) {
    <NewExceptionDialog suggested={suggested} on.close={@adding = none}/>
  }
}

view ExceptionRow(exception: Exception) {
  live decision = calls.deciding_on(exception)
  live dates = words.days(exception.date, exception.until)

  var is_changing = false

  action remove() {
    skip if running

    if await dialog.confirm("Go back to your usual hours?", detail: @dates, accept: "Remove") {
      await Server.exceptions.remove(@decision.seen)
    }
  }

  <li tabindex="-1">
    <div>
      <strong>{@dates}</strong>
      <small><HoursInWords hours={exception.hours}/></small>
      if not exception.reason.is_blank() {
        <small data-tip="Only you see this"><Icon name={icons.lock}/>" {exception.reason}"</small>
      }
    </div>
    <span class="row">
      <button class="ghost small" aria-label="Change {@dates}" on.click={@is_changing = true}>
        "Change"
      </button>
      <button class="ghost small" aria-label="Remove {@dates}" on.click={remove()}>"Remove"</button>
    </span>
    if @is_changing {
      <ChangeExceptionDialog saved={exception} on.close={@is_changing = false}/>
    }
  </li>
}
