// The fields that choose a deadline, which choice.stet keeps.
import time { Date, TimeOfDay }
import ../../share/span { max_days_ahead }
import ../../src/deadline { Deadline }
import ./choice

// Each key counts at once. If they waited for `on.change`, Stet would take what's in them for
// unsaved typing, and warn when the screen is left.
pub view DeadlineFields(due: Deadline) {
  live date: Date? = choice.deadline(due).0
  live clock: TimeOfDay? = choice.deadline(due).1

  fn choose(new_date: Date?, new_clock: TimeOfDay?) {
    choice.set_deadline(new_date else return, new_clock else return)
  }

  <label>
    "Deadline"
    <input type="date" disabled={choice.is_leaving} value={@date} on.input={choose(value, @clock)}/>
  </label>
  <label>
    "At, on your clock"
    <input type="time" disabled={choice.is_leaving} value={@clock} on.input={choose(@date, value)}/>
  </label>
}

pub view DeadlineProblem(due: Deadline) {
  match due.reach {
    :passed => <p class="alert warning">"That deadline has already passed. Choose a later one."</p>
    :too_far => <p class="alert warning">"Choose a deadline within {max_days_ahead} days."</p>
    :ahead => {}
  }
}
