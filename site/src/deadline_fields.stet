// The fields that choose a deadline. Until they're changed, they show the server's choice.
import time { Date, TimeOfDay }
import ../../share/span { max_days_ahead }
import ../../src/deadline { Deadline }

pub view DeadlineFields(edit date: Date?, edit clock: TimeOfDay?, due: Deadline) {
  live shown_date: Date? = @date else due.local.date
  live shown_clock: TimeOfDay? = @clock else due.local.time

  <label>
    "Deadline"
    <input type="date" value={@shown_date} on.change={if value is not none { @date = value }}/>
  </label>
  <label>
    "At, on your clock"
    <input type="time" value={@shown_clock} on.change={if value is not none { @clock = value }}/>
  </label>
}

pub view DeadlineProblem(due: Deadline) {
  match due.reach {
    :passed => <p class="alert warning">"That deadline has already passed. Choose a later one."</p>
    :too_far => <p class="alert warning">"Choose a deadline within {max_days_ahead} days."</p>
    :ahead => {}
  }
}
