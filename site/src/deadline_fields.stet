// The fields that choose a deadline. Until they're changed, they show the server's choice.
import time { Date, TimeOfDay }
import ../../share/span { max_days_ahead }
import ../../src/deadline { Cutoff, Deadline }
import ./words

pub view DeadlineFields(edit date: Date?, edit clock: TimeOfDay?, due: Deadline) {
  live shown_date: Date? = @date else due.local.date
  live shown_clock: TimeOfDay? = @clock else due.local.time

  // Both are set, since the server's choice of a Friday depends on the time.
  fn choose(new_date: Date?, new_clock: TimeOfDay?) {
    if new_date is none or new_clock is none { return }
    @date = new_date
    @clock = new_clock
  }

  <label>
    "Deadline"
    <input type="date" value={@shown_date} on.change={choose(value, @shown_clock)}/>
  </label>
  <label>
    "At, on your clock"
    <input type="time" value={@shown_clock} on.change={choose(@shown_date, value)}/>
  </label>
}

pub view DeadlineProblem(due: Deadline) {
  match due.reach {
    :passed => <p class="alert warning">"That deadline has already passed. Choose a later one."</p>
    :too_far => <p class="alert warning">"Choose a deadline within {max_days_ahead} days."</p>
    :ahead => {}
  }
}

// Says why answers don't count right up to the deadline, if they don't.
pub view CutoffNote(cutoff: Cutoff?, today: Date) {
  match cutoff {
    some(:earlier(_, last)) => {
      <p class="alert cutoff-note">
        "Answers count until {words.moment(last, today)}, "
        "since that's your last moment at work before the deadline."
      </p>
    }
    some(:not_back) => {
      <p class="alert danger cutoff-note">
        "Nothing fits, since you won't be at work again by the deadline."
      </p>
    }
    some(:at_deadline) | none => {}
  }
}
