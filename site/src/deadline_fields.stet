// The fields that choose a deadline. Until they're changed, they show the server's choice.
import router
import time { Date, TimeOfDay }
import web
import ../../share/span { max_days_ahead }
import ../../src/deadline { Cutoff, Deadline }
import ./words

// These follow the screen that's showing, since `router.url` moves on as soon as another loads.
live chosen_date = Date.parse(in_address("date"))
live chosen_clock = TimeOfDay.parse(in_address("clock"))

fn in_address(name: Str) -> Text {
  web.query_pairs(router.shown_url()).first_where(it => it.0 == name)?.1 else ""
}

// The choice goes straight into the address, at each key. If it were in a view's var, or waited for
// `on.change`, Stet would take it for unsaved typing, and warn when the screen is left.
pub view DeadlineFields(due: Deadline) {
  live shown_date: Date? = @chosen_date else due.local.date
  live shown_clock: TimeOfDay? = @chosen_clock else due.local.time

  // Both are set, since the server's choice of a Friday depends on the time.
  fn choose(new_date: Date?, new_clock: TimeOfDay?) {
    (date, clock) = (new_date else return, new_clock else return)
    router.replace(router.with_current_query("?date={date}&clock={clock}"))
  }

  <label>
    "Deadline"
    <input type="date" value={@shown_date} on.input={choose(value, @shown_clock)}/>
  </label>
  <label>
    "At, on your clock"
    <input type="time" value={@shown_clock} on.input={choose(@shown_date, value)}/>
  </label>
}

pub view DeadlineProblem(due: Deadline) {
  match due.reach {
    :passed => <p class="alert warning">"That deadline has already passed. Choose a later one."</p>
    :too_far => <p class="alert warning">"Choose a deadline within {max_days_ahead} days."</p>
    :ahead => {}
  }
}

// Says why answers don't count right up to the deadline, if they don't.
pub view CutoffNote(cutoff: Cutoff?, today: Date) {
  match cutoff {
    some(:earlier(_, last)) => {
      <p class="alert cutoff-note">
        "Answers count until {words.moment(last, today)}, "
        "since that's your last moment at work before the deadline."
      </p>
    }
    some(:not_back) => {
      <p class="alert danger cutoff-note">
        "Nothing fits, since you won't be at work again by the deadline."
      </p>
    }
    some(:at_deadline) | none => {}
  }
}
