// The fields that choose a deadline. Until they're changed, they show the server's choice.
import router
import time { Date, TimeOfDay }
import web
import ../../share/span { max_days_ahead }
import ../../src/deadline { Cutoff, Deadline }
import ./words

// A screen stays until the next one has come, but a choice that's made on it would be lost.
live is_leaving = router.url != router.shown_url()

// The address that it had until then. `shown_url` forgets a choice whose reply hadn't come.
var url_before_leaving = ""

live chosen_date = Date.parse(in_address("date"))
live chosen_clock = TimeOfDay.parse(in_address("clock"))

fn in_address(name: Str) -> Text {
  url = if @is_leaving { @url_before_leaving } else { router.url }
  web.query_pairs(url).first_where(it => it.0 == name)?.1 else ""
}

// A screen keeps its parameters and its figures until the reply to a new choice has come.
pub fn is_up_to_date(date: Date?, clock: TimeOfDay?) -> Bool {
  not @is_leaving and date == @chosen_date and clock == @chosen_clock
}

// What the fields show, which `due` may not have caught up with.
fn in_fields(due: Deadline) -> (Date, TimeOfDay) {
  (@chosen_date else due.local.date, @chosen_clock else due.local.time)
}

pub fn plan_address(colleague_id: Str, due: Deadline) -> Href {
  (date, clock) = in_fields(due)
  "/plan/{colleague_id}?date={date}&clock={clock}"
}

// The choice goes straight into the address, at each key. If it were in a view's var, or waited for
// `on.change`, Stet would take it for unsaved typing, and warn when the screen is left.
pub view DeadlineFields(due: Deadline) {
  live shown_date: Date? = in_fields(due).0
  live shown_clock: TimeOfDay? = in_fields(due).1

  task keep_url {
    run while not @is_leaving
    restart on router.url

    @url_before_leaving = router.url
  }

  // Both are set, since the server's choice of a Friday depends on the time.
  fn choose(new_date: Date?, new_clock: TimeOfDay?) {
    (date, clock) = (new_date else return, new_clock else return)
    router.replace(router.with_current_query("?date={date}&clock={clock}"))
  }

  <label>
    "Deadline"
    <input
      type="date"
      disabled={@is_leaving}
      value={@shown_date}
      on.input={choose(value, @shown_clock)}
    />
  </label>
  <label>
    "At, on your clock"
    <input
      type="time"
      disabled={@is_leaving}
      value={@shown_clock}
      on.input={choose(@shown_date, value)}
    />
  </label>
}

pub view DeadlineProblem(due: Deadline) {
  match due.reach {
    :passed => <p class="alert warning">"That deadline has already passed. Choose a later one."</p>
    :too_far => <p class="alert warning">"Choose a deadline within {max_days_ahead} days."</p>
    :ahead => {}
  }
}

// Says why answers don't count right up to the deadline, if they don't.
pub view CutoffNote(cutoff: Cutoff?, today: Date) {
  match cutoff {
    some(:earlier(_, last)) => {
      <p class="alert cutoff-note">
        "Answers count until {words.moment(last, today)}, "
        "since that's your last moment at work before the deadline."
      </p>
    }
    some(:not_back) => {
      <p class="alert danger cutoff-note">
        "Nothing fits, since you won't be at work again by the deadline."
      </p>
    }
    some(:at_deadline) | none => {}
  }
}
