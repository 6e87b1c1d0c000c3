// Says why answers don't count right up to the deadline, if they don't.
import time { Date }
import ../../src/deadline { Cutoff }
import ./words

pub view CutoffNote(cutoff: Cutoff?, today: Date) {
  match cutoff {
    some(:earlier(_, last)) => {
      <p class="alert cutoff-note">
        "Answers count until {words.moment(last, today)}, "
        "since that's your last moment at work before the deadline."
      </p>
    }
    some(:not_back) => {
      <p class="alert danger cutoff-note">
        "Nothing fits, since you won't be at work again by the deadline."
      </p>
    }
    some(:at_deadline) | none => {}
  }
}
