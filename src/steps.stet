// Recording how a watched conversation has gone. Steps are facts, so nobody's hours come into it.
import calls { Edit, Seen }
import time { Date, TimeOfDay }
import server/backend { Tx, User }
import server/private_rows { Private }
import ../share/span { Minute }
import ./access
import ./calendar { minute_of }
import ./state { State, Watch }

pub type AnswerCount = state.AnswerCount

// The steps that a screen shows for a watch.
pub data Progress { id: Text, steps: List<Minute> }

// A time that's entered, on the user's own clock.
pub data Entered { date: Date, clock: TimeOfDay }

const max_minutes_past = 7 * 24 * 60

// Records a question or an answer, whichever is next. With no time, it happened now.
export mutation record(
  user: User,
  edit db: State,
  edit tx: Tx,
  seen: Seen<Progress>,
  at: Entered?,
) {
  var watch = unchanged_watch(db, user, seen)
  (own, now) = (access.own_calendar(db, user), minute_of(tx.now))
  step = if at is some(entered) { own.minute_at(entered.date, entered.clock) } else { now }
  check_next(watch, step, now)
  watch.steps.push(step)
  save(edit db, tx, seen.value.id, watch)
}

fn check_next(watch: Watch, step: Minute, now: Minute) {
  if watch.is_done() {
    fail calls.invalid("You have all the answers that you need.")
  }

  if step > now { fail calls.invalid("That time is in the future.") }
  if now - step > max_minutes_past { fail calls.invalid("That time is over seven days ago.") }
  if watch.steps.last() is some(previous) and step < previous {
    fail calls.invalid("That time is before the previous step.")
  }

  if step > minute_of(watch.due) { fail calls.invalid("That time is after the deadline.") }
}

export mutation undo(user: User, edit db: State, edit tx: Tx, seen: Seen<Progress>) {
  var watch = unchanged_watch(db, user, seen)
  _ = watch.steps.pop() else fail calls.invalid("There's no step to undo.")
  save(edit db, tx, seen.value.id, watch)
}

export mutation set_answers(
  user: User,
  edit db: State,
  edit tx: Tx,
  id: Text,
  change: Edit<AnswerCount>,
) -> AnswerCount {
  watch = access.own_watch(db, user, id)
  (answers, asked) = (change.over(watch.answers), (watch.steps.size + 1) / 2)
  if answers < asked {
    fail calls.invalid("You've recorded {asked} questions, so you need at least {asked} answers.")
  }

  save(edit db, tx, id, Watch { ..watch, answers })
  answers
}

fn unchanged_watch(db: State, user: User, seen: Seen<Progress>) -> Watch {
  watch = access.own_watch(db, user, seen.value.id)
  why = "These steps were changed on another screen. Check them, and try again."
  seen.check_unchanged(Progress { id: seen.value.id, steps: watch.steps }, why)
  watch
}

fn save(edit db: State, tx: Tx, id: Str, watch: Watch) {
  db.watches.put((tx.user_id, id), Private(tx.user_id, watch))
}
