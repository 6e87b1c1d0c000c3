// Recording how a watched conversation has gone. Steps are facts, so nobody's hours come into it.
import calls { Edit, Seen }
import time { Date, TimeOfDay }
import server/backend { Tx, User }
import server/private_rows { Private }
import ../share/span { Minute }
import ./access
import ./calendar { Calendar, minute_of }
import ./state { State, Watch }

pub type AnswerCount = state.AnswerCount

// The steps that a screen shows for a watch.
pub data Progress { id: Text, steps: List<Minute> }

// A time that's entered, on the user's own clock.
pub data Entered { date: Date, clock: TimeOfDay }

const max_minutes_past = 7 * 24 * 60

// Whether the user's saved watch is now just this.
spec fn is_saved(db: State, tx: Tx, id: Text, watch: Watch) -> Bool {
  db.watches.row((tx.user_id, id)) == Private(tx.user_id, watch)
}

// Records a question or an answer, whichever is next. With no time, it happened now.
export mutation record(
  user: User,
  edit db: State,
  edit tx: Tx,
  seen: Seen<Progress>,
  at: Entered?,
) {
  spec before = access.saved_watch(old db, user, seen.value.id)
  spec own_clock = access.saved_calendar(old db, user.id)
  claim if succeeds {
    before is some(was)
      and was.steps == seen.value.steps
      and own_clock is some(person)
      and may_take(was, minute_meant(person, at, tx.now), minute_of(tx.now))
      and is_saved(db, tx, seen.value.id, with_step(was, minute_meant(person, at, tx.now)))
  }

  watch = unchanged_watch(db, user, seen)
  step = minute_meant(access.own_calendar(db, user), at, tx.now)
  check_next(watch, step, minute_of(tx.now))
  save(edit db, tx, seen.value.id, with_step(watch, step))
}

fn minute_meant(own: Calendar, at: Entered?, now: Moment) -> Minute {
  if at is some(entered) { own.minute_at(entered.date, entered.clock) } else { minute_of(now) }
}

fn with_step(watch: Watch, step: Minute) -> Watch { Watch { ..watch, steps: watch.steps + [step] } }

spec fn may_take(watch: Watch, step: Minute, now: Minute) -> Bool {
  watch.steps.size < 2 * watch.answers
    and now - 7 * 1440 <= step <= now
    and (if watch.steps.last() is some(previous) { previous <= step })
    and step <= minute_of(watch.due)
}

fn check_next(watch: Watch, step: Minute, now: Minute) {
  claim succeeds == may_take(watch, step, now)

  if watch.is_done() {
    fail calls.invalid("You have all the answers that you need.")
  }

  if step > now { fail calls.invalid("That time is in the future.") }
  if now - step > max_minutes_past { fail calls.invalid("That time is over seven days ago.") }
  if watch.steps.last() is some(previous) and step < previous {
    fail calls.invalid("That time is before the previous step.")
  }

  if step > minute_of(watch.due) { fail calls.invalid("That time is after the deadline.") }
}

export mutation undo(user: User, edit db: State, edit tx: Tx, seen: Seen<Progress>) {
  claim if succeeds {
    access.saved_watch(old db, user, seen.value.id) is some(was)
      and was.steps == seen.value.steps
      and is_saved(db, tx, seen.value.id, Watch { ..was, steps: was.steps[..was.steps.size - 1] })
  }

  var watch = unchanged_watch(db, user, seen)
  _ = watch.steps.pop() else fail calls.invalid("There's no step to undo.")
  save(edit db, tx, seen.value.id, watch)
}

export mutation set_answers(
  user: User,
  edit db: State,
  edit tx: Tx,
  id: Text,
  change: Edit<AnswerCount>,
) -> AnswerCount {
  claim if succeeds {
    access.saved_watch(old db, user, id) is some(was)
      and was.steps.size <= 2 * result
      and is_saved(db, tx, id, Watch { ..was, answers: result })
  }

  watch = access.own_watch(db, user, id)
  (answers, asked) = (change.over(watch.answers), (watch.steps.size + 1) / 2)
  if answers < asked {
    fail calls.invalid("You've recorded {asked} questions, so you need at least {asked} answers.")
  }

  save(edit db, tx, id, Watch { ..watch, answers })
  answers
}

fn unchanged_watch(db: State, user: User, seen: Seen<Progress>) -> Watch {
  watch = access.own_watch(db, user, seen.value.id)
  why = "These steps were changed on another screen. Check them, and try again."
  seen.check_unchanged(Progress { id: seen.value.id, steps: watch.steps }, why)
  watch
}

fn save(edit db: State, tx: Tx, id: Str, watch: Watch) {
  db.watches.put((tx.user_id, id), Private(tx.user_id, watch))
}
