// The deadlines that someone watches. Each is planned afresh, so it follows everyone's hours.
import calls
import server/backend { Now, Tx, User }
import server/private_rows { Private }
import ../share/reading { Reading }
import ../share/span { Minute }
import ./access
import ./account
import ./calendar { Calendar, minute_of, moment_of }
import ./chain
import ./deadline { Cutoff, Deadline }
import ./state { State, Watch }

pub type WatchTitle = state.WatchTitle
pub type AnswerCount = state.AnswerCount

pub data Step { minute: Minute, local: Reading }
pub data LastCall { local: Reading, minutes_left: Int }
pub type Outlook = ask_by(LastCall) | too_few(fitting: Int) | passed | colleague_left

pub data Watched {
  key id: Text,
  title: Text,
  colleague_id: Text,
  colleague_name: Text,
  due: Deadline,
  cutoff: Cutoff?,  // none once the deadline has passed
  answers: Int,
  steps: List<Step>,
  outlook: Outlook,
}

const max_watches = 20

// Whether an outlook says what a plan for the same colleague and deadline does.
spec fn Outlook.is_planned(self, db: State, owner_id: Text, watch: Watch, now: Minute) -> Bool {
  due = minute_of(watch.due)
  if due < now { return self is :passed }
  if not access.is_on_board(db, watch.colleague_id) { return self is :colleague_left }
  own = access.saved_calendar(db, owner_id) else return false
  pair = access.saved_pair(db, owner_id, watch.colleague_id, now, due) else return false
  if pair.last_call(due, watch.answers) is some(latest) and latest >= now {
    self is :ask_by(call) and call.local == own.local(latest) and call.minutes_left == latest - now
  } else {
    self is :too_few(fitting) and fitting == pair.fastest(now, due).size and fitting < watch.answers
  }
}

spec fn Watched.is_right(self, db: State, user: User, now: Minute) -> Bool {
  watch = access.saved_watch(db, user, @id) else return false
  own = access.saved_calendar(db, user.id) else return false
  @title == watch.title
    and @colleague_id == watch.colleague_id
    and @due.minute == minute_of(watch.due)
    and @due.local == own.local(@due.minute)
    and (if @due.minute < now { @cutoff is none } else { @cutoff == @due.cutoff(own, now) })
    and @answers == watch.answers
    and @outlook.is_planned(db, user.id, watch, now)
}

// The nearest deadline comes first.
export query mine(user: User, db: State, now: Now) -> List<Watched> {
  claim succeeds and every card in result { card.is_right(db, user, minute_of(now)) }

  // None is left out. Nobody has a watch until they've posted their hours.
  claim if succeeds and db.schedules.row(user.id) is not none {
    every id: Text {
      if access.saved_watch(db, user, id) is not none {
        any card in result { card.id == id }
      }
    }
  }

  if access.own_schedule(db, user) is none { return [] }
  (own, start) = (access.own_calendar(db, user), minute_of(now))
  watches = access.own_watches(db, user)
  var found = List<Watched>()
  for id, watch in watches {
    invariant every card in found { card.is_right(db, user, start) }
    invariant every done: Text {
      if access.saved_watch(db, user, done) is not none and not _rest.has(done) {
        any card in found { card.id == done }
      }
    }

    due = Deadline(own, start, minute_of(watch.due))
    found.push(Watched {
      id,
      title: watch.title,
      colleague_id: watch.colleague_id,
      colleague_name: account.name_of(db, watch.colleague_id),
      due,
      cutoff: if due.reach == :passed { none } else { due.cutoff(own, start) },
      answers: watch.answers,
      steps: watch.steps.map(minute => Step { minute, local: own.local(minute) }),
      outlook: outlook_of(db, own, watch, start, due),
    })
  }

  found.sorted_by(it => it.due.minute)
}

fn outlook_of(db: State, own: Calendar, watch: Watch, now: Minute, due: Deadline) -> Outlook {
  proved require due == Deadline(own, now, minute_of(watch.due))
  claim every owner_id: Text {
    if identical(access.saved_calendar(db, owner_id), some(own)) {
      result.is_planned(db, owner_id, watch, now)
    }
  }

  if due.reach == :passed { return :passed }
  colleague = access.find_teammate(db, watch.colleague_id) else return :colleague_left
  pair = due.pair(own, colleague.calendar, now, db.reply_minutes)
  proof chain.fits_until_last_call(pair, now, due.minute, watch.answers)
  if pair.last_call(due.minute, watch.answers) is some(latest) and latest >= now {
    :ask_by(LastCall { local: own.local(latest), minutes_left: latest - now })
  } else {
    :too_few(pair.fastest(now, due.minute).size)
  }
}

export mutation add(
  user: User,
  edit db: State,
  edit tx: Tx,
  colleague_id: Text,
  due: Minute,
  title: WatchTitle,
  answers: AnswerCount,
) {
  colleague = access.colleague(db, user, colleague_id)
  match Deadline(access.own_calendar(db, user), minute_of(tx.now), due).reach {
    :passed => fail calls.invalid("That deadline has already passed.")
    :too_far => fail calls.invalid("That deadline is too far ahead.")
    :ahead => {}
  }

  if access.own_watches(db, user).size >= max_watches {
    fail calls.invalid("You're watching {max_watches} deadlines already. Remove one first.")
  }

  watch = Watch { title, colleague_id: colleague.id, due: moment_of(due), answers }
  id = tx.new_id()
  db.watches.insert((tx.user_id, id), Private(tx.user_id, watch))
}

// Its steps go with it, whichever of them the screen showed.
export mutation remove(edit db: State, edit tx: Tx, id: Text) {
  db.watches.remove((tx.user_id, id))
}
