// The deadlines that someone watches. Each is planned afresh, so it follows everyone's hours.
import calls
import zone { LocalTime }
import server/backend { Now, Tx, User }
import server/private_rows { Private }
import ../share/span { Minute }
import ./access
import ./account
import ./calendar { Calendar, minute_of, moment_of }
import ./deadline { Deadline }
import ./state { State, Watch }

pub type WatchTitle = state.WatchTitle
pub type AnswerCount = state.AnswerCount

pub data LastCall { local: LocalTime, minutes_left: Int }
pub type Outlook = ask_by(LastCall) | too_few(fitting: Int) | passed | colleague_left

pub data Watched {
  key id: Text,
  title: Text,
  colleague_id: Text,
  colleague_name: Text,
  due: Deadline,
  answers: Int,
  outlook: Outlook,
}

const max_watches = 20

// The nearest deadline comes first.
export query mine(user: User, db: State, now: Now) -> List<Watched> {
  if access.own_schedule(db, user) is none { return [] }
  (own, start) = (access.own_calendar(db, user), minute_of(now))
  var found = List<Watched>()
  for id, watch in access.own_watches(db, user) {
    due = Deadline(own, start, minute_of(watch.due))
    found.push(Watched {
      id,
      title: watch.title,
      colleague_id: watch.colleague_id,
      colleague_name: account.name_of(db, watch.colleague_id),
      due,
      answers: watch.answers,
      outlook: outlook_of(db, own, watch, start, due),
    })
  }

  found.sorted_by(it => it.due.minute)
}

fn outlook_of(db: State, own: Calendar, watch: Watch, now: Minute, due: Deadline) -> Outlook {
  if due.reach == :passed { return :passed }
  colleague = access.find_teammate(db, watch.colleague_id) else return :colleague_left
  pair = due.pair(own, colleague.calendar, now, db.reply_minutes)
  if pair.last_call(due.minute, watch.answers) is some(latest) and latest >= now {
    :ask_by(LastCall { local: own.local(latest), minutes_left: latest - now })
  } else {
    :too_few(pair.fastest(now, due.minute).size)
  }
}

export mutation add(
  user: User,
  edit db: State,
  edit tx: Tx,
  colleague_id: Text,
  due: Minute,
  title: WatchTitle,
  answers: AnswerCount,
) {
  colleague = access.colleague(db, user, colleague_id)
  match Deadline(access.own_calendar(db, user), minute_of(tx.now), due).reach {
    :passed => fail calls.invalid("That deadline has already passed.")
    :too_far => fail calls.invalid("That deadline is too far ahead.")
    :ahead => {}
  }

  if access.own_watches(db, user).size >= max_watches {
    fail calls.invalid("You're watching {max_watches} deadlines already. Remove one first.")
  }

  watch = Watch { title, colleague_id: colleague.id, due: moment_of(due), answers }
  id = tx.new_id()
  db.watches.insert((tx.user_id, id), Private(tx.user_id, watch))
}

// A watch is never edited, so its id is all that the person has to have seen.
export mutation remove(edit db: State, edit tx: Tx, id: Text) {
  db.watches.remove((tx.user_id, id))
}
