// The deadlines that someone watches. Each is planned afresh, so it follows everyone's hours.
import calls
import server/backend { Now, Tx, User }
import server/private_rows { Private }
import ../share/reading { Reading }
import ../share/span { Minute }
import ./access
import ./account
import ./calendar { Calendar, minute_of, moment_of }
import ./conversation { Conversation, Turn }
import ./deadline { Cutoff, Deadline }
import ./stamp { Stamp }
import ./state { State, Watch }
import ./their_exceptions { TheirException }

pub type WatchTitle = state.WatchTitle
pub type AnswerCount = state.AnswerCount

pub data Step { minute: Minute, local: Reading }

pub type NextMessage = first_question | answer | follow_up

// The last moment for the next message, if all the answers are still to fit.
pub data LastCall { next: NextMessage, at: Stamp, now: Stamp }

// `fitting` includes the answers so far.
pub type Outlook = in_time(LastCall) | too_few(fitting: Int) | done | passed | colleague_left

pub type Expected = at(Reading) | overdue(since: Reading) | after_deadline

pub data Watched {
  key id: Text,
  title: Text,
  colleague_id: Text,
  colleague_name: Text,
  due: Deadline,
  cutoff: Cutoff? = none,  // none once it's done, or the deadline has passed
  answers: AnswerCount,
  answers_so_far: Int,
  steps: List<Step>,
  expected: Expected? = none,  // none unless an answer is awaited
  outlook: Outlook,
  exceptions: List<TheirException> = [],
}

const max_watches = 20

// What a card and its plan claim to be worked out from.
pub spec fn saved_conversation(
  db: State,
  owner_id: Text,
  watch: Watch,
  now: Minute,
) -> Conversation? {
  (since, due) = (min(watch.steps.last() else now, now), minute_of(watch.due))
  pair = try access.saved_pair(db, owner_id, watch.colleague_id, since, due)
  Conversation { pair, turn: Turn.after(watch.steps), now, due }
}

// Whether an outlook has the last moment for the answers still needed, or else how many fit in all.
spec fn Outlook.is_planned(
  self,
  rest: Conversation,
  own: Calendar,
  other: Calendar,
  watch: Watch,
) -> Bool {
  so_far = watch.steps.size / 2
  latest = rest.last_call(watch.answers - so_far)
    else return self is :too_few(fitting)
      and fitting == so_far + rest.fastest().size
      and fitting < watch.answers

  :in_time(call) = self else return false
  is_next = match rest.turn {
    :to_ask => call.next == :first_question
    :awaiting(_) => call.next == :answer
    :to_follow_up(_) => call.next == :follow_up
  }

  is_next
    and call.at.is_at(latest, own)
    and call.at.theirs == other.local(latest)
    and call.now.is_at(rest.now, own)
    and call.now.theirs == other.local(rest.now)
}

spec fn is_expected(expected: Expected?, rest: Conversation, own: Calendar) -> Bool {
  if rest.turn is not :awaiting(_) { return expected is none }
  match expected {
    some(:overdue(since)) => rest.ready() is some(it) and it < rest.now and since == own.local(it)
    some(:at(local)) =>
      rest.ready() is some(it) and rest.now <= it <= rest.due and local == own.local(it)
    some(:after_deadline) => if rest.ready() is some(it) { it > rest.due }
    none => false
  }
}

spec fn Watched.is_planned(self, db: State, owner_id: Text, watch: Watch, now: Minute) -> Bool {
  own = access.saved_calendar(db, owner_id) else return false
  is_quiet = @cutoff is none and @expected is none
  if watch.steps.size >= 2 * watch.answers { return @outlook is :done and is_quiet }
  if minute_of(watch.due) < now { return @outlook is :passed and is_quiet }
  if @cutoff != @due.cutoff(own, now) { return false }
  if not access.is_on_board(db, watch.colleague_id) {
    return @outlook is :colleague_left and @expected is none
  }

  other = access.saved_calendar(db, watch.colleague_id) else return false
  rest = saved_conversation(db, owner_id, watch, now) else return false
  @outlook.is_planned(rest, own, other, watch) and is_expected(@expected, rest, own)
}

spec fn Watched.lists_exceptions(self, db: State, watch: Watch, now: Minute) -> Bool {
  if @outlook is (:done | :passed | :colleague_left) { return @exceptions.is_empty() }
  other = access.saved_calendar(db, watch.colleague_id) else return false
  (today, last) = (other.local(now).date, other.local(minute_of(watch.due)).date)
  @exceptions == their_exceptions.between(other, today, last)
}

spec fn Watched.shows(self, db: State, owner_id: Text, watch: Watch, now: Minute) -> Bool {
  own = access.saved_calendar(db, owner_id) else return false
  @title == watch.title
    and @colleague_id == watch.colleague_id
    and @due.minute == minute_of(watch.due)
    and @due.local == own.local(@due.minute)
    and @answers == watch.answers
    and @answers_so_far == watch.steps.size / 2
    and @steps.size == watch.steps.size
    and (every i, step in @steps {
      step.minute == watch.steps[i] and step.local == own.local(step.minute)
    })
    and @is_planned(db, owner_id, watch, now)
    and @lists_exceptions(db, watch, now)
}

pub spec fn Watched.is_right(self, db: State, user: User, now: Minute) -> Bool {
  access.saved_watch(db, user, @id) is some(watch) and @shows(db, user.id, watch, now)
}

// The nearest deadline comes first, and those that are done come last.
export query mine(user: User, db: State, now: Now) -> List<Watched> {
  claim succeeds and every card in result { card.is_right(db, user, minute_of(now)) }

  // None is left out. Nobody has a watch until they've posted their hours.
  claim if succeeds and db.schedules.row(user.id) is not none {
    every id: Text {
      if access.saved_watch(db, user, id) is not none {
        any card in result { card.id == id }
      }
    }
  }

  if access.own_schedule(db, user) is none { return [] }
  (own, start) = (access.own_calendar(db, user), minute_of(now))
  watches = access.own_watches(db, user)
  var found = List<Watched>()
  for id, watch in watches {
    invariant every card in found { card.is_right(db, user, start) }
    invariant every done: Text {
      if access.saved_watch(db, user, done) is not none and not _rest.has(done) {
        any card in found { card.id == done }
      }
    }

    found.push(card_of(db, own, id, watch, start))
  }

  found.sorted_by(it => (it.outlook is :done, it.due.minute))
}

pub fn card_of(db: State, own: Calendar, id: Str, watch: Watch, now: Minute) -> Watched {
  claim result.id == id
  claim every owner_id: Text {
    if identical(access.saved_calendar(db, owner_id), some(own)) {
      result.shows(db, owner_id, watch, now)
    }
  }

  var card = Watched {
    id,
    title: watch.title,
    colleague_id: watch.colleague_id,
    colleague_name: account.name_of(db, watch.colleague_id),
    due: Deadline(own, now, minute_of(watch.due)),
    answers: watch.answers,
    answers_so_far: watch.answers_so_far(),
    steps: watch.steps.map(minute => Step { minute, local: own.local(minute) }),
    outlook: :done,
  }

  if watch.is_done() { return card }
  if card.due.reach == :passed { return Watched { ..card, outlook: :passed } }

  card.cutoff = card.due.cutoff(own, now)
  colleague = access.find_teammate(db, watch.colleague_id)
    else return Watched { ..card, outlook: :colleague_left }
  rest = conversation_of(db, own, colleague.calendar, watch, now)
  card.expected = expected_in(rest, own)
  card.outlook = outlook_of(rest, own, colleague.calendar, watch)
  (today, last) = (colleague.calendar.local(now).date, colleague.calendar.local(rest.due).date)
  card.exceptions = their_exceptions.between(colleague.calendar, today, last)
  card
}

// Its hours go back to the last step, since the work that's been done since then counts.
pub fn conversation_of(
  db: State,
  own: Calendar,
  other: Calendar,
  watch: Watch,
  now: Minute,
) -> Conversation {
  (due, since) = (Deadline(own, now, minute_of(watch.due)), min(watch.steps.last() else now, now))
  pair = due.pair(own, other, since, db.reply_minutes)
  Conversation { pair, turn: Turn.after(watch.steps), now, due: due.minute }
}

fn expected_in(rest: Conversation, own: Calendar) -> Expected? {
  if rest.turn is not :awaiting(_) { return none }
  match rest.ready() {
    some(ready) if ready < rest.now => :overdue(own.local(ready))
    some(ready) if ready <= rest.due => :at(own.local(ready))
    else => :after_deadline
  }
}

fn outlook_of(rest: Conversation, own: Calendar, other: Calendar, watch: Watch) -> Outlook {
  require not watch.is_done()
  claim result.is_planned(rest, own, other, watch)

  proof conversation.fits_until_last_call(rest, watch.answers - watch.answers_so_far())
  latest = rest.last_call(watch.answers - watch.answers_so_far())
    else return :too_few(watch.answers_so_far() + rest.fastest().size)
  next: NextMessage = match rest.turn {
    :to_ask => :first_question
    :awaiting(_) => :answer
    :to_follow_up(_) => :follow_up
  }

  :in_time(LastCall { next, at: Stamp(own, other, latest), now: Stamp(own, other, rest.now) })
}

export mutation add(
  user: User,
  edit db: State,
  edit tx: Tx,
  colleague_id: Text,
  due: Minute,
  title: WatchTitle,
  answers: AnswerCount,
) {
  colleague = access.colleague(db, user, colleague_id)
  match Deadline(access.own_calendar(db, user), minute_of(tx.now), due).reach {
    :passed => fail calls.invalid("That deadline has already passed.")
    :too_far => fail calls.invalid("That deadline is too far ahead.")
    :ahead => {}
  }

  if access.own_watches(db, user).size >= max_watches {
    fail calls.invalid("You're watching {max_watches} deadlines already. Remove one first.")
  }

  watch = Watch { title, colleague_id: colleague.id, due: moment_of(due), answers }
  id = tx.new_id()
  db.watches.insert((tx.user_id, id), Private(tx.user_id, watch))
}

// Its steps go with it, whichever of them the screen showed.
export mutation remove(edit db: State, edit tx: Tx, id: Text) {
  db.watches.remove((tx.user_id, id))
}
