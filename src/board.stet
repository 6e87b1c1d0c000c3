// The whole team's hours on one of the user's days, and what still fits with each colleague.
import time { Date, TimeOfDay }
import server/backend { Now, User }
import ../share/reading { Reading }
import ../share/span { Minute, Span, max_days_ahead }
import ./access { Teammate }
import ./calendar { Calendar, minute_of, shift }
import ./chain { Pair }
import ./deadline { Cutoff, Deadline }
import ./state { State }
import ./timeline { Day, Lane }

// Someone is `away` if they won't be back for as far ahead as the board looks.
pub type Presence = working(minutes_left: Int) | off(back_in_minutes: Int) | away

pub data Row {
  key id: Text,
  name: Text,
  zone_name: Text,
  their_time: Reading,
  presence: Presence,
  lane: Lane,
  shared: List<Span> = [],  // when the user works too
  exchanges: Int = 0,
  last_call: Reading? = none,
}

pub data Board {
  now: Minute,
  today: Date,
  day: Day,
  due: Deadline,
  cutoff: Cutoff? = none,
  reply_minutes: Int,
  me: Row,
  colleagues: List<Row>,
}

// Whether a row has the count and the latest moment that a plan with that colleague has.
spec fn Row.is_planned(self, db: State, viewer_id: Text, now: Minute, due: Minute) -> Bool {
  own = access.saved_calendar(db, viewer_id) else return false
  pair = access.saved_pair(db, viewer_id, @id, now, due) else return false
  @has_figures_of(pair, own, now, due)
}

spec fn Row.has_figures_of(self, pair: Pair, own: Calendar, now: Minute, due: Minute) -> Bool {
  @exchanges == pair.fastest(now, due).size
    and @last_call == if @exchanges > 0 { own.reading(pair.last_call(due, 1)) } else { none }
}

// Returns none until the user has posted their hours. Those whose day begins first come first.
export query overview(
  user: User,
  db: State,
  now: Now,
  shown: Date?,
  date: Date?,
  clock: TimeOfDay?,
) -> Board? {
  claim succeeds and (result is not none) == access.is_on_board(db, user.id)
  claim if succeeds and result is some(sent) {
    access.saved_calendar(db, user.id) is some(own)
      and sent.due == deadline.choose(own, minute_of(now), date, clock)
      and sent.reply_minutes == db.reply_minutes
  }

  claim if succeeds and result is some(sent) {
    every id: Text {
      (any row in sent.colleagues { row.id == id })
        == (id != user.id and access.is_on_board(db, id))
    }
  }

  claim if succeeds and result is some(sent) and sent.due.reach == :ahead {
    every row in sent.colleagues { row.is_planned(db, user.id, minute_of(now), sent.due.minute) }
  }

  claim if succeeds and result is some(sent) and sent.due.reach == :ahead {
    access.saved_calendar(db, user.id) is some(own)
      and sent.cutoff == sent.due.cutoff(own, minute_of(now))
  }

  viewer = try access.find_teammate(db, user.id)
  (own, start) = (viewer.calendar, minute_of(now))
  day = day_to_show(own, own.today(now), shown)
  var board = Board {
    now: start,
    today: own.today(now),
    day,
    due: deadline.choose(own, start, date, clock),
    reply_minutes: db.reply_minutes,
    me: row_of(own, viewer, start, day),
    colleagues: [],
  }

  if board.due.reach == :ahead { board.cutoff = board.due.cutoff(own, start) }
  rows = access.colleagues(db, user).map(person => colleague_row(board, own, person))

  // Each row was worked out from the two people's saved calendars.
  spec people = access.colleagues(db, user)
  prove identical(access.saved_calendar(db, user.id), some(own))
  prove every i, row in rows {
    if board.due.reach == :ahead { row.is_planned(db, user.id, start, board.due.minute) }
  } by {
    spec pair = board.due.pair(own, people[i].calendar, start, db.reply_minutes)
    prove identical(access.saved_calendar(db, row.id), some(people[i].calendar))
    prove row.has_figures_of(pair, own, start, board.due.minute)
  }

  board.colleagues = rows.sorted_by(row => now - row.their_time.date.at(row.their_time.time))
  board
}

fn day_to_show(own: Calendar, today: Date, wanted: Date?) -> Day {
  date = shift(today, time.days_between(today, wanted else today).clamp(0, max_days_ahead))
  timeline.day_of(own, date) else timeline.day_of(own, today) else panic("today has begun")
}

fn row_of(own: Calendar, person: Teammate, now: Minute, day: Day) -> Row {
  Row {
    id: person.id,
    name: person.name,
    zone_name: person.zone_name,
    their_time: person.calendar.local(now),
    presence: presence_of(person.calendar, now),
    lane: timeline.lane_of(own, person.calendar, day.span),
  }
}

fn colleague_row(board: Board, own: Calendar, person: Teammate) -> Row {
  claim result.id == person.id
  claim if board.due.reach == :ahead {
    both = board.due.pair(own, person.calendar, board.now, board.reply_minutes)
    result.has_figures_of(both, own, board.now, board.due.minute)
  }

  var row = row_of(own, person, board.now, board.day)
  row.shared = row.lane.work.flat_map(theirs => {
    board.me.lane.work.filter_map(mine => mine.span.between(theirs.span.start, theirs.span.end))
  })

  if board.due.reach != :ahead { return row }

  pair = board.due.pair(own, person.calendar, board.now, board.reply_minutes)
  row.exchanges = pair.fastest(board.now, board.due.minute).size
  if row.exchanges > 0 {
    row.last_call = pair.last_call(board.due.minute, 1).map(latest => own.local(latest))
  }

  row
}

fn presence_of(person: Calendar, now: Minute) -> Presence {
  ahead = person.working_time(now, now + max_days_ahead * 24 * 60)
  next = ahead.spans.first_where(it => it.end > now) else return :away
  if next.has(now) { :working(next.end - now) } else { :off(next.start - now) }
}
