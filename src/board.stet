// The whole team's hours on one of the user's days, and what still fits with each colleague.
import time { Date, TimeOfDay }
import zone { LocalTime }
import server/backend { Now, User }
import ../share/span { Minute, Span, max_days_ahead }
import ./access { Teammate }
import ./calendar { Calendar, minute_of, shift }
import ./deadline { Deadline }
import ./state { State }
import ./timeline { Day, Lane }

// Someone is `away` if they won't be back for as far ahead as the board looks.
pub type Presence = working(minutes_left: Int) | off(back_in_minutes: Int) | away

pub data Row {
  key id: Text,
  name: Text,
  zone_name: Text,
  their_time: LocalTime,
  presence: Presence,
  lane: Lane,
  shared: List<Span> = [],  // when the user works too
  exchanges: Int = 0,
  last_call: LocalTime? = none,
}

pub data Board {
  now: Minute,
  today: Date,
  day: Day,
  due: Deadline,
  reply_minutes: Int,
  me: Row,
  colleagues: List<Row>,
}

// Returns none until the user has posted their hours. Those whose day begins first come first.
export query overview(
  user: User,
  db: State,
  now: Now,
  shown: Date?,
  date: Date?,
  clock: TimeOfDay?,
) -> Board? {
  viewer = try access.find_teammate(db, user.id)
  (own, start) = (viewer.calendar, minute_of(now))
  day = day_to_show(own, own.today(now), shown)
  var board = Board {
    now: start,
    today: own.today(now),
    day,
    due: deadline.choose(own, start, date, clock),
    reply_minutes: db.reply_minutes,
    me: row_of(own, viewer, start, day),
    colleagues: [],
  }

  rows = access.colleagues(db, user).map(person => colleague_row(board, own, person))
  board.colleagues = rows.sorted_by(row => now - row.their_time.date.at(row.their_time.time))
  board
}

fn day_to_show(own: Calendar, today: Date, wanted: Date?) -> Day {
  date = shift(today, time.days_between(today, wanted else today).clamp(0, max_days_ahead))
  timeline.day_of(own, date) else timeline.day_of(own, today) else panic("today has begun")
}

fn row_of(own: Calendar, person: Teammate, now: Minute, day: Day) -> Row {
  Row {
    id: person.id,
    name: person.name,
    zone_name: person.zone_name,
    their_time: person.calendar.local(now),
    presence: presence_of(person.calendar, now),
    lane: timeline.lane_of(own, person.calendar, day.span),
  }
}

fn colleague_row(board: Board, own: Calendar, person: Teammate) -> Row {
  var row = row_of(own, person, board.now, board.day)
  row.shared = row.lane.work.flat_map(theirs => {
    board.me.lane.work.filter_map(mine => mine.span.between(theirs.span.start, theirs.span.end))
  })

  if board.due.reach != :ahead { return row }

  pair = board.due.pair(own, person.calendar, board.now, board.reply_minutes)
  row.exchanges = pair.fastest(board.now, board.due.minute).size
  if row.exchanges > 0 {
    row.last_call = pair.last_call(board.due.minute, 1).map(latest => own.local(latest))
  }

  row
}

fn presence_of(person: Calendar, now: Minute) -> Presence {
  ahead = person.working_time(now, now + max_days_ahead * 24 * 60)
  next = ahead.spans.first_where(it => it.end > now) else return :away
  if next.has(now) { :working(next.end - now) } else { :off(next.start - now) }
}
