// Who may see and do what. Queries and mutations get their rows from these functions, and don't
// test the user themselves.
import calls
import text_search
import time { Date }
import server/backend { Staff, User }
import server/private_rows { Private }
import ../share/span { Minute }
import ./account
import ./calendar { Calendar }
import ./chain { Pair }
import ./state { Reason, Schedule, State, Watch }

pub fn own_schedule(db: State, user: User) -> Schedule? { db.schedules.get(user.id) }

// The same, for a call that makes no sense until they've posted their hours.
pub fn posted_schedule(db: State, user: User) -> Schedule {
  own_schedule(db, user) else fail calls.invalid("Post your weekly hours first.")
}

// Whether a calendar has just what this person has posted: their zone, their week, all of their
// exceptions, and nobody else's.
pub spec fn is_calendar_of(db: State, id: Text, found: Calendar) -> Bool {
  schedule = db.schedules.row(id) else return false
  identical(found.time_zone, schedule.time_zone())
    and found.week == schedule.week
    and (every date: Date {
      found.exceptions.get(date) == db.exceptions.row((id, date))?.hours
    })
}

pub fn own_calendar(db: State, user: User) -> Calendar {
  claim succeeds == (db.schedules.row(user.id) is not none)
  claim if succeeds { is_calendar_of(db, user.id, result) }

  calendar_of(db, user.id, posted_schedule(db, user))
}

fn calendar_of(db: State, id: Str, schedule: Schedule) -> Calendar {
  claim identical(result.time_zone, schedule.time_zone()) and result.week == schedule.week
  claim every date: Date {
    result.exceptions.get(date) == db.exceptions.row((id, date))?.hours
  }

  var found = Calendar { time_zone: schedule.time_zone(), week: schedule.week, exceptions: Map() }
  for row in db.exceptions.all().under(id) {
    invariant every key: (Text, Date) {
      if _rest.rows_left().has(key) {
        key.0 == id and _rest.rows_left().get(key) == db.exceptions.row(key)
      }
    }

    invariant every date: Date {
      is_to_come = _rest.rows_left().has((id, date))
      found.exceptions.get(date)
        == if is_to_come { none } else { db.exceptions.row((id, date))?.hours }
    }

    found.exceptions[row.key().1] = row.value().hours
  }

  found
}

pub spec fn saved_calendar(db: State, id: Text) -> Calendar? {
  calendar_of(db, id, try db.schedules.row(id))
}

// What a plan, a row of the board and a watched deadline all claim to be worked out from.
pub spec fn saved_pair(
  db: State,
  asker_id: Text,
  colleague_id: Text,
  now: Minute,
  due: Minute,
) -> Pair? {
  Pair {
    asker: (try saved_calendar(db, asker_id)).working_time(now, due),
    colleague: (try saved_calendar(db, colleague_id)).working_time(now, due),
    reply_minutes: db.reply_minutes,
  }
}

// This is the only way to look inside a private row, as main.stet claims.
pub fn read_own<T>(user: User, stored: Private<T>) -> read T? {
  from stored

  claim (result is not none) == (stored.owner == user.id)

  stored.read(private_rows.read_as(user.id))
}

pub fn own_reason(db: State, user: User, date: Date) -> Reason? {
  stored = try db.reasons.get((user.id, date))
  copy (try read_own(user, stored))
}

pub spec fn saved_watch(db: State, user: User, id: Text) -> Watch? {
  read_own(user, try db.watches.row((user.id, id)))
}

// Someone else's watch is refused just like one that doesn't exist.
pub fn own_watch(db: State, user: User, id: Str) -> Watch {
  claim succeeds == (saved_watch(db, user, id) is not none)
  claim if succeeds { saved_watch(db, user, id) == result }

  if db.watches.get((user.id, id)) is some(stored) and read_own(user, stored) is some(watch) {
    return watch
  }

  fail calls.not_found("You aren't watching that deadline.")
}

// By id.
pub fn own_watches(db: State, user: User) -> Map<Text, Watch> {
  claim every id: Text { result.get(id) == saved_watch(db, user, id) }

  var found = Map<Text, Watch>()
  for row in db.watches.all().under(user.id) {
    invariant every key: (Text, Text) {
      if _rest.rows_left().has(key) {
        key.0 == user.id and identical(_rest.rows_left().get(key), db.watches.row(key))
      }
    }

    invariant every id: Text {
      is_to_come = _rest.rows_left().has((user.id, id))
      found.get(id) == if is_to_come { none } else { saved_watch(db, user, id) }
    }

    stored = row.value()
    if read_own(user, stored) is some(watch) { found[row.key().1] = watch }
  }

  found
}

// Someone who has been disabled has left the team, though their rows stay.
fn is_on_team(db: State, id: Str) -> Bool { not db.departures.has(id) }

// Everyone on the team, by id. A schedule says when it was confirmed, which is only for leads.
pub fn team_schedules(db: State, _lead: Staff) -> Map<Text, Schedule?> {
  Map.of(db.names.all().keys().filter(id => is_on_team(db, id)), id => (id, db.schedules.get(id)))
}

// All that any member may know about another. It has no reasons, and no confirmation.
pub data Teammate { id: Text, name: Text, zone_name: Text, calendar: Calendar }

pub spec fn is_on_board(db: State, id: Text) -> Bool {
  db.schedules.row(id) is not none and db.departures.row(id) is none
}

// Returns none for someone who has left, or hasn't posted their hours.
pub fn find_teammate(db: State, id: Str) -> Teammate? {
  claim (result is not none) == is_on_board(db, id)
  claim if result is some(found) { found.id == id and is_calendar_of(db, id, found.calendar) }

  if not is_on_team(db, id) { return none }
  schedule = try db.schedules.get(id)
  Teammate {
    id,
    name: account.name_of(db, id),
    zone_name: schedule.zone_name,
    calendar: calendar_of(db, id, schedule),
  }
}

// Everyone else who is on the board, in order of their names.
pub fn colleagues(db: State, user: User) -> List<Teammate> {
  claim every id: Text {
    (any found in result { found.id == id }) == (id != user.id and is_on_board(db, id))
  }

  claim every found in result { is_calendar_of(db, found.id, found.calendar) }
  claim every found in result {
    identical(saved_calendar(db, found.id), some(found.calendar))
  }

  others = db.schedules.all().keys().filter(id => id != user.id)
  others.filter_map(id => find_teammate(db, id)).sorted_by(it => text_search.fold(it.name))
}

pub fn colleague(db: State, user: User, id: Str) -> Teammate {
  claim succeeds == (id != user.id and is_on_board(db, id))
  claim if succeeds { result.id == id and is_calendar_of(db, id, result.calendar) }

  if id == user.id { fail calls.invalid("Choose someone other than yourself.") }
  find_teammate(db, id) else fail calls.not_found("That person isn't on the board.")
}
