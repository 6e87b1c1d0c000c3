// Listing and editing your own exceptions. Each date is saved by itself, and is on your own clock.
// their_exceptions.stet has what a colleague's card lists.
part leaving_early, forgetting

import calls { Edit, Seen }
import time { Date, TimeOfDay }
import zone
import server/backend { Now, Tx, User }
import server/private_rows { Private }
import ../share/day_hours { DayHours, covers, minute_of_day }
import ./access
import ./calendar { shift }
import ./state { DatedHours, State }

pub type Reason = state.Reason

// Different hours on one date, or time off, which may go on `until` a later date.
pub data Exception { key date: Date, until: Date? = none, hours: DayHours, reason: Reason = "" }

pub data Upcoming { today: Date, hours_today: DayHours, exceptions: List<Exception> }

const max_days_of_notice = 366

fn Exception.last_date(self) -> Date { @until else @date }
fn Exception.dates(self) -> List<Date> { @date.through(@last_date()) }

spec fn Exception.is_on(self, date: Date) -> Bool {
  @date.day_number() <= date.day_number() <= (@until else @date).day_number()
}

// ## Listing

// Returns none until they've posted their weekly hours.
export query upcoming(user: User, db: State, now: Now) -> Upcoming? {
  if access.own_schedule(db, user) is none { return none }
  own = access.own_calendar(db, user)
  today = own.today(now)
  Upcoming { today, hours_today: own.hours_on(today), exceptions: own_exceptions(db, user, now) }
}

// Lists those from today on.
fn own_exceptions(db: State, user: User, now: Moment) -> List<Exception> {
  own = access.own_calendar(db, user)
  dates = own.exceptions.keys().filter(date => date >= own.today(now))
  grouped(dates.map(date => Exception {
    date,
    hours: own.hours_on(date),
    reason: access.own_reason(db, user, date) else "",
  }))
}

// Whether the entries have just these days, with their hours.
spec fn is_grouping(found: [Exception], days: [Exception]) -> Bool {
  (every day in days {
    any entry in found { entry.is_on(day.date) }
  })
    and (every entry in found { entry.is_on(entry.date) })
    and (every entry in found {
      every date: Date {
        if entry.is_on(date) {
          any day in days { day.date == date and day.hours == entry.hours }
        }
      }
    })
}

// Days off in a row that have the same reason are one exception.
fn grouped(days: [Exception]) -> List<Exception> {
  proved require every day in days { day.until is none }
  claim is_grouping(result, days)

  var found = List<Exception>()
  for i, next in days {
    invariant is_grouping(found, days[..i])

    if found.last()?.runs_into(next) == true {
      found[found.size - 1].until = next.date
    } else {
      found.push(next)
    }
  }

  found
}

fn Exception.runs_into(self, next: Exception) -> Bool {
  @hours.is_empty()
    and next.hours.is_empty()
    and @reason == next.reason
    and shift(@last_date(), 1) == next.date
}

// ## Adding, changing and removing

spec fn saved_hours(db: State, owner: Text, date: Date) -> DayHours? {
  db.exceptions.row((owner, date))?.hours
}

export mutation add(user: User, edit db: State, edit tx: Tx, exception: Exception) {
  // Each of its dates gets its hours, and every other keeps what it had.
  claim every date: Date {
    wanted = if exception.is_on(date) {
      some(exception.hours)
    } else {
      saved_hours(old db, tx.user_id, date)
    }

    if succeeds { saved_hours(db, tx.user_id, date) == wanted }
  }

  check_new(db, user, tx.now, exception)
  put(edit db, tx, exception)
}

export mutation change(
  user: User,
  edit db: State,
  edit tx: Tx,
  date: Date,
  edited: Edit<Exception>,
) -> Exception {
  claim every day: Date {
    if succeeds and result.is_on(day) { saved_hours(db, tx.user_id, day) == some(result.hours) }
  }

  // That exception is the one that they sent.
  claim if succeeds {
    result == edited.over(starting_on(old db, user, tx.now, date))
  }

  saved = starting_on(db, user, tx.now, date)
  exception = edited.over(saved)
  clear(edit db, tx, saved.dates())
  check_new(db, user, tx.now, exception)
  put(edit db, tx, exception)
  exception
}

export mutation remove(user: User, edit db: State, edit tx: Tx, seen: Seen<Exception>) {
  saved = starting_on(db, user, tx.now, seen.value.date)
  seen.check_unchanged(saved)
  clear(edit db, tx, saved.dates())
}

fn starting_on(db: State, user: User, now: Moment, date: Date) -> Exception {
  own_exceptions(db, user, now).first_where(it => it.date == date)
    else fail calls.not_found("That exception has passed, or was changed on another screen.")
}

fn check_new(db: State, user: User, now: Moment, exception: Exception) {
  own = access.own_calendar(db, user)
  (first, last) = (exception.date, exception.last_date())
  if first < own.today(now) { fail calls.invalid("That date has already passed.") }
  if last < first {
    fail calls.invalid("The last day can't come before the first.")
  }

  if last > shift(own.today(now), max_days_of_notice) {
    fail calls.invalid("Choose dates within the next year.")
  }

  if last > first and not exception.hours.is_empty() {
    fail calls.invalid("Only time off can cover several days. Remove the hours or the last day.")
  }

  if exception.dates().first_where(date => own.exceptions.has(date)) is some(taken) {
    shown = zone.format("%B %-d", taken.start_of_day())
    fail calls.invalid("You already have an exception on {shown}. Change or remove that one.")
  }
}

// ## Saving, for this module's parts too

// What the proofs of `State.rules` need to know about each loop that changes these rows.
spec fn changes_only_own(before: State, after: State, owner: Str) -> Bool {
  every key: (Text, Date) {
    (key.0 == owner or identical(after.exceptions.row(key), before.exceptions.row(key)))
      and (identical(after.reasons.row(key), before.reasons.row(key))
        or (key.0 == owner and (if after.reasons.row(key) is some(row) { row.owner == owner })))
  }
}

fn put(edit db: State, tx: Tx, exception: Exception) {
  dates = exception.dates()
  for i, date in dates {
    invariant changes_only_own(old db, db, tx.user_id)
    invariant every day: Date {
      wanted = if dates[..i].has(day) {
        some(exception.hours)
      } else {
        saved_hours(old db, tx.user_id, day)
      }

      saved_hours(db, tx.user_id, day) == wanted
    }

    db.exceptions.put((tx.user_id, date), DatedHours { hours: exception.hours })

    // A blank reason is saved too, since a private row's key isn't hidden.
    db.reasons.put((tx.user_id, date), Private(tx.user_id, exception.reason))
  }
}

fn clear(edit db: State, tx: Tx, dates: [Date]) {
  for date in dates {
    invariant changes_only_own(old db, db, tx.user_id)

    db.exceptions.remove((tx.user_id, date))
    db.reasons.remove((tx.user_id, date))
  }
}
