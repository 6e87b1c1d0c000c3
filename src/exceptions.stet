// A person's exceptions. Each date is saved by itself, and is on that person's clock.
import calls { Edit, Seen }
import time { Date, TimeOfDay }
import zone
import server/backend { Now, Tx, User }
import server/private_rows { Private }
import ../share/day_hours { DayHours, covers, minute_of_day }
import ./access
import ./calendar { shift }
import ./state { DatedHours, State }

pub type Reason = state.Reason

// Different hours on one date, or time off, which may go on `until` a later date.
pub data Exception { key date: Date, until: Date? = none, hours: DayHours, reason: Reason = "" }

pub data Upcoming { today: Date, hours_today: DayHours, exceptions: List<Exception> }

const max_days_of_notice = 366
const days_reasons_are_kept = 7
const max_minutes_since_leaving = 60

// A card counts working time from its last step. That can be a week older than the watch, whose
// deadline can be 31 days after that, and the rest allows for time zones. It's the same for
// everyone, since keeping more for someone who is watched would give that away.
const days_hours_are_kept = 42

fn Exception.last_date(self) -> Date { @until else @date }
fn Exception.dates(self) -> List<Date> { @date.through(@last_date()) }

fn Exception.runs_into(self, next: Exception) -> Bool {
  @hours.is_empty()
    and next.hours.is_empty()
    and @reason == next.reason
    and shift(@last_date(), 1) == next.date
}

// Lists those from today on.
fn own_exceptions(db: State, user: User, now: Moment) -> List<Exception> {
  own = access.own_calendar(db, user)
  dates = own.exceptions.keys().filter(date => date >= own.today(now))
  grouped(dates.map(date => Exception {
    date,
    hours: own.hours_on(date),
    reason: access.own_reason(db, user, date) else "",
  }))
}

// Whether the entries have just these days, with their hours.
spec fn is_grouping(found: [Exception], days: [Exception]) -> Bool {
  (every day in days {
    any entry in found { entry.is_on(day.date) }
  })
    and (every entry in found { entry.is_on(entry.date) })
    and (every entry in found {
      every date: Date {
        if entry.is_on(date) {
          any day in days { day.date == date and day.hours == entry.hours }
        }
      }
    })
}

// Days off in a row that have the same reason are one exception.
fn grouped(days: [Exception]) -> List<Exception> {
  proved require every day in days { day.until is none }
  claim is_grouping(result, days)

  var found = List<Exception>()
  for i, next in days {
    invariant is_grouping(found, days[..i])

    if found.last()?.runs_into(next) == true {
      found[found.size - 1].until = next.date
    } else {
      found.push(next)
    }
  }

  found
}

fn starting_on(db: State, user: User, now: Moment, date: Date) -> Exception {
  own_exceptions(db, user, now).first_where(it => it.date == date)
    else fail calls.not_found("That exception has passed, or was changed on another screen.")
}

// Returns none until they've posted their weekly hours.
export query upcoming(user: User, db: State, now: Now) -> Upcoming? {
  if access.own_schedule(db, user) is none { return none }
  own = access.own_calendar(db, user)
  today = own.today(now)
  Upcoming { today, hours_today: own.hours_on(today), exceptions: own_exceptions(db, user, now) }
}

spec fn Exception.is_on(self, date: Date) -> Bool {
  @date.day_number() <= date.day_number() <= (@until else @date).day_number()
}

spec fn saved_hours(db: State, owner: Text, date: Date) -> DayHours? {
  db.exceptions.row((owner, date))?.hours
}

export mutation add(user: User, edit db: State, edit tx: Tx, exception: Exception) {
  // Each of its dates gets its hours, and every other keeps what it had.
  claim every date: Date {
    wanted = if exception.is_on(date) {
      some(exception.hours)
    } else {
      saved_hours(old db, tx.user_id, date)
    }

    if succeeds { saved_hours(db, tx.user_id, date) == wanted }
  }

  check_new(db, user, tx.now, exception)
  put(edit db, tx, exception)
}

export mutation change(
  user: User,
  edit db: State,
  edit tx: Tx,
  date: Date,
  edited: Edit<Exception>,
) -> Exception {
  claim every day: Date {
    if succeeds and result.is_on(day) { saved_hours(db, tx.user_id, day) == some(result.hours) }
  }

  // That exception is the one that they sent.
  claim if succeeds {
    result == edited.over(starting_on(old db, user, tx.now, date))
  }

  saved = starting_on(db, user, tx.now, date)
  exception = edited.over(saved)
  clear(edit db, tx, saved.dates())
  check_new(db, user, tx.now, exception)
  put(edit db, tx, exception)
  exception
}

export mutation remove(user: User, edit db: State, edit tx: Tx, seen: Seen<Exception>) {
  saved = starting_on(db, user, tx.now, seen.value.date)
  seen.check_unchanged(saved)
  clear(edit db, tx, saved.dates())
}

// `today` is the date that the page showed, so a screen from last night can't shorten a new day.
// `kept` has the stretches that they'll still work.
export mutation leave_early(
  user: User,
  edit db: State,
  edit tx: Tx,
  today: Date,
  leaving: TimeOfDay,
  reason: Reason,
  kept: DayHours = [],
) {
  claim every date: Date {
    date == today or saved_hours(db, tx.user_id, date) == saved_hours(old db, tx.user_id, date)
  }

  // What's saved is the hours that they had today, on their own clock, up to when they leave, and
  // those that they keep.
  claim if succeeds {
    access.saved_calendar(old db, user.id) is some(before)
      and today == before.time_zone.to_local(tx.now).date
      and saved_hours(db, tx.user_id, today) is some(left)
      and (every minute in 0..day_hours.minutes_per_day {
        is_before = covers(before.hours_on(today), minute) and minute < minute_of_day(leaving)
        covers(left, minute) == (is_before or covers(kept, minute))
      })
  }

  // Whatever a screen sends, no working minute is added, and no stretch that they keep is lost.
  claim if succeeds {
    access.saved_calendar(old db, user.id) is some(before)
      and saved_hours(db, tx.user_id, today) is some(left)
      and (every minute in 0..day_hours.minutes_per_day {
        if covers(left, minute) { covers(before.hours_on(today), minute) }
      })
      and (every stretch in kept { left.has(stretch) })
  }

  // The time is at most an hour past on their own clock, so no work from before then is taken back.
  claim if succeeds {
    access.saved_calendar(old db, user.id) is some(before)
      and minute_of_day(leaving) >= minute_of_day(before.time_zone.to_local(tx.now).time) - 60
  }

  own = access.own_calendar(db, user)
  if today != own.today(tx.now) {
    fail calls.invalid("A new day has begun. Check it, and try again.")
  }

  hours = shortened(own.hours_on(today), leaving, kept, own.time_zone.to_local(tx.now).time)
  why = if reason.is_blank() { access.own_reason(db, user, today) else "" } else { reason }
  put(edit db, tx, Exception { date: today, hours, reason: why })
}

fn shortened(planned: DayHours, leaving: TimeOfDay, kept: DayHours, clock: TimeOfDay) -> DayHours {
  // No stretch that has begun is canceled.
  claim every stretch in planned {
    if succeeds and stretch.start_minute() <= minute_of_day(clock) {
      covers(result, stretch.start_minute())
    }
  }

  // On a night shift, 03:00 means tomorrow. Taking it as today would cancel the work under way.
  is_long_past = minute_of_day(clock) - minute_of_day(leaving) > max_minutes_since_leaving
  drops_begun =
    planned.any(it => minute_of_day(leaving) <= it.start_minute() <= minute_of_day(clock))
  if is_long_past or drops_begun {
    why = "That time has passed. If you mean after midnight, add different hours for tomorrow."
    fail calls.invalid(why, field: "leaving")
  }

  if kept.any(it => not planned.has(it)) {
    why = "Your hours today have changed. Tick any that you'll still work, and try again."
    fail calls.invalid(why).with_code("stale_tick")
  }

  hours = DayHours(day_hours.cut_short(planned, leaving, kept))
  if hours == planned and kept.is_empty() {
    fail calls.invalid("You've already finished by then.", field: "leaving")
  }

  if hours == planned { fail calls.invalid("That wouldn't change your hours.") }
  if day_hours.not_begun(planned, leaving) == planned {
    fail calls.invalid("You haven't started by then. Add time off instead.", field: "leaving")
  }

  hours
}

fn check_new(db: State, user: User, now: Moment, exception: Exception) {
  own = access.own_calendar(db, user)
  (first, last) = (exception.date, exception.last_date())
  if first < own.today(now) { fail calls.invalid("That date has already passed.") }
  if last < first {
    fail calls.invalid("The last day can't come before the first.")
  }

  if last > shift(own.today(now), max_days_of_notice) {
    fail calls.invalid("Choose dates within the next year.")
  }

  if last > first and not exception.hours.is_empty() {
    fail calls.invalid("Only time off can cover several days. Remove the hours or the last day.")
  }

  if exception.dates().first_where(date => own.exceptions.has(date)) is some(taken) {
    shown = zone.format("%B %-d", taken.start_of_day())
    fail calls.invalid("You already have an exception on {shown}. Change or remove that one.")
  }
}

// What the rules' proofs need to know about the loops below.
spec fn changes_only_own(before: State, after: State, owner: Str) -> Bool {
  every key: (Text, Date) {
    (key.0 == owner or identical(after.exceptions.row(key), before.exceptions.row(key)))
      and (identical(after.reasons.row(key), before.reasons.row(key))
        or (key.0 == owner and (if after.reasons.row(key) is some(row) { row.owner == owner })))
  }
}

fn put(edit db: State, tx: Tx, exception: Exception) {
  dates = exception.dates()
  for i, date in dates {
    invariant changes_only_own(old db, db, tx.user_id)
    invariant every day: Date {
      wanted = if dates[..i].has(day) {
        some(exception.hours)
      } else {
        saved_hours(old db, tx.user_id, day)
      }

      saved_hours(db, tx.user_id, day) == wanted
    }

    db.exceptions.put((tx.user_id, date), DatedHours { hours: exception.hours })

    // A blank reason is saved too, since a private row's key isn't hidden.
    db.reasons.put((tx.user_id, date), Private(tx.user_id, exception.reason))
  }
}

fn clear(edit db: State, tx: Tx, dates: [Date]) {
  for date in dates {
    invariant changes_only_own(old db, db, tx.user_id)

    db.exceptions.remove((tx.user_id, date))
    db.reasons.remove((tx.user_id, date))
  }
}

// A private reason shouldn't be kept for ever, so it goes long before its hours do.
pub fn forget_old(edit db: State, tx: Tx) {
  today = time.date(tx.now)
  dates = db.exceptions.all().under(tx.user_id).keys().map(key => key.1)
  clear(edit db, tx, dates.filter(date => date < shift(today, -days_hours_are_kept)))
  for date in dates.filter(date => date < shift(today, -days_reasons_are_kept)) {
    invariant changes_only_own(old db, db, tx.user_id)

    db.reasons.remove((tx.user_id, date))
  }
}
