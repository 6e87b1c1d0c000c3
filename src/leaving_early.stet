// Leaving early, which shortens today's hours and saves them as an exception.
part of exceptions

const max_minutes_since_leaving = 60

// `today` is the date that the page showed, so a screen from last night can't shorten a new day.
// `kept` has the stretches that they'll still work.
export mutation leave_early(
  user: User,
  edit db: State,
  edit tx: Tx,
  today: Date,
  leaving: TimeOfDay,
  reason: Reason,
  kept: DayHours = [],
) {
  claim every date: Date {
    date == today or saved_hours(db, tx.user_id, date) == saved_hours(old db, tx.user_id, date)
  }

  // What's saved is the hours that they had today, on their own clock, up to when they leave, and
  // those that they keep.
  claim if succeeds {
    access.saved_calendar(old db, user.id) is some(before)
      and today == before.time_zone.to_local(tx.now).date
      and saved_hours(db, tx.user_id, today) is some(left)
      and (every minute in 0..day_hours.minutes_per_day {
        is_before = covers(before.hours_on(today), minute) and minute < minute_of_day(leaving)
        covers(left, minute) == (is_before or covers(kept, minute))
      })
  }

  // Whatever a screen sends, no working minute is added, and no stretch that they keep is lost.
  claim if succeeds {
    access.saved_calendar(old db, user.id) is some(before)
      and saved_hours(db, tx.user_id, today) is some(left)
      and (every minute in 0..day_hours.minutes_per_day {
        if covers(left, minute) { covers(before.hours_on(today), minute) }
      })
      and (every stretch in kept { left.has(stretch) })
  }

  // The time is at most an hour past on their own clock, so no work from before then is taken back.
  claim if succeeds {
    access.saved_calendar(old db, user.id) is some(before)
      and minute_of_day(leaving) >= minute_of_day(before.time_zone.to_local(tx.now).time) - 60
  }

  own = access.own_calendar(db, user)
  if today != own.today(tx.now) {
    fail calls.invalid("A new day has begun. Check it, and try again.")
  }

  hours = shortened(own.hours_on(today), leaving, kept, own.time_zone.to_local(tx.now).time)
  why = if reason.is_blank() { access.own_reason(db, user, today) else "" } else { reason }
  put(edit db, tx, Exception { date: today, hours, reason: why })
}

fn shortened(planned: DayHours, leaving: TimeOfDay, kept: DayHours, clock: TimeOfDay) -> DayHours {
  // No stretch that has begun is canceled.
  claim every stretch in planned {
    if succeeds and stretch.start_minute() <= minute_of_day(clock) {
      covers(result, stretch.start_minute())
    }
  }

  // On a night shift, 03:00 means tomorrow. Taking it as today would cancel the work under way.
  is_long_past = minute_of_day(clock) - minute_of_day(leaving) > max_minutes_since_leaving
  drops_begun =
    planned.any(it => minute_of_day(leaving) <= it.start_minute() <= minute_of_day(clock))
  if is_long_past or drops_begun {
    why = "That time has passed. If you mean after midnight, add different hours for tomorrow."
    fail calls.invalid(why, field: "leaving")
  }

  if kept.any(it => not planned.has(it)) {
    why = "Your hours today have changed. Tick any that you'll still work, and try again."
    fail calls.invalid(why).with_code("stale_tick")
  }

  hours = DayHours(day_hours.cut_short(planned, leaving, kept))
  if hours == planned and kept.is_empty() {
    fail calls.invalid("You've already finished by then.", field: "leaving")
  }

  if hours == planned { fail calls.invalid("That wouldn't change your hours.") }
  if day_hours.not_begun(planned, leaving) == planned {
    fail calls.invalid("You haven't started by then. Add time off instead.", field: "leaving")
  }

  hours
}
