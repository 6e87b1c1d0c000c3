// A deadline, which is chosen on the asker's clock.
import time { Date, TimeOfDay }
import zone { LocalTime }
import ../share/day_hours
import ../share/span { Minute, max_days_ahead }
import ./calendar { Calendar, shift }
import ./chain { Pair }

pub type Reach = passed | ahead | too_far
pub data Deadline { local: LocalTime, minute: Minute, reach: Reach }

pub fn Deadline.new(own: Calendar, now: Minute, minute: Minute) -> Deadline {
  local = own.local(minute)
  is_far = time.days_between(own.local(now).date, local.date) > max_days_ahead
  reach: Reach = if minute < now { :passed } else if is_far { :too_far } else { :ahead }
  Deadline { local, minute, reach }
}

// Whatever hasn't been chosen comes from "the coming Friday at 17:00".
pub fn choose(own: Calendar, now: Minute, date: Date?, clock: TimeOfDay?) -> Deadline {
  hour = clock else day_hours.on_the_hour(17)
  friday = shift(own.local(now).date.monday(), 4)
  coming_friday = if own.minute_at(friday, hour) < now { shift(friday, 7) } else { friday }
  Deadline(own, now, own.minute_at(date else coming_friday, hour))
}

// Two people's work from now until the deadline. Check `reach` first, since this visits each day.
pub fn Deadline.pair(
  self,
  asker: Calendar,
  colleague: Calendar,
  now: Minute,
  reply_minutes: Size,
) -> Pair {
  Pair {
    asker: asker.working_time(now, @minute),
    colleague: colleague.working_time(now, @minute),
    reply_minutes,
  }
}
