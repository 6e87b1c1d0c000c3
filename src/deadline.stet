// A deadline, which is chosen on the asker's clock.
import time { Date, TimeOfDay }
import ../share/day_hours
import ../share/reading { Reading }
import ../share/span { Minute, max_days_ahead }
import ./calendar { Calendar, shift }
import ./chain { Pair }

pub type Reach = passed | ahead | too_far
pub data Deadline { local: Reading, minute: Minute, reach: Reach }

pub fn Deadline.new(own: Calendar, now: Minute, minute: Minute) -> Deadline {
  spec days_ahead = own.local(minute).date.day_number() - own.local(now).date.day_number()
  claim result.minute == minute and result.local == own.local(minute)
  claim (result.reach == :passed) == (minute < now)
  claim (result.reach == :ahead) == (minute >= now and days_ahead <= 30)

  local = own.local(minute)
  is_far = time.days_between(own.local(now).date, local.date) > max_days_ahead
  reach: Reach = if minute < now { :passed } else if is_far { :too_far } else { :ahead }
  Deadline { local, minute, reach }
}

// Whatever hasn't been chosen comes from "the coming Friday at 17:00".
pub fn choose(own: Calendar, now: Minute, date: Date?, clock: TimeOfDay?) -> Deadline {
  claim if date is some(chosen_date) and clock is some(chosen_clock) {
    result == Deadline(own, now, own.minute_at(chosen_date, chosen_clock))
  }

  hour = clock else day_hours.on_the_hour(17)
  friday = shift(own.local(now).date.monday(), 4)
  coming_friday = if own.minute_at(friday, hour) < now { shift(friday, 7) } else { friday }
  Deadline(own, now, own.minute_at(date else coming_friday, hour))
}

// Two people's work from a moment until the deadline. Check `reach` first, as this visits each day.
pub fn Deadline.pair(
  self,
  asker: Calendar,
  colleague: Calendar,
  since: Minute,
  reply_minutes: Size,
) -> Pair {
  Pair {
    asker: asker.working_time(since, @minute),
    colleague: colleague.working_time(since, @minute),
    reply_minutes,
  }
}

// Answers count until the asker's last moment at work by the deadline. They're `not_back` if they
// won't be at work again by then.
pub type Cutoff = at_deadline | earlier(minute: Minute, local: Reading) | not_back

// Check `reach` first, as for `pair`.
pub fn Deadline.cutoff(self, own: Calendar, now: Minute) -> Cutoff {
  require now <= @minute

  spec hours = own.working_time(now, @minute)
  claim (result is :at_deadline) == hours.is_at_work(@minute)
  claim (result is :not_back) == (not hours.can_read(now, @minute))
  claim if result is :earlier(last, local) {
    local == own.local(last)
      and (every sent: Minute { hours.can_read(sent, @minute) == (sent <= last) })
  }

  match own.working_time(now, @minute).last_at_work(@minute) {
    some(last) if last == @minute => :at_deadline
    some(last) if last >= now => :earlier(last, own.local(last))
    else => :not_back
  }
}
