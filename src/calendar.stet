// Turns what a person has posted, which is on their own clock, into the minutes that they work.
part steady_clock

import time { Date, TimeOfDay }
import zone { LocalTime, Zone }
import ../share/day_hours { DayHours, Stretch, Week }
import ../share/reading { Coming, Reading }
import ../share/span { Minute, Span }
import ./working_time { WorkingTime }

pub data Calendar { time_zone: Zone, week: Week, exceptions: Map<Date, DayHours> }

pub fn minute_of(moment: Moment) -> Minute {
  claim result * 60 <= moment.seconds() < (result + 1) * 60

  moment.seconds().floor_div(60)
}

pub fn moment_of(minute: Minute) -> Moment { Moment.from_seconds(minute * 60) }

// This is for dates that are known to be near today.
pub fn shift(date: Date, days: Int) -> Date {
  date.plus_days(days) else panic("the date is at the end of the calendar")
}

pub fn Calendar.hours_on(self, date: Date) -> DayHours {
  // A dated exception always beats the weekly pattern, even if it has no hours at all.
  claim if @exceptions.get(date) is some(hours) { result == hours }
  claim if not @exceptions.has(date) { result == @week[date.weekday() - 1] }

  @exceptions.get(date) else @week[date.weekday() - 1]
}

pub fn Calendar.local(self, minute: Minute) -> Reading {
  spec shown = @time_zone.to_local(Moment.from_seconds(minute * 60))
  claim result.date == shown.date and result.time == shown.time

  moment = moment_of(minute)
  wall = @time_zone.to_local(moment)
  coming: Coming = match @time_zone.to_moment(wall) {
    :ambiguous(first, _) => if moment == first { :first } else { :again(minute - minute_of(first)) }
    else => :only
  }

  Reading { date: wall.date, time: wall.time, coming }
}

// Nobody can take a time that they're given for a later one, even when their clock goes back. This
// covers the years from 1970 to about 9500.
pub proof fn no_two_minutes_read_alike(person: Calendar, earlier: Minute, later: Minute) {
  require 0 <= earlier < later <= 4_000_000_000
  claim person.local(earlier) != person.local(later)
}

pub fn Calendar.today(self, now: Moment) -> Date { @time_zone.to_local(now).date }

// What their clock reads at a minute, if there is one.
pub spec fn Calendar.reading(self, minute: Minute?) -> Reading? { @local(try minute) }

spec fn Calendar.first_shows(self, wall: LocalTime, moment: Moment) -> Bool {
  @time_zone.shows(moment, wall)
    and (every other: Moment {
      if @time_zone.shows(other, wall) { moment <= other }
    })
}

// When their clock first shows this time, or jumps past it. So a later time never gives an earlier
// minute, and stretches stay in order when the clocks change.
pub fn Calendar.minute_at(self, date: Date, clock: TimeOfDay) -> Minute {
  spec wall = LocalTime { date, time: clock }
  claim every moment: Moment {
    if 0 < date.year < 9999 and @first_shows(wall, moment) {
      result * 60 <= moment.seconds() < (result + 1) * 60
    }
  }

  minute_of(match @time_zone.to_moment(LocalTime { date, time: clock }) {
    :unique(moment) | :ambiguous(moment, _) => moment
    :skipped(earlier, later) => @time_zone.next_change(earlier) else later
  })
}

pub fn Calendar.start_of(self, date: Date) -> Minute { @minute_at(date, day_hours.on_the_hour(0)) }

// Whether their clock has reached a stretch's start on that date, and hasn't yet reached its end.
spec fn Calendar.is_during(self, date: Date, stretch: Stretch, minute: Minute) -> Bool {
  ends_at_midnight = stretch.end.hour == 0 and stretch.end.minute == 0
  end_date = if ends_at_midnight { shift(date, 1) } else { date }
  @minute_at(date, stretch.start) <= minute < @minute_at(end_date, stretch.end)
}

// Whether a minute is in a date's exception or, only if it has none, in its usual hours.
spec fn Calendar.is_posted_on(self, date: Date, minute: Minute) -> Bool {
  posted = @exceptions.get(date) else @week[date.weekday() - 1]
  any stretch in posted { @is_during(date, stretch, minute) }
}

// Returns none if the clocks skip the whole stretch.
fn Calendar.span_of(self, date: Date, stretch: Stretch) -> Span? {
  claim every minute: Minute {
    @is_during(date, stretch, minute) == (result is some(span) and span.start <= minute < span.end)
  }

  end_date = if stretch.end_minute() == day_hours.minutes_per_day { shift(date, 1) } else { date }
  (start, end) = (@minute_at(date, stretch.start), @minute_at(end_date, stretch.end))
  if start < end { Span { start, end } } else { none }
}

// What they'd work on that date if it had no exception.
pub fn Calendar.usual_spans(self, date: Date) -> List<Span> {
  @week[date.weekday() - 1].filter_map(stretch => @span_of(date, stretch))
}

// Has all of their work between two moments, and some on either side.
pub fn Calendar.working_time(self, first: Minute, last: Minute) -> WorkingTime {
  // It has every minute that's posted for these dates, and no other.
  spec dates = shift(@local(first).date, -1).through(@local(last).date)
  claim every minute: Minute {
    result.works_in(minute) == any date in dates { @is_posted_on(date, minute) }
  }

  var hours = WorkingTime()
  for i, date in shift(@local(first).date, -1).through(@local(last).date) {
    invariant every minute: Minute {
      hours.works_in(minute) == any earlier in dates[..i] { @is_posted_on(earlier, minute) }
    }

    spec before = hours
    stretches = day_hours.in_order(@hours_on(date))
    for j, stretch in stretches {
      invariant every minute: Minute {
        is_added = any earlier in stretches[..j] { @is_during(date, earlier, minute) }
        hours.works_in(minute) == (before.works_in(minute) or is_added)
      }

      if @span_of(date, stretch) is some(worked) { hours.add(worked) }
    }
  }

  hours
}
