// Proves what working time means on its owner's clock, while that isn't being changed. None of this
// is ever run. The days around a clock change are left to calendar.tests.
part of calendar

// Whether their clock stays `offset` minutes ahead of UTC, from two weeks before a period until two
// weeks after it. The period has to fall in the years from 1970 to about 9500.
pub spec fn Calendar.is_steady(self, first: Minute, last: Minute, offset: Int) -> Bool {
  fortnight = 14 * 1440
  0 <= first <= last <= 4_000_000_000
    and -1440 <= offset <= 1440
    and (every moment: Moment {
      if (first - fortnight) * 60 <= moment.seconds() <= (last + fortnight) * 60 {
        @time_zone.offset_at(moment).seconds == offset * 60
      }
    })
}

// Away from a clock change, nobody is counted as working unless their own clock is within the hours
// that they posted for its date, or as off when it is. This doesn't rest on `minute_at`, or on
// which dates `working_time` visits.
pub proof fn works_by_own_clock(
  person: Calendar,
  first: Minute,
  last: Minute,
  offset: Int,
  minute: Minute,
) {
  require person.is_steady(first, last, offset) and first <= minute <= last

  spec shown = person.time_zone.to_local(Moment.from_seconds(minute * 60))
  spec posted = person.exceptions.get(shown.date) else person.week[shown.date.weekday() - 1]
  spec is_posted = day_hours.covers(posted, shown.time.hour * 60 + shown.time.minute)
  claim if person.working_time(first, last) returns hours { hours.works_in(minute) == is_posted }

  steady_local(person, first, last, offset, first)
  steady_local(person, first, last, offset, last)
  steady_local(person, first, last, offset, minute)
  spec dates = shift(person.local(first).date, -1).through(person.local(last).date)
  prove dates.has(shown.date)
  prove every date in dates {
    every stretch: Stretch {
      person.is_during(date, stretch, minute)
        == (date == shown.date
          and stretch.start_minute() <= day_hours.minute_of_day(shown.time) < stretch.end_minute())
    }
  } by {
    steady_minute_at(person, first, last, offset, date, stretch.start)
    steady_minute_at(person, first, last, offset, date, stretch.end)
    steady_minute_at(person, first, last, offset, shift(date, 1), stretch.end)
  }

  prove person.is_posted_on(shown.date, minute) == is_posted
  prove every date in dates {
    if person.is_posted_on(date, minute) { date == shown.date }
  }

  prove (any date in dates { person.is_posted_on(date, minute) }) == is_posted
}

spec fn wall_minute(date: Date, clock: TimeOfDay) -> Int {
  time.epoch_day(date) * 1440 + clock.hour * 60 + clock.minute
}

proof fn steady_local(person: Calendar, first: Minute, last: Minute, offset: Int, minute: Minute) {
  require person.is_steady(first, last, offset) and first <= minute <= last
  claim wall_minute(person.local(minute).date, person.local(minute).time) == minute + offset
}

proof fn steady_minute_at(
  person: Calendar,
  first: Minute,
  last: Minute,
  offset: Int,
  date: Date,
  clock: TimeOfDay,
) {
  require person.is_steady(first, last, offset)
  require first - 3 * 1440 <= time.epoch_day(date) * 1440 <= last + 3 * 1440
  claim person.minute_at(date, clock) == wall_minute(date, clock) - offset

  prove 0 < date.year < 9999
  prove person.time_zone.shows(date.at(clock) - 1m * offset, LocalTime { date, time: clock })
}
