import random
import tzdata
import ../share/day_hours { stretches, weekdays }
import ./helpers { day }
import ./model { odd_zones }

fn calendar_in(zone_name: Str, week: Week) -> Calendar {
  Calendar { time_zone: tzdata.load(zone_name) else panic("no such zone"), week, exceptions: Map() }
}

fn every_day(text: Str) -> Week { List.filled(7, DayHours(stretches(text))) }

// Lists the spans that start on a date in UTC, by their times in UTC.
fn in_utc(person: Calendar, date: Str) -> List<Text> {
  midnight = minute_of(day(date).start_of_day())
  person.working_time(midnight, midnight + 2880).spans
    .filter(it => midnight <= it.start < midnight + 1440)
    .map(it => "{zone.format("%R", moment_of(it.start))}-{zone.format("%R", moment_of(it.end))}")
}

test "hours are on their owner's clock, so Monday in Auckland starts on Sunday" {
  expect in_utc(calendar_in("Pacific/Auckland", weekdays("09:00-17:00")), "2027-02-28")
    == ["20:00-04:00"]
  expect in_utc(calendar_in("Asia/Kathmandu", weekdays("09:00-17:00")), "2027-03-01")
    == ["03:15-11:15"]
}

test "an exception replaces its own date, and no other" {
  var person = calendar_in("UTC", weekdays("09:00-17:00"))
  person.exceptions[day("2027-03-01")] = []
  person.exceptions[day("2027-03-02")] = stretches("18:00-19:00")
  person.exceptions[day("2027-03-06")] = stretches("10:00-11:00")
  expect in_utc(person, "2027-03-01").is_empty()
  expect in_utc(person, "2027-03-02") == ["18:00-19:00"]
  expect in_utc(person, "2027-03-06") == ["10:00-11:00"]
  expect in_utc(person, "2027-03-08") == ["09:00-17:00"]
}

test "a night shift is one span, which a day off cuts at midnight" {
  var person = calendar_in("UTC", every_day("22:00-00:00 00:00-06:00"))
  expect in_utc(person, "2027-03-01") == ["22:00-06:00"]
  person.exceptions[day("2027-03-02")] = []
  expect in_utc(person, "2027-03-01") == ["22:00-00:00"]
}

test "an hour that the clocks skip isn't worked, and one that they repeat is" {
  person = calendar_in("America/New_York", every_day("00:00-04:00"))
  expect in_utc(person, "2027-03-14") == ["05:00-08:00"]
  expect in_utc(person, "2027-11-07") == ["04:00-09:00"]

  in_the_gap = calendar_in("America/New_York", every_day("02:10-02:20 02:30-03:15"))
  expect in_utc(in_the_gap, "2027-03-14") == ["07:00-07:15"]
}

test "in every zone, working round the clock leaves no gap or overlap when the clocks change" {
  week = every_day("00:00-00:30 00:30-01:30 01:30-02:15 02:15-03:05 03:05-23:30 23:30-00:00")
  for name in tzdata.names() {
    person = calendar_in(name, week)
    for start in ["2027-01-01", "2027-07-01"] {
      change = minute_of(person.time_zone.next_change(day(start).start_of_day()) else continue)
      expect person.working_time(change - 1440, change + 1440).spans.size == 1
    }
  }
}

// Each item of `hours` says whether they work in that hour of the day.
fn hourly(hours: [Bool; 24]) -> DayHours {
  var found = List<Stretch>()
  for hour, is_working in hours {
    if is_working and found.size < day_hours.max_stretches {
      start = day_hours.on_the_hour(hour)
      found.push(Stretch { start, end: start.plus(1h) })
    }
  }

  found.reversed()
}

test "a minute is worked just when its owner's clock is within their posted hours" (
  usual: [[Bool; 24]; 7],
  instead: [Bool; 24],
  place: u8,
) {
  zones: [Str] = ["Pacific/Kiritimati", "Asia/Kathmandu", "America/St_Johns", "Pacific/Pago_Pago"]
  var person = calendar_in(zones[place % 4], usual.map(hours => hourly(hours)))
  person.exceptions[day("2027-03-03")] = hourly(instead)
  first = minute_of(day("2027-03-01").start_of_day())
  worked = person.working_time(first, first + 7 * 1440)
  for minute in first..first + 7 * 1440 by 45 {
    Reading { date, time: clock, .. } = person.local(minute)
    posted = hourly(if date == day("2027-03-03") { instead } else { usual[date.weekday() - 1] })
    expect worked.spans.any(it => it.has(minute)) == posted.any(it => it.start.hour == clock.hour)
  }
}

test "around a clock change, any hours and exceptions give the minutes that a watched clock does" (
  seed: u32,
) {
  var rng = random.new(seed)
  zones = if rng.below(4) == 0 { tzdata.names() } else { odd_zones.map(name => Text(name)) }
  (zone_name, from) = (zones[rng.below(zones.size)], shift(day("2027-01-01"), rng.below(730)))
  time_zone = model.zone_named(zone_name)
  change = time_zone.next_change(from.start_of_day()) else from.start_of_day()
  dates = shift(time.date(change), -3).through(shift(time.date(change), 3))
  posted = model.drawn_posts(edit rng, zone_name, dates)
  (first, last) =
    (minute_of(change) + 60 - rng.below(1500), minute_of(change) + 61 + rng.below(1500))

  person = Calendar { time_zone, week: posted.week, exceptions: posted.exceptions }
  worked = person.working_time(first, last)
  for i, is_working in posted.lived(first, last) {
    expect worked.spans.any(it => it.has(first + i)) == is_working
  }

  for minute in minute_of(change) - 130..minute_of(change) + 130 {
    expect person.local(minute) == model.reading_in(time_zone, minute)
  }
}
