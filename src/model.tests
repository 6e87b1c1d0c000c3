// Drawn hours, and a slow model of when they're worked. The model is written from NOTES.md, and
// must share no code with calendar.stet, or one slip would change both.
import random { Rng }
import time { Date, TimeOfDay }
import tzdata
import zone { LocalTime, Zone }
import ../share/day_hours { DayHours, Stretch, Week }
import ../share/reading { Coming, Reading }

// All that one person has posted.
pub data Posted { zone_name: Text, week: Week, exceptions: Map<Date, DayHours> = Map() }

// Their clocks change at midnight, at 23:00, by half an hour, by two hours, for Ramadan or never,
// and they're up to 25 hours apart.
pub const odd_zones: [Str] = [
  "America/Havana", "America/Santiago", "America/Nuuk", "America/St_Johns", "America/Los_Angeles",
  "Australia/Lord_Howe", "Antarctica/Troll", "Africa/Casablanca", "Europe/London",
  "Pacific/Chatham", "Asia/Kathmandu", "Pacific/Kiritimati", "Pacific/Pago_Pago",
]

pub fn clock_at(minute: Int) -> TimeOfDay {
  TimeOfDay.from_ms_since_midnight(minute % 1440 * 60_000)
}

// Any minute of the day, but often a half hour near midnight, where clocks change.
pub fn drawn_minute(edit rng: Rng) -> Int {
  match rng.below(5) {
    0 => rng.below(2) * 1440
    1 => (46 + rng.below(11)) * 30 % 1440
    2 => rng.below(4 * 60)
    else => rng.below(1440)
  }
}

// Up to six stretches, in any order, which may touch.
pub fn drawn_hours(edit rng: Rng) -> DayHours {
  edges = List.filled_by(rng.below(8), _ => drawn_minute(edit rng)).sorted()
  var found = List<Stretch>()
  for i in 1..edges.size {
    if edges[i - 1] < edges[i] and rng.below(4) > 0 {
      found.push(Stretch { start: clock_at(edges[i - 1]), end: clock_at(edges[i]) })
    }
  }

  rng.shuffle(edit found)
  found
}

// About a third of the dates get an exception.
pub fn drawn_posts(edit rng: Rng, zone_name: Str, dates: [Date]) -> Posted {
  var posted = Posted { zone_name, week: List.filled_by(7, _ => drawn_hours(edit rng)) }
  for date in dates {
    if rng.below(3) == 0 { posted.exceptions[date] = drawn_hours(edit rng) }
  }

  posted
}

pub fn zone_named(name: Str) -> Zone { tzdata.load(name) else panic("no such zone") }

pub fn clock_in(place: Zone, minute: Int) -> LocalTime {
  place.to_local(Moment.from_seconds(minute * 60))
}

// Looks for the same time on either side. Clocks go back by half hours, and by two hours at most.
pub fn reading_in(place: Zone, minute: Int) -> Reading {
  shown = clock_in(place, minute)
  var coming = Coming.only
  for gap in [30, 60, 90, 120] {
    if clock_in(place, minute + gap) == shown { coming = :first }
    if clock_in(place, minute - gap) == shown { coming = :again(gap) }
  }

  Reading { date: shown.date, time: shown.time, coming }
}

// Whether they work in each minute of `first..last`, found by watching their clock. A time that's
// repeated means its first coming, so a clock that has gone back counts as standing still.
pub fn Posted.lived(self, first: Int, last: Int) -> List<Bool> {
  (place, warm_up) = (zone_named(@zone_name), 3 * 60)
  var furthest = clock_in(place, first - warm_up), found = List<Bool>()
  for minute in first - warm_up..last {
    shown = clock_in(place, minute)
    if shown.date.at(shown.time) > furthest.date.at(furthest.time) { furthest = shown }
    if minute >= first { found.push(@works_at(furthest)) }
  }

  found
}

fn Posted.works_at(self, shown: LocalTime) -> Bool {
  hours = @exceptions.get(shown.date) else @week[shown.date.weekday() - 1]
  hours.any(it => it.start <= shown.time and (shown.time < it.end or it.end == clock_at(0)))
}
