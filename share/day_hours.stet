// Working hours as people enter them: times on their own clock, with no date or time zone.
import time { TimeOfDay }

pub const minutes_per_day = 24 * 60
pub const max_stretches = 6

// An unbroken stretch of work within one date. An end of 00:00 is the midnight that ends the date.
pub data Stretch { start: TimeOfDay, end: TimeOfDay }

pub fn minute_of_day(clock: TimeOfDay) -> Int { clock.hour * 60 + clock.minute }

pub fn on_the_hour(hour: time.Hour) -> TimeOfDay { TimeOfDay { hour, minute: 0, second: 0, ms: 0 } }

pub fn Stretch.start_minute(self) -> Int { minute_of_day(@start) }

pub fn Stretch.end_minute(self) -> Int {
  if minute_of_day(@end) == 0 { minutes_per_day } else { minute_of_day(@end) }
}

pub fn in_order(stretches: [Stretch]) -> List<Stretch> {
  stretches.sorted_by(stretch => stretch.start_minute())
}

pub fn all_run_forward(stretches: [Stretch]) -> Bool {
  stretches.all(stretch => stretch.start_minute() < stretch.end_minute())
}

pub fn are_apart(stretches: [Stretch]) -> Bool {
  stretches.all(stretch => stretches.count(other => overlap(stretch, other)) <= 1)
}

fn overlap(a: Stretch, b: Stretch) -> Bool {
  a.start_minute() < b.end_minute() and b.start_minute() < a.end_minute()
}

// One date's work, in any order. It's empty on a day off.
pub type DayHours = List<Stretch>
  where it.size <= max_stretches, "A day can have up to six stretches of work.",
    all_run_forward(it),
    "Hours have to end after they start. For a night shift, end at midnight and put the rest on the next day.",
    are_apart(it), "These hours overlap."

// Monday comes first.
pub type Week = List<DayHours> where it.size == 7, "A week has seven days."

pub spec fn covers(stretches: [Stretch], minute: Int) -> Bool {
  any stretch in stretches { stretch.start_minute() <= minute < stretch.end_minute() }
}

// The stretches that leaving at that time would drop whole.
pub fn not_begun(stretches: [Stretch], leaving: TimeOfDay) -> List<Stretch> {
  stretches.filter(it => it.start_minute() >= minute_of_day(leaving))
}

// What's left of a day for someone who leaves at that time, but still works those that are `kept`.
pub fn cut_short(stretches: [Stretch], leaving: TimeOfDay, kept: [Stretch]) -> List<Stretch> {
  // Leaving early takes away every minute from then on that isn't kept, and never adds one.
  claim every minute in 0..minutes_per_day {
    is_kept = any it in stretches {
      kept.has(it) and it.start_minute() <= minute < it.end_minute()
    }

    covers(result, minute)
      == (covers(stretches, minute) and (minute < minute_of_day(leaving) or is_kept))
  }

  claim every stretch in kept {
    if stretches.has(stretch) { result.has(stretch) }
  }

  worked = stretches.filter(it => it.start_minute() < minute_of_day(leaving) or kept.has(it))
  worked.map(it => Stretch {
    start: it.start,
    end: if it.end_minute() > minute_of_day(leaving) and not kept.has(it) {
      leaving
    } else {
      it.end
    },
  })
}
