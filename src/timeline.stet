// What it takes to draw anyone's hours along one of the viewer's days.
import time { Date, TimeOfDay }
import ../share/day_hours { DayHours, Stretch, on_the_hour }
import ../share/span { Minute, Span }
import ./calendar { Calendar, shift }

pub data Tick { minute: Minute, clock: TimeOfDay }

// It isn't 24 hours long when the clocks change, so each day has its own ticks.
pub data Day { date: Date, span: Span, ticks: List<Tick> }

// `stretch` is on the viewer's clock.
pub data Work { span: Span, stretch: Stretch }

// The date and the hours are on their owner's clock. `taken` is the usual hours that it takes away
// from the day that's shown, which may be none.
pub data ExceptionDate { date: Date, hours: DayHours, taken: List<Span> }

pub data Lane { work: List<Work> = [], exceptions: List<ExceptionDate> = [] }

// Returns none for a date that the viewer's zone skips, as when it moves across the date line.
pub fn day_of(viewer: Calendar, date: Date) -> Day? {
  (start, end) = (viewer.start_of(date), viewer.start_of(shift(date, 1)))
  if start >= end { return none }
  ticks = List.filled_by(8, i => tick_at(viewer, viewer.minute_at(date, on_the_hour(i * 3))))
  Day { date, span: Span { start, end }, ticks }
}

pub fn tick_at(person: Calendar, minute: Minute) -> Tick {
  Tick { minute, clock: person.local(minute).time }
}

pub fn lane_of(viewer: Calendar, person: Calendar, shown: Span) -> Lane {
  var lane = Lane {}
  for worked in person.working_time(shown.start, shown.end).spans {
    part = worked.between(shown.start, shown.end) else continue
    stretch = Stretch { start: viewer.local(part.start).time, end: viewer.local(part.end).time }
    lane.work.push(Work { span: part, stretch })
  }

  for date in person.local(shown.start).date.through(person.local(shown.end).date) {
    hours = person.exceptions.get(date) else continue
    part = shown.between(person.start_of(date), person.start_of(shift(date, 1))) else continue
    usual = person.usual_spans(date).filter_map(it => it.between(part.start, part.end))
    worked = lane.work.map(it => it.span)
    taken = usual.flat_map(it => it.without(worked))
    lane.exceptions.push(ExceptionDate { date, hours, taken })
  }

  lane
}
