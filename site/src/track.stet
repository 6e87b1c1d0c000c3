// The pieces that are drawn along a day. Each is placed by percentages of its parent's width.
import locale
import ../../share/span { Minute, Span }
import ../../src/timeline { Day, Lane, Tick }
import ./words

pub type BarKind = work | exception | shared | replying | waiting | recorded | gone
pub type MarkKind = tick | now | last_call | cutoff | deadline | question | answer

fn percent(minutes: Int, day: Span) -> F64 {
  (10_000.0 * F64(minutes) / F64(day.minutes())).round() / 100.0
}

pub view Bar(kind: BarKind, part: Span, day: Span, label: Str = "", tip: Text? = none) {
  <div
    class="bar {kind.name}"
    style.left="{percent(part.start - day.start, day)}%"
    style.width="{percent(part.minutes(), day)}%"
    data-tip={tip}
  >
    if not label.is_empty() { <span>{label}</span> }
  </div>
}

// Draws nothing if the minute is on another day. If it's hemmed in, its label goes after it.
pub view Mark(
  kind: MarkKind,
  minute: Minute,
  day: Span,
  label: Str = "",
  is_recorded: Bool = false,
  is_hemmed_in: Bool = false,
) {
  live left = percent(minute - day.start, day)

  if day.has(minute) {
    <div
      class="mark {kind.name}"
      class.recorded={is_recorded}
      class.early={@left < 15.0 or (is_hemmed_in and @left < 93.0)}
      class.late={@left > 80.0}
      style.left="{@left}%"
    >
      if not label.is_empty() { <span>{label}</span> }
    </div>
  }
}

// One person's hours. `children` is drawn over them.
pub view Track(day: Day, lane: Lane, is_mine: Bool, children: view()) {
  <div class="track" class.mine={is_mine}>
    for i, tick in day.ticks key i {
      <Mark kind={:tick} minute={tick.minute} day={day.span}/>
    }
    for dated in lane.exceptions key dated.date {
      tip = "Exception on {words.day(dated.date)}, local time: {words.hours(dated.hours)}"
      for part in dated.taken key part.start {
        <Bar kind={:exception} part={part} day={day.span} tip={tip}/>
      }
    }
    for work in lane.work key work.span.start {
      <Bar kind={:work} part={work.span} day={day.span} tip={words.hours([work.stretch])}/>
    }
    children()
  </div>
}

pub view Axis(ticks: List<Tick>, day: Span) {
  <div class="axis" aria-hidden="true">
    for i, tick in ticks key i {
      <span style.left="{percent(tick.minute - day.start, day)}%">{locale.time(tick.clock)}</span>
    }
  </div>
}

// One entry of a drawing's legend.
pub view Key(kind: BarKind, label: Str, is_mine: Bool = false) {
  <li class="key">
    <div class="track swatch" class.mine={is_mine}><div class="bar {kind.name}"></div></div>
    {label}
  </li>
}
