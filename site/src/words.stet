// How times, hours and places are written on every screen.
import locale
import time { Date }
import ../../share/day_hours { Stretch }
import ../../share/reading { Reading }
import ../../src/stamp { Stamp }
import ../../src/watches { NextMessage }

pub fn zone_label(zone_name: Str) -> Text { zone_name.replace("_", " ") }

pub fn day(date: Date) -> Text {
  "{locale.date(date, :short_weekday)}, {locale.date(date, :month_and_day)}"
}

pub fn days(first: Date, until: Date?) -> Text {
  if until is some(last) { "{day(first)} to {day(last)}" } else { day(first) }
}

pub fn hours(stretches: [Stretch]) -> Text { hour_phrases(stretches).join(", ") }

// One for each stretch, in order, or else one that says that there are none.
pub fn hour_phrases(stretches: [Stretch]) -> List<Text> {
  if stretches.is_empty() { return ["Not working"] }
  day_hours.in_order(stretches).map(it => "{locale.time(it.start)} – {locale.time(it.end)}")
}

// "America/New_York" gives "New York".
pub fn city(zone_name: Str) -> Text { zone_label(zone_name.cut_last('/').1 else zone_name) }

// A length of working time, which is never counted in days.
pub fn work(minutes: Int) -> Text {
  match (minutes / 60, minutes % 60) {
    (0, rest) => "{rest} min"
    (whole, 0) => "{whole} h"
    (whole, rest) => "{whole} h {rest} min"
  }
}

// Names the weekday if that's clear, and otherwise the date as well. `today` has to be on the same
// clock as `local`.
pub fn moment(local: Reading, today: Date) -> Text {
  match time.days_between(today, local.date) {
    0..=6 => "{locale.date(local.date, :short_weekday)} {time_of(local)}"
    else => dated(local)
  }
}

pub fn on_my_clock(stamp: Stamp, now: Stamp) -> Text { moment(stamp.mine, now.mine.date) }

// It's worded from the colleague's own today. Returns none once they've left.
pub fn for_them(stamp: Stamp, now: Stamp) -> Text? {
  "{moment(try stamp.theirs, try now.theirs?.date)} for them"
}

pub fn dated(local: Reading) -> Text { "{day(local.date)}, {time_of(local)}" }

fn time_of(local: Reading) -> Text {
  which = match local.coming {
    :only => ""
    :first => " (before the clocks go back)"
    :again(_) => " (after the clocks go back)"
  }

  "{locale.time(local.time)}{which}"
}

pub fn time_left(minutes: Int) -> Text {
  if minutes <= 0 { "right now" } else { "in {locale.duration(1m * minutes)}" }
}

// What the last moment for a message is called, on a card and in a drawing.
pub table last_call(next: NextMessage) -> Str {
  :first_question => "Ask by"
  :answer         => "Needed by"
  :follow_up      => "Follow up by"
}

// A conversation's messages are Q1, A1, Q2 and so on, from index 0.
pub fn message(index: Int) -> Text { "{if index % 2 == 0 { "Q" } else { "A" }}{index / 2 + 1}" }
