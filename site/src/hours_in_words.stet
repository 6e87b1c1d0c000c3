// A day's hours in words, whose lines only break between stretches.
import ../../share/day_hours { DayHours }
import ./words

pub view HoursInWords(hours: DayHours) {
  for i, phrase in words.hour_phrases(hours) key i {
    if i > 0 { ", " }
    <span class="unbroken">{phrase}</span>
  }
}
