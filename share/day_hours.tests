// Reads hours such as "09:00-12:00 13:00-17:00".
pub fn stretches(text: Str) -> List<Stretch> {
  text.words().list().map(word => Stretch { start: clock(word[..5]), end: clock(word[6..]) })
}

pub fn clock(text: [u8]) -> TimeOfDay { TimeOfDay.parse(text) else panic("that isn't a time") }

// The same hours from Monday to Friday, and the weekend off.
pub fn weekdays(text: Str) -> Week {
  List.filled_by(7, day => DayHours(stretches(if day < 5 { text } else { "" })))
}

test "a day's stretches may touch, come in any order, and run to midnight" {
  text = each("", "09:00-12:00 12:00-17:00", "22:00-00:00 00:00-06:00", "00:00-00:00")
  expect DayHours.of(stretches(text)) is not none
}

test "a day's stretches can't be empty, run backward, overlap or be too many" {
  text = each(
    "09:00-09:00",
    "22:00-06:00",
    "09:00-12:01 12:00-17:00",
    "09:00-17:00 09:00-17:00",
    "23:00-23:30 09:00-00:00",
    "01:00-02:00 03:00-04:00 05:00-06:00 07:00-08:00 09:00-10:00 11:00-12:00 13:00-14:00",
  )
  expect DayHours.of(stretches(text)) is none
}

test "leaving early cuts the stretch that's under way, and drops later ones" {
  usual = stretches("09:00-12:00 13:00-00:00")
  expect cut_short(usual, clock("15:30"), []) == stretches("09:00-12:00 13:00-15:30")
  expect cut_short(usual, clock(each("12:00", "12:30", "13:00")), []) == stretches("09:00-12:00")
  expect cut_short(usual, clock("09:00"), []).is_empty()
}
