pub fn working(spans: [(Minute, Minute)]) -> WorkingTime {
  var hours = WorkingTime()
  for (start, end) in spans { hours.add(Span { start, end }) }
  hours
}

// Someone who works in minute `i` if `minutes[i]` is true.
pub fn working_in(minutes: [Bool]) -> WorkingTime {
  var hours = WorkingTime()
  for i, is_working in minutes {
    if is_working { hours.add(Span { start: i, end: i + 1 }) }
  }

  hours
}

// A slow model of `finish`, which lives through each minute.
pub fn finish_slowly(minutes: [Bool], received: Int, needed: Int) -> Int? {
  var done = 0
  for i, is_working in minutes {
    if is_working and i >= received { done += 1 }
    if done == needed { return i + 1 }
  }

  none
}

test "a reply pauses over a break, and can be sent as work ends" {
  hours = working([(100, 160), (200, 260)])
  expect hours.finish(0, 60) == 160
  expect hours.finish(101, 60) == 201
  expect hours.finish(201, 60) is none
}

test "a message can wait until the last of the work that its reply needs" {
  hours = working([(100, 160), (200, 260)])
  expect hours.latest_start(999, 60) == 200
  expect hours.latest_start(259, 60) == 159
  expect hours.latest_start(159, 60) is none
}

test "spans that touch become one" {
  expect working([(0, 10), (10, 20)]).spans == [Span { start: 0, end: 20 }]
}

test "a reply is sent when the slow model sends it" (minutes: List<Bool>, received: u8, extra: u8) {
  needed = Int(extra % 8) + 1
  expect working_in(minutes).finish(received, needed) == finish_slowly(minutes, received, needed)
}
