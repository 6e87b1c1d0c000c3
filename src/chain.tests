import ./working_time { finish_slowly, working, working_in }

// Each "day" is 100 minutes. The asker works from 10 to 40, and the colleague from 30 to 60.
fn overlapping_pair() -> Pair {
  Pair {
    asker: working([(10, 40), (110, 140), (210, 240)]),
    colleague: working([(30, 60), (130, 160), (230, 260)]),
    reply_minutes: 8,
  }
}

test "a follow-up that isn't finished by the end of work waits for the next day" {
  expect overlapping_pair().fastest(0, 200)
    == [Exchange { asked: 10, answered: 38 }, Exchange { asked: 116, answered: 138 }]
}

test "an answer at the deadline counts, and one a minute after it doesn't" {
  expect overlapping_pair().fastest(0, 138).size == 2
  expect overlapping_pair().fastest(0, 137).size == 1
}

test "nothing fits if the deadline has passed, or if either person never works" {
  expect overlapping_pair().fastest(200, 100).is_empty()
  expect Pair { ..overlapping_pair(), asker: working([]) }.fastest(0, 300).is_empty()
  expect Pair { ..overlapping_pair(), colleague: working([]) }.fastest(0, 300).is_empty()
}

// Each item says whether the asker works in that minute, and whether the colleague does.
fn pair_of(minutes: [(Bool, Bool)], extra: u8) -> Pair {
  Pair {
    asker: working_in(minutes.map(both => both.0)),
    colleague: working_in(minutes.map(both => both.1)),
    reply_minutes: Int(extra % 3) + 1,
  }
}

test "the chain matches one that's lived minute by minute" (
  minutes: List<(Bool, Bool)>,
  extra: u8,
) {
  pair = pair_of(minutes, extra)
  (asker, colleague) = (minutes.map(both => both.0), minutes.map(both => both.1))
  var expected = List<Exchange>()
  var question: Int? = asker.find(true)
  while question is some(asked) {
    answered = finish_slowly(colleague, asked, pair.reply_minutes) else break
    if not asker[answered - 1..].has(true) { break }  // They won't be at work to read it.
    expected.push(Exchange { asked, answered })
    question = finish_slowly(asker, answered, pair.reply_minutes)
  }

  expect pair.fastest(0, minutes.size) == expected
}

test "the last call is the end of the asker's day, if the colleague could start later" {
  expect overlapping_pair().last_call(210, 1) == 140
  expect overlapping_pair().last_call(300, 1) == 232  // They aren't back to read a later answer.
  expect overlapping_pair().last_call(240, 1) == 232
  expect overlapping_pair().last_call(300, 2) == 140
  expect overlapping_pair().last_call(300, 4) is none
}

test "the last call matches a try of every minute" (minutes: List<(Bool, Bool)>, extra: u8) {
  (pair, deadline) = (pair_of(minutes, extra), minutes.size)
  for count in 1..=3 {
    expected = List
      .filled_by(deadline + 1, i => i)
      .last_where(now => pair.asker.is_at_work(now) and pair.fastest(now, deadline).size >= count)
    expect pair.last_call(deadline, count) == expected
  }
}
