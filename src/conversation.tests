import ./working_time { working, working_in }

// Each "day" is 100 minutes. The asker works from 10 to 40, and the colleague from 30 to 60.
fn at(now: Minute, steps: [Minute]) -> Conversation {
  pair = Pair {
    asker: working([(10, 40), (110, 140), (210, 240)]),
    colleague: working([(30, 60), (130, 160), (230, 260)]),
    reply_minutes: 8,
  }

  Conversation { pair, turn: Turn.after(steps), now, due: 300 }
}

test "time that has gone into a reply counts, and a late one waits for its writer to be at work" {
  first_answer = each((35, 38), (38, 38), (39, 39), (60, 60), (61, 130))
  expect at(first_answer.0, [5]).fastest()[0] == Exchange { asked: 5, answered: first_answer.1 }
  expect at(41, [5, 6]).fastest()[0] == Exchange { asked: 110, answered: 138 }
}

test "an answer is needed in time for the follow-up, and within the colleague's hours" {
  expect [1, 2, 3, 4].map(count => at(20, [20]).last_call(count)) == [240, 160, 132, none]
  expect at(132, [20]).last_call(3) == 132 and at(133, [20]).last_call(3) is none
}

test "a follow-up that can't be written by its last moment doesn't fit" {
  expect at(228, [10, 224]).last_call(1) == 232
  expect at(228, [10, 225]).last_call(1) is none and at(228, [10, 225]).fastest().is_empty()
}

// Tries every chain, minute by minute. `works[0]` is the asker's minutes, and `works[1]` the
// colleague's. The deadline is where they end.
data Search { works: List<List<Bool>>, reply: Int, now: Int }

fn Search.is_at_work(self, writer: Int, moment: Int) -> Bool {
  @works[writer].get(moment) == true or @works[writer].get(moment - 1) == true
}

// When the message with this index could be sent, if the one before it was at `previous`.
fn Search.choices(self, index: Int, previous: Int) -> List<Int> {
  moments = List.filled_by(@works[0].size + 1, i => i).filter(it => it >= max(@now, previous))
  moments.filter(sent => {
    @is_at_work(index % 2, sent)
      and (index == 0 or @works[index % 2][previous..sent].count(it => it) >= @reply)
      and (index % 2 == 0 or moments.any(it => it >= sent and @is_at_work(0, it)))
  })
}

// Whether `left` more messages can follow one that's sent then.
fn Search.can_go_on(self, index: Int, sent: Int, left: Int) -> Bool {
  var reached: List<Int> = [sent]
  for next in index + 1..=index + left {
    reached = Set.of(reached.flat_map(it => @choices(next, it))).keys()
  }

  not reached.is_empty()
}

type Minutes = List<(Bool, Bool)> where it.size <= 24

test "what fits, and the last moment, match a search of every chain" (
  minutes: Minutes,
  extra: u8,
  first: u8,
  second: u8,
) {
  works = [minutes.map(it => it.0), minutes.map(it => it.1)]
  (reply, now) = (Int(extra % 2) + 1, Int(first) % (minutes.size / 2 + 1))
  (search, last) = (Search { works, reply, now }, Int(second) % (now + 1))
  pair = Pair { asker: working_in(works[0]), colleague: working_in(works[1]), reply_minutes: reply }
  for taken in 0..=2 {
    turn = Turn.after(List.filled(taken, Minute(last)))
    rest = Conversation { pair, turn, now, due: minutes.size }
    for count in 1..=3 {
      left = 2 * count - 1 - taken % 2
      in_time = search.choices(taken, last).filter(it => search.can_go_on(taken, it, left))
      expect rest.last_call(count) == in_time.last()
      expect (rest.fastest().size >= count) == not in_time.is_empty()
    }

    var previous = last
    for i, sent in rest.fastest().flat_map(it => [it.asked, it.answered]) {
      if i < taken % 2 { continue }
      expect search.choices(taken + i - taken % 2, previous).first() == sent
      previous = sent
    }
  }
}
