// What's still to come between two people, going on from the steps that have been recorded.
import ../share/span { Minute }
import ./chain { Exchange, Pair }

pub type Turn = to_ask | awaiting(asked: Minute) | to_follow_up(answered: Minute)

// Steps are questions and answers in turn, and only the last matters to what comes next.
pub fn Turn.after(steps: [Minute]) -> Turn {
  last = steps.last() else return :to_ask
  if steps.size % 2 == 1 { :awaiting(last) } else { :to_follow_up(last) }
}

pub data Conversation { pair: Pair, turn: Turn, now: Minute, due: Minute }

// When the next message's writer will have had the reply time. That may have passed.
pub fn Conversation.ready(self) -> Minute? {
  match @turn {
    :to_ask => @now
    :awaiting(asked) => @pair.colleague.finish(asked, @pair.reply_minutes)
    :to_follow_up(answered) => @pair.asker.finish(answered, @pair.reply_minutes)
  }
}

// The exchanges whose answers are still to come, with each message as early as it can be. If an
// answer is awaited, the first exchange has the recorded question.
pub fn Conversation.fastest(self) -> List<Exchange> {
  earliest = max(@ready() else return [], @now)
  :awaiting(asked) = @turn else return @pair.fastest(earliest, @due)
  answered = @pair.colleague.first_at_work(earliest) else return []
  last_read = @pair.asker.last_at_work(@due) else return []
  if answered > last_read { return [] }

  var found: List<Exchange> = [Exchange { asked, answered }]
  follow_up = @pair.asker.finish(answered, @pair.reply_minutes) else return found
  found.append(@pair.fastest(follow_up, @due))
  found
}

// The last moment of its writer's hours to send the next message, and still read `count` more
// answers by the deadline. Returns none if that many no longer fit.
pub fn Conversation.last_call(self, count: Size) -> Minute? {
  require count > 0

  latest = try if @turn is :awaiting(_) {
    @last_answer(count)
  } else {
    @pair.last_call(@due, count)
  }

  if latest >= max(try @ready(), @now) { latest } else { none }
}

// The same for an answer, which is the first of `count`. It may have passed.
fn Conversation.last_answer(self, count: Size) -> Minute? {
  require count > 0

  needed = try if count == 1 {
    @pair.asker.last_at_work(@due)
  } else {
    @pair.asker.latest_start(try @pair.last_call(@due, count - 1), @pair.reply_minutes)
  }

  @pair.colleague.last_at_work(needed)
}
