// What's still to come between two people, going on from the steps that have been recorded.
import ../share/span { Minute }
import ./chain { Exchange, Pair }
import ./state { AnswerCount }
import ./working_time

pub type Turn = to_ask | awaiting(asked: Minute) | to_follow_up(answered: Minute)

// Steps are questions and answers in turn, and only the last matters to what comes next.
pub fn Turn.after(steps: [Minute]) -> Turn {
  claim match result {
    :to_ask => steps.is_empty()
    :awaiting(asked) => steps.size % 2 == 1 and steps.last() == asked
    :to_follow_up(answered) => steps.size % 2 == 0 and steps.last() == answered
  }

  last = steps.last() else return :to_ask
  if steps.size % 2 == 1 { :awaiting(last) } else { :to_follow_up(last) }
}

pub data Conversation { pair: Pair, turn: Turn, now: Minute, due: Minute }

// Whether a chain goes on from the steps, has nothing planned in the past, and gets each answer in
// time to be read. If an answer is awaited, the chain's first question is the recorded one.
pub spec fn Conversation.allows(self, chain: [Exchange]) -> Bool {
  first = chain.first() else return true
  match @turn {
    :to_ask => first.asked >= @now and @pair.hears_back(chain, @due)
    :to_follow_up(answered) => @follows(answered, chain)
    :awaiting(asked) => first.asked == asked
      and @may_answer(asked, first.answered)
      and @follows(first.answered, chain[1..])
  }
}

spec fn Conversation.may_answer(self, asked: Minute, answered: Minute) -> Bool {
  answered >= @now
    and @pair.colleague.is_at_work(answered)
    and @pair.colleague.can_reply(asked, answered, @pair.reply_minutes)
    and @pair.asker.can_read(answered, @due)
}

spec fn Conversation.follows(self, answered: Minute, chain: [Exchange]) -> Bool {
  first = chain.first() else return true
  first.asked >= @now
    and @pair.asker.can_reply(answered, first.asked, @pair.reply_minutes)
    and @pair.hears_back(chain, @due)
}

// When the first message that isn't recorded is sent.
spec fn Conversation.next_in(self, first: Exchange) -> Minute {
  if @turn is :awaiting(_) { first.answered } else { first.asked }
}

// When the next message's writer will have had the reply time. That may have passed.
pub fn Conversation.ready(self) -> Minute? {
  claim every moment: Minute {
    has_had_time = match @turn {
      :to_ask => moment >= @now
      :awaiting(asked) => @pair.colleague.can_reply(asked, moment, @pair.reply_minutes)
      :to_follow_up(answered) => @pair.asker.can_reply(answered, moment, @pair.reply_minutes)
    }

    has_had_time == (result is some(ready) and ready <= moment)
  }

  match @turn {
    :to_ask => @now
    :awaiting(asked) => @pair.colleague.finish(asked, @pair.reply_minutes)
    :to_follow_up(answered) => @pair.asker.finish(answered, @pair.reply_minutes)
  }
}

// The exchanges whose answers are still to come, with each message as early as it can be.
pub fn Conversation.fastest(self) -> List<Exchange> {
  claim @allows(result)

  // No other chain has more answers that are read in time, or gets any of them sooner.
  claim every other: List<Exchange> {
    if @allows(other) {
      other.size <= result.size
        and (every i in 0..other.size { result[i].answered <= other[i].answered })
    }
  }

  // Nothing is planned in the past, after the deadline, or in its writer's time off.
  claim every i, exchange in result {
    @now <= exchange.answered <= @due
      and @pair.colleague.is_at_work(exchange.answered)
      and ((i == 0 and @turn is :awaiting(_))
        or (@now <= exchange.asked and @pair.asker.is_at_work(exchange.asked)))
  }

  earliest = max(@ready() else return [], @now)
  :awaiting(asked) = @turn else return @pair.fastest(earliest, @due)
  answered = @pair.colleague.first_at_work(earliest) else return []
  last_read = @pair.asker.last_at_work(@due) else return []
  if answered > last_read { return [] }

  var found: List<Exchange> = [Exchange { asked, answered }]
  follow_up = @pair.asker.finish(answered, @pair.reply_minutes) else return found
  found.append(@pair.fastest(follow_up, @due))
  found
}

// The last moment of its writer's hours to send the next message, and still read `count` more
// answers by the deadline. Returns none if that many no longer fit.
pub fn Conversation.last_call(self, count: AnswerCount) -> Minute? {
  // Sending it then is early enough.
  claim if result is some(latest) {
    any chain: List<Exchange> {
      chain.size == count and @allows(chain) and @next_in(chain[0]) == latest
    }
  }

  // Sending it any later isn't, and there's a last moment whenever that many fit.
  claim every chain: List<Exchange> {
    if chain.size == count and @allows(chain) {
      result is some(latest) and @next_in(chain[0]) <= latest
    }
  }

  latest = try if @turn is :awaiting(_) {
    @last_answer(count)
  } else {
    @pair.last_call(@due, count)
  }

  if latest < max(try @ready(), @now) { return none }

  proof if @turn is :awaiting(asked) { starts_a_chain(self, asked, latest, count) }
  latest
}

proof fn starts_a_chain(rest: Conversation, asked: Minute, answered: Minute, count: AnswerCount) {
  require rest.turn == :awaiting(asked) and rest.may_answer(asked, answered)
  require any others: List<Exchange> { others.size == count - 1 and rest.follows(answered, others) }
  claim any chain: List<Exchange> {
    chain.size == count and rest.allows(chain) and rest.next_in(chain[0]) == answered
  }

  prove every others: List<Exchange> {
    if others.size == count - 1 and rest.follows(answered, others) {
      any chain: List<Exchange> {
        chain.size == count and rest.allows(chain) and rest.next_in(chain[0]) == answered
      }
    }
  } by {
    spec whole = [Exchange { asked, answered }] + others
    prove whole[1..] == others
    prove whole.size == count and rest.allows(whole) and rest.next_in(whole[0]) == answered
  }
}

// The same for an answer, which is the first of `count`. It may have passed.
fn Conversation.last_answer(self, count: AnswerCount) -> Minute? {
  claim if result is some(latest) and latest >= @now {
    @pair.colleague.is_at_work(latest)
      and @pair.asker.can_read(latest, @due)
      and (any others: List<Exchange> { others.size == count - 1 and @follows(latest, others) })
  }

  claim every answered: Minute {
    every others: List<Exchange> {
      is_heard = @pair.colleague.is_at_work(answered) and @pair.asker.can_read(answered, @due)
      if is_heard and others.size == count - 1 and @follows(answered, others) {
        result is some(latest) and answered <= latest
      }
    }
  }

  if count == 1 {
    latest = try @pair.colleague.last_at_work(try @pair.asker.last_at_work(@due))
    prove @follows(latest, List<Exchange>())
    return latest
  }

  follow_up = try @pair.last_call(@due, count - 1)
  needed = try @pair.asker.latest_start(follow_up, @pair.reply_minutes)
  latest = try @pair.colleague.last_at_work(needed)
  proof working_time.never_runs_back(@pair.asker, follow_up, latest)
  prove latest < follow_up <= @due and @pair.asker.is_at_work(follow_up)
  prove @pair.asker.can_reply(latest, follow_up, @pair.reply_minutes)
  latest
}

// The count and the last moment are worked out in opposite directions, but never disagree.
pub proof fn fits_until_last_call(rest: Conversation, count: AnswerCount) {
  claim if rest.fastest() returns chain {
    if rest.last_call(count) returns found { (chain.size >= count) == (found is not none) }
  }

  if rest.fastest() returns chain {
    prove if chain.size >= count { rest.allows(chain[..count]) }
  }
}

// Whether `count` answers are read in time if the next message is sent, and recorded, at `sent`.
spec fn Conversation.fits_after(self, sent: Minute, count: AnswerCount) -> Bool {
  if @turn is not :awaiting(_) {
    Conversation { ..self, turn: :awaiting(sent), now: sent }.last_call(count) is not none
  } else if count == 1 {
    @pair.asker.can_read(sent, @due)
  } else {
    Conversation { ..self, turn: :to_follow_up(sent), now: sent }.last_call(count - 1) is not none
  }
}

// Someone who goes by the last moment isn't then told that it was too late, and isn't hurried.
pub proof fn last_call_can_be_kept(rest: Conversation, count: AnswerCount, sent: Minute) {
  spec writer = if rest.turn is :awaiting(_) { rest.pair.colleague } else { rest.pair.asker }
  claim if rest.last_call(count) returns some(latest)
      and rest.pair.fastest(sent, rest.due) returns _ {
    writer.is_at_work(latest)
      and (if sent >= latest and writer.is_at_work(sent) {
        if rest.fits_after(sent, count) returns fits { fits == (sent == latest) }
      })
  }

  if rest.last_call(count) returns some(latest) and sent >= latest and writer.is_at_work(sent) {
    spec after = Conversation { ..rest, turn: :awaiting(sent), now: sent }
    if rest.turn is :awaiting(_) {
      prove every chain: List<Exchange> {
        if chain.size == count and rest.allows(chain) and chain[0].answered == sent {
          Conversation { ..after, turn: :to_follow_up(sent) }.allows(chain[1..])
        }
      }
    } else if rest.pair.fastest(sent, rest.due) returns quickest {
      prove every chain: List<Exchange> {
        if chain.size == count and after.allows(chain) { rest.allows(chain) }
      }

      if sent == latest {
        prove quickest.size >= count and rest.allows(quickest[..count])
        prove quickest[0].asked == sent
        prove after.allows(quickest[..count])
      }
    }
  }
}
