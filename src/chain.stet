// Chains of questions and answers between two people.
import ../share/span { Minute }
import ./working_time { WorkingTime }

pub data Pair { asker: WorkingTime, colleague: WorkingTime, reply_minutes: Size }
  where reply_minutes > 0

// When a question is sent, and when its answer is.
pub data Exchange { asked: Minute, answered: Minute }

// Whether their hours allow a chain. The first question is sent from work, each later message takes
// its writer the reply time, and the last answer isn't late.
pub spec fn Pair.allows(self, chain: [Exchange], deadline: Minute) -> Bool {
  (chain.size == 0
      or (@asker.is_at_work(chain[0].asked) and chain[chain.size - 1].answered <= deadline))
    and (every i in 0..chain.size {
      @colleague.can_reply(chain[i].asked, chain[i].answered, @reply_minutes)
    })
    and (every i in 1..chain.size {
      @asker.can_reply(chain[i - 1].answered, chain[i].asked, @reply_minutes)
    })
}

// Whether their hours allow a chain, and the asker is at work to read each answer by the deadline.
pub spec fn Pair.hears_back(self, chain: [Exchange], deadline: Minute) -> Bool {
  @allows(chain, deadline)
    and (every exchange in chain { @asker.can_read(exchange.answered, deadline) })
}

spec fn starts_from(chain: [Exchange], now: Minute) -> Bool {
  chain.size == 0 or chain[0].asked >= now
}

spec fn Pair.is_sent_from_work(self, exchange: Exchange) -> Bool {
  @asker.is_at_work(exchange.asked) and @colleague.is_at_work(exchange.answered)
}

// The chain in which each message is sent as early as it can be.
pub fn Pair.fastest(self, now: Minute, deadline: Minute) -> List<Exchange> {
  claim @hears_back(result, deadline) and starts_from(result, now)

  // No other chain has more answers that are read in time, or gets any of them sooner.
  claim every other: List<Exchange> {
    if @hears_back(other, deadline) and starts_from(other, now) {
      other.size <= result.size
        and (every i in 0..other.size { result[i].answered <= other[i].answered })
    }
  }

  // Nobody is told to ask in the past, or promised an answer before its question or too late.
  claim every exchange in result { now <= exchange.asked < exchange.answered <= deadline }

  // Nobody is shown sending a message in their time off.
  claim every exchange in result { @is_sent_from_work(exchange) }

  last_read = @asker.last_at_work(deadline) else return []
  var chain = List<Exchange>(), next_question = @asker.first_at_work(now)
  loop {
    invariant @allows(chain, deadline) and starts_from(chain, now)
    invariant every exchange in chain { now <= exchange.asked < exchange.answered <= last_read }
    invariant every exchange in chain { @is_sent_from_work(exchange) }
    invariant if next_question is some(next) { next >= now and @may_ask(chain, next) }
    invariant if next_question is some(next) { @asker.is_at_work(next) }
    invariant every other: List<Exchange> {
      if @hears_back(other, deadline) and starts_from(other, now) {
        is_ahead(chain, next_question, other)
      }
    }

    asked = next_question else return chain
    answered = @colleague.finish(asked, @reply_minutes) else return chain
    if answered > last_read { return chain }
    chain.push(Exchange { asked, answered })
    next_question = @asker.finish(answered, @reply_minutes)
  }
}

spec fn Pair.may_ask(self, so_far: [Exchange], moment: Minute) -> Bool {
  last = so_far.last() else return @asker.is_at_work(moment)
  @asker.can_reply(last.answered, moment, @reply_minutes)
}

spec fn is_ahead(so_far: [Exchange], next_question: Minute?, other: [Exchange]) -> Bool {
  (every i in 0..min(other.size, so_far.size) { so_far[i].answered <= other[i].answered })
    and (other.size <= so_far.size
      or (next_question is some(next) and next <= other[so_far.size].asked))
}

// Every reply takes time, so the answers come in order, and the last one is the latest.
proof fn no_answer_is_late(pair: Pair, chain: [Exchange], deadline: Minute, first: Size) {
  require pair.allows(chain, deadline)
  claim every i in first..chain.size { chain[i].answered <= deadline }

  if first + 1 < chain.size {
    no_answer_is_late(pair, chain, deadline, first + 1)
    working_time.never_runs_back(pair.asker, chain[first + 1].asked, chain[first].answered)
    working_time.never_runs_back(pair.colleague, chain[first + 1].answered, chain[first + 1].asked)
  }
}

// The latest moment to send the first question and still read `count` answers by the deadline. It
// may have passed.
pub fn Pair.last_call(self, deadline: Minute, count: Size) -> Minute? {
  require count > 0

  // Asking then is early enough.
  claim if result is some(latest) {
    any chain: List<Exchange> {
      chain.size == count and @hears_back(chain, deadline) and chain[0].asked == latest
    }
  }

  // Asking any later isn't.
  claim every chain: List<Exchange> {
    if chain.size == count and @hears_back(chain, deadline) {
      result is some(latest) and chain[0].asked <= latest
    }
  }

  last_read = try @asker.last_at_work(deadline)
  latest_chain = try @latest(last_read, count)
  proof no_answer_is_late(self, latest_chain, last_read, 0)
  latest_chain[0].asked
}

// The count and the latest moment are worked out in opposite directions, but never disagree: that
// many exchanges fit just until their last call has passed.
pub proof fn fits_until_last_call(pair: Pair, now: Minute, deadline: Minute, count: Size) {
  require count > 0
  claim if pair.fastest(now, deadline) returns chain {
    if pair.last_call(deadline, count) returns found {
      (chain.size >= count) == (found is some(latest) and latest >= now)
    }
  }

  if pair.fastest(now, deadline) returns chain {
    prove if chain.size >= count { pair.hears_back(chain[..count], deadline) }
  }
}

// The chain of `count` exchanges that starts last, found by working back from the deadline.
fn Pair.latest(self, deadline: Minute, count: Size) -> List<Exchange>? {
  require count > 0
  claim terminates
  claim if result is some(found) { found.size == count and @allows(found, deadline) }
  claim every other: List<Exchange> {
    if other.size == count and @allows(other, deadline) {
      result is some(found) and other[0].asked <= found[0].asked
    }
  }

  asked = try @colleague.latest_start(deadline, @reply_minutes)
  if count == 1 {
    return [Exchange { asked: try @asker.last_at_work(asked), answered: deadline }]
  }

  previous_due = @asker.latest_start(asked, @reply_minutes)

  // Without its last exchange, any chain that's allowed meets that earlier deadline.
  prove every other: List<Exchange> {
    if other.size == count and @allows(other, deadline) {
      previous_due is some(due) and @allows(other[..count - 1], due)
    }
  }

  // allow(deep-input): It goes `count` deep, and nobody can ask for more than five answers.
  var chain = try @latest(try previous_due, count - 1)
  chain.push(Exchange { asked, answered: deadline })
  chain
}
