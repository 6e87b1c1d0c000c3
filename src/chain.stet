// Chains of questions and answers between two people.
import ../share/span { Minute }
import ./working_time { WorkingTime }

pub data Pair { asker: WorkingTime, colleague: WorkingTime, reply_minutes: Size }
  where reply_minutes > 0

// When a question is sent, and when its answer is.
pub data Exchange { asked: Minute, answered: Minute }

// Whether their hours allow a chain. The first question is sent from work, each later message takes
// its writer the reply time, and no answer is late.
pub spec fn Pair.allows(self, chain: [Exchange], deadline: Minute) -> Bool {
  (chain.size == 0 or @asker.is_at_work(chain[0].asked))
    and (every i in 0..chain.size {
      @colleague.can_reply(chain[i].asked, chain[i].answered, @reply_minutes)
        and chain[i].answered <= deadline
    })
    and (every i in 1..chain.size {
      @asker.can_reply(chain[i - 1].answered, chain[i].asked, @reply_minutes)
    })
}

spec fn starts_from(chain: [Exchange], now: Minute) -> Bool {
  chain.size == 0 or chain[0].asked >= now
}

// The chain in which each message is sent as early as it can be.
pub fn Pair.fastest(self, now: Minute, deadline: Minute) -> List<Exchange> {
  claim @allows(result, deadline) and starts_from(result, now)

  // No other chain has more exchanges, or gets any of its answers sooner.
  claim every other: List<Exchange> {
    if @allows(other, deadline) and starts_from(other, now) {
      other.size <= result.size
        and (every i in 0..other.size { result[i].answered <= other[i].answered })
    }
  }

  // Nobody is told to ask in the past, or promised an answer before its question or too late.
  claim every exchange in result { now <= exchange.asked < exchange.answered <= deadline }

  var chain = List<Exchange>(), next_question = @asker.first_at_work(now)
  loop {
    invariant @allows(chain, deadline) and starts_from(chain, now)
    invariant every exchange in chain { now <= exchange.asked < exchange.answered <= deadline }
    invariant if next_question is some(next) { next >= now and @may_ask(chain, next) }
    invariant every other: List<Exchange> {
      if @allows(other, deadline) and starts_from(other, now) {
        is_ahead(chain, next_question, other)
      }
    }

    asked = next_question else return chain
    answered = @colleague.finish(asked, @reply_minutes) else return chain
    if answered > deadline { return chain }
    chain.push(Exchange { asked, answered })
    next_question = @asker.finish(answered, @reply_minutes)
  }
}

spec fn Pair.may_ask(self, so_far: [Exchange], moment: Minute) -> Bool {
  last = so_far.last() else return @asker.is_at_work(moment)
  @asker.can_reply(last.answered, moment, @reply_minutes)
}

spec fn is_ahead(so_far: [Exchange], next_question: Minute?, other: [Exchange]) -> Bool {
  (every i in 0..min(other.size, so_far.size) { so_far[i].answered <= other[i].answered })
    and (other.size <= so_far.size
      or (next_question is some(next) and next <= other[so_far.size].asked))
}
