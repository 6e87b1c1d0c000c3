// One watched deadline's own plan: its card, its steps, and the fastest way on from them.
import fields
import server/backend { Now, User }
import ../share/reading { Reading }
import ../share/span { Minute }
import ./access
import ./calendar { Calendar, minute_of }
import ./conversation { Conversation }
import ./plans { PlanDay }
import ./state { State, Watch }
import ./watches { Watched }

// A message is `delayed` if it's planned for after its writer has had the reply time.
pub type Status = recorded | planned | delayed

// Questions have the even indexes. `theirs` is none once the colleague has left.
pub data Message { key index: Int, minute: Minute, mine: Reading, theirs: Reading?, status: Status }

pub Message is fields.Fields

pub data WatchPlan {
  card: Watched,
  now: Minute,
  local_now: Reading,
  messages: List<Message>,
  days: List<PlanDay>,
}

export query by_id(user: User, db: State, now: Now, id: Text) -> WatchPlan {
  watch = access.own_watch(db, user, id)
  (own, start) = (access.own_calendar(db, user), minute_of(now))
  other = access.find_teammate(db, watch.colleague_id)?.calendar
  card = watches.card_of(db, own, id, watch, start)
  var sent = watch.steps.map(minute => (minute, Status.recorded))
  if other is some(colleague) and card.outlook is not (:done | :passed) {
    sent.append(still_to_come(watches.conversation_of(db, own, colleague, watch, start), watch))
  }

  messages = List.filled_by(sent.size, index => {
    (minute, status) = sent[index]
    Message { index, minute, mine: own.local(minute), theirs: other?.local(minute), status }
  })

  days = other.map(colleague => plans.days_until(own, colleague, start, card.due)) else []
  WatchPlan { card, now: start, local_now: own.local(start), messages, days }
}

// The fastest chain's messages, for just the answers that are still needed.
fn still_to_come(rest: Conversation, watch: Watch) -> List<(Minute, Status)> {
  var chain = rest.fastest(), found = List<(Minute, Status)>()
  chain.truncate(watch.answers - watch.answers_so_far())
  for i, exchange in chain {
    if i > 0 or rest.turn is not :awaiting(_) { found.push((exchange.asked, :planned)) }
    found.push((exchange.answered, :planned))
  }

  if not found.is_empty() and rest.ready() is some(ready) and ready < rest.now {
    found[0].1 = :delayed
  }

  found
}
