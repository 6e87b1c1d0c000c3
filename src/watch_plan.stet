// One watched deadline's own plan: its card, its steps, and the fastest way on from them.
import fields
import server/backend { Now, User }
import ../share/span { Minute }
import ./access
import ./calendar { Calendar, minute_of }
import ./chain { Exchange }
import ./plans { PlanDay }
import ./stamp { Stamp }
import ./state { State, Watch }
import ./watches { Watched }

// A message is `delayed` if it's planned for after its writer has had the reply time.
pub type Status = recorded | planned | delayed

// Questions have the even indexes.
pub data Message { key index: Int, at: Stamp, status: Status }

pub Message is fields.Fields

pub data WatchPlan { card: Watched, now: Stamp, messages: List<Message>, days: List<PlanDay> }

// Whether it lists the steps, and then the fastest chain as far as the answers that are needed.
spec fn lists(messages: [Message], watch: Watch, chain: [Exchange]) -> Bool {
  so_far = watch.steps.size / 2
  more = max(0, min(chain.size, watch.answers - so_far))
  messages.size == max(watch.steps.size, 2 * (so_far + more))
    and (every i, message in messages {
      (message.status == :recorded) == (i < watch.steps.size)
        and message.at.minute
          == if i < watch.steps.size { watch.steps[i] } else { sent_in(chain, i - 2 * so_far) }
    })
}

spec fn sent_in(chain: [Exchange], index: Int) -> Minute {
  if index % 2 == 0 { chain[index / 2].asked } else { chain[index / 2].answered }
}

export query by_id(user: User, db: State, now: Now, id: Text) -> WatchPlan {
  claim succeeds
    == (access.saved_watch(db, user, id) is not none and db.schedules.row(user.id) is not none)
  claim if succeeds {
    result.card.id == id and result.card.is_right(db, user, minute_of(now))
  }

  claim if succeeds and access.saved_watch(db, user, id) is some(saved) {
    if result.card.outlook is (:done | :passed | :colleague_left) {
      lists(result.messages, saved, [])
    } else {
      watches.saved_conversation(db, user.id, saved, minute_of(now)) is some(rest)
        and lists(result.messages, saved, rest.fastest())
    }
  }

  watch = access.own_watch(db, user, id)
  (own, start) = (access.own_calendar(db, user), minute_of(now))
  other = access.find_teammate(db, watch.colleague_id)?.calendar
  card = watches.card_of(db, own, id, watch, start)
  var chain = List<Exchange>(), next = Status.planned
  if other is some(colleague) and card.outlook is not (:done | :passed) {
    rest = watches.conversation_of(db, own, colleague, watch, start)
    chain = rest.fastest()
    if rest.ready() is some(ready) and ready < start { next = :delayed }
  }

  messages = messages_of(watch, chain, next, own, other)
  days = other.map(colleague => plans.days_until(own, colleague, start, card.due)) else []
  WatchPlan { card, now: Stamp(own, other, start), messages, days }
}

// `next` is the status of the first message that isn't recorded.
fn messages_of(
  watch: Watch,
  chain: [Exchange],
  next: Status,
  own: Calendar,
  other: Calendar?,
) -> List<Message> {
  require next != :recorded
  claim lists(result, watch, chain)
  claim every message in result { message.at.mine == own.local(message.at.minute) }

  (recorded, so_far) = (watch.steps.size, watch.answers_so_far())
  List.filled_by(max(recorded, 2 * min(so_far + chain.size, watch.answers)), index => {
    (minute, status) = if index < recorded {
      (watch.steps[index], Status.recorded)
    } else {
      exchange = chain[index / 2 - so_far]
      sent = if index % 2 == 0 { exchange.asked } else { exchange.answered }
      (sent, if index == recorded { next } else { Status.planned })
    }

    Message { index, at: Stamp(own, other, minute), status }
  })
}
