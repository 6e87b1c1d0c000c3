// What still fits between the user and one colleague before a deadline.
import fields
import time { Date, TimeOfDay }
import server/backend { Now, User }
import ../share/reading { Reading }
import ../share/span { Minute }
import ./access
import ./calendar { Calendar, minute_of }
import ./chain { Pair }
import ./deadline { Cutoff, Deadline }
import ./stamp { Stamp }
import ./state { State }
import ./timeline { Day, Lane, Tick }

pub data Colleague { key id: Text, name: Text, zone_name: Text }

pub data Round { key number: Int, asked: Stamp, answered: Stamp }

pub Round is fields.Fields

pub data PlanDay { day: Day, their_ticks: List<Tick>, mine: Lane, theirs: Lane }

pub data Plan {
  colleague: Colleague,
  reply_minutes: Int,
  now: Stamp,
  due: Deadline,
  cutoff: Cutoff? = none,
  rounds: List<Round> = [],
  days: List<PlanDay> = [],

  // The latest moments to ask for one answer, for two, and so on.
  last_calls: List<Stamp> = [],

  // A later moment that would do for one answer, if they don't mind asking outside their hours.
  after_hours_call: Reading? = none,
}

const max_last_calls = 5

fn Colleague.new(person: access.Teammate) -> Colleague {
  Colleague { id: person.id, name: person.name, zone_name: person.zone_name }
}

export query colleagues(user: User, db: State) -> List<Colleague> {
  access.colleagues(db, user).map(person => Colleague(person))
}

spec fn Plan.has_chain_of(self, pair: Pair, own: Calendar) -> Bool {
  fastest = pair.fastest(@now.minute, @due.minute)
  @rounds.size == fastest.size
    and (every i, round in @rounds {
      round.asked.is_at(fastest[i].asked, own) and round.answered.is_at(fastest[i].answered, own)
    })
}

spec fn Plan.has_advice_of(self, pair: Pair, own: Calendar) -> Bool {
  @last_calls.size == min(@rounds.size, 5)
    and (every i, stamp in @last_calls {
      pair.last_call(@due.minute, i + 1) is some(latest) and stamp.is_at(latest, own)
    })
    and @after_hours_call == own.reading(after_hours_call(pair, @now.minute, @due.minute))
}

export query with_colleague(
  user: User,
  db: State,
  now: Now,
  id: Text,
  date: Date?,
  clock: TimeOfDay?,
) -> Plan {
  spec asker = access.saved_calendar(db, user.id)
  claim succeeds == (asker is not none and id != user.id and access.is_on_board(db, id))
  claim if succeeds {
    asker is some(own)
      and result.colleague.id == id
      and result.reply_minutes == db.reply_minutes
      and result.now.minute == minute_of(now)
      and result.due == deadline.choose(own, minute_of(now), date, clock)
  }

  claim if succeeds and result.due.reach == :ahead {
    asker is some(own)
      and access.saved_pair(db, user.id, id, minute_of(now), result.due.minute) is some(pair)
      and result.has_chain_of(pair, own)
      and result.has_advice_of(pair, own)
      and result.cutoff == result.due.cutoff(own, minute_of(now))
  }

  (own, colleague) = (access.own_calendar(db, user), access.colleague(db, user, id))
  (other, start) = (colleague.calendar, minute_of(now))
  due = deadline.choose(own, start, date, clock)
  var plan = Plan {
    colleague: Colleague(colleague),
    reply_minutes: db.reply_minutes,
    now: Stamp(own, other, start),
    due,
  }

  if due.reach != :ahead { return plan }

  pair = due.pair(own, other, start, db.reply_minutes)
  prove asker is some(saved) and identical(saved, own)
  prove access.saved_pair(db, user.id, id, start, due.minute) is some(saved)
    and identical(saved, pair)
  spec fastest = pair.fastest(start, due.minute)
  for i, exchange in pair.fastest(start, due.minute) {
    invariant plan.rounds.size == i
    invariant every j, round in plan.rounds {
      round.asked.is_at(fastest[j].asked, own) and round.answered.is_at(fastest[j].answered, own)
    }

    (asked, answered) = (Stamp(own, other, exchange.asked), Stamp(own, other, exchange.answered))
    plan.rounds.push(Round { number: i + 1, asked, answered })
  }

  for i in 0..min(plan.rounds.size, max_last_calls) {
    invariant plan.last_calls.size == i
    invariant every j, stamp in plan.last_calls {
      pair.last_call(due.minute, j + 1) is some(found) and stamp.is_at(found, own)
    }

    latest = pair.last_call(due.minute, i + 1) else panic("the fastest chain has that many")
    plan.last_calls.push(Stamp(own, other, latest))
  }

  plan.cutoff = due.cutoff(own, start)
  plan.after_hours_call = after_hours_call(pair, start, due.minute).map(it => own.local(it))
  plan.days = days_until(own, other, start, due)
  plan
}

// Each of the user's days, from today to the deadline's.
pub fn days_until(own: Calendar, other: Calendar, now: Minute, due: Deadline) -> List<PlanDay> {
  own.local(now).date.through(due.local.date).filter_map(it => plan_day(own, other, it))
}

fn plan_day(own: Calendar, other: Calendar, date: Date) -> PlanDay? {
  shown = try timeline.day_of(own, date)
  PlanDay {
    day: shown,
    their_ticks: shown.ticks.map(tick => timeline.tick_at(other, tick.minute)),
    mine: timeline.lane_of(own, own, shown.span),
    theirs: timeline.lane_of(own, other, shown.span),
  }
}

// Whether a question that's sent then gets an answer that they're at work to read by the deadline.
spec fn is_in_time(pair: Pair, asked: Minute, due: Minute) -> Bool {
  any answered: Minute {
    pair.colleague.can_reply(asked, answered, pair.reply_minutes)
      and pair.asker.can_read(answered, due)
  }
}

fn after_hours_call(pair: Pair, now: Minute, due: Minute) -> Minute? {
  // It's still to come, and is outside their hours. Asking by then is in time, and any later isn't.
  claim if result is some(latest) {
    latest >= now
      and not pair.asker.is_at_work(latest)
      and (every asked: Minute { is_in_time(pair, asked, due) == (asked <= latest) })
  }

  // It's only left out if asking outside their hours would gain them nothing.
  claim every asked: Minute {
    if result is none and asked >= now and is_in_time(pair, asked, due) {
      any later: Minute {
        later >= asked and pair.asker.is_at_work(later) and is_in_time(pair, later, due)
      }
    }
  }

  last_read = try pair.asker.last_at_work(due)
  latest = try pair.colleague.latest_start(last_read, pair.reply_minutes)
  if latest >= now and not pair.asker.is_at_work(latest) { latest } else { none }
}
