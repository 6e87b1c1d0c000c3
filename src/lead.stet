// What only a lead sees and does.
import calls { Edit }
import fields
import time { Date }
import server/backend { Now, Staff }
import ./access
import ./account
import ./state { Schedule, State }

pub type ReplyMinutes = state.ReplyMinutes

// Those who need a reminder come first.
pub type Standing = not_posted | unconfirmed | confirmed

pub data Confirmation {
  key id: Text,
  name: Text,
  standing: Standing,
  zone_name: Text?,
  confirmed_on: Date?,  // on their own clock
}

pub Confirmation is fields.Fields

export query confirmations(lead: Staff, db: State, now: Now) -> List<Confirmation> {
  var found = List<Confirmation>()
  for id, schedule in access.team_schedules(db, lead) {
    found.push(Confirmation {
      id,
      name: account.name_of(db, id),
      standing: standing_of(schedule, now),
      zone_name: schedule?.zone_name,
      confirmed_on: schedule.map(it => it.time_zone().to_local(it.confirmed_at).date),
    })
  }

  found.sorted_by(it => (Int(it.standing), it.name[..]))
}

fn standing_of(schedule: Schedule?, now: Moment) -> Standing {
  posted = schedule else return :not_posted
  if posted.is_confirmed(now) { :confirmed } else { :unconfirmed }
}

export query reply_minutes(_: Staff, db: State) -> ReplyMinutes { db.reply_minutes }

export mutation set_reply_minutes(
  _: Staff,
  edit db: State,
  minutes: Edit<ReplyMinutes>,
) -> ReplyMinutes {
  db.reply_minutes = minutes.over(db.reply_minutes)
  db.reply_minutes
}
