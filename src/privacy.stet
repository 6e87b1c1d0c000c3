// Proves that someone else's reasons and watched deadlines make no difference to what a query
// returns. Nothing calls this code, and main.stet only imports it so that it's proved.
import calls { CallError }
import error
import time { Date, TimeOfDay }
import server/backend { Now, Staff, User }
import server/private_rows { Private }
import ./account
import ./board
import ./exceptions
import ./hours
import ./lead
import ./plans
import ./state { Reason, State, Watch }
import ./watch_plan
import ./watches

// A private row is set, or else removed.
pub type Secret = reason(Date, Private<Reason>?) | watch(Text, Private<Watch>?)

fn change(edit db: State, owner_id: Str, secret: Secret) {
  match secret {
    :reason(date, some(row)) => db.reasons.put((owner_id, date), row)
    :reason(date, none) => { db.reasons.remove((owner_id, date)) }
    :watch(id, some(row)) => db.watches.put((owner_id, id), row)
    :watch(id, none) => { db.watches.remove((owner_id, id)) }
  }
}

// Every query that takes the State, with its arguments. Add a case for each new one.
pub type Query =
  | my_name
  | overview(shown: Date?, date: Date?, clock: TimeOfDay?)
  | upcoming
  | my_hours
  | confirmations
  | reply_minutes
  | colleagues
  | plan(id: Text, date: Date?, clock: TimeOfDay?)
  | my_watches
  | watch_plan(id: Text)

type Reply =
  | text(Text)
  | overview(board.Board?)
  | upcoming(exceptions.Upcoming?)
  | my_hours(hours.OwnHours?)
  | confirmations(List<lead.Confirmation>)
  | number(Int)
  | colleagues(List<plans.Colleague>)
  | plan(plans.Plan)
  | my_watches(List<watches.Watched>)
  | watch_plan(watch_plan.WatchPlan)
  | refused(CallError)
  | failed(error.Error)

fn reply_to(db: State, user: User, staff: Staff, now: Now, query: Query) -> Reply {
  match query {
    :my_name => :text(account.my_name(user, db))
    :overview(shown, date, clock) => :overview(board.overview(user, db, now, shown, date, clock))
    :upcoming => :upcoming(exceptions.upcoming(user, db, now))
    :my_hours => :my_hours(hours.mine(user, db, now))
    :confirmations => :confirmations(lead.confirmations(staff, db, now))
    :reply_minutes => :number(lead.reply_minutes(staff, db))
    :colleagues => :colleagues(plans.colleagues(user, db))
    :plan(id, date, clock) => :plan(plans.with_colleague(user, db, now, id, date, clock))
    :my_watches => :my_watches(watches.mine(user, db, now))
    :watch_plan(id) => :watch_plan(watch_plan.by_id(user, db, now, id))
  }
}

// A refusal could give a secret away too.
fn reply_or_refusal(db: State, user: User, staff: Staff, now: Now, query: Query) -> Reply {
  reply_to(db, user, staff, now, query) catch failure {
    match failure {
      CallError(refusal) => :refused(refusal)
      error.Error(fault) => :failed(fault)
    }
  }
}

pub fn secret_changes_no_reply(
  edit db: State,
  user: User,
  staff: Staff,
  now: Now,
  query: Query,
  owner_id: Str,
  secret: Secret,
) -> ProofOnly<Bool> fails nothing {
  claim result

  if owner_id == user.id { return proof_only(true) }

  // A proof can't compare two walks of a table that has changed. Instead, `watches.mine` claims
  // that it lists just the user's own.
  if query is :my_watches and secret is :watch(..) { return proof_only(true) }

  before = reply_or_refusal(db, user, staff, now, query)
  change(edit db, owner_id, secret)
  after = reply_or_refusal(db, user, staff, now, query)
  proof_only(identical(before, after))
}

// The zone search takes no State, and a claim couldn't call it if it read the store another way.
pub proof fn zones_are_the_same_for_everyone(one: User, another: User, search: Text) {
  claim hours.find_zones(one, search) == hours.find_zones(another, search)
}
