// What the server saves, and the rules that it follows. Rows are held in memory, and each change is
// synced to a log on disk before the reply is sent.
import tzdata
import zone { Zone }
import server/members
import server/saved_state
import server/store
import ../share/day_hours { Week }
import ./roles { Role }

// A form shows the message that follows each `where`.
pub type UserName = Text
  where not it.is_blank() and it.char_count() <= 100, "Enter a name of up to 100 characters."

// Someone's usual week, on the clock of the IANA time zone that's named.
pub data Schedule { zone_name: Text, week: Week, confirmed_at: Moment }

pub type State {
  // By user id. Show these to others, and not email addresses.
  pub names: store.Table<Text, UserName> = store.Table(),
  pub schedules: store.Table<Text, Schedule> = store.Table(),  // by user id
}

pub State is store.Tables

pub const database = saved_state.Database<State>.new()

// Users sign in with an email address that they've shown is theirs. Their session is in a cookie.
pub const store_options: saved_state.Options = saved_state.Options {
  members: members.Options {
    token_transport: :cookie,
    names: :confirmed_emails,
    // So that an admin who leaves can be removed by another. Any admin can then demote or disable
    // the rest, so say that in your README.
    top_role: Role.admin.rank(),
  },
}

pub State is saved_state.Stored {
  keeps_members = true
  keeps_jobs = true
  staff_role = Role.lead.rank()  // The lowest rank for an export that takes `Staff`.

  // This runs after every change, whichever mutation, job or sign-up made it. If a rule is broken,
  // nothing is saved. To add a rule, copy one of these, and test it in state.tests.
  fn rules(before: State, after: State, edit tx: saved_state.Tx) {
    // A new table won't compile until it's listed here. Give it a rule, or write `name: _`.
    State { names, schedules } = after

    only_own_name = names.all_changes(before.names, (member_id, _, _) => member_id == tx.user_id)
    tx.guard_rule(
      "only a lead can set someone else's name",
      only_own_name or tx.role >= Role.lead.rank(),
    )

    only_own_week = schedules.all_changes(before.schedules, (id, _, _) => id == tx.user_id)
    kept_own_week = tx.keeps_rule("people change only their own weekly hours", only_own_week)
    proved require kept_own_week

    is_dated_now = schedules.all_new_values(
      before.schedules,
      schedule => schedule.confirmed_at,
      moment => moment == tx.now,
    )
    kept_dated_now = tx.keeps_rule("a confirmation carries the time it was made", is_dated_now)
    proved require kept_dated_now
  }

  fn invariants(before: State, after: State, edit checks: saved_state.Checks) {
    are_zones_known = after.schedules.all_new_values(
      before.schedules,
      schedule => schedule.zone_name,
      name => tzdata.load(name) is not none,
    )
    checks.guard_rule("everyone's time zone exists", are_zones_known)
  }
}

pub fn Schedule.time_zone(self) -> Zone {
  tzdata.load(@zone_name) else panic("State.invariants says that the zone exists")
}

// Whether it has been confirmed since Monday began, on its owner's clock.
pub fn Schedule.is_confirmed(self, now: Moment) -> Bool {
  own_zone = @time_zone()
  own_zone.to_local(@confirmed_at).date.monday() == own_zone.to_local(now).date.monday()
}
