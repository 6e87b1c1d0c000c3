// What the server saves, and the rules that it follows. Rows are held in memory, and each change is
// synced to a log on disk before the reply is sent.
import time { Date }
import tzdata
import zone { Zone }
import server/members
import server/private_rows { Private }
import server/saved_state
import server/store
import ../share/day_hours { DayHours, Week }
import ../share/span { Minute }
import ./roles { Role }

// A form shows the message that follows each `where`.
pub type UserName = Text
  where not it.is_blank() and it.char_count() <= 100, "Enter a name of up to 100 characters."

pub type Reason = Text where it.char_count() <= 200, "Keep the reason to 200 characters."

pub type ReplyMinutes = Int where 5 <= it <= 1_440, "Choose from 5 to 1,440 minutes."

pub type WatchTitle = Text
  where not it.is_blank() and it.char_count() <= 80, "Say what it's for, in up to 80 characters."

pub type AnswerCount = Int where 1 <= it <= 5, "Choose from 1 to 5 answers."

// Someone's usual week, on the clock of the IANA time zone that's named.
pub data Schedule { zone_name: Text, week: Week, confirmed_at: Moment }

// What replaces the usual hours on one date.
pub data DatedHours { hours: DayHours }

// A deadline that someone keeps an eye on, and how many answers they need before it.
pub data Watch {
  title: WatchTitle,
  colleague_id: Text,
  due: Moment,
  answers: AnswerCount,
  steps: List<Minute> = [],  // when they asked, when they were answered, and so on in turn
}

pub type State {
  // How much of their working time anyone usually needs for a reply.
  pub reply_minutes: ReplyMinutes = 60,

  // By user id. Show these to others, and not email addresses.
  pub names: store.Table<Text, UserName> = store.Table(),
  pub schedules: store.Table<Text, Schedule> = store.Table(),  // by user id

  // The id of whoever last invited each account. Those invited before this was kept have no row.
  pub inviters: store.Table<Text, Text> = store.Table(),

  // When each disabled account was disabled. It's kept here since a plan can't read the accounts.
  pub departures: store.Table<Text, Moment> = store.Table(),

  // Both are by user id and date. The reasons are kept apart, so that nothing which reads a
  // colleague's hours ever holds one.
  pub exceptions: store.Table<(Text, Date), DatedHours> = store.Table(),
  pub reasons: store.Table<(Text, Date), Private<Reason>> = store.Table(),

  pub watches: store.Table<(Text, Text), Private<Watch>> = store.Table(),  // by user id and id
}

pub State is store.Tables

pub const database = saved_state.Database<State>.new()

// Users sign in with an email address that they've shown is theirs. Their session is in a cookie.
pub const store_options: saved_state.Options = saved_state.Options {
  members: members.Options {
    token_transport: :cookie,
    names: :confirmed_emails,
    // Any admin can demote or disable the rest, so that one who leaves can be removed.
    top_role: Role.admin.rank(),
  },
}

pub State is saved_state.Stored {
  keeps_members = true
  keeps_jobs = true
  staff_role = Role.lead.rank()  // The lowest rank for an export that takes `Staff`.

  // This runs after every change, whichever mutation or job made it. If a rule is broken, nothing
  // is saved. state.tests breaks each one.
  fn rules(before: State, after: State, edit tx: saved_state.Tx) {
    // A new table won't compile until it's listed here. Give it a rule, or write `name: _`.
    State { reply_minutes, names, schedules, inviters, departures, exceptions, reasons, watches } =
      after

    is_lead = tx.role >= Role.lead.rank()
    is_same_time = reply_minutes == before.reply_minutes
    kept_reply_time = tx.keeps_rule("only a lead sets the reply time", is_lead or is_same_time)
    proved require kept_reply_time

    only_own_name = names.all_changes(before.names, (member_id, _, _) => member_id == tx.user_id)
    kept_names = tx.keeps_rule("only a lead can set someone else's name", only_own_name or is_lead)
    proved require kept_names

    is_same_team = departures.all_changes(before.departures, (_, _, _) => false)
    kept_team = tx.keeps_rule("only a lead takes someone off the team", is_lead or is_same_team)
    proved require kept_team

    names_sender = inviters.all_changes(before.inviters, (_, _, inviter) => {
      is_lead and (inviter is none or inviter == tx.user_id)
    })

    kept_senders = tx.keeps_rule("an invitation is from the lead who sent it", names_sender)
    proved require kept_senders

    only_own_week = schedules.all_changes(before.schedules, (id, _, _) => id == tx.user_id)
    kept_own_week = tx.keeps_rule("people change only their own weekly hours", only_own_week)
    proved require kept_own_week

    is_dated_now = schedules.all_new_values(
      before.schedules,
      schedule => schedule.confirmed_at,
      moment => moment == tx.now,
    )
    kept_dated_now = tx.keeps_rule("a confirmation carries the time it was made", is_dated_now)
    proved require kept_dated_now

    only_own_dates = exceptions.all_changes(before.exceptions, (key, _, _) => key.0 == tx.user_id)
    kept_own_dates = tx.keeps_rule("people change only their own exceptions", only_own_dates)
    proved require kept_own_dates

    only_own_reasons = reasons.all_changes(before.reasons, (key, _, reason) => {
      key.0 == tx.user_id and (reason is none or reason?.owner == tx.user_id)
    })

    kept_own_reasons = tx.keeps_rule("a reason stays its writer's own", only_own_reasons)
    proved require kept_own_reasons

    only_own_watches = watches.all_changes(before.watches, (key, _, watch) => {
      key.0 == tx.user_id and (watch is none or watch?.owner == tx.user_id)
    })

    kept_own_watches = tx.keeps_rule("people change only their own watches", only_own_watches)
    proved require kept_own_watches
  }

  fn invariants(before: State, after: State, edit checks: saved_state.Checks) {
    are_zones_known = after.schedules.all_new_values(
      before.schedules,
      schedule => schedule.zone_name,
      name => tzdata.load(name) is not none,
    )
    kept_are_zones_known = checks.keeps_rule("everyone's time zone exists", are_zones_known)
    proved require kept_are_zones_known
  }
}

pub fn Watch.answers_so_far(self) -> Size { @steps.size / 2 }
pub fn Watch.is_done(self) -> Bool { @answers_so_far() >= @answers }

pub fn Schedule.time_zone(self) -> Zone {
  tzdata.load(@zone_name) else panic("State.invariants says that the zone exists")
}

// Whether it has been confirmed since Monday began, on its owner's clock.
pub fn Schedule.is_confirmed(self, now: Moment) -> Bool {
  own_zone = @time_zone()
  own_zone.to_local(@confirmed_at).date.monday() == own_zone.to_local(now).date.monday()
}
