// A person's own weekly hours. No export here takes a person's id, so none can reach anyone else's.
import calls { Edit, Seen }
import text_search
import tzdata
import server/backend { Now, Tx, User }
import ../share/day_hours { Week }
import ./access
import ./exceptions
import ./state { Schedule, State }

pub data Pattern { zone_name: Text, week: Week }
pub data OwnHours { pattern: Pattern, is_confirmed: Bool }

fn Pattern.new(schedule: Schedule) -> Pattern {
  Pattern { zone_name: schedule.zone_name, week: schedule.week }
}

// Returns none until they've posted their hours.
export query mine(user: User, db: State, now: Now) -> OwnHours? {
  schedule = try access.own_schedule(db, user)
  OwnHours { pattern: Pattern(schedule), is_confirmed: schedule.is_confirmed(now) }
}

export mutation save(user: User, edit db: State, edit tx: Tx, change: Edit<Pattern?>) -> Pattern? {
  saved = access.own_schedule(db, user).map(schedule => Pattern(schedule))
  pattern = change.over(saved) else fail calls.invalid("Enter your hours.")
  if not is_offered(pattern.zone_name) or tzdata.load(pattern.zone_name) is none {
    fail calls.invalid("Choose a time zone from the list.")
  }

  save_confirmed(edit db, tx, pattern)
  pattern
}

// Says that the hours which they were shown are right for this week.
export mutation confirm(user: User, edit db: State, edit tx: Tx, seen: Seen<Pattern>) {
  pattern = Pattern(access.posted_schedule(db, user))
  seen.check_unchanged(pattern)
  save_confirmed(edit db, tx, pattern)
}

fn save_confirmed(edit db: State, tx: Tx, pattern: Pattern) {
  schedule = Schedule { zone_name: pattern.zone_name, week: pattern.week, confirmed_at: tx.now }
  db.schedules.put(tx.user_id, schedule)
  exceptions.forget_old(edit db, tx)
}

// Names such as EST and Etc/GMT+5 are left out, since they seldom mean what people expect.
fn is_offered(zone_name: Str) -> Bool {
  zone_name == "UTC" or (zone_name.contains("/") and not zone_name.starts_with("Etc/"))
}

export query find_zones(_: User, search: Text) -> List<Text> {
  wanted = text_search.fold(search)  // This is done once, since a search can be megabytes long.
  var found = tzdata.names()
  found.retain(name => is_offered(name))
  found.retain(name => text_search.fold(name.replace("_", " ")).contains(wanted))
  found.truncate(30)
  found
}
