// A person's own weekly hours.
import server/backend { User }
import ../share/day_hours { Week }
import ./access
import ./state { Schedule, State }

pub data Pattern { zone_name: Text, week: Week }

fn Pattern.new(schedule: Schedule) -> Pattern {
  Pattern { zone_name: schedule.zone_name, week: schedule.week }
}

// Returns none until they've posted their hours.
export query mine(user: User, db: State) -> Pattern? { Pattern(try access.own_schedule(db, user)) }
