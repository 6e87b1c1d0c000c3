// Who may see and do what. Queries and mutations get their rows from these functions, and don't
// test the user themselves.
import calls
import server/backend { User }
import ./state { Schedule, State }

pub fn own_schedule(db: State, user: User) -> Schedule? { db.schedules.get(user.id) }

// The same, for a call that makes no sense until they've posted their hours.
pub fn posted_schedule(db: State, user: User) -> Schedule {
  own_schedule(db, user) else fail calls.invalid("Post your weekly hours first.")
}
