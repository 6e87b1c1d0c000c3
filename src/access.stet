// Who may see and do what. Queries and mutations get their rows from these functions, and don't
// test the user themselves.
import server/backend { User }
import ./state { Schedule, State }

pub fn own_schedule(db: State, user: User) -> Schedule? { db.schedules.get(user.id) }
