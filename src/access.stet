// Who may see and do what. Queries and mutations get their rows from these functions, and don't
// test the user themselves.
import server/backend { User }
import ./gardener { Profile }
import ./state { State }

pub fn own_profile(db: State, user: User) -> Profile? { db.gardeners.get(user.id)?.profile }
