// A member's own reach and garden.
import calls { Edit }
import server/backend { User }
import ./access
import ./gardener { Gardener, Profile }
import ./state { State }

// This is none until they've filled it in.
export query mine(user: User, db: State) -> Profile? { access.own_profile(db, user) }

export mutation save(user: User, edit db: State, change: Edit<Profile?>) -> Profile? {
  profile = change.over(access.own_profile(db, user))
    else fail calls.invalid("Say which heights you can work at.")

  db.gardeners.put(user.id, Gardener { profile })
  profile
}
