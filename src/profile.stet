// A member's own reach and garden.
import calls { Edit }
import server/backend { Tx, User }
import ./access
import ./gardener { Gardener, Profile }
import ./progress
import ./state { State }

// This is none until they've filled it in.
export query mine(user: User, db: State) -> Profile? { access.own_profile(db, access.member(user)) }

export mutation save(user: User, edit db: State, edit tx: Tx, change: Edit<Profile?>) -> Profile? {
  me = access.member(user)
  profile = change.over(access.own_profile(db, me))
    else fail calls.invalid("Say which heights you can work at.")

  db.gardeners.put(me.id, Gardener { profile })
  progress.end_trades_that_no_longer_fit(edit db, edit tx)
  profile
}
