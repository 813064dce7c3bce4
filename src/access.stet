// Who may see and do what. Queries and mutations get their rows from these functions, and don't
// test the user themselves.
import calls
import server/backend { User }
import ./gardener { Profile }
import ./roles { Role }
import ./state { State }

// A caller who has been admitted. Only `member` can make one, so an export can't skip that test.
pub check Member { pub readonly id: Text }

pub fn member(user: User) -> Member {
  claim succeeds == (user.role >= Role.member.rank())
  claim if succeeds { result.id == user.id }

  if user.role < Role.member.rank() {
    fail calls.forbidden("An organizer has to admit you first.").with_code("waiting")
  }

  Member { id: user.id }
}

pub fn own_profile(db: State, me: Member) -> Profile? { db.gardeners.get(me.id)?.profile }
