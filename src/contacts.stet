// Where a member's garden is, which only a partner in a trade that's under way may see.
import calls { Edit }
import server/backend { User }
import server/private_rows { Private }
import ./access
import ./gardener { Home }
import ./state { State }

pub type Contact = gardener.Contact

export query mine(user: User, db: State) -> Contact { access.own_contact(db, access.member(user)) }

export query of_partner(user: User, db: State, id: Text) -> Contact? {
  access.partners_contact(db, access.member(user), id)
}

export mutation save(user: User, edit db: State, change: Edit<Contact>) -> Contact {
  me = access.member(user)
  contact = change.over(access.own_contact(db, me))
  db.homes.put(me.id, Private(me.id, Home { contact }))
  contact
}
