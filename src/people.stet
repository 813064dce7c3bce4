// What organizers do to other people's accounts. They can also demote or suspend each other, but
// nobody can do that to themselves, so an organizer is always left.
//
// Nothing here sets a password or an address, since whoever can do that can sign in as anyone, and
// read what's private to them. People choose their own passwords, by a link that's mailed to them.
import calls { Edit }
import fields
import server/backend { After, Staff, Tx }
import server/members
import server/password_reset
import ./access
import ./account
import ./account { UserName }
import ./account_mail
import ./notices
import ./progress
import ./roles
import ./roles { Role }
import ./state { database, State }

// If the role went to whoever joined first, a stranger could take over a new server. If no
// organizer can sign in, a new ADMIN_EMAIL adds another.
pub fn add_first_organizer() {
  members.add_admin_from_env_with(
    "ADMIN_EMAIL",
    "ADMIN_PASSWORD",
    database,
    Role.organizer.rank(),
    (draft, organizer) => { draft.state.names.insert(organizer.id, "Organizer") },
  )
}

// Where an account stands with the club.
pub type Standing = waiting | invited | member | organizer | suspended | turned_away

pub data Person { key id: Text, name: Text, email: Text, standing: Standing, is_me: Bool }

pub Person is fields.Fields

// The first row that matches wins.
table standing(role: Role, is_disabled: Bool, is_invited: Bool) -> Standing {
  :waiting   | true | _    => :turned_away
  _          | true | _    => :suspended
  _          | _    | true => :invited
  :waiting   | _    | _    => :waiting
  :member    | _    | _    => :member
  :organizer | _    | _    => :organizer
}

export query list(staff: Staff) -> List<Person> {
  database.members().list().items.map(member => Person {
    id: member.id,
    name: account.name_of(database.state(), member.id),
    email: member.name,
    standing: standing(roles.with_rank(member.role), member.disabled, member.invited),
    is_me: member.id == staff.id,
  })
}

// Two organizers may admit someone at once, so this leaves alone anyone who is already in.
export mutation admit(staff: Staff, edit _db: State, edit tx: Tx, id: Text) {
  person = find(tx, id)
  if person.disabled {
    fail calls.invalid("They've been turned away. Restore them first.")
  }

  if person.role >= Role.member.rank() { return }
  members.set_role(edit tx, id, Role.member.rank(), access.as_organizer(staff), database)
  notices.welcome(edit tx, id)
}

export mutation set_organizer(
  staff: Staff,
  edit _db: State,
  edit tx: Tx,
  id: Text,
  is_organizer: Bool,
) {
  if find(tx, id).role < Role.member.rank() { fail calls.invalid("Admit them first.") }
  role = if is_organizer { Role.organizer } else { Role.member }
  members.set_role(edit tx, id, role.rank(), access.as_organizer(staff), database)
}

// Two people may share a name, since an organizer has seen them both.
export mutation rename(_: Staff, edit db: State, id: Text, name: Edit<UserName>) -> UserName {
  new_name = name.over(db.names.get(id) else fail no_such_account())
  db.names.put(id, new_name)
  new_name
}

// Another organizer may have admitted them since the screen was drawn.
export mutation turn_away(staff: Staff, edit _db: State, edit tx: Tx, id: Text) {
  if find(tx, id).role >= Role.member.rank() { fail calls.invalid("They've just been admitted.") }
  members.disable(edit tx, id, access.as_organizer(staff), database)
}

// Someone who is suspended is signed out and can't sign in. Their rows stay.
export mutation suspend(staff: Staff, edit db: State, edit tx: Tx, id: Text) {
  // The promises about trades go by this row, and can't see the account.
  claim if succeeds { db.suspensions.row(id) is not none }

  members.disable(edit tx, id, access.as_organizer(staff), database)
  db.suspensions.put(id, tx.now)
  progress.end_trades_that_no_longer_fit(edit db, edit tx)
}

export mutation restore(staff: Staff, edit db: State, edit tx: Tx, id: Text) {
  claim if succeeds { db.suspensions.row(id) is none }

  members.enable(edit tx, id, access.as_organizer(staff), database)
  db.suspensions.remove(id)
}

fn find(tx: Tx, id: Str) -> members.Member { tx.members.get(id) else fail no_such_account() }

fn no_such_account() -> calls.CallError { calls.not_found("That account no longer exists.") }

// Adds a member who needn't wait, and mails them a link. Until they've used it, inviting them again
// sends a new one. Checking the mail settings needs a port, which a transaction can't use. So this
// returns `After`, and Invitation's `save` is the transaction.
export mutation invite(_: Staff, name: UserName, email: Text) -> After<Invitation, ()> {
  account_mail.check_can_send()
  After(Invitation { name, email })
}

data Invitation { name: UserName, email: Text }

Invitation is backend.Change {
  fn save(self, staff: Staff, edit db: State, edit tx: Tx) {
    member = password_reset.invite(edit tx, @email, access.as_organizer(staff), database)
    members.set_role(edit tx, member.id, Role.member.rank(), access.as_organizer(staff), database)
    db.names.put(member.id, @name)
  }
}

// Removes someone who hasn't accepted, which ends their link and frees their address.
export mutation withdraw(staff: Staff, edit db: State, edit tx: Tx, id: Text) {
  members.withdraw_invitation(edit tx, id, access.as_organizer(staff), database)
  db.names.remove(id)
  db.suspensions.remove(id)
}
