// Joining, signing in, and a user's own account.
import server/backend { Password, Session, Tx, User }
import ./account_mail
import ./gardener
import ./notices
import ./roles
import ./roles { Role }
import ./state { database, State }

pub type UserName = gardener.UserName

pub fn name_of(db: State, user_id: Str) -> Text { db.names.get(user_id) else "" }

pub data Me { id: Text, name: UserName, role: Role }

export query me(user: User, db: State) -> Me {
  name = db.names.get(user.id) else panic("every account is saved with a name")
  Me { id: user.id, name, role: roles.with_rank(user.role) }
}

// The page calls this twice: the first call mails a code, and the second brings it. Without that, a
// stranger could take someone's address, and be given their records by an organizer who goes by it.
// The function that's passed last runs in the transaction that adds the user. It can refuse them or
// save rows.
export mutation join(
  edit session: Session,
  name: UserName,
  email: Text,
  password: Password,
  code: Text?,
) by anyone {
  safe to repeat

  account_mail.check_can_send()
  backend.sign_up_with_code(edit session, email, password, code, database, (draft, user) => {
    draft.state.names.insert(user.id, name)
    tell_organizers(edit draft.state, edit draft.tx)
  })
}

// This leaves out the newcomer's name, since a stranger could type anything there, such as a link.
fn tell_organizers(edit db: State, edit tx: Tx) {
  text = "Someone has asked to join the club."
  for member in tx.members.list().items.filter(it => it.role >= Role.organizer.rank()) {
    notices.tell(
      edit db.mail_counts,
      edit tx,
      member.id,
      "Someone is waiting to be admitted",
      text,
      :club,
    )
  }
}

export mutation sign_in(edit session: Session, email: Text, password: Password) by anyone {
  safe to repeat

  backend.sign_in(edit session, email, password, database)
}

export mutation change_password(
  edit session: Session,
  user: User,
  old_password: Password,
  new_password: Password,
) {
  backend.change_password(edit session, user, old_password, new_password, database, (_, _) => {})
}
