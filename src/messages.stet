// What two partners write to each other about a trade, such as when to come.
import calls
import server/backend { Tx, User }
import server/private_rows { Private }
import ./access
import ./account
import ./notices
import ./state { State }
import ./trade { Message }

pub type MessageText = trade.MessageText

pub data MessageView { key id: Text, text: Text, is_mine: Bool, sent_at: Moment }

pub data Thread { messages: List<MessageView>, has_earlier: Bool }

// Gives the last `count`, with the oldest first.
export query list(user: User, db: State, id: Text, count: Size) -> Thread {
  me = access.member(user)
  var found = access.messages(db, me, id, count + 1)
  has_earlier = found.size > count
  if has_earlier { found.truncate(count) }
  messages = found.reversed().map(((message_id, message)) => MessageView {
    id: message_id,
    text: message.text,
    is_mine: message.author_id == me.id,
    sent_at: message.sent_at,
  })

  Thread { messages, has_earlier }
}

// Ending a trade ends its conversation too, so that nobody has to keep hearing from someone.
// `takes_messages` has the exceptions, which last a week.
export mutation send(user: User, edit db: State, edit tx: Tx, id: Text, text: MessageText) {
  me = access.member(user)
  about = access.trade(db, me, id)
  if not about.takes_messages(tx.now) {
    fail calls.invalid("This trade is over, so its conversation is closed.")
  }

  // A run of messages from one person brings only one mail.
  is_in_a_run = access.messages(db, me, id, 1).first() is some((_, last))
    and last.author_id == me.id
    and tx.now - last.sent_at < 1h
  if not is_in_a_run {
    notice = "{account.name_of(db, me.id)} has written to you about your trade."
    notices.tell(
      edit db.mail_counts,
      edit tx,
      about.terms.partner_of(me.id),
      "You have a message",
      notice,
      :trade(id),
    )
  }

  db.messages.insert((id, tx.new_id()), Private(id, Message {
    author_id: me.id,
    text,
    sent_at: tx.now,
  }))
}
