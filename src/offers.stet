// Offering a trade, and answering an offer. An offer's jobs never change, so an id is enough to say
// what's being accepted.
import calls { Seen }
import server/backend { Tx, User }
import ./access
import ./access { Member }
import ./account
import ./notices
import ./partners { Exchange }
import ./partners
import ./progress
import ./promises
import ./state { State }
import ./trade { Side, Terms }

// The member accepts a trade, and sends it to their partner to accept too. Returns the trade's id.
export mutation send(
  user: User,
  edit db: State,
  edit tx: Tx,
  partner_id: Text,
  seen: Seen<Exchange>,
) -> Text {
  me = access.member(user)
  terms = checked_terms(db, me, partner_id, seen)
  if access.offer_with(db, me, partner_id) is some((id, waiting)) {
    // Both people may accept the same suggestion at about the same time.
    if waiting.terms != (Terms { sender: terms.recipient, recipient: terms.sender }) {
      fail calls.invalid(
        "The two of you already have an offer waiting. You'll find it under Trades."
      )
    }

    progress.agree(edit db, edit tx, id, waiting)
    return id
  }

  id = progress.begin(edit db, edit tx, terms)
  text = "{account.name_of(db, me.id)} would like to trade garden jobs with you."
  notices.tell(
    edit db.mail_counts,
    edit tx,
    partner_id,
    "You've been offered a trade",
    text,
    :trade(id),
  )
  id
}

pub spec fn has_sides(terms: Terms, my_id: Str, partner_id: Str, exchange: Exchange) -> Bool {
  Terms { sender, recipient } = terms
  (mine, theirs) = if sender.helper_id == my_id { (sender, recipient) } else { (recipient, sender) }
  mine.helper_id == my_id
    and theirs.helper_id == partner_id
    and mine.tasks == exchange.mine
    and theirs.tasks == exchange.theirs
}

// `seen` comes from the browser, so it only picks among the jobs that fit now.
fn checked_terms(db: State, me: Member, partner_id: Str, seen: Seen<Exchange>) -> Terms {
  claim if succeeds {
    result.sender.helper_id == me.id
      and has_sides(result, me.id, partner_id, seen.value)
      and promises.is_fair(result)
      and promises.can_be_offered(db, result)
      and promises.has_only_free_jobs(db.trades, result)
  }

  _ = access.neighbor(db, me, partner_id)
  job_ids = (seen.value.mine + seen.value.theirs).map(task => task.job_id)
  chosen = partners.possible_with(db, me, partner_id).only(job_ids)
  seen.check_unchanged(
    chosen,
    message: "One of those jobs has changed, or can't be traded now. Have another look.",
  )

  terms = Terms {
    sender: Side { helper_id: me.id, tasks: chosen.mine },
    recipient: Side { helper_id: partner_id, tasks: chosen.theirs },
  }

  if terms.balance() is not :even { fail calls.invalid(terms.balance().explanation()) }
  terms
}

export mutation accept(user: User, edit db: State, edit tx: Tx, id: Text) {
  offer = access.offer_to_answer(db, access.member(user), id, :recipient)
  progress.agree(edit db, edit tx, id, offer)
}

export mutation decline(user: User, edit db: State, edit tx: Tx, id: Text) {
  offer = access.offer_to_answer(db, access.member(user), id, :recipient)
  progress.move(edit db, edit tx, id, offer, :declined)
}

export mutation withdraw(user: User, edit db: State, edit tx: Tx, id: Text) {
  offer = access.offer_to_answer(db, access.member(user), id, :sender)
  progress.move(edit db, edit tx, id, offer, :withdrawn)
}
