// Changes to a trade's status, including those that follow from something else that someone did.
import calls
import server/backend { Tx }
import ./account
import ./fit { Obstacle }
import ./notices
import ./promises { Trades }
import ./state { State }
import ./trade { Status, Terms, Trade }

// Saves a new offer from the caller, and returns its id.
pub fn begin(edit db: State, edit tx: Tx, terms: Terms) -> Text {
  proved require promises.is_fair(terms)
  proved require promises.can_be_offered(db, terms)
  proved require promises.has_only_free_jobs(db.trades, terms)
  claim if promises.has_only_workable_trades(old db) { promises.has_only_workable_trades(db) }
  claim if promises.are_in_order(old db.trades) { promises.are_in_order(db.trades) }

  id = tx.new_id()
  db.trades.insert(id, Trade { terms, changed_by: tx.user_id, changed_at: tx.now })
  id
}

pub fn move(edit db: State, edit tx: Tx, id: Str, trade: Trade, status: Status) {
  var moved = Trade {
    ..trade,
    status,
    previous_status: trade.status,
    changed_by: tx.user_id,
    changed_at: tx.now,
  }

  if trade.status is :finished and trade.first_finished_at is none {
    moved.first_finished_at = trade.changed_at
  }

  db.trades.put(id, moved)
  (sender_id, recipient_id) = (trade.terms.sender.helper_id, trade.terms.recipient.helper_id)
  announce(edit db, edit tx, id, moved, sender_id, partner_id: recipient_id)
  announce(edit db, edit tx, id, moved, recipient_id, partner_id: sender_id)
}

fn announce(edit db: State, edit tx: Tx, id: Str, trade: Trade, member_id: Str, partner_id: Str) {
  name = account.name_of(db, partner_id)
  var text = "About your trade with {name}: {trade.news(name)}"
  if trade.is_reopened() {
    text.add(" Contact details are shown again until it's finished or called off.")
  }

  notices.tell(
    edit db.mail_counts,
    edit tx,
    member_id,
    "News of your garden trade",
    text,
    :trade(id),
  )
}

pub fn agree(edit db: State, edit tx: Tx, id: Str, offer: Trade) {
  proved require identical(db.trades.row(id), some(offer)) and offer.status is :offered
  claim if promises.has_only_workable_trades(old db) { promises.has_only_workable_trades(db) }
  claim if promises.are_in_order(old db.trades) { promises.are_in_order(db.trades) }

  if fit.has_a_taken_job(db, offer.terms) {
    fail calls.invalid("One of its jobs is already in another trade.")
  }

  move(edit db, edit tx, id, offer, :agreed)
  end_overtaken_offers(edit db, edit tx)
}

// A job can be in several offers at once. The first to be accepted gets it, and the rest end.
fn end_overtaken_offers(edit db: State, edit tx: Tx) {
  spec were_sound = promises.are_each_sound(old db.trades) and promises.share_no_job(old db.trades)
  claim if promises.has_only_workable_trades(old db) { promises.has_only_workable_trades(db) }
  claim if were_sound { promises.are_in_order(db.trades) }
  claim only_overtakes_what_is_taken(old db.trades, db.trades, tx)
  claim notices.only_counts_up(old db.mail_counts, db.mail_counts, tx)

  ids = fit.open_trade_ids(db)
  for done, id in ids {
    invariant if promises.has_only_workable_trades(old db) { promises.has_only_workable_trades(db) }
    invariant only_overtakes_what_is_taken(old db.trades, db.trades, tx)
    invariant notices.only_counts_up(old db.mail_counts, db.mail_counts, tx)
    invariant if were_sound {
      promises.are_each_sound(db.trades) and promises.share_no_job(db.trades)
    }

    invariant every other_id: Text {
      if db.trades.row(other_id) is some(other) and other.status is :offered {
        ids[done..].has(other_id) or promises.has_only_free_jobs(db.trades, other.terms)
      }
    }

    offer = db.trades.get(id) else continue
    if offer.status is :offered and fit.has_a_taken_job(db, offer.terms) {
      move(edit db, edit tx, id, offer, :overtaken)
    }
  }
}

// Nothing has changed but the status, and the record of that move.
spec fn is_only_moved(was: Trade, saved: Trade, tx: Tx) -> Bool {
  saved.terms == was.terms
    and saved.done_ids == was.done_ids
    and identical(saved.last_ticks, was.last_ticks)
    and saved.first_finished_at == was.first_finished_at
    and saved.previous_status == was.status
    and saved.changed_by == tx.user_id
    and saved.changed_at == tx.now
}

spec fn only_overtakes_what_is_taken(earlier: Trades, later: Trades, tx: Tx) -> Bool {
  every id: Text {
    identical(later.row(id), earlier.row(id))
      or (earlier.row(id) is some(was)
        and later.row(id) is some(saved)
        and was.status is :offered
        and saved.status is :overtaken
        and is_only_moved(was, saved, tx)
        and not promises.has_only_free_jobs(later, saved.terms))
  }
}

// Saves an accepted trade whose ticks have changed, which may finish it or reopen it.
pub fn save_ticks(edit db: State, edit tx: Tx, id: Str, trade: Trade) {
  proved require db.trades.row(id) is some(was)
    and was.terms == trade.terms
    and was.status == trade.status
    and was.status.is_accepted()
  proved require if promises.are_in_order(db.trades) {
    trade.done_ids.all_distinct(job_id => job_id)
      and (every job_id in trade.done_ids { promises.lists(trade.terms, job_id) })
  }

  claim if promises.are_in_order(old db.trades) { promises.are_in_order(db.trades) }

  status = if trade.is_all_done() { Status.finished } else { Status.agreed }
  if status == trade.status {
    db.trades.put(id, trade)
  } else {
    move(edit db, edit tx, id, trade, status)
  }
}

// Saves a trade that has ended early, and stays ended, with one more job ticked. Any waiting offer
// of that job ends.
pub fn save_late_tick(edit db: State, edit tx: Tx, id: Str, trade: Trade) {
  db.trades.put(id, trade)
  text = "{account.name_of(db, tx.user_id)} has ticked off a job in your trade that ended early."
  partner_id = Text(trade.terms.partner_of(tx.user_id))
  notices.tell(edit db.mail_counts, edit tx, partner_id, "A job was ticked off", text, :trade(id))
  end_overtaken_offers(edit db, edit tx)
}

// Call this after any change to a profile, a job or a membership. Each trade is saved with the
// obstacle that's found for it, unless the caller gives a truer `cause`.
pub fn end_trades_that_no_longer_fit(edit db: State, edit tx: Tx, cause: Obstacle? = none) {
  claim promises.has_only_workable_trades(db)
  claim only_lapses_what_doesnt_fit(old db.trades, db, tx)
  claim notices.only_counts_up(old db.mail_counts, db.mail_counts, tx)
  claim if promises.are_in_order(old db.trades) { promises.are_in_order(db.trades) }

  ids = fit.open_trade_ids(db)
  for done, id in ids {
    invariant only_lapses_what_doesnt_fit(old db.trades, db, tx)
    invariant notices.only_counts_up(old db.mail_counts, db.mail_counts, tx)
    invariant if promises.are_in_order(old db.trades) { promises.are_in_order(db.trades) }
    invariant every other_id: Text {
      if db.trades.row(other_id) is some(other) and other.status.is_open() {
        ids[done..].has(other_id) or promises.is_workable(db, other)
      }
    }

    trade = db.trades.get(id) else continue
    if trade.status.is_open() and fit.trade_obstacle(db, trade) is some(obstacle) {
      move(edit db, edit tx, id, trade, :lapsed(cause else obstacle))
    }
  }
}

spec fn only_lapses_what_doesnt_fit(earlier: Trades, db: State, tx: Tx) -> Bool {
  every id: Text {
    identical(db.trades.row(id), earlier.row(id))
      or (earlier.row(id) is some(was)
        and db.trades.row(id) is some(saved)
        and was.status.is_open()
        and saved.status is :lapsed(_)
        and is_only_moved(was, saved, tx)
        and not promises.is_workable(db, saved))
  }
}
