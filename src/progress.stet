// Changes to a trade's status, including those that follow from something else that someone did.
import server/backend { Tx }
import ./account
import ./fit
import ./notices
import ./state { State }
import ./trade { Status, Trade }

pub fn move(edit db: State, edit tx: Tx, id: Str, trade: Trade, status: Status) {
  db.trades.put(id, Trade { ..trade, status, changed_by: tx.user_id, changed_at: tx.now })
  (sender_id, recipient_id) = (trade.terms.sender.helper_id, trade.terms.recipient.helper_id)
  announce(db, edit tx, id, status, sender_id, partner_id: recipient_id)
  announce(db, edit tx, id, status, recipient_id, partner_id: sender_id)
}

fn announce(db: State, edit tx: Tx, id: Str, status: Status, member_id: Str, partner_id: Str) {
  name = account.name_of(db, partner_id)
  text = "About your trade with {name}: {status.news(name)}"
  notices.tell(edit tx, member_id, "News of your garden trade", text, :trade(id))
}

// A job can be in several offers at once. The first to be accepted gets it, and the rest end.
pub fn agree(edit db: State, edit tx: Tx, id: Str, trade: Trade) {
  move(edit db, edit tx, id, trade, :agreed)
  for (other_id, other) in open_trades(db) {
    if other.status is :offered and other.terms.job_ids().any(job_id => fit.is_taken(db, job_id)) {
      move(edit db, edit tx, other_id, other, :overtaken)
    }
  }
}

// Call this after any change to a profile, a job or a membership.
pub fn end_trades_that_no_longer_fit(edit db: State, edit tx: Tx) {
  claim fit.has_only_workable_trades(db)

  for (id, trade) in open_trades(db) {
    if fit.trade_obstacle(db, trade) is some(obstacle) {
      move(edit db, edit tx, id, trade, :lapsed(obstacle))
    }
  }
}

fn open_trades(db: State) -> List<(Text, Trade)> {
  db.trades.all_with_key(it => it.is_open, true).to_list()
}
