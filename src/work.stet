// Carrying out an agreed trade. Either partner can tick any of its jobs, or call off the rest.
// They can still tick for a week after it ends early.
import calls { Seen }
import server/backend { Tx, User }
import ./access
import ./fit
import ./progress
import ./state { State }
import ./trade { Tick, Trade }

// `expects_undo` only matters to a late tick. It's true unless the member has said yes to one, so a
// request that leaves it out hasn't asked. Open tabs send it by that name.
export mutation set_done(
  user: User,
  edit db: State,
  edit tx: Tx,
  job_id: Text,
  id: Text,
  is_done: Bool,
  expects_undo: Bool = true,
) {
  var trade = access.trade(db, access.member(user), id)
  if not trade.terms.has_job(job_id) { fail calls.not_found("That job isn't in this trade.") }
  if trade.done_ids.has(job_id) == is_done { return }
  if is_done and trade.takes_late_ticks(tx.now) {
    return tick_late(edit db, edit tx, id, trade, job_id, has_said_yes: not expects_undo)
  }

  if not trade.takes_ticks_and_unticks(tx.now) { fail calls.invalid(why_it_takes_no_ticks(trade)) }
  trade.record_tick(job_id, is_done, Tick { by: tx.user_id, at: tx.now })
  if fit.trade_obstacle(db, trade) is not none {
    fail calls.invalid(
      "That job has to stay ticked, since its helper could no longer be offered it."
    )
  }

  progress.save_ticks(edit db, edit tx, id, trade)
}

// A late tick can't be undone, so it takes a yes. Its job needn't still fit, but has been free
// since the trade ended, and may have been traded again.
fn tick_late(
  edit db: State,
  edit tx: Tx,
  id: Str,
  take trade: Trade,
  job_id: Str,
  has_said_yes: Bool,
) {
  if not has_said_yes {
    fail calls.invalid("This trade has just ended. If the job was done, tick it again.")
  }

  if fit.is_taken(db, job_id) {
    fail calls.invalid("That job has gone into another trade, so it can't be ticked in this one.")
  }

  trade.record_tick(job_id, true, Tick { by: tx.user_id, at: tx.now })
  progress.save_late_tick(edit db, edit tx, id, trade)
}

fn why_it_takes_no_ticks(trade: Trade) -> Str {
  match trade.status {
    :offered => "You both have to accept this trade first."
    :finished => "This trade first finished over a week ago, so it can't be reopened."
    else => "This trade has ended."
  }
}

// Who has done what so far, which is what someone weighs before they call a trade off.
pub data Tally { id: Text, done_ids: List<Text> }

export mutation call_off(user: User, edit db: State, edit tx: Tx, seen: Seen<Tally>) {
  id = seen.value.id
  trade = access.trade(db, access.member(user), id)
  if trade.status is not :agreed { fail calls.invalid("This trade isn't under way.") }
  seen.check_unchanged(Tally { id, done_ids: trade.done_ids })
  progress.move(edit db, edit tx, id, trade, :called_off)
}
