// Proves what single mutations do. Nothing calls this code.
//
// A claim can't go on the mutation itself, since the proof of `State.rules` would then go by that
// claim alone, and not read what the mutation saves. So each function here has the claim, and just
// calls the mutation with whatever it's given.
import calls { Edit, Seen }
import server/backend { Tx, User }
import ./gardener { Profile }
import ./offers
import ./partners { Exchange }
import ./profile
import ./promises
import ./state { State }
import ./work

pub fn send_saves_what_was_seen(
  user: User,
  edit db: State,
  edit tx: Tx,
  partner_id: Text,
  seen: Seen<Exchange>,
) -> Text {
  // Nobody is committed to other jobs than those they saw, even if an offer was already waiting.
  claim if succeeds {
    db.trades.row(result) is some(saved)
      and offers.has_sides(saved.terms, user.id, partner_id, seen.value)
  }

  offers.send(user, edit db, edit tx, partner_id, seen)
}

pub fn save_ends_only_what_was_accepted(
  user: User,
  edit db: State,
  edit tx: Tx,
  change: Edit<Profile?>,
  accepted_ids: List<Text>,
  accepted_warning: Text?,
) {
  claim if succeeds and promises.has_only_workable_trades(old db) {
    every id: Text {
      if (old db.trades).row(id) is some(was)
          and was.status is :agreed
          and not accepted_ids.has(id) {
        identical(db.trades.row(id), some(was))
      }
    }
  }

  _ = profile.save(user, edit db, edit tx, change, accepted_ids, accepted_warning)
}

pub fn set_done_needs_a_yes_to_tick_late(
  user: User,
  edit db: State,
  edit tx: Tx,
  job_id: Text,
  id: Text,
  is_done: Bool,
  expects_undo: Bool,
) {
  spec has_ended =
    (old db.trades).row(id) is some(was) and was.status is not :offered | :agreed | :finished
  claim if has_ended and expects_undo { identical(db, old db) }

  work.set_done(user, edit db, edit tx, job_id, id, is_done, expects_undo: expects_undo)
}

pub fn set_done_changes_no_job(
  user: User,
  edit db: State,
  edit tx: Tx,
  job_id: Text,
  id: Text,
  is_done: Bool,
  expects_undo: Bool,
) {
  claim identical(db.jobs, old db.jobs)

  work.set_done(user, edit db, edit tx, job_id, id, is_done, expects_undo: expects_undo)
}
