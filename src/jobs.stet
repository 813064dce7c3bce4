// A member's own jobs.
import calls { Edit, Seen }
import server/backend { Tx, User }
import ../share/task { Details }
import ./access
import ./fit
import ./job { Job }
import ./progress
import ./state { State }

pub type Stage = kept | posted | traded | done

// `trade_id` is the trade that it's in, or was done in.
pub data OwnJob { key id: Text, details: Details, stage: Stage, trade_id: Text? = none }

fn OwnJob.new(db: State, id: Str, saved: Job) -> OwnJob {
  details = saved.details
  (trade_id, trade) = db.trades.find(it => it.held_job, id)
    else return OwnJob { id, details, stage: if saved.is_posted { :posted } else { :kept } }

  OwnJob { id, details, stage: if trade.done_ids.has(id) { :done } else { :traded }, trade_id }
}

// Gives the highest jobs first.
export query mine(user: User, db: State) -> List<OwnJob> {
  saved = access.own_jobs(db, access.member(user))
  saved.map(((id, job)) => OwnJob(db, id, job)).sorted_by(job => -job.details.height)
}

// Posting a done job again adds a copy of it.
export mutation add(
  user: User,
  edit db: State,
  edit tx: Tx,
  details: Details,
  is_posted: Bool,
) -> Text {
  me = access.member(user)
  access.check_room_for_a_job(db, me)
  id = tx.new_id()
  db.jobs.insert(id, Job { owner_id: me.id, details, is_posted })
  id
}

export mutation change(
  user: User,
  edit db: State,
  edit tx: Tx,
  id: Text,
  details: Edit<Details>,
) -> Details {
  saved = access.job_to_change(db, access.member(user), id)
  edited = Job { ..saved, details: details.over(saved.details) }
  if edited != saved and fit.is_in_a_trade_cut_short(db, id) {
    save_as_another_job(edit db, edit tx, id, edited)
    return edited.details
  }

  db.jobs.put(id, edited)
  progress.end_trades_that_no_longer_fit(edit db, edit tx)
  edited.details
}

// Nobody can tell a corrected job from a new one. So a job that's edited after its trade was cut
// short gets a new id, and a late tick finds the agreed one removed. Its waiting offers still say
// that it was edited, and not that it was taken down.
fn save_as_another_job(edit db: State, edit tx: Tx, old_id: Str, edited: Job) {
  db.jobs.insert(tx.new_id(), edited)
  db.jobs.remove(old_id)
  progress.end_trades_that_no_longer_fit(edit db, edit tx, cause: :job_changed)
}

export mutation set_posted(user: User, edit db: State, edit tx: Tx, id: Text, is_posted: Bool) {
  var saved = access.job_to_change(db, access.member(user), id)
  saved.is_posted = is_posted
  db.jobs.put(id, saved)
  progress.end_trades_that_no_longer_fit(edit db, edit tx)
}

export mutation remove(user: User, edit db: State, edit tx: Tx, seen: Seen<OwnJob>) {
  id = seen.value.id
  saved = access.job_to_change(db, access.member(user), id)
  seen.check_unchanged(OwnJob(db, id, saved))
  db.jobs.remove(id)
  progress.end_trades_that_no_longer_fit(edit db, edit tx)
}
