// A member's own jobs.
import calls { Edit, Seen }
import server/backend { Tx, User }
import ../share/task { Details }
import ./access
import ./job { Job }
import ./progress
import ./state { State }

pub type Stage = kept | posted

pub data OwnJob { key id: Text, details: Details, stage: Stage }

fn OwnJob.new(id: Str, saved: Job) -> OwnJob {
  OwnJob { id, details: saved.details, stage: if saved.is_posted { :posted } else { :kept } }
}

// Gives the highest jobs first.
export query mine(user: User, db: State) -> List<OwnJob> {
  saved = access.own_jobs(db, access.member(user))
  saved.map(((id, job)) => OwnJob(id, job)).sorted_by(job => -job.details.height)
}

export mutation add(
  user: User,
  edit db: State,
  edit tx: Tx,
  details: Details,
  is_posted: Bool,
) -> Text {
  me = access.member(user)
  id = tx.new_id()
  db.jobs.insert(id, Job { owner_id: me.id, details, is_posted })
  id
}

export mutation change(
  user: User,
  edit db: State,
  edit tx: Tx,
  id: Text,
  details: Edit<Details>,
) -> Details {
  var saved = access.job_to_change(db, access.member(user), id)
  saved.details = details.over(saved.details)
  db.jobs.put(id, saved)
  progress.end_trades_that_no_longer_fit(edit db, edit tx)
  saved.details
}

export mutation set_posted(user: User, edit db: State, edit tx: Tx, id: Text, is_posted: Bool) {
  var saved = access.job_to_change(db, access.member(user), id)
  saved.is_posted = is_posted
  db.jobs.put(id, saved)
  progress.end_trades_that_no_longer_fit(edit db, edit tx)
}

export mutation remove(user: User, edit db: State, edit tx: Tx, seen: Seen<OwnJob>) {
  id = seen.value.id
  saved = access.job_to_change(db, access.member(user), id)
  seen.check_unchanged(OwnJob(id, saved))
  db.jobs.remove(id)
  progress.end_trades_that_no_longer_fit(edit db, edit tx)
}
