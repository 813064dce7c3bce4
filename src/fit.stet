// Whether a job may be offered to someone. Suggestions, offers and the State's rules all ask here.
import ../share/task { Task }
import ./state { State }
import ./trade { Side, Trade }

pub type Obstacle = suspension | not_posted | job_changed | out_of_reach | no_way_in

// Returns what stops the helper from doing this task in the owner's garden, or none if nothing
// does.
pub fn obstacle(db: State, helper_id: Str, owner_id: Str, task: Task) -> Obstacle? {
  claim (result is none) == is_suitable(db, helper_id, owner_id, task)

  if db.suspensions.has(helper_id) or db.suspensions.has(owner_id) { return :suspension }
  job = db.jobs.get(task.job_id) else return :not_posted
  if job.owner_id != owner_id or not job.is_posted { return :not_posted }
  if job.details != task.details { return :job_changed }

  helper = db.gardeners.get(helper_id)?.profile else return :out_of_reach
  if not helper.reach.covers(job.details.height) { return :out_of_reach }
  entrance = db.gardeners.get(owner_id)?.profile.entrance else return :no_way_in
  if helper.mobility.can_enter(entrance) { none } else { :no_way_in }
}

// The brief's rules, written without any of the code's helpers.
pub spec fn is_suitable(db: State, helper_id: Str, owner_id: Str, task: Task) -> Bool {
  db.jobs.row(task.job_id) is some(job)
    and db.gardeners.row(helper_id) is some(helper)
    and db.gardeners.row(owner_id) is some(owner)
    and job.owner_id == owner_id
    and job.is_posted
    and job.details == task.details
    and helper.profile.reach.low <= task.details.height <= helper.profile.reach.high
    and (helper.profile.mobility is :manages_steps or owner.profile.entrance is :step_free)
    and db.suspensions.row(helper_id) is none
    and db.suspensions.row(owner_id) is none
}

// Whether the job is in an accepted trade, or was done in one.
pub fn is_taken(db: State, job_id: Str) -> Bool {
  claim if not result {
    every id: Text {
      if db.trades.row(id) is some(trade) and trade.status.is_accepted() {
        not trade.terms.has_job(job_id)
      }
    }
  }

  db.trades.count_by(it => it.held_job, job_id) > 0
}

// The owner's jobs that the helper could be offered now, from the highest down.
pub fn open_tasks(db: State, helper_id: Str, owner_id: Str) -> List<Task> {
  claim every task in result { is_suitable(db, helper_id, owner_id, task) }

  db.jobs
    .all_with_key(it => it.owner, owner_id)
    .map(row => Task { job_id: row.key(), details: row.value().details })
    .sorted_by(task => -task.details.height)
    .filter(
      task => obstacle(db, helper_id, owner_id, task) is none and not is_taken(db, task.job_id)
    )
}

// Returns what stops the rest of a trade from being done. Its finished jobs no longer have to fit.
pub fn trade_obstacle(db: State, trade: Trade) -> Obstacle? {
  claim (result is none) == is_workable(db, trade)

  (sender, recipient) = (trade.terms.sender, trade.terms.recipient)
  if side_obstacle(db, sender, recipient.helper_id, trade.done_ids) is some(found) { return found }
  side_obstacle(db, recipient, sender.helper_id, trade.done_ids)
}

fn side_obstacle(db: State, side: Side, owner_id: Str, done_ids: [Text]) -> Obstacle? {
  for task in side.tasks {
    if done_ids.has(task.job_id) { continue }
    if obstacle(db, side.helper_id, owner_id, task) is some(found) { return found }
  }

  none
}

pub spec fn is_workable(db: State, trade: Trade) -> Bool {
  (sender, recipient) = (trade.terms.sender, trade.terms.recipient)
  (every task in sender.tasks {
    trade.done_ids.has(task.job_id) or is_suitable(db, sender.helper_id, recipient.helper_id, task)
  })
    and (every task in recipient.tasks {
      trade.done_ids.has(task.job_id)
        or is_suitable(db, recipient.helper_id, sender.helper_id, task)
    })
}

pub fn open_trade_ids(db: State) -> List<Text> {
  claim every id: Text {
    result.has(id) == (db.trades.row(id) is some(trade) and trade.status is :offered | :agreed)
  }

  db.trades.all_with_key(it => it.is_open, true).keys()
}

// This looks at every open trade, since a change to a profile or a job can spoil one too.
pub fn all_open_trades_fit(db: State) -> Bool {
  claim result == has_only_workable_trades(db)

  open_trade_ids(db)
    .all(id => db.trades.get(id) is some(trade) and trade_obstacle(db, trade) is none)
}

pub spec fn has_only_workable_trades(db: State) -> Bool {
  every id: Text {
    if db.trades.row(id) is some(trade) and trade.status is :offered | :agreed {
      is_workable(db, trade)
    }
  }
}

pub spec fn trades_each_job_once(db: State) -> Bool {
  every first_id: Text {
    every second_id: Text {
      if first_id != second_id
          and db.trades.row(first_id) is some(first)
          and first.status is :agreed | :finished
          and db.trades.row(second_id) is some(second)
          and second.status is :agreed | :finished {
        every job_id: Text {
          not (first.terms.has_job(job_id) and second.terms.has_job(job_id))
        }
      }
    }
  }
}
