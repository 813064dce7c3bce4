// Whether a job may be offered to someone, and where. Suggestions, offers and the State's rules all
// ask here.
import ../share/task { Task }
import ./job { Jobs }
import ./promises
import ./state { State }
import ./trade { Side, Terms, Trade }

pub type Obstacle = suspension | not_posted | job_changed | out_of_reach | no_way_in | no_bench

// Returns what stops the helper from doing this task in its place, or none if nothing does.
pub fn obstacle(db: State, helper_id: Str, owner_id: Str, task: Task) -> Obstacle? {
  claim (result is none) == promises.is_suitable(db, helper_id, owner_id, task)

  if db.suspensions.has(helper_id) or db.suspensions.has(owner_id) { return :suspension }
  job = db.jobs.get(task.job_id) else return :not_posted
  if job.owner_id != owner_id or not job.is_posted { return :not_posted }
  if job.details != task.details { return :job_changed }

  helper = db.gardeners.get(helper_id)?.profile else return :out_of_reach
  match task.place {
    :garden => {
      if not helper.reach.covers(job.details.height) { return :out_of_reach }
      entrance = db.gardeners.get(owner_id)?.profile.entrance else return :no_way_in
      if helper.mobility.can_enter(entrance) { none } else { :no_way_in }
    }
    :bench => {
      if not job.details.can_be_brought { return :job_changed }
      if helper.bench is none { return :no_bench }  // A Profile's bench is always within its reach.
      mobility = db.gardeners.get(owner_id)?.profile.mobility else return :no_way_in
      if mobility.can_enter(helper.entrance) { none } else { :no_way_in }
    }
  }
}

// Whether the job is in an accepted trade, or was done in one.
pub fn is_taken(db: State, job_id: Str) -> Bool {
  claim result == promises.is_held(db.trades, job_id)

  db.trades.count_by(it => it.held_job, job_id) > 0
}

// Whether the job was agreed in a trade that ended early, and that takes or took late ticks.
pub fn is_in_a_trade_cut_short(db: State, job_id: Str) -> Bool {
  claim result == promises.is_in_a_trade_cut_short(db.trades, job_id)

  db.trades.count_by(it => it.cut_short_job, job_id) > 0
}

fn is_done(db: State, job_id: Str) -> Bool {
  claim if promises.are_in_order(db.trades) { result == promises.is_done(db.trades, job_id) }

  db.trades.find(it => it.held_job, job_id) is some((_, trade)) and trade.done_ids.has(job_id)
}

// The owner's jobs that haven't been ticked off, whether they're posted or not.
pub fn undone_job_ids(db: State, owner_id: Str) -> List<Text> {
  claim result.all_distinct(id => id)
  claim if promises.are_in_order(db.trades) {
    every id: Text {
      result.has(id)
        == (db.jobs.row(id) is some(job)
          and job.owner_id == owner_id
          and not promises.is_done(db.trades, id))
    }
  }

  db.jobs.all_with_key(it => it.owner, owner_id).keys().filter(id => not is_done(db, id))
}

pub fn has_a_taken_job(db: State, terms: Terms) -> Bool {
  claim result == not promises.has_only_free_jobs(db.trades, terms)

  terms.job_ids().any(job_id => is_taken(db, job_id))
}

// The owner's jobs that the helper could be offered now, from the highest down.
pub fn open_tasks(db: State, helper_id: Str, owner_id: Str) -> List<Task> {
  claim promises.are_open_to(db, helper_id, owner_id, result)
  claim identical(
    result,
    tasks_of(db.jobs, owner_id)
      .filter_map(task => promises.as_open_to(db, helper_id, owner_id, task)),
  )

  all = tasks_of(db.jobs, owner_id)
  open = all.filter_map(task => as_open_to(db, helper_id, owner_id, task))

  // A job that's open at the bench is found by way of the same job in the garden.
  prove every task: Task {
    if promises.is_open_to(db, helper_id, owner_id, task) { open.has(task) }
  } by {
    if promises.is_open_to(db, helper_id, owner_id, task) {
      spec at_home = Task { ..task, place: :garden }
      prove all.has(at_home)
      prove identical(promises.as_open_to(db, helper_id, owner_id, at_home), some(task))
    }
  }

  prove every task in open { promises.is_open_to(db, helper_id, owner_id, task) }
  prove open.all_distinct(task => task.job_id)
  open
}

// Leaves a job in its owner's garden if it fits there, and otherwise tries the helper's bench.
fn as_open_to(db: State, helper_id: Str, owner_id: Str, task: Task) -> Task? {
  proved require task.place is :garden
  claim identical(result, promises.as_open_to(db, helper_id, owner_id, task))

  if is_taken(db, task.job_id) { return none }
  if obstacle(db, helper_id, owner_id, task) is none { return task }
  if not task.details.can_be_brought { return none }
  brought = Task { ..task, place: :bench }
  if obstacle(db, helper_id, owner_id, brought) is none { brought } else { none }
}

// All of the owner's jobs, each placed in their garden.
pub fn tasks_of(saved: Jobs, owner_id: Str) -> List<Task> {
  claim result.all_distinct(task => task.job_id)
  claim every task: Task {
    if saved.row(task.job_id) is some(job)
        and job.owner_id == owner_id
        and job.details == task.details
        and task.place is :garden {
      result.has(task)
    }
  }

  claim every task in result { task.place is :garden }

  jobs = saved.all_with_key(it => it.owner, owner_id).to_list()
  tasks = jobs.map(((job_id, job)) => Task { job_id, details: job.details })
  prove every id: Text {
    if saved.row(id) is some(job) and job.owner_id == owner_id { jobs.has((id, job)) }
  }

  tasks.sorted_by(task => -task.details.height)
}

// Returns what stops the rest of a trade from being done. Its finished jobs no longer have to fit.
pub fn trade_obstacle(db: State, trade: Trade) -> Obstacle? {
  claim (result is none) == promises.is_workable(db, trade)

  (sender, recipient) = (trade.terms.sender, trade.terms.recipient)
  if side_obstacle(db, sender, recipient.helper_id, trade.done_ids) is some(found) { return found }
  side_obstacle(db, recipient, sender.helper_id, trade.done_ids)
}

fn side_obstacle(db: State, side: Side, owner_id: Str, done_ids: [Text]) -> Obstacle? {
  for task in side.tasks {
    if done_ids.has(task.job_id) { continue }
    if obstacle(db, side.helper_id, owner_id, task) is some(found) { return found }
  }

  none
}

pub fn open_trade_ids(db: State) -> List<Text> {
  claim every id: Text {
    result.has(id) == (db.trades.row(id) is some(trade) and trade.status is :offered | :agreed)
  }

  db.trades.all_with_key(it => it.is_open, true).keys()
}

// This looks at every open trade, since a change to a profile or a job can spoil one too.
pub fn all_open_trades_fit(db: State) -> Bool {
  claim result == promises.has_only_workable_trades(db)

  open_trade_ids(db)
    .all(id => db.trades.get(id) is some(trade) and trade_obstacle(db, trade) is none)
}

pub fn all_offers_are_free(db: State) -> Bool {
  claim result == promises.offer_only_free_jobs(db.trades)

  open_trade_ids(db).all(
    id => db.trades.get(id) is some(trade)
      and not (trade.status is :offered and has_a_taken_job(db, trade.terms))
  )
}
