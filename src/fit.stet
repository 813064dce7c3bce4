// Whether a job may be offered to someone. Suggestions, offers and the State's rules all ask here.
import ../share/task { Task }
import ./state { State }

pub type Obstacle = suspension | not_posted | job_changed | out_of_reach | no_way_in

// Returns what stops the helper from doing this task in the owner's garden, or none if nothing
// does.
pub fn obstacle(db: State, helper_id: Str, owner_id: Str, task: Task) -> Obstacle? {
  claim (result is none) == is_suitable(db, helper_id, owner_id, task)

  if db.suspensions.has(helper_id) or db.suspensions.has(owner_id) { return :suspension }
  job = db.jobs.get(task.job_id) else return :not_posted
  if job.owner_id != owner_id or not job.is_posted { return :not_posted }
  if job.details != task.details { return :job_changed }

  helper = db.gardeners.get(helper_id)?.profile else return :out_of_reach
  if not helper.reach.covers(job.details.height) { return :out_of_reach }
  entrance = db.gardeners.get(owner_id)?.profile.entrance else return :no_way_in
  if helper.mobility.can_enter(entrance) { none } else { :no_way_in }
}

// The brief's rules, written without any of the code's helpers.
pub spec fn is_suitable(db: State, helper_id: Str, owner_id: Str, task: Task) -> Bool {
  db.jobs.row(task.job_id) is some(job)
    and db.gardeners.row(helper_id) is some(helper)
    and db.gardeners.row(owner_id) is some(owner)
    and job.owner_id == owner_id
    and job.is_posted
    and job.details == task.details
    and helper.profile.reach.low <= task.details.height <= helper.profile.reach.high
    and (helper.profile.mobility is :manages_steps or owner.profile.entrance is :step_free)
    and db.suspensions.row(helper_id) is none
    and db.suspensions.row(owner_id) is none
}

// The owner's jobs that the helper could be offered now, from the highest down.
pub fn open_tasks(db: State, helper_id: Str, owner_id: Str) -> List<Task> {
  claim every task in result { is_suitable(db, helper_id, owner_id, task) }

  db.jobs
    .all_with_key(it => it.owner, owner_id)
    .map(row => Task { job_id: row.key(), details: row.value().details })
    .sorted_by(task => -task.details.height)
    .filter(task => obstacle(db, helper_id, owner_id, task) is none)
}
