// What the app promises about jobs and trades, for the prover to hold the code to. Nothing here may
// call the code's helpers, or one slip would change a promise along with the code that keeps it.
import ../share/task { Task }
import ./state { State }
import ./trade { Terms, Trade }

// ## Who can do a job

// Whether the helper may be offered this task in the owner's garden.
pub spec fn is_suitable(db: State, helper_id: Str, owner_id: Str, task: Task) -> Bool {
  db.jobs.row(task.job_id) is some(job)
    and db.gardeners.row(helper_id) is some(helper)
    and db.gardeners.row(owner_id) is some(owner)
    and job.owner_id == owner_id
    and job.is_posted
    and job.details == task.details
    and helper.profile.reach.low <= task.details.height <= helper.profile.reach.high
    and (helper.profile.mobility is :manages_steps or owner.profile.entrance is :step_free)
    and db.suspensions.row(helper_id) is none
    and db.suspensions.row(owner_id) is none
}

pub spec fn is_workable(db: State, trade: Trade) -> Bool {
  (sender, recipient) = (trade.terms.sender, trade.terms.recipient)
  (every task in sender.tasks {
    trade.done_ids.has(task.job_id) or is_suitable(db, sender.helper_id, recipient.helper_id, task)
  })
    and (every task in recipient.tasks {
      trade.done_ids.has(task.job_id)
        or is_suitable(db, recipient.helper_id, sender.helper_id, task)
    })
}

// ## One trade

pub spec fn lists(terms: Terms, job_id: Str) -> Bool {
  (any task in terms.sender.tasks { task.job_id == job_id })
    or (any task in terms.recipient.tasks { task.job_id == job_id })
}

// ## All the saved trades

pub spec fn has_only_workable_trades(db: State) -> Bool {
  every id: Text {
    if db.trades.row(id) is some(trade) and trade.status is :offered | :agreed {
      is_workable(db, trade)
    }
  }
}

pub spec fn trades_each_job_once(db: State) -> Bool {
  every first_id: Text {
    every second_id: Text {
      if first_id != second_id
          and db.trades.row(first_id) is some(first)
          and first.status is :agreed | :finished
          and db.trades.row(second_id) is some(second)
          and second.status is :agreed | :finished {
        every job_id: Text {
          not (lists(first.terms, job_id) and lists(second.terms, job_id))
        }
      }
    }
  }
}
