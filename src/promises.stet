// What the app promises about jobs and trades, for the prover to hold the code to. Nothing here may
// call the code's helpers, or one slip would change a promise along with the code that keeps it.
import server/store
import ../share/reach { Reach }
import ../share/task { Details, Task }
import ./gardener { Profile }
import ./state { State }
import ./trade { Status, Terms, Trade, TradeIndexes }

// ## Who can do a job

// Whether the helper can do this task for its owner, in the place that it names.
pub spec fn is_suitable(db: State, helper_id: Str, owner_id: Str, task: Task) -> Bool {
  db.jobs.row(task.job_id) is some(job)
    and db.gardeners.row(helper_id) is some(helper)
    and db.gardeners.row(owner_id) is some(owner)
    and job.owner_id == owner_id
    and job.is_posted
    and job.details == task.details
    and (if task.place is :garden {
      fits_in_garden(task.details, helper.profile, owner.profile)
    } else {
      fits_at_bench(task.details, helper.profile, owner.profile)
    })
    and db.suspensions.row(helper_id) is none
    and db.suspensions.row(owner_id) is none
}

pub spec fn fits_in_garden(job: Details, helper: Profile, owner: Profile) -> Bool {
  helper.reach.low <= job.height <= helper.reach.high
    and (helper.mobility is :manages_steps or owner.entrance is :step_free)
}

spec fn fits_at_bench(job: Details, helper: Profile, owner: Profile) -> Bool {
  job.can_be_brought
    and helper.bench is not none
    and (owner.mobility is :manages_steps or helper.entrance is :step_free)
}

// A job is only offered at a bench if it doesn't fit in its owner's garden. Once it has been
// offered, it just has to stay suitable.
pub spec fn is_offerable(db: State, helper_id: Str, owner_id: Str, task: Task) -> Bool {
  is_suitable(db, helper_id, owner_id, task)
    and (task.place is :garden
      or not is_suitable(db, helper_id, owner_id, Task { ..task, place: :garden }))
}

pub spec fn is_open_to(db: State, helper_id: Str, owner_id: Str, task: Task) -> Bool {
  is_offerable(db, helper_id, owner_id, task) and not is_held(db.trades, task.job_id)
}

// The task in whichever place it's open to the helper, if either.
pub spec fn as_open_to(db: State, helper_id: Str, owner_id: Str, task: Task) -> Task? {
  if is_open_to(db, helper_id, owner_id, task) { return task }
  brought = Task { ..task, place: :bench }
  if is_open_to(db, helper_id, owner_id, brought) { brought } else { none }
}

// These are all of the owner's jobs that are open to the helper, once each.
pub spec fn are_open_to(db: State, helper_id: Str, owner_id: Str, tasks: [Task]) -> Bool {
  tasks.all_distinct(task => task.job_id)
    and (every task: Task { tasks.has(task) == is_open_to(db, helper_id, owner_id, task) })
}

pub spec fn is_part_of(chosen: [Task], possible: [Task]) -> Bool {
  chosen.all_distinct(task => task.job_id) and (every task in chosen { possible.has(task) })
}

pub spec fn can_be_offered(db: State, terms: Terms) -> Bool {
  Terms { sender, recipient } = terms
  (every task in sender.tasks {
    is_offerable(db, sender.helper_id, recipient.helper_id, task)
  })
    and (every task in recipient.tasks {
      is_offerable(db, recipient.helper_id, sender.helper_id, task)
    })
}

// A job that's done no longer has to fit.
pub spec fn is_workable(db: State, trade: Trade) -> Bool {
  (sender, recipient) = (trade.terms.sender, trade.terms.recipient)
  (every task in sender.tasks {
    trade.done_ids.has(task.job_id) or is_suitable(db, sender.helper_id, recipient.helper_id, task)
  })
    and (every task in recipient.tasks {
      trade.done_ids.has(task.job_id)
        or is_suitable(db, recipient.helper_id, sender.helper_id, task)
    })
}

// Whatever the rules above say, and wherever a job is done: the helper's hands are at a height that
// they can reach, and whoever has to travel isn't stopped by steps.
pub proof fn nobody_is_stranded(db: State, helper_id: Str, owner_id: Str, task: Task) {
  spec host_id = if task.place is :bench { helper_id } else { owner_id }
  spec visitor_id = if task.place is :bench { owner_id } else { helper_id }
  claim if is_suitable(db, helper_id, owner_id, task) {
    db.gardeners.row(helper_id) is some(helper)
      and (if task.place is :bench { helper.profile.bench } else { some(task.details.height) })
        is some(height)
      and helper.profile.reach.low <= height <= helper.profile.reach.high
  }

  claim if is_suitable(db, helper_id, owner_id, task) {
    db.gardeners.row(host_id) is some(host)
      and db.gardeners.row(visitor_id) is some(visitor)
      and not (visitor.profile.mobility is :needs_step_free and host.profile.entrance is :has_steps)
  }
}

// ## One trade

pub spec fn lists(terms: Terms, job_id: Str) -> Bool {
  (any task in terms.sender.tasks { task.job_id == job_id })
    or (any task in terms.recipient.tasks { task.job_id == job_id })
}

// Whether one of its jobs takes place in this partner's garden, or at their bench.
pub spec fn has_a_job_at(terms: Terms, host_id: Str) -> Bool {
  Terms { sender, recipient } = terms
  (any task in sender.tasks {
    host_id == if task.place is :bench { sender.helper_id } else { recipient.helper_id }
  })
    or (any task in recipient.tasks {
      host_id == if task.place is :bench { recipient.helper_id } else { sender.helper_id }
    })
}

// An accepted trade holds all of its jobs, and one that has ended early holds those that were done.
pub spec fn holds(trade: Trade, job_id: Str) -> Bool {
  if trade.status is :agreed | :finished {
    lists(trade.terms, job_id)
  } else {
    trade.done_ids.has(job_id)
  }
}

// No job is listed twice, on one side or on both.
pub spec fn lists_each_job_once(terms: Terms) -> Bool {
  (first, second) = (terms.sender.tasks, terms.recipient.tasks)
  first.all_distinct(task => task.job_id)
    and second.all_distinct(task => task.job_id)
    and (every one in first {
      every other in second { one.job_id != other.job_id }
    })
}

pub spec fn minutes_of(tasks: [Task]) -> Int { tasks.sum(task => Int(task.details.minutes)) }

// Each side has some work and at most four hours of it. They're within 10 minutes of each other,
// and within a quarter of the longer.
pub spec fn are_even(first: Int, second: Int) -> Bool {
  0 < first <= 240
    and 0 < second <= 240
    and -10 <= first - second <= 10
    and 4 * first >= 3 * second
    and 4 * second >= 3 * first
}

pub spec fn is_fair(terms: Terms) -> Bool {
  opaque
  lists_each_job_once(terms)
    and are_even(minutes_of(terms.sender.tasks), minutes_of(terms.recipient.tasks))
}

pub spec fn is_all_done(terms: Terms, done_ids: [Text]) -> Bool {
  (every task in terms.sender.tasks { done_ids.has(task.job_id) })
    and (every task in terms.recipient.tasks { done_ids.has(task.job_id) })
}

// Only its own jobs are ticked, once each, and none before it's agreed. It's finished exactly when
// they all are, unless it has ended in a way that allows late ticks.
pub spec fn has_proper_ticks(trade: Trade) -> Bool {
  Trade { terms, status, done_ids, .. } = trade
  (every job_id in done_ids { lists(terms, job_id) })
    and done_ids.all_distinct(job_id => job_id)
    and (done_ids.size == 0 or status is :agreed | :finished | :called_off | :lapsed(_))
    and (ended_without_suspension(status) or is_all_done(terms, done_ids) == (status is :finished))
}

spec fn ended_without_suspension(status: Status) -> Bool {
  status is :called_off or (status is :lapsed(cause) and cause is not :suspension)
}

// It was agreed, and ended early, but not by a suspension. An offer is never called off, and has no
// ticks.
pub spec fn was_cut_short(trade: Trade) -> Bool {
  Trade { status, previous_status, done_ids, .. } = trade
  (previous_status is some(:agreed) or status is :called_off or done_ids.size > 0)
    and ended_without_suspension(status)
}

pub spec fn is_in_week_for_ticks(trade: Trade, now: Moment) -> Bool {
  was_cut_short(trade) and now <= trade.changed_at + 24h * 7
}

// Of a trade that has ended early: it was agreed and had a brought job, no suspension ended it, and
// that was at most a week ago.
pub spec fn is_in_week_for_returns(trade: Trade, now: Moment) -> Bool {
  Trade { terms, status, previous_status, changed_at, .. } = trade
  previous_status is some(:agreed)
    and ended_without_suspension(status)
    and ((any task in terms.sender.tasks { task.place is :bench })
      or (any task in terms.recipient.tasks { task.place is :bench }))
    and now - changed_at <= 24h * 7
}

// ## The best trade

// These are the positions of different items, in order, among a list's first `count`.
pub spec fn is_choice(positions: [Size], count: Int) -> Bool {
  (every at in positions { at < count })
    and (every i in 0..positions.size {
      every j in 0..i { positions[j] < positions[i] }
    })
}

// How much of a task's work its owner can't reach.
pub spec fn relief(task: Task, owners_reach: Reach) -> Int {
  if owners_reach.low <= task.details.height <= owners_reach.high {
    0
  } else {
    task.details.minutes
  }
}

// Each trade is given as its two sides' minutes, and their relief. The better one has more relief,
// then is closer to equal, and then is longer.
pub spec fn is_no_worse(trade: (Int, Int, Int), rival: (Int, Int, Int)) -> Bool {
  if trade.2 != rival.2 { return trade.2 > rival.2 }
  (gap, rival_gap) = ((trade.0 - trade.1).abs(), (rival.0 - rival.1).abs())
  if gap != rival_gap { gap < rival_gap } else { trade.0 + trade.1 >= rival.0 + rival.1 }
}

// ## All the saved trades

pub type Trades = store.Table<Text, Trade, store.InMemory, TradeIndexes>

// These are about the trades alone, so a change to another table can't break them.
pub spec fn are_in_order(trades: Trades) -> Bool {
  opaque
  are_each_sound(trades) and share_no_job(trades) and offer_only_free_jobs(trades)
}

pub spec fn are_each_sound(trades: Trades) -> Bool {
  every id: Text {
    if trades.row(id) is some(trade) { is_fair(trade.terms) and has_proper_ticks(trade) }
  }
}

pub spec fn is_held(trades: Trades, job_id: Str) -> Bool {
  any id: Text { trades.row(id) is some(trade) and holds(trade, job_id) }
}

pub spec fn is_done(trades: Trades, job_id: Str) -> Bool {
  any id: Text { trades.row(id) is some(trade) and trade.done_ids.has(job_id) }
}

pub spec fn is_in_a_trade_cut_short(trades: Trades, job_id: Str) -> Bool {
  any id: Text {
    trades.row(id) is some(trade) and was_cut_short(trade) and lists(trade.terms, job_id)
  }
}

pub spec fn share_no_job(trades: Trades) -> Bool {
  every first_id: Text {
    every second_id: Text {
      if first_id != second_id
          and trades.row(first_id) is some(first)
          and trades.row(second_id) is some(second) {
        every job_id: Text { not (holds(first, job_id) and holds(second, job_id)) }
      }
    }
  }
}

pub spec fn has_only_free_jobs(trades: Trades, terms: Terms) -> Bool {
  every job_id: Text { not (lists(terms, job_id) and is_held(trades, job_id)) }
}

pub spec fn offer_only_free_jobs(trades: Trades) -> Bool {
  every id: Text {
    if trades.row(id) is some(offer) and offer.status is :offered {
      has_only_free_jobs(trades, offer.terms)
    }
  }
}

pub spec fn has_only_workable_trades(db: State) -> Bool {
  every id: Text {
    if db.trades.row(id) is some(trade) and trade.status is :offered | :agreed {
      is_workable(db, trade)
    }
  }
}

// `State.rules` has every change keep these true, and this shows that they start out true.
pub proof fn a_new_club_keeps_them() {
  claim are_in_order(State {}.trades) and has_only_workable_trades(State {})
}
