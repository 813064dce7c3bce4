// The rules about how each table may change, in the order of State's tables. `State.rules` runs
// them after every change, and state.stet also has those that the saved trades meet as a whole.
//
// `keeps_rule` refuses a change that breaks a rule, and the `proved require` after it has the
// prover show that no change can. A rule's figures are written out, so that a slip in one of the
// code's constants can't change the rule too.
import time
import server/private_rows
import server/saved_state { Tx }
import ./fit
import ./roles { Role }
import ./state { State }
import ./trade { Status, Tick, may_move }

fn is_by_a_member(tx: Tx) -> Bool { tx.role >= Role.member.rank() }
fn is_by_an_organizer(tx: Tx) -> Bool { tx.role >= Role.organizer.rank() }

// ## People

// Being admitted is being given a role. The prover can't follow `new_roles` from the start of a
// change, so what's proved is the claims about permissions in main.stet.
pub fn check_roles(edit tx: Tx) {
  tx.guard_rule(
    "only an organizer gives roles, and not to themselves",
    tx.members.new_roles().all(given => is_by_an_organizer(tx) and given.id != tx.user_id),
  )
}

pub fn check_names(before: State, after: State, edit tx: Tx) {
  tx.guard_rule(
    "only an organizer can set someone else's name",
    after.names.all_changes(before.names, (id, _, _) => id == tx.user_id) or is_by_an_organizer(tx),
  )

  // Members go by a name when they choose whom to show their address to.
  kept = tx.keeps_rule(
    "only an organizer can change or remove a name",
    after.names.all_old_rows(before.names, _ => is_by_an_organizer(tx)),
  )
  proved require kept
}

pub fn check_gardeners(before: State, after: State, edit tx: Tx) {
  kept = tx.keeps_rule(
    "only a member has a profile, and only they can change it",
    after.gardeners.all_changes(
      before.gardeners,
      (id, _, _) => id == tx.user_id and is_by_a_member(tx),
    ),
  )
  proved require kept
}

pub fn check_homes(before: State, after: State, edit tx: Tx) {
  kept = tx.keeps_rule(
    "only you can change your contact details",
    after.homes.all_changes(
      before.homes,
      (id, _, home) => id == tx.user_id and (home?.owner else id) == id,
    ),
  )
  proved require kept
}

pub fn check_suspensions(before: State, after: State, edit tx: Tx) {
  kept = tx.keeps_rule(
    "only an organizer can suspend or restore someone",
    after.suspensions.all_changes(before.suspensions, (_, _, _) => is_by_an_organizer(tx)),
  )
  proved require kept
}

// ## Jobs

pub fn check_jobs(before: State, after: State, edit tx: Tx) {
  var kept = tx.keeps_rule(
    "only a member has jobs, and only they can change them",
    after.jobs.all_old_rows(before.jobs, job => job.owner_id == tx.user_id)
      and after.jobs.all_new_values(
        before.jobs,
        job => job.owner_id,
        id => id == tx.user_id and is_by_a_member(tx),
      ),
  )
  proved require kept

  // Every possible partner is sent a member's jobs. Unticking one may still take them over 100, and
  // a job that takes another's place needs no room.
  kept = tx.keeps_rule(
    "nobody adds a job beyond 100 that aren't done",
    after.jobs.all_new_values(
      before.jobs,
      job => job.owner_id,
      id => {
        added = after.jobs.count_by(it => it.owner, id) - before.jobs.count_by(it => it.owner, id)
        added <= 0 or fit.undone_job_ids(before, id).size + added <= 100
      },
    ),
  )
  proved require kept

  kept = tx.keeps_rule(
    "a job in an accepted trade can't be changed or removed",
    after.jobs.all_changes(
      before.jobs,
      (id, old_job, _) => old_job is none or not fit.is_taken(before, id),
    ),
  )
  proved require kept

  // A late tick finds its job by id, so that id has to go on meaning the job that was agreed.
  kept = tx.keeps_rule(
    "a job that a late tick could mark stays as it was agreed",
    after.jobs.all_changes(before.jobs, (id, old_job, new_job) => {
      was = old_job else return true
      saved = new_job else return true
      saved.details == was.details or not fit.is_in_a_trade_cut_short(before, id)
    }),
  )
  proved require kept
}

// ## Trades

fn has_ended_early(status: Status) -> Bool { status is not :offered | :agreed | :finished }

// How a trade begins, and who may move it on.
pub fn check_trade_moves(before: State, after: State, edit tx: Tx) {
  var kept = tx.keeps_rule(
    "a trade begins as its sender's own offer",
    after.trades.all_changes(before.trades, (_, old_trade, new_trade) => {
      if old_trade is not none { return true }
      offer = new_trade else return true
      offer.status is :offered
        and offer.done_ids.is_empty()
        and offer.terms.sender.helper_id == tx.user_id
    }),
  )
  proved require kept

  kept = tx.keeps_rule(
    "a trade keeps its jobs, and only the right person moves it on",
    after.trades.all_changes(before.trades, (_, old_trade, new_trade) => {
      was = old_trade else return true
      saved = new_trade else return false
      if saved.terms != was.terms { return false }
      if has_ended_early(was.status) { return true }  // See `check_ended_trades`.
      may_move(was.status, saved.status, was.terms.party(tx.user_id))
        and (saved.done_ids == was.done_ids
          or (was.status.is_accepted() and saved.status.is_accepted()))
    }),
  )
  proved require kept
}

// What may still change once a trade has ended early.
pub fn check_ended_trades(before: State, after: State, edit tx: Tx) {
  var kept = tx.keeps_rule(
    "a trade that has ended early stays ended",
    after.trades.all_changes(before.trades, (_, old_trade, new_trade) => {
      was = old_trade else return true
      not has_ended_early(was.status) or new_trade?.status == was.status
    }),
  )
  proved require kept

  kept = tx.keeps_rule(
    "only its partners tick an ended trade's jobs, within a week, and nobody unticks one",
    after.trades.all_changes(before.trades, (_, old_trade, new_trade) => {
      was = old_trade else return true
      saved = new_trade else return true
      if not has_ended_early(was.status) { return true }
      was.terms.party(tx.user_id) is not :outsider
        and was.takes_late_ticks(tx.now)
        and was.done_ids.all(job_id => saved.done_ids.has(job_id))
    }),
  )
  proved require kept
}

// What a trade records of who did what to it, and when.
pub fn check_trade_records(before: State, after: State, edit tx: Tx) {
  var kept = tx.keeps_rule(
    "a trade says who gave it its status, and when",
    after.trades.all_changes(before.trades, (_, old_trade, new_trade) => {
      saved = new_trade else return true
      if old_trade is some(was) and was.status == saved.status {
        return saved.changed_by == was.changed_by and saved.changed_at == was.changed_at
      }

      saved.changed_by == tx.user_id and saved.changed_at == tx.now
    }),
  )
  proved require kept

  // This is what tells an agreed trade that has lapsed from an offer that has.
  kept = tx.keeps_rule(
    "a trade says which status it had before",
    after.trades.all_changes(before.trades, (_, old_trade, new_trade) => {
      saved = new_trade else return true
      was = old_trade else return saved.previous_status is none
      saved.previous_status
        == if saved.status == was.status { was.previous_status } else { some(was.status) }
    }),
  )
  proved require kept

  kept = tx.keeps_rule(
    "a trade says who last ticked or unticked each job, and when",
    after.trades.all_changes(before.trades, (_, old_trade, new_trade) => {
      saved = new_trade else return true
      was = old_trade else return saved.last_ticks.is_empty()
      saved.terms.job_ids().all(job_id => {
        if saved.done_ids.has(job_id) == was.done_ids.has(job_id) {
          return saved.last_ticks.get(job_id) == was.last_ticks.get(job_id)
        }

        saved.last_ticks.get(job_id) == Tick { by: tx.user_id, at: tx.now }
      })
    }),
  )
  proved require kept
}

// The moves that take more than the right person.
pub fn check_trade_conditions(before: State, after: State, edit tx: Tx) {
  // Reopening a trade shows each partner the other's address again.
  var kept = tx.keeps_rule(
    "a trade is only reopened within a week of first finishing",
    after.trades.all_changes(before.trades, (_, old_trade, new_trade) => {
      was = old_trade else return true
      saved = new_trade else return true
      if was.status is not :finished or saved.status is :finished {
        return saved.first_finished_at == was.first_finished_at
      }

      finished_at = was.first_finished_at else was.changed_at
      tx.now - finished_at <= 168h and saved.first_finished_at == finished_at
    }),
  )
  proved require kept

  // `may_move` lets anyone's change end a trade in these two ways, so each needs its cause.
  kept = tx.keeps_rule(
    "a trade only ends by itself when it has to",
    after.trades.all_changes(before.trades, (_, old_trade, new_trade) => {
      saved = new_trade else return true
      if old_trade?.status == saved.status { return true }
      match saved.status {
        :lapsed(_) => fit.trade_obstacle(after, saved) is not none
        :overtaken => fit.has_a_taken_job(after, saved.terms)
        else => true
      }
    }),
  )
  proved require kept
}

// ## Messages and mail

pub fn check_messages(before: State, after: State, edit tx: Tx) {
  var kept = tx.keeps_rule(
    "only a trade's partners add messages, and none is changed",
    after.messages.all_changes(before.messages, ((trade_id, _), old_message, _) => {
      old_message is none
        and after.trades.get(trade_id) is some(about)
        and about.terms.party(tx.user_id) is not :outsider
    }),
  )
  proved require kept

  kept = tx.keeps_rule(
    "no message is added once a conversation is closed",
    after.messages.all_changes(before.messages, ((trade_id, _), _, _) => {
      after.trades.get(trade_id) is some(about) and about.takes_messages(tx.now)
    }),
  )
  proved require kept

  kept = tx.keeps_rule(
    "a message is saved for its trade, with who wrote it and when",
    after.messages.all_changes(before.messages, ((trade_id, _), _, new_message) => {
      stored = new_message else return true
      stored.read(private_rows.read_as(trade_id)) is some(message)
        and message.author_id == tx.user_id
        and message.sent_at == tx.now
    }),
  )
  proved require kept
}

// `notices.tell` goes by these counts, so one that was lowered would let more mail through.
pub fn check_mail_counts(before: State, after: State, edit tx: Tx) {
  kept = tx.keeps_rule(
    "the count of a day's mail only goes up",
    after.mail_counts.all_changes(before.mail_counts, ((cause_id, _), was, new_count) => {
      saved = new_count else return false
      cause_id == tx.user_id
        and saved.day == time.date(tx.now)
        and (was?.day != saved.day or (was?.count else 0) < saved.count)
    }),
  )
  proved require kept
}
