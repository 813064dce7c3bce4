// What the server saves, and the rules that it follows. Rows are held in memory, and each change is
// synced to a log on disk before the reply is sent.
import time
import server/members
import server/private_rows { Private }
import server/saved_state
import server/store
import ./fit
import ./gardener { Gardener, Home, UserName }
import ./job { Job, JobIndexes }
import ./notices { MailCounts }
import ./promises
import ./roles { Role }
import ./trade { Message, Tick, Trade, TradeIndexes, may_move }

// access.stet says who may see these rows.
pub type State {
  // By user id. Show these to others, and not email addresses.
  pub names: store.Table<Text, UserName> = store.Table(),
  pub gardeners: store.Table<Text, Gardener> = store.Table(),   // by user id
  pub homes: store.Table<Text, Private<Home>> = store.Table(),  // by user id
  pub suspensions: store.Table<Text, Moment> = store.Table(),   // when it began, by user id
  pub jobs: store.Table<Text, Job, store.InMemory, JobIndexes> = store.Table(),
  pub trades: store.Table<Text, Trade, store.InMemory, TradeIndexes> = store.Table(),

  // By the trade's id and the message's. A message's owner is its trade.
  pub messages: store.Table<(Text, Text), Private<Message>> = store.Table(),

  pub mail_counts: MailCounts = store.Table(),
}

pub State is store.Tables

pub const database = saved_state.Database<State>.new()

// Users sign in with an email address that they've shown is theirs. Their session is in a cookie.
pub const store_options: saved_state.Options = saved_state.Options {
  members: members.Options {
    token_transport: :cookie,
    names: :confirmed_emails,
    top_role: Role.organizer.rank(),  // so that an organizer who leaves can be removed by another
  },
}

pub State is saved_state.Stored {
  keeps_members = true
  keeps_jobs = true
  staff_role = Role.organizer.rank()

  // This runs after every change. If a rule is broken, nothing is saved.
  fn rules(before: State, after: State, edit tx: saved_state.Tx) {
    State { names, gardeners, homes, suspensions, jobs, trades, messages, mail_counts } = after
    is_member = tx.role >= Role.member.rank()
    is_organizer = tx.role >= Role.organizer.rank()

    // Being admitted is being given a role. The prover can't follow `new_roles` from the start of a
    // change, so what's proved is the claims about permissions in main.stet.
    set_by_organizer = tx.members.new_roles().all(given => is_organizer and given.id != tx.user_id)
    tx.guard_rule("only an organizer gives roles, and not to themselves", set_by_organizer)

    only_own_name = names.all_changes(before.names, (id, _, _) => id == tx.user_id)
    tx.guard_rule("only an organizer can set someone else's name", only_own_name or is_organizer)

    // Members go by a name when they choose whom to show their address to.
    names_stay = names.all_old_rows(before.names, _ => is_organizer)
    kept_names = tx.keeps_rule("only an organizer can change or remove a name", names_stay)
    proved require kept_names

    by_organizer = suspensions.all_changes(before.suspensions, (_, _, _) => is_organizer)
    kept_by_organizer =
      tx.keeps_rule("only an organizer can suspend or restore someone", by_organizer)
    proved require kept_by_organizer

    only_own_profile =
      gardeners.all_changes(before.gardeners, (id, _, _) => id == tx.user_id and is_member)
    kept_own_profile =
      tx.keeps_rule("only a member has a profile, and only they can change it", only_own_profile)
    proved require kept_own_profile

    only_own_home = homes.all_changes(
      before.homes,
      (id, _, home) => id == tx.user_id and (home?.owner else id) == id,
    )
    kept_own_home = tx.keeps_rule("only you can change your contact details", only_own_home)
    proved require kept_own_home

    only_own_jobs = jobs.all_old_rows(before.jobs, job => job.owner_id == tx.user_id)
      and jobs.all_new_values(
        before.jobs,
        job => job.owner_id,
        id => id == tx.user_id and is_member,
      )
    kept_own_jobs =
      tx.keeps_rule("only a member has jobs, and only they can change them", only_own_jobs)
    proved require kept_own_jobs

    // Every possible partner is sent a member's jobs. Unticking one may still take them over 100,
    // and a job that takes another's place needs no room.
    had_room = jobs.all_new_values(
      before.jobs,
      job => job.owner_id,
      id => {
        added = jobs.count_by(it => it.owner, id) - before.jobs.count_by(it => it.owner, id)
        added <= 0 or fit.undone_job_ids(before, id).size + added <= 100
      },
    )

    kept_room = tx.keeps_rule("nobody adds a job beyond 100 that aren't done", had_room)
    proved require kept_room

    taken_jobs_stay = jobs.all_changes(
      before.jobs,
      (id, old_job, _) => old_job is none or not fit.is_taken(before, id),
    )
    kept_taken_jobs =
      tx.keeps_rule("a job in an accepted trade can't be changed or removed", taken_jobs_stay)
    proved require kept_taken_jobs

    // A late tick finds its job by id, so that id has to go on meaning the job that was agreed.
    stay_as_agreed = jobs.all_changes(before.jobs, (id, old_job, new_job) => {
      was = old_job else return true
      now = new_job else return true
      now.details == was.details or not fit.is_in_a_trade_cut_short(before, id)
    })

    kept_as_agreed =
      tx.keeps_rule("a job that a late tick could mark stays as it was agreed", stay_as_agreed)
    proved require kept_as_agreed

    begin_as_offers = trades.all_changes(before.trades, (_, old_trade, new_trade) => {
      if old_trade is not none { return true }
      offer = new_trade else return true
      offer.status is :offered
        and offer.done_ids.is_empty()
        and offer.terms.sender.helper_id == tx.user_id
    })

    kept_offers = tx.keeps_rule("a trade begins as its sender's own offer", begin_as_offers)
    proved require kept_offers

    move_in_order = trades.all_changes(before.trades, (_, old_trade, new_trade) => {
      was = old_trade else return true
      now = new_trade else return false
      if now.terms != was.terms { return false }

      // The next two rules cover a trade that has ended early.
      if was.status is not :offered | :agreed | :finished { return true }
      may_move(was.status, now.status, was.terms.party(tx.user_id))
        and (now.done_ids == was.done_ids
          or (was.status.is_accepted() and now.status.is_accepted()))
    })

    kept_order =
      tx.keeps_rule("a trade keeps its jobs, and only the right person moves it on", move_in_order)
    proved require kept_order

    stay_ended = trades.all_changes(before.trades, (_, old_trade, new_trade) => {
      was = old_trade else return true
      was.status is :offered | :agreed | :finished or new_trade?.status == was.status
    })

    kept_ended = tx.keeps_rule("a trade that has ended early stays ended", stay_ended)
    proved require kept_ended

    only_late_ticks = trades.all_changes(before.trades, (_, old_trade, new_trade) => {
      was = old_trade else return true
      now = new_trade else return true
      if was.status is :offered | :agreed | :finished { return true }
      was.terms.party(tx.user_id) is not :outsider
        and was.takes_late_ticks(tx.now)
        and was.done_ids.all(job_id => now.done_ids.has(job_id))
    })

    kept_late_ticks = tx.keeps_rule(
      "only its partners tick an ended trade's jobs, within a week, and nobody unticks one",
      only_late_ticks,
    )
    proved require kept_late_ticks

    signed_by_mover = trades.all_changes(before.trades, (_, old_trade, new_trade) => {
      now = new_trade else return true
      if old_trade is some(was) and was.status == now.status {
        return now.changed_by == was.changed_by and now.changed_at == was.changed_at
      }

      now.changed_by == tx.user_id and now.changed_at == tx.now
    })

    kept_movers = tx.keeps_rule("a trade says who gave it its status, and when", signed_by_mover)
    proved require kept_movers

    // This is what tells an agreed trade that has lapsed from an offer that has.
    remember_status = trades.all_changes(before.trades, (_, old_trade, new_trade) => {
      now = new_trade else return true
      was = old_trade else return now.previous_status is none
      now.previous_status
        == if now.status == was.status { was.previous_status } else { some(was.status) }
    })

    kept_previous = tx.keeps_rule("a trade says which status it had before", remember_status)
    proved require kept_previous

    signed_by_ticker = trades.all_changes(before.trades, (_, old_trade, new_trade) => {
      now = new_trade else return true
      was = old_trade else return now.last_ticks.is_empty()
      now.terms.job_ids().all(job_id => {
        if now.done_ids.has(job_id) == was.done_ids.has(job_id) {
          return now.last_ticks.get(job_id) == was.last_ticks.get(job_id)
        }

        now.last_ticks.get(job_id) == Tick { by: tx.user_id, at: tx.now }
      })
    })

    kept_tickers =
      tx.keeps_rule("a trade says who last ticked or unticked each job, and when", signed_by_ticker)
    proved require kept_tickers

    // Reopening a trade shows each partner the other's address again.
    within_a_week = trades.all_changes(before.trades, (_, old_trade, new_trade) => {
      was = old_trade else return true
      now = new_trade else return true
      if was.status is not :finished or now.status is :finished {
        return now.first_finished_at == was.first_finished_at
      }

      finished_at = was.first_finished_at else was.changed_at
      tx.now - finished_at <= 168h and now.first_finished_at == finished_at
    })

    kept_week =
      tx.keeps_rule("a trade is only reopened within a week of first finishing", within_a_week)
    proved require kept_week

    // `may_move` lets anyone's change end a trade in these two ways, so each needs its cause.
    end_for_a_reason = trades.all_changes(before.trades, (_, old_trade, new_trade) => {
      now = new_trade else return true
      if old_trade?.status == now.status { return true }
      match now.status {
        :lapsed(_) => fit.trade_obstacle(after, now) is not none
        :overtaken => fit.has_a_taken_job(after, now.terms)
        else => true
      }
    })

    kept_reasons = tx.keeps_rule("a trade only ends by itself when it has to", end_for_a_reason)
    proved require kept_reasons

    only_partners_write = messages.all_changes(before.messages, ((trade_id, _), old_message, _) => {
      old_message is none
        and trades.get(trade_id) is some(about)
        and about.terms.party(tx.user_id) is not :outsider
    })

    kept_messages = tx.keeps_rule(
      "only a trade's partners add messages, and none is changed",
      only_partners_write,
    )
    proved require kept_messages

    while_open = messages.all_changes(
      before.messages,
      ((trade_id, _), _, _) => trades.get(trade_id) is some(about) and about.takes_messages(tx.now),
    )
    kept_closed = tx.keeps_rule("no message is added once a conversation is closed", while_open)
    proved require kept_closed

    signed_by_writer = messages.all_changes(before.messages, ((trade_id, _), _, new_message) => {
      stored = new_message else return true
      stored.read(private_rows.read_as(trade_id)) is some(message)
        and message.author_id == tx.user_id
        and message.sent_at == tx.now
    })

    kept_writers = tx.keeps_rule(
      "a message is saved for its trade, with who wrote it and when",
      signed_by_writer,
    )
    proved require kept_writers

    // `notices.tell` goes by these counts, so one that was lowered would let more mail through.
    only_count_up = mail_counts.all_changes(before.mail_counts, ((cause_id, _), was, new_count) => {
      now = new_count else return false
      cause_id == tx.user_id
        and now.day == time.date(tx.now)
        and (was?.day != now.day or (was?.count else 0) < now.count)
    })

    kept_counts = tx.keeps_rule("the count of a day's mail only goes up", only_count_up)
    proved require kept_counts

    // Each of these is still true after any change. As the server runs, `invariants` and a unique
    // index in trade.stet test them.
    if not tx.skips_proof {
      proved require if promises.has_only_workable_trades(before) {
        promises.has_only_workable_trades(after)
      }

      proved require if promises.are_in_order(before.trades) { promises.are_in_order(after.trades) }
    }
  }

  // This runs after every change too, and on the rows that a new release starts with.
  fn invariants(before: State, after: State, edit checks: saved_state.Checks) {
    checks.guard_rule(
      "a trade is even, and lists each job once",
      after.trades.all_new_values(before.trades, trade => trade.terms, terms => terms.is_fair()),
    )
    checks.guard_rule(
      "a trade's ticks are for its own jobs, and the last finishes it if it's under way",
      after.trades.all_changes(before.trades, (_, _, trade) => trade?.has_proper_ticks() else true),
    )
    checks.guard_rule(
      "every job in an open trade is posted, and its helper can do it",
      fit.all_open_trades_fit(after),
    )

    are_trades_unchanged = after.trades.all_changes(before.trades, (_, _, _) => false)
    checks.guard_rule(
      "no waiting offer has a job that another trade holds",
      are_trades_unchanged or fit.all_offers_are_free(after),
    )
  }
}
