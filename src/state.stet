// What the server saves. Rows are held in memory, and each change is synced to a log on disk before
// the reply is sent. rules.stet says how each table may change.
import server/members
import server/private_rows { Private }
import server/saved_state
import server/store
import ./fit
import ./gardener { Gardener, Home, UserName }
import ./job { Job, JobIndexes }
import ./notices { MailCounts }
import ./promises
import ./roles { Role }
import ./rules
import ./trade { Message, Trade, TradeIndexes }

// access.stet says who may see these rows.
pub type State {
  // By user id. Show these to others, and not email addresses.
  pub names: store.Table<Text, UserName> = store.Table(),
  pub gardeners: store.Table<Text, Gardener> = store.Table(),   // by user id
  pub homes: store.Table<Text, Private<Home>> = store.Table(),  // by user id
  pub suspensions: store.Table<Text, Moment> = store.Table(),   // when it began, by user id
  pub jobs: store.Table<Text, Job, store.InMemory, JobIndexes> = store.Table(),
  pub trades: store.Table<Text, Trade, store.InMemory, TradeIndexes> = store.Table(),

  // By the trade's id and the message's. A message's owner is its trade.
  pub messages: store.Table<(Text, Text), Private<Message>> = store.Table(),

  pub mail_counts: MailCounts = store.Table(),
}

pub State is store.Tables

pub const database = saved_state.Database<State>.new()

// Users sign in with an email address that they've shown is theirs. Their session is in a cookie.
pub const store_options: saved_state.Options = saved_state.Options {
  members: members.Options {
    token_transport: :cookie,
    names: :confirmed_emails,
    top_role: Role.organizer.rank(),  // so that an organizer who leaves can be removed by another
  },
}

pub State is saved_state.Stored {
  keeps_members = true
  keeps_jobs = true
  staff_role = Role.organizer.rank()

  // This runs after every change. If a rule is broken, nothing is saved.
  fn rules(before: State, after: State, edit tx: saved_state.Tx) {
    // A new table won't compile until it's listed here, as a reminder to give it rules.
    State {
      names: _,
      gardeners: _,
      homes: _,
      suspensions: _,
      jobs: _,
      trades: _,
      messages: _,
      mail_counts: _,
    } = after

    rules.check_roles(edit tx)
    rules.check_names(before, after, edit tx)
    rules.check_gardeners(before, after, edit tx)
    rules.check_homes(before, after, edit tx)
    rules.check_suspensions(before, after, edit tx)
    rules.check_jobs(before, after, edit tx)
    rules.check_trade_moves(before, after, edit tx)
    rules.check_ended_trades(before, after, edit tx)
    rules.check_trade_records(before, after, edit tx)
    rules.check_trade_conditions(before, after, edit tx)
    rules.check_messages(before, after, edit tx)
    rules.check_mail_counts(before, after, edit tx)

    // Each of these is still true after any change. As the server runs, `invariants` and a unique
    // index in trade.stet test them.
    if not tx.skips_proof {
      proved require if promises.has_only_workable_trades(before) {
        promises.has_only_workable_trades(after)
      }

      proved require if promises.are_in_order(before.trades) { promises.are_in_order(after.trades) }
    }
  }

  // This runs after every change too, and on the rows that a new release starts with.
  fn invariants(before: State, after: State, edit checks: saved_state.Checks) {
    checks.guard_rule(
      "a trade is even, and lists each job once",
      after.trades.all_new_values(before.trades, trade => trade.terms, terms => terms.is_fair()),
    )
    checks.guard_rule(
      "a trade's ticks are for its own jobs, and the last finishes it if it's under way",
      after.trades.all_changes(before.trades, (_, _, trade) => trade?.has_proper_ticks() else true),
    )
    checks.guard_rule(
      "every job in an open trade is posted, and its helper can do it",
      fit.all_open_trades_fit(after),
    )

    are_trades_unchanged = after.trades.all_changes(before.trades, (_, _, _) => false)
    checks.guard_rule(
      "no waiting offer has a job that another trade holds",
      are_trades_unchanged or fit.all_offers_are_free(after),
    )
  }
}
