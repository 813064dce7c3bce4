// A member's own reach and garden.
import calls { CallError, Edit }
import server/backend { Tx, User }
import ../share/profile_warning { EndingTrade }
import ./access
import ./access { Member }
import ./account
import ./fit
import ./gardener { Gardener, Profile }
import ./progress
import ./promises
import ./state { State }
import ./trade { Trade }

// This is none until they've filled it in.
export query mine(user: User, db: State) -> Profile? { access.own_profile(db, access.member(user)) }

// A true profile matters more than a trade, so any change is allowed. But one that would end agreed
// trades is refused with a warning that has their ids, until it's sent again with just those. So a
// yes doesn't cover a trade that was agreed while the member was reading.
export mutation save(
  user: User,
  edit db: State,
  edit tx: Tx,
  change: Edit<Profile?>,
  accepted_ids: List<Text> = [],

  // Only a tab from an earlier release gives this a value. It can't have a default, since Stet
  // would then refuse every open tab's save as out of date.
  accepted_warning: Text?,
) -> Profile? {
  me = access.member(user)
  profile = change.over(access.own_profile(db, me))
    else fail calls.invalid("Say which heights you can work at.")

  db.gardeners.put(me.id, Gardener { profile })
  ending = trades_let_down(db, me)
  if not ending.is_empty() and ending.map(row => row.0) != accepted_ids {
    refuse_a_yes_in_words(accepted_warning)
    fail warning(db, me, ending)
  }

  progress.end_trades_that_no_longer_fit(edit db, edit tx)
  profile
}

// An earlier release's tab says yes by sending back the warning's words. Two trades' warnings may
// read the same, so that can't be trusted.
fn refuse_a_yes_in_words(accepted_warning: Text?) {
  if accepted_warning is none { return }
  fail calls.invalid("This page is out of date. Reload it, and then save your profile again.")
}

// The member's agreed trades that no longer fit.
fn trades_let_down(db: State, me: Member) -> List<(Text, Trade)> {
  claim every id: Text {
    if db.trades.row(id) is some(trade)
        and trade.status is :agreed
        and trade.terms.party(me.id) is not :outsider
        and not promises.is_workable(db, trade) {
      result.map(row => row.0).has(id)
    }
  }

  access.open_trades(db, me)
    .filter(((_, trade)) => trade.status is :agreed and fit.trade_obstacle(db, trade) is not none)
}

fn warning(db: State, me: Member, ending: [(Text, Trade)]) -> CallError {
  profile_warning.about(ending.map(((id, trade)) => EndingTrade {
    id,
    partner_name: account.name_of(db, trade.terms.partner_of(me.id)),
  }))
}
