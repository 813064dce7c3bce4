// A member's own reach and garden.
import calls { CallError, Edit }
import server/backend { Tx, User }
import ./access
import ./access { Member }
import ./account
import ./fit
import ./gardener { Gardener, Profile }
import ./progress
import ./promises
import ./state { State }
import ./trade { Trade }

// This is none until they've filled it in.
export query mine(user: User, db: State) -> Profile? { access.own_profile(db, access.member(user)) }

// A true profile matters more than a trade, so any change is allowed. But one that would end agreed
// trades is refused with a warning that has their ids, until it's sent again with just those. So a
// yes doesn't cover a trade that was agreed while the member was reading.
//
// Only a tab from an earlier release sends `accepted_warning`, which is the warning's words.
export mutation save(
  user: User,
  edit db: State,
  edit tx: Tx,
  accepted_warning: Text?,
  change: Edit<Profile?>,
  accepted_ids: List<Text> = [],
) -> Profile? {
  me = access.member(user)
  profile = change.over(access.own_profile(db, me))
    else fail calls.invalid("Say which heights you can work at.")

  db.gardeners.put(me.id, Gardener { profile })
  ending = trades_let_down(db, me)
  if not ending.is_empty() and ending.map(row => row.0) != accepted_ids {
    // Two trades' warnings may read the same, so that tab's yes can't be trusted.
    if accepted_warning is not none {
      fail calls.invalid("This page is out of date. Reload it, and then save your profile again.")
    }

    fail warning(db, me, ending)
  }

  progress.end_trades_that_no_longer_fit(edit db, edit tx)
  profile
}

// The member's agreed trades that no longer fit.
fn trades_let_down(db: State, me: Member) -> List<(Text, Trade)> {
  claim every id: Text {
    if db.trades.row(id) is some(trade)
        and trade.status is :agreed
        and trade.terms.party(me.id) is not :outsider
        and not promises.is_workable(db, trade) {
      result.map(row => row.0).has(id)
    }
  }

  access.open_trades(db, me)
    .filter(((_, trade)) => trade.status is :agreed and fit.trade_obstacle(db, trade) is not none)
}

// Each trade is one of the refusal's `others`, with its id as the field and the partner's name.
fn warning(db: State, me: Member, ending: [(Text, Trade)]) -> CallError {
  others = ending.map(((id, trade)) => calls.Problem {
    field: id,
    message: account.name_of(db, trade.terms.partner_of(me.id)),
  })

  names = others.map(it => it.message).join(" and with ")
  refusal = calls.invalid("A job in your trade with {names} would no longer fit.")
  CallError { ..refusal, code: "would_end_trades", others }
}
