// A member's own reach and garden.
import calls { Edit }
import server/backend { Tx, User }
import ./access
import ./access { Member }
import ./account
import ./fit
import ./gardener { Gardener, Profile }
import ./progress
import ./state { State }

// This is none until they've filled it in.
export query mine(user: User, db: State) -> Profile? { access.own_profile(db, access.member(user)) }

// A true profile matters more than a trade, so any change is allowed. But one that would end an
// agreed trade is refused with a warning, until it's sent again with that same warning. So a yes
// doesn't cover a trade that was agreed while the member was reading.
export mutation save(
  user: User,
  edit db: State,
  edit tx: Tx,
  accepted_warning: Text?,
  change: Edit<Profile?>,
) -> Profile? {
  me = access.member(user)
  profile = change.over(access.own_profile(db, me))
    else fail calls.invalid("Say which heights you can work at.")

  db.gardeners.put(me.id, Gardener { profile })
  names = partners_let_down(db, me)
  if not names.is_empty() {
    warning: Text = "A job in your trade with {names.join(" and with ")} would no longer fit."
    if accepted_warning != warning { fail calls.invalid(warning).with_code("would_end_trades") }
  }

  progress.end_trades_that_no_longer_fit(edit db, edit tx)
  profile
}

// The names of those whose agreed trades with the member no longer fit.
fn partners_let_down(db: State, me: Member) -> List<Text> {
  access.open_trades(db, me)
    .filter(((_, trade)) => trade.status is :agreed and fit.trade_obstacle(db, trade) is not none)
    .map(((_, trade)) => account.name_of(db, trade.terms.partner_of(me.id)))
}
