// A member's trades, as they see them.
import server/backend { Now, User }
import ../share/task { minutes_done }
import ./access
import ./access { Member }
import ./fit
import ./partners { Exchange, Neighbor }
import ./state { State }
import ./trade { Trade }

pub type Phase = my_turn | their_turn | under_way | finished | ended

// Who last ticked or unticked a job. If it wasn't the member, it was their partner.
pub data TickView { job_id: Text, is_mine: Bool, at: Moment }

// The jobs of an ended trade that can still be ticked. The rest are done, or in another trade.
pub data LateTicks { job_ids: List<Text>, until: Moment }

pub data TradeView {
  key id: Text,
  neighbor: Neighbor,
  exchange: Exchange,
  done_ids: List<Text>,
  last_ticks: List<TickView>,
  phase: Phase,

  // Whether its jobs can be ticked and unticked. Open tabs know this field by this name.
  is_current: Bool,

  late_ticks: LateTicks?,  // This is none outside the week for them.
  takes_messages: Bool,
  news: Text,  // the last thing that happened to it, in a sentence
  changed_at: Moment,
}

// Gives the waiting offers and the trades that are under way, with the latest first.
export query open(user: User, db: State, now: Now) -> List<TradeView> {
  me = access.member(user)
  views = access.open_trades(db, me).map(((id, trade)) => TradeView(db, me, id, trade, now))
  views.sorted_by(shown => shown.changed_at).reversed()
}

pub data History { trades: List<TradeView>, has_more: Bool }

// Gives the last `count` trades to finish or end, with the latest first.
export query past(user: User, db: State, now: Now, count: Size) -> History {
  me = access.member(user)
  var found = access.past_trades(db, me, count + 1)
  has_more = found.size > count
  if has_more { found.truncate(count) }
  History { trades: found.map(((id, trade)) => TradeView(db, me, id, trade, now)), has_more }
}

pub data Totals { minutes_given: Int, minutes_received: Int, finished_count: Int }

// Work counts once it's ticked off, even if the rest of its trade never happened.
export query totals(user: User, db: State) -> Totals {
  me = access.member(user)
  found = access.trades_worked_on(db, me).map(row => row.1)
  Totals {
    minutes_given: found.sum(it => minutes_done(it.terms.sides_for(me.id).0.tasks, it.done_ids)),
    minutes_received: found.sum(it => minutes_done(it.terms.sides_for(me.id).1.tasks, it.done_ids)),
    finished_count: found.count(it => it.status is :finished),
  }
}

export query offers_to_answer(user: User, db: State) -> Int {
  me = access.member(user)
  access.open_trades(db, me)
    .count(((_, trade)) => trade.status is :offered and trade.terms.party(me.id) is :recipient)
}

export query one(user: User, db: State, now: Now, id: Text) -> TradeView {
  me = access.member(user)
  TradeView(db, me, id, access.trade(db, me, id), now)
}

fn TradeView.new(db: State, me: Member, id: Str, trade: Trade, now: Moment) -> TradeView {
  claim result.done_ids == trade.done_ids
  claim every shown in result.last_ticks {
    trade.last_ticks.get(shown.job_id) is some(saved)
      and shown.is_mine == (saved.by == me.id)
      and shown.at == saved.at
  }

  (my_side, their_side) = trade.terms.sides_for(me.id)
  neighbor = Neighbor(db, their_side.helper_id, access.partners_profile(db, me, trade))
  TradeView {
    id,
    exchange: Exchange { mine: my_side.tasks, theirs: their_side.tasks },
    done_ids: trade.done_ids,
    last_ticks: trade.last_ticks.map((job_id, tick) => TickView {
      job_id,
      is_mine: tick.by == me.id,
      at: tick.at,
    }),
    phase: match trade.status {
      :offered => if trade.terms.party(me.id) is :sender { :their_turn } else { :my_turn }
      :agreed => :under_way
      :finished => :finished
      else => :ended
    },
    is_current: trade.takes_ticks_and_unticks(now),
    late_ticks: late_ticks(db, trade, now),
    takes_messages: trade.takes_messages(now),
    news: trade.news(if trade.changed_by == me.id { "You" } else { neighbor.name[..] }),
    neighbor,
    changed_at: trade.changed_at,
  }
}

fn late_ticks(db: State, trade: Trade, now: Moment) -> LateTicks? {
  if not trade.takes_late_ticks(now) { return none }
  job_ids = trade.terms.job_ids().filter(job_id => not fit.is_taken(db, job_id))
  LateTicks { job_ids, until: trade.late_tick_deadline() }
}
