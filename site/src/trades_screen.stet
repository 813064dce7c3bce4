// All of a member's trades, with those that need them first.
import avatar { Avatar }
import icons { Icon }
import widgets/relative_time { RelativeTime }
import ../../share/minutes { duration }
import ../../src/trades { Phase, TradeView }
import ./exchange { PhaseBadge, TradeCard, minutes_done }
import ./layout { Shell }

view TradesScreen() at "/trades" in Shell {
  live all = await Server.trades.mine()
  live past = @all.filter(trade => trade.phase is :finished | :ended)

  <title>"Your trades"</title>
  <header><h1>"Your trades"</h1></header>
  if @all.is_empty() {
    <div class="empty">
      <p>"When you or a partner accept a suggested trade, it will be here."</p>
      <a class="button" href="/">"See your partners"</a>
    </div>
  } else {
    <Totals all={@all}/>
  }
  <OpenTrades all={@all} phase={:my_turn} heading="Waiting for your answer" verb="Answer"/>
  <OpenTrades all={@all} phase={:under_way} heading="Under way" verb="Open"/>
  <OpenTrades all={@all} phase={:their_turn} heading="Waiting for their answer" verb="Open"/>
  if not @past.is_empty() {
    <section>
      <h2>"Earlier"</h2>
      <ul class="list past">
        for trade in @past { <PastTrade trade={trade}/> }
      </ul>
    </section>
  }
}

// Work counts once it's ticked off, even if the rest of its trade never happened.
view Totals(all: List<TradeView>) {
  live given = all.sum(trade => minutes_done(trade.exchange.mine, trade.done_ids))
  live received = all.sum(trade => minutes_done(trade.exchange.theirs, trade.done_ids))

  <dl class="stats">
    <div class="mine"><dt>"Help you've given"</dt><dd>{duration(@given)}</dd></div>
    <div class="theirs"><dt>"Help you've had"</dt><dd>{duration(@received)}</dd></div>
    <div><dt>"Trades finished"</dt><dd>"{all.count(trade => trade.phase is :finished)}"</dd></div>
  </dl>
}

view OpenTrades(all: List<TradeView>, phase: Phase, heading: Str, verb: Str) {
  live matching = all.filter(trade => trade.phase == phase)

  if not @matching.is_empty() {
    <section class={phase.name}>
      <h2>{heading}</h2>
      <div class="cards">
        for trade in @matching {
          <TradeCard neighbor={trade.neighbor} exchange={trade.exchange} done_ids={trade.done_ids}>
            <a
              class="button"
              class.primary={phase is :my_turn}
              href="/trades/{trade.id}"
              aria-label="{verb} the trade with {trade.neighbor.name}"
            >
              {verb}<Icon name={icons.arrow_right}/>
            </a>
          </TradeCard>
        }
      </div>
    </section>
  }
}

view PastTrade(trade: TradeView) {
  <li>
    <Avatar name={trade.neighbor.name}/>
    <div>
      <a href="/trades/{trade.id}"><strong>"Trade with {trade.neighbor.name}"</strong></a>
      <small>{trade.news}</small>
    </div>
    <small class="muted wide-only"><RelativeTime at={trade.changed_at} is_past={true}/></small>
    <PhaseBadge phase={trade.phase}/>
  </li>
}
