// All of a member's trades, with those that need them first.
import avatar { Avatar }
import icons { Icon }
import widgets/relative_time { RelativeTime }
import ../../share/minutes { duration }
import ../../src/gardener { Profile }
import ../../src/profile
import ../../src/trades { Phase, Totals, TradeView }
import ./exchange { PhaseBadge, TradeCard }
import ./layout { Shell }

const page_size = 20

view TradesScreen(edit count: Size = page_size) at "/trades" in Shell {
  live open = await Server.trades.open()
  live past = await Server.trades.past(@count)
  live totals = await Server.trades.totals()
  live my_profile = await Server.profile.mine()

  <title>"Your trades"</title>
  <header><h1>"Your trades"</h1></header>
  if @open.is_empty() and @past.trades.is_empty() {
    <div class="empty">
      <p>"When you or a partner accept a suggested trade, it will be here."</p>
      <a class="button" href="/">"See your partners"</a>
    </div>
  } else {
    <Stats totals={@totals}/>
  }
  <OpenTrades
    open={@open}
    my_profile={@my_profile}
    phase={:my_turn}
    heading="Waiting for your answer"
    verb="Answer"
  />
  <OpenTrades
    open={@open}
    my_profile={@my_profile}
    phase={:under_way}
    heading="Under way"
    verb="Open"
  />
  <OpenTrades
    open={@open}
    my_profile={@my_profile}
    phase={:their_turn}
    heading="Waiting for their answer"
    verb="Open"
  />
  if not @past.trades.is_empty() {
    <section>
      <h2>"Earlier"</h2>
      <ul class="list past">
        for trade in @past.trades { <PastTrade trade={trade}/> }
      </ul>
      if @past.has_more {
        <div class="row"><button on.click={@count += page_size}>"Show earlier trades"</button></div>
      }
    </section>
  }
}

view Stats(totals: Totals) {
  <dl class="stats">
    <div class="mine"><dt>"Help you've given"</dt><dd>{duration(totals.minutes_given)}</dd></div>
    <div class="theirs"><dt>"Help you've had"</dt><dd>{duration(totals.minutes_received)}</dd></div>
    <div><dt>"Trades finished"</dt><dd>"{totals.finished_count}"</dd></div>
  </dl>
}

view OpenTrades(
  open: List<TradeView>,
  my_profile: Profile?,
  phase: Phase,
  heading: Str,
  verb: Str,
) {
  live matching = open.filter(trade => trade.phase == phase)

  if not @matching.is_empty() {
    <section class={phase.name}>
      <h2>{heading}</h2>
      <div class="cards">
        for trade in @matching {
          <TradeCard
            neighbor={trade.neighbor}
            exchange={trade.exchange}
            my_profile={my_profile}
            done_ids={trade.done_ids}
          >
            <a
              class="button"
              class.primary={phase is :my_turn}
              href="/trades/{trade.id}"
              aria-label="{verb} the trade with {trade.neighbor.name}"
            >
              {verb}<Icon name={icons.arrow_right}/>
            </a>
          </TradeCard>
        }
      </div>
    </section>
  }
}

view PastTrade(trade: TradeView) {
  <li>
    <Avatar name={trade.neighbor.name}/>
    <div>
      <a href="/trades/{trade.id}"><strong>"Trade with {trade.neighbor.name}"</strong></a>
      <small>{trade.news}</small>
    </div>
    <small class="muted wide-only"><RelativeTime at={trade.changed_at} is_past={true}/></small>
    <PhaseBadge phase={trade.phase}/>
  </li>
}
