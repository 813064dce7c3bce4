// One trade, from its offer until it's finished.
import widgets/relative_time { RelativeTime }
import ../../share/task { Task }
import ../../src/offers
import ../../src/profile
import ../../src/trades { TradeView }
import ./exchange { ExchangeFigure, PhaseBadge, Side }
import ./job_text { JobText }
import ./layout { BackLink, Shell }
import ./wall { Hands, Pin }

view TradeScreen(id: Text) at "/trades/{id}" in Shell {
  live trade = await Server.trades.one(id)
  live my_profile = await Server.profile.mine()
  live name = @trade.neighbor.name

  <title>"Your trade with {@name}"</title>
  <BackLink href="/trades">"All trades"</BackLink>
  <header>
    <hgroup>
      <h1>"Your trade with {@name}"</h1>
      <p class="news">
        <span>{@trade.news}</span>
        <small><RelativeTime at={@trade.changed_at} is_past={true}/></small>
      </p>
    </hgroup>
    <PhaseBadge phase={@trade.phase}/>
  </header>
  <div class="beside">
    <div class="stack">
      <Side hands={:mine} name={@name} tasks={@trade.exchange.mine}>
        for i, task in @trade.exchange.mine {
          <TaskRow trade={@trade} task={task} hands={:mine} number={i + 1}/>
        }
      </Side>
      <Side hands={:theirs} name={@name} tasks={@trade.exchange.theirs}>
        for i, task in @trade.exchange.theirs {
          <TaskRow
            trade={@trade}
            task={task}
            hands={:theirs}
            number={@trade.exchange.mine.size + i + 1}
          />
        }
      </Side>
      <Decisions trade={@trade}/>
    </div>
    <ExchangeFigure
      exchange={@trade.exchange}
      neighbor={@trade.neighbor}
      my_reach={@my_profile?.reach}
    />
  </div>
}

view TaskRow(trade: TradeView, task: Task, hands: Hands, number: Int) {
  <div class="task">
    <JobText details={task.details}/>
    <Pin number={number} hands={hands}/>
  </div>
}

view Decisions(trade: TradeView) {
  <div class="row">
    match trade.phase {
      :my_turn => {
        <button class="primary" on.click={await Server.offers.accept(trade.id)}>
          "Accept this trade"
        </button>
        <button on.click={await Server.offers.decline(trade.id)}>"Decline"</button>
      }
      :their_turn => <button on.click={await Server.offers.withdraw(trade.id)}>
        "Withdraw the offer"
      </button>
      else => <a class="button" href="/">"Find another trade"</a>
    }
  </div>
}
