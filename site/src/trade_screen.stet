// One trade, from its offer until it's finished.
import calls
import locale
import widgets/dialog
import widgets/relative_time { RelativeTime }
import ../../share/minutes { duration }
import ../../share/task { Task, minutes_done, visits_partner }
import ../../src/contacts
import ../../src/messages
import ../../src/offers
import ../../src/profile
import ../../src/trades { TradeView }
import ../../src/work { Tally }
import ./contact { ContactCard }
import ./conversation { Conversation }
import ./exchange { Carrying, ExchangeFigure, PhaseBadge, Side, SidePanel, sides_of }
import ./job_text { JobText }
import ./layout { BackLink, Shell }
import ./wall { Pin }

const page_size = 50

view TradeScreen(id: Text, edit message_count: Size = page_size) at "/trades/{id}" in Shell {
  live trade = await Server.trades.one(id)
  live my_profile = await Server.profile.mine()
  live contact = await Server.contacts.of_partner(id)
  live conversation = await Server.messages.list(id, @message_count)
  live name = @trade.neighbor.name
  live sides = sides_of(@trade.exchange, @my_profile, @trade.neighbor)

  <title>"Your trade with {@name}"</title>
  <BackLink href="/trades">"All trades"</BackLink>
  <header>
    <hgroup>
      <h1>"Your trade with {@name}"</h1>
      <p class="news">
        <span>{@trade.news}</span>
        <small><RelativeTime at={@trade.changed_at} is_past={true}/></small>
      </p>
    </hgroup>
    <PhaseBadge phase={@trade.phase}/>
  </header>
  <div class="beside">
    <div class="stack">
      if @trade.is_current { <Progress trade={@trade}/> }
      if @trade.late_ticks is some(late) and not late.job_ids.is_empty() {
        <p class="late-ticks">
          "If a job was done, either of you can still tick it off until {locale.date_time(late.until)}."
        </p>
      }
      for side in @sides {
        <SidePanel side={side}>
          for i, task in side.tasks {
            <TaskRow trade={@trade} side={side} task={task} number={side.first_number + i}/>
          }
        </SidePanel>
      }
      <Answers trade={@trade}/>
      if @contact is some(contact) {
        <ContactCard
          name={@name}
          contact={contact}
          is_visited={visits_partner(@trade.exchange.mine, @trade.exchange.theirs)}
        />
      }
      if @trade.takes_messages or not @conversation.messages.is_empty() {
        <Conversation
          trade={@trade}
          thread={@conversation}
          on.earlier={@message_count += page_size}
        />
      }
      if @trade.phase is :under_way { <div class="row"><CallOffButton trade={@trade}/></div> }
    </div>
    <ExchangeFigure sides={@sides} neighbor={@trade.neighbor}/>
  </div>
}

view Progress(trade: TradeView) {
  live count = trade.exchange.mine.size + trade.exchange.theirs.size

  <label>
    <span>"{trade.done_ids.size} of {@count} jobs done"</span>
    <progress max={@count} value={trade.done_ids.size}></progress>
  </label>
}

view TaskRow(trade: TradeView, side: Side, task: Task, number: Int) {
  // The box shows a tick at once, and goes back if the server refuses it.
  live is_done =
    Server.work.set_done.pending_for(task.job_id)?.is_done else trade.done_ids.has(task.job_id)
  live can_tick_and_untick = trade.is_current
  live late_ids = trade.late_ticks?.job_ids else []
  live can_tick_late = @late_ids.has(task.job_id)

  action ask_and_tick_late() {
    skip if running

    if await agrees_to_tick_late(task) { await send_late_tick_with_yes(task.job_id, trade.id) }
  }

  <label class="task" class.done={@is_done}>
    if @can_tick_and_untick or not trade.done_ids.is_empty() or not @late_ids.is_empty() {
      <input
        type="checkbox"
        aria-label="Done: {task.details.title}"
        checked={@is_done}
        disabled={not @can_tick_and_untick and not @can_tick_late}
        on.change={
          if @can_tick_late {
            ask_and_tick_late()
          } else {
            Server.work.set_done(task.job_id, trade.id, checked)
          }
        }
      />
    }
    <JobText details={task.details}>
      <Carrying task={task} side={side}/>
      <LastTick trade={trade} job_id={task.job_id}/>
      if trade.late_ticks is not none and not @can_tick_late and not @is_done {
        <small class="elsewhere">
          "It has gone into another trade, so it can't be ticked here."
        </small>
      }
    </JobText>
    <Pin number={number} hands={side.hands}/>
  </label>
}

fn agrees_to_tick_late(task: Task) -> Bool {
  await dialog.confirm(
    "Tick off “{task.details.title}”?",
    "This trade has ended, so the job can't be unticked afterwards.",
    accept: "Tick it off",
    decline: "Leave it",
  )
}

// The yes is that the member doesn't expect to undo it, so only call this once they've been asked.
fn send_late_tick_with_yes(job_id: Str, trade_id: Str) {
  await Server.work.set_done(job_id, trade_id, true, expects_undo: false)
}

// This goes by what's saved, so it doesn't follow a tick that's still on its way.
view LastTick(trade: TradeView, job_id: Str) {
  tick = trade.last_ticks.first_where(it => it.job_id == job_id) else return

  <small class="last-tick">
    if trade.done_ids.has(job_id) { "Ticked by " } else { "Unticked by " }
    if tick.is_mine { "you, " } else { "{trade.neighbor.name}, " }
    <RelativeTime at={tick.at} is_past={true}/>
  </small>
}

view Answers(trade: TradeView) {
  if trade.phase is :my_turn {
    <div class="row">
      <button class="primary" on.click={await Server.offers.accept(trade.id)}>
        "Accept this trade"
      </button>
      <button on.click={await Server.offers.decline(trade.id)}>"Decline"</button>
    </div>
  } else if trade.phase is :their_turn {
    <div class="row">
      <button on.click={await Server.offers.withdraw(trade.id)}>"Withdraw the offer"</button>
    </div>
  }
}

view CallOffButton(trade: TradeView) {
  live decision = calls.deciding_on(Tally { id: trade.id, done_ids: trade.done_ids })
  live mine = duration(minutes_done(trade.exchange.mine, trade.done_ids))
  live theirs = duration(minutes_done(trade.exchange.theirs, trade.done_ids))

  <button
    on.click={
      detail = "So far you've done {@mine}, and {trade.neighbor.name} has done {@theirs}. Unfinished jobs go back to being posted."
      if await dialog.confirm(
        "Call off this trade?",
        detail,
        accept: "Call it off",
        decline: "Keep it",
        is_destructive: true,
      ) {
        await Server.work.call_off(@decision.seen)
      }
    }
  >
    "Call it off…"
  </button>
}
