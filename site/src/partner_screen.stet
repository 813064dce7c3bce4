// A suggested trade with one partner, which the member can adjust before they accept it.
import calls
import icons { Icon }
import router
import ../../share/fairness
import ../../share/task { total_minutes }
import ../../src/offers
import ../../src/partners { Exchange }
import ../../src/profile
import ./exchange { Carrying, ExchangeFigure, Side, SidePanel, sides_of }
import ./job_text { JobText }
import ./layout { BackLink, Shell }
import ./wall { Pin }

view PartnerScreen(id: Text) at "/partners/{id}" in Shell {
  live partner = await Server.partners.one(id)
  live my_profile = await Server.profile.mine()
  live sides = sides_of(@partner.possible, @my_profile, @partner.neighbor)

  // Until the member ticks or unticks something, the choice follows the suggestion.
  var own_choice: List<Text>? = none
  live chosen_ids = @own_choice else job_ids(@partner.suggested)
  live chosen = Exchange {
    mine: @partner.possible.mine.filter(task => @chosen_ids.has(task.job_id)),
    theirs: @partner.possible.theirs.filter(task => @chosen_ids.has(task.job_id)),
  }

  live decision = calls.deciding_on(@chosen)
  live balance = fairness.balance(total_minutes(@chosen.mine), total_minutes(@chosen.theirs))
  live name = @partner.neighbor.name

  fn toggle(job_id: Str) {
    others = @chosen_ids.filter(other => other != job_id)
    @own_choice = if @chosen_ids.has(job_id) { others } else { others + [Text(job_id)] }
  }

  <title>"A trade with {@name}"</title>
  <BackLink href="/">"All partners"</BackLink>
  <header>
    <hgroup>
      <h1>"A trade with {@name}"</h1>
      <p>"These are all the jobs that fit. Tick the ones to trade."</p>
    </hgroup>
  </header>
  <div class="beside">
    <div class="stack">
      for side in @sides {
        <SidePanel side={side} chosen_ids={@chosen_ids}>
          <Choices side={side} chosen_ids={@chosen_ids} on.toggle={toggle(value)}/>
        </SidePanel>
      }
      <p
        role="status"
        class="verdict"
        class.success={@balance is :even}
        class.warning={@balance is not :even}
      >
        <Icon name={icons.scale}/>{@balance.explanation()}
      </p>
      <div class="row">
        if @partner.offer_id is some(offer_id) {
          <a class="button primary" href="/trades/{offer_id}">
            "See the offer that's already waiting"
          </a>
        } else {
          <button
            class="primary"
            disabled={@balance is not :even}
            on.click={
              trade_id = await Server.offers.send(id, @decision.seen)
              router.push("/trades/{trade_id}")
            }
          >
            "Accept and ask {@name}"
          </button>
        }
        if @own_choice is not none and @partner.suggested is not none {
          <button class="ghost" on.click={@own_choice = none}>"Back to the suggestion"</button>
        }
      </div>
    </div>
    <ExchangeFigure sides={@sides} neighbor={@partner.neighbor} chosen_ids={@chosen_ids}/>
  </div>
}

fn job_ids(exchange: Exchange?) -> List<Text> {
  Exchange { mine, theirs } = exchange else return []
  (mine + theirs).map(task => task.job_id)
}

view Choices(side: Side, chosen_ids: List<Text>, on.toggle: Text) {
  if side.tasks.is_empty() { <p class="muted">"There's no open job that fits."</p> }
  for i, task in side.tasks {
    <label class="task">
      <input
        type="checkbox"
        aria-label="Trade {task.details.title}"
        checked={chosen_ids.has(task.job_id)}
        on.change={on.toggle(task.job_id)}
      />
      <JobText details={task.details}><Carrying task={task} side={side}/></JobText>
      <Pin number={side.first_number + i} hands={side.hands}/>
    </label>
  }
}
