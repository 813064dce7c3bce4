// The first screen, which suggests a trade with each possible partner.
import avatar { Avatar }
import icons { Icon }
import ../../src/gardener { Profile }
import ../../src/jobs
import ../../src/partners { Exchange, Partner }
import ../../src/profile
import ../../src/trades { TradeView }
import ./exchange { TradeCard }
import ./layout { Shell }

const page_size = 10

view PartnersScreen(edit count: Size = page_size) at "/" in Shell {
  live shortlist = await Server.partners.list(@count)
  live found = @shortlist.partners
  live my_profile = await Server.profile.mine()
  live my_jobs = await Server.jobs.mine()
  live open_trades = await Server.trades.open()
  live recent = await Server.trades.past(20)
  live near_misses = @found.filter(partner => partner.suggested is none)

  <title>"Partners"</title>
  <header>
    <hgroup>
      <h1>"Help that goes both ways"</h1>
      <p>"We only suggest even trades, of jobs that each of you can reach and get to."</p>
    </hgroup>
  </header>
  if @my_profile is none or not @my_jobs.any(job => job.stage is :posted) {
    <FirstSteps has_profile={@my_profile is not none}/>
  } else if @near_misses.size == @found.size {
    <p class="empty">
      "There's no even trade yet. Posting a few more jobs, of different lengths, gives you more chances."
    </p>
  }
  for trade in @open_trades if trade.phase is :my_turn | :their_turn {
    <WaitingOffer trade={trade}/>
  }
  <div class="cards suggestions">
    for partner in @found if partner.offer_id is none key partner.neighbor.id {
      if partner.suggested is some(suggested) {
        <SuggestionCard
          partner={partner}
          suggested={suggested}
          my_profile={@my_profile}
          recent={@recent.trades}
        />
      }
    }
  </div>
  if not @near_misses.is_empty() {
    <section>
      <h2>"Nearly a match"</h2>
      <ul class="list near-misses">
        for partner in @near_misses key partner.neighbor.id {
          <NearMiss
            partner={partner}
            needs_step_free={@my_profile?.mobility is some(:needs_step_free)}
          />
        }
      </ul>
    </section>
  }
  if @shortlist.has_more {
    <div class="row"><button on.click={@count += page_size}>"Show more partners"</button></div>
  }
  if @my_profile?.bench is none { <BenchInvitation/> }
}

view BenchInvitation() {
  <div class="card row bench-invitation">
    <Icon name={icons.sprout}/>
    <span>"With a bench, partners can bring you pots and trays that you couldn't get to."</span>
    <a class="button end" href="/profile">"Add a bench"</a>
  </div>
}

view WaitingOffer(trade: TradeView) {
  live name = trade.neighbor.name

  <div class="card row waiting-offer">
    <Icon name={if trade.phase is :my_turn { icons.bell_ring } else { icons.hourglass }}/>
    <span>
      if trade.phase is :my_turn {
        "{@name} would like to trade with you."
      } else {
        "You're waiting for {@name} to answer."
      }
    </span>
    <a class="button end" class.primary={trade.phase is :my_turn} href="/trades/{trade.id}">
      "See the offer"
    </a>
  </div>
}

view FirstSteps(has_profile: Bool) {
  <ol class="first-steps">
    <li class="card stack">
      <Icon name={if has_profile { icons.circle_check } else { icons.ruler }} class="emblem"/>
      <h2>"Say what you can reach"</h2>
      <p class="muted">"The heights that suit you, and whether steps are a problem."</p>
      if not has_profile {
        <a class="button primary" href="/profile">"Fill in your profile"</a>
      }
    </li>
    <li class="card stack">
      <Icon name={icons.shovel} class="emblem"/>
      <h2>"Post a job or two"</h2>
      <p class="muted">"Whatever is too high, too low or just too much for you."</p>
      if has_profile { <a class="button primary" href="/jobs">"Post a job"</a> }
    </li>
    <li class="card stack">
      <Icon name={icons.handshake} class="emblem"/>
      <h2>"Trade evenly"</h2>
      <p class="muted">"We'll find people who can do your jobs, and who need what you do well."</p>
    </li>
  </ol>
}

view SuggestionCard(
  partner: Partner,
  suggested: Exchange,
  my_profile: Profile?,
  recent: List<TradeView>,
) {
  live neighbor = partner.neighbor

  <TradeCard neighbor={@neighbor} exchange={suggested} my_profile={my_profile}>
    // Without this, someone might offer the very trade that has just been turned down.
    if recent.first_where(trade => trade.exchange == suggested) is some(earlier) {
      <small class="muted last-time">"Last time: {earlier.news}"</small>
    }
    <a
      class="button"
      href="/partners/{@neighbor.id}"
      aria-label="Look at the trade with {@neighbor.name}"
    >
      "Look at this trade"<Icon name={icons.arrow_right}/>
    </a>
  </TradeCard>
}

view NearMiss(partner: Partner, needs_step_free: Bool) {
  <li>
    <Avatar name={partner.neighbor.name}/>
    <div>
      <strong>{partner.neighbor.name}</strong>
      <small>
        {what_is_missing(partner)}
        if needs_step_free and partner.neighbor.entrance is :has_steps {
          " Their garden has steps."
        }
      </small>
    </div>
    if not partner.possible.mine.is_empty() {
      <a
        class="button ghost"
        href="/partners/{partner.neighbor.id}"
        aria-label="See {partner.neighbor.name}'s jobs"
      >
        "See their jobs"
      </a>
    }
  </li>
}

fn what_is_missing(partner: Partner) -> Text {
  Exchange { mine, theirs } = partner.possible
  if mine.is_empty() {
    "They could do {theirs.size} of your jobs, but have none open that you can do."
  } else if theirs.is_empty() {
    "You could do {mine.size} of their jobs, but have none open that they can do. They work at {partner.neighbor.reach.describe()}."
  } else {
    "You could help each other, but the lengths don't come out even. Try splitting a job."
  }
}
