// Three gardeners take random steps, on the server and in a plain model that's written from
// NOTES.md. The proofs would pass a server that refused everything, and this wouldn't.
import calls { Edit, ExportCall, Seen }
import random
import server/scenarios { TestClient }
import ../share/reach { Reach }
import ../share/task { Details, Place, Task }
import ./gardener { Profile }
import ./helpers {
  all_trades, calling_off, enrolled, id_of, saving_profile, seated, standing, tick_with_yes,
  warning_for, with_bench,
}
import ./jobs { Stage }
import ./main { play }
import ./partners { Exchange }
import ./trades { Phase }
import ./offers

with scenarios

// ## The model
// It refers to people and jobs by their positions.

type ModelStatus = waiting | under_way | finished | ended

data ModelJob {
  id: Text,
  owner: Int,
  details: Details,
  is_posted: Bool = true,
  is_replaced: Bool = false,  // It was edited after its trade ended, so it's on nobody's list.
}

data ModelTrade {
  id: Text = "",
  sender: Int,
  recipient: Int,
  jobs: List<Int>,
  brought: List<Int>,  // those of its jobs that go to a bench
  done: List<Int> = [],
  last_tickers: Map<Int, Int> = Map(),  // the person who last ticked or unticked each job
  status: ModelStatus = :waiting,
  was_agreed: Bool = false,

  // The last thing that happened to it. If there's an `actor`, their name goes first.
  news: Text = "accepted this trade first.",
  actor: Int?,
}

fn ModelTrade.move(edit self, status: ModelStatus, news: Str, actor: Int? = none) {
  (@status, @news, @actor) = (status, news, actor)
}

const names: List<Text> = ["ann", "bo", "cy"]

fn ModelTrade.news_for(self, person: Int) -> Text {
  actor = @actor else return @news
  if actor == person { "You {@news}" } else { "{names[actor]} {@news}" }
}

fn ModelTrade.involves(self, person: Int) -> Bool { person == @sender or person == @recipient }

data Model { profiles: List<Profile>, jobs: List<ModelJob> = [], trades: List<ModelTrade> = [] }

fn Model.fits_in_garden(self, helper: Int, job: Int) -> Bool {
  (ModelJob { owner, details, is_posted, .. }, me) = (@jobs[job], @profiles[helper])
  is_barred = me.mobility is :needs_step_free and @profiles[owner].entrance is :has_steps
  is_posted and not is_barred and me.reach.low <= details.height <= me.reach.high
}

fn Model.fits_at_bench(self, helper: Int, job: Int) -> Bool {
  (ModelJob { owner, details, is_posted, .. }, me) = (@jobs[job], @profiles[helper])
  is_barred = @profiles[owner].mobility is :needs_step_free and me.entrance is :has_steps
  is_posted and details.can_be_brought and me.bench is not none and not is_barred
}

// Those of the jobs that would go to the helper's bench if they were offered now.
fn Model.brought(self, helper: Int, jobs: [Int]) -> List<Int> {
  jobs.filter(job => not @fits_in_garden(helper, job) and @fits_at_bench(helper, job))
}

fn Model.still_fits(self, trade: ModelTrade) -> Bool {
  trade.jobs.filter(job => not trade.done.has(job)).all(job => {
    helper = trade.sender + trade.recipient - @jobs[job].owner
    if trade.brought.has(job) { @fits_at_bench(helper, job) } else { @fits_in_garden(helper, job) }
  })
}

fn Model.stage(self, job: Int) -> Stage {
  if @trades.any(it => it.done.has(job)) { return :done }
  if @trades.any(it => it.status is :under_way and it.jobs.has(job)) { return :traded }
  if @jobs[job].is_posted { :posted } else { :kept }
}

// A week never passes here, and nobody is suspended.
fn Model.can_tick_late(self, trade: ModelTrade, job: Int) -> Bool {
  trade.status is :ended and trade.was_agreed and @stage(job) is :posted | :kept
}

fn Model.jobs_of(self, owner: Int) -> List<Int> {
  all = List.filled_by(@jobs.size, job => Int(job))
  all.filter(job => @jobs[job].owner == owner and not @jobs[job].is_replaced)
}

fn Model.open_jobs(self, helper: Int, owner: Int) -> List<Int> {
  @jobs_of(owner).filter(
    job => @stage(job) is :posted and (@fits_in_garden(helper, job) or @fits_at_bench(helper, job))
  )
}

fn Model.is_even(self, first: [Int], second: [Int]) -> Bool {
  a = first.sum(job => Int(@jobs[job].details.minutes))
  b = second.sum(job => Int(@jobs[job].details.minutes))
  min(a, b) > 0 and max(a, b) <= 240 and (a - b).abs() <= 10 and 4 * (a - b).abs() <= max(a, b)
}

fn Model.end_what_cant_go_on(edit self) {
  for at in 0..@trades.size {
    if @trades[at].status is :under_way { @trades[at].was_agreed = true }
    trade = @trades[at]
    is_overtaken =
      trade.status is :waiting and trade.jobs.any(job => @stage(job) is :traded | :done)
    if is_overtaken {
      @trades[at].move(:ended, "One of its jobs went into another trade.")
    } else if trade.status is :waiting and trade.jobs.any(job => not @jobs[job].is_posted) {
      @trades[at].move(:ended, "One of its jobs was taken down.")
    } else if trade.status is :waiting | :under_way and not @still_fits(trade) {
      @trades[at].move(:ended, "A profile changed, and one of its jobs no longer fits.")
    }
  }
}

// ## The steps
// Each makes one call, and expects it to succeed exactly when the model allows it.

// The model, beside the three people's clients and ids on the real server.
data Playthrough { model: Model, clients: List<TestClient>, ids: List<Text>, dice: random.Rng }

fn Playthrough.one_of<T: Copy>(edit self, items: [T]) -> T { items[@dice.below(items.size)] }

fn Playthrough.call<T: Owned>(self, person: Int, call: ExportCall<T>, is_allowed: Bool) -> T? {
  reply = @clients[person].send(call) catch refusal {
    expect not is_allowed and refusal.kind is :invalid | :forbidden | :not_found
    return none
  }

  expect is_allowed
  reply
}

const profiles: List<Profile> = [
  seated,
  standing,
  Profile { ..seated, entrance: :has_steps },
  Profile { ..standing, entrance: :has_steps },
  Profile { ..standing, reach: Reach { low: 0, high: 110 } },
]

fn Playthrough.change_profile(edit self, person: Int) {
  (answers, bench) = (@one_of(profiles), @one_of<Int?>([none, 100, 110]))
  (profile, may_end_trades) = (Profile { ..answers, bench }, @one_of([true, false]))
  var changed = @model
  changed.profiles[person] = profile
  ends_one = changed.trades.any(it => it.status is :under_way and not changed.still_fits(it))
  change = Edit.of(some(@model.profiles[person]), some(profile))
  var accepted_ids = List<Text>()
  if ends_one and may_end_trades { accepted_ids = warning_for(@clients[person], change).1 }
  save = saving_profile(change, accepted_ids)
  if @call(person, save, may_end_trades or not ends_one) is not none { @model = changed }
}

fn Playthrough.post_job(edit self, owner: Int) {
  details = Details {
    title: "A job",
    height: @one_of([80, 110, 110, 190]),
    minutes: @one_of([30, 30, 40, 60]),
    can_be_brought: @one_of([true, true, false]),
  }

  id = @clients[owner].send(Server.jobs.add(details, true))
  @model.jobs.push(ModelJob { id, owner, details })
}

fn Playthrough.change_job(edit self, person: Int) {
  job = @one_of(@model.jobs_of(person) + [@model.jobs_of(0)[0]])
  ModelJob { id, owner, details, is_posted, .. } = copy @model.jobs[job]
  is_allowed = owner == person and @model.stage(job) is :posted | :kept
  if @one_of([true, false]) {
    if @call(person, Server.jobs.set_posted(id, not is_posted), is_allowed) is none { return }
    @model.jobs[job].is_posted = not is_posted
  } else {
    edited = @one_of([
      Details { ..details, notes: details.notes + "!" },
      Details { ..details, can_be_brought: not details.can_be_brought },
      details,
    ])

    if @call(person, Server.jobs.change(id, Edit.of(details, edited)), is_allowed) is none {
      return
    }

    if edited == details { return }
    for edit trade in @model.trades {
      if trade.status is :waiting and trade.jobs.has(job) {
        trade.move(:ended, "One of its jobs was edited.")
      }
    }

    if @model.trades.any(it => it.was_agreed and it.jobs.has(job)) {
      @replace_job(job, edited)
    } else {
      @model.jobs[job].details = edited
    }
  }
}

// The edited job is a different one, under whichever id its owner's list now gives it.
fn Playthrough.replace_job(edit self, job: Int, details: Details) {
  @model.jobs[job].is_replaced = true
  ModelJob { owner, is_posted, .. } = copy @model.jobs[job]
  other_ids = @model.jobs_of(owner).map(other => @model.jobs[other].id)
  listed = @clients[owner].send(Server.jobs.mine()).first_where(it => not other_ids.has(it.id))
  @model.jobs.push(ModelJob { id: (listed else never).id, owner, details, is_posted })
}

// Picks one or two of the owner's jobs, highest first. They're usually open to the helper.
fn Playthrough.some_jobs(edit self, helper: Int, owner: Int) -> List<Int> {
  open = @model.open_jobs(helper, owner)
  choices = if open.is_empty() or @dice.below(8) == 0 { @model.jobs_of(owner) } else { open }
  picks = [@one_of(choices), @one_of(choices)]
  count = @one_of([1, 1, 1, 2])
  choices.filter(job => picks[..count].has(job)).sorted_by(job => -@model.jobs[job].details.height)
}

fn Playthrough.tasks(self, jobs: [Int], brought: [Int]) -> List<Task> {
  jobs.map(job => Task {
    job_id: @model.jobs[job].id,
    details: @model.jobs[job].details,
    place: if brought.has(job) { :bench } else { :garden },
  })
}

fn Playthrough.open_tasks(self, helper: Int, owner: Int) -> List<Task> {
  jobs = @model.open_jobs(helper, owner)
  @tasks(jobs, @model.brought(helper, jobs))
}

fn Playthrough.offer(edit self, sender: Int) {
  recipient = (sender + @one_of([1, 2])) % 3
  (mine, theirs) = (@some_jobs(sender, recipient), @some_jobs(recipient, sender))
  right = (@model.brought(sender, mine) + @model.brought(recipient, theirs)).sorted()

  // Now and then the sender asks for every job at a bench, or for none.
  jobs = (mine + theirs).sorted()
  brought = if @dice.below(10) == 0 { @one_of<List<Int>>([jobs, []]) } else { copy right }
  offer = ModelTrade { sender, recipient, jobs, brought, actor: sender }
  is_good = brought == right
    and mine.all(job => @model.open_jobs(sender, recipient).has(job))
    and theirs.all(job => @model.open_jobs(recipient, sender).has(job))
    and @model.is_even(mine, theirs)
  waiting = @model.trades.find_where(
    it => it.status is :waiting and it.involves(sender) and it.involves(recipient)
  )
  is_the_same = waiting is some(at)
    and @model.trades[at].sender == recipient
    and @model.trades[at].jobs == offer.jobs
    and @model.trades[at].brought == brought
  exchange = Exchange { mine: @tasks(mine, brought), theirs: @tasks(theirs, brought) }
  send = Server.offers.send(@ids[recipient], Seen.of(exchange))
  id = @call(sender, send, is_good and (waiting is none or is_the_same)) else return
  if waiting is some(at) {
    @model.trades[at].move(:under_way, "You've both accepted.")
  } else {
    @model.trades.push(ModelTrade { ..offer, id })
  }
}

type Answer = accept | decline | withdraw | call_off | tick | untick

// Does something to one of the latest trades, usually as one of its two people.
fn Playthrough.answer(edit self, anyone: Int) {
  if @model.trades.is_empty() { return }
  at = max(0, @model.trades.size - 1 - @one_of([0, 0, 0, 1, 1, 2, 3]))
  var trade = @model.trades[at]
  (id, person) = (copy trade.id, @one_of([trade.sender, trade.recipient, trade.recipient, anyone]))
  is_waiting = trade.status is :waiting
  likely: List<Answer> = if is_waiting {
    List.filled(8, Answer.accept)
  } else {
    List.filled(8, Answer.tick) + [Answer.untick]
  }

  answer = @one_of(Answer.all + likely)
  (call, is_allowed) = match answer {
    :accept => {
      trade.move(:under_way, "You've both accepted.")
      (Server.offers.accept(id), is_waiting and person == trade.recipient)
    }
    :decline => {
      trade.move(:ended, "declined the offer.", person)
      (Server.offers.decline(id), is_waiting and person == trade.recipient)
    }
    :withdraw => {
      trade.move(:ended, "withdrew the offer.", person)
      (Server.offers.withdraw(id), is_waiting and person == trade.sender)
    }
    :call_off => {
      was_under_way = trade.status is :under_way
      trade.move(:ended, "called the trade off.", person)
      done_ids = trade.done.map(job => @model.jobs[job].id)
      (calling_off(id, done_ids), was_under_way and trade.involves(person))
    }
    :tick | :untick => {
      (job, is_done) = (@one_of(trade.jobs), answer is :tick)
      var may = trade.done.has(job) == is_done
      if not may and trade.status is :under_way | :finished {
        if is_done { trade.done.push(job) } else { trade.done.retain(it => it != job) }
        trade.last_tickers[job] = person
        if trade.done.size == trade.jobs.size {
          trade.move(:finished, "Every job is done.")
        } else if trade.status is :finished {
          trade.move(:under_way, "unticked a job, so the trade is under way again.", person)
        }

        may = @model.still_fits(trade)
      } else if not may and is_done and @model.can_tick_late(trade, job) {
        trade.done.push(job)
        trade.last_tickers[job] = person
        may = true
      }

      (tick_with_yes(@model.jobs[job].id, id, is_done), may and trade.involves(person))
    }
  }

  if @call(person, call, is_allowed) is not none { @model.trades[at] = trade }
}

// Compares a person's trades, jobs and possible partners with the model's.
fn Playthrough.compare(self, person: Int) {
  (client, model) = (@clients[person], @model)
  shown = all_trades(client).sorted_by(it => it.id[..])
  expected = model.trades.filter(it => it.involves(person))
  expect shown.map(it => (it.id, it.phase, it.done_ids))
    == expected.map(it => (it.id, phase_for(person, it), it.done.map(job => model.jobs[job].id)))
  expect shown.map(it => it.news) == expected.map(it => it.news_for(person))

  // A week never passes here, and nobody is suspended.
  expect shown.map(it => it.takes_messages)
    == expected.map(it => it.status is not :ended or (it.was_agreed and not it.brought.is_empty()))

  expect shown.map(it => (it.late_ticks?.job_ids else []).sorted()) == expected.map(
    it => it.jobs
      .filter(job => model.can_tick_late(it, job))
      .map(job => model.jobs[job].id)
      .sorted()
  )

  expect shown.map(it => it.last_ticks.map(tick => (tick.job_id, tick.is_mine)))
    == expected.map(it => it.last_tickers.map((job, by) => (model.jobs[job].id, by == person)))
  expect shown.map(it => ids_and_places(it.exchange.mine + it.exchange.theirs))
    == expected.map(it => ids_and_places(@tasks(it.jobs, it.brought)))
  own_jobs = client.send(Server.jobs.mine()).map(it => (it.id, it.details, it.stage))
  expect own_jobs.sorted_by(it => it.0[..])
    == model.jobs_of(person)
      .map(job => (model.jobs[job].id, model.jobs[job].details, model.stage(job)))
      .sorted_by(it => it.0[..])

  listed = client.send(Server.partners.list(10)).partners
  for other in [(person + 1) % 3, (person + 2) % 3] {
    possible = listed.first_where(it => it.neighbor.id == @ids[other])?.possible
      else Exchange { mine: [], theirs: [] }
    expect ids_and_places(possible.mine) == ids_and_places(@open_tasks(person, other))
    expect ids_and_places(possible.theirs) == ids_and_places(@open_tasks(other, person))
  }
}

fn ids_and_places(tasks: [Task]) -> List<(Text, Place)> {
  tasks.map(task => (task.job_id, task.place)).sorted_by(it => it.0[..])
}

fn phase_for(person: Int, trade: ModelTrade) -> Phase {
  match trade.status {
    :waiting => if person == trade.sender { :their_turn } else { :my_turn }
    :under_way => :under_way
    :finished => :finished
    :ended => :ended
  }
}

test "the server allows and shows just what a plain model does" (seed: u64) {
  set_time_limit(5m)
  play(() => {
    model = Model { profiles: [with_bench, standing, Profile { ..standing, bench: 100 }] }
    clients = List.filled_by(3, at => enrolled(names[at], model.profiles[at]))
    var run = Playthrough { model, ids: clients.map(id_of), clients, dice: random.new(seed) }
    for job in 0..9 { run.post_job(job % 3) }
    for _ in 0..60 {
      person = run.one_of([0, 1, 2])
      match run.dice.below(12) {
        0 => run.change_profile(person)
        1 => run.post_job(person)
        2 => run.change_job(person)
        3..=6 => run.offer(person)
        else => run.answer(person)
      }

      run.model.end_what_cant_go_on()
      if run.dice.below(4) == 0 { run.compare(person) }
    }

    for person in 0..3 { run.compare(person) }
  })
}
