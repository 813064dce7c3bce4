// These tests break each of the State's rules and invariants on purpose. The mutations never do, so
// nothing else would notice if one were weakened or removed.
import server/members
import server/private_rows { Private }
import ../share/reach { Reach }
import ../share/task { Details, Task }
import ./gardener { Contact, Gardener, Home, Profile }
import ./helpers { seated, standing, with_bench }
import ./job { Job }
import ./notices { MailCount }
import ./state { database }
import ./trade { Message, Side, Terms, Trade }

fn job_of(owner_id: Str, height: Int, minutes: Int = 30) -> Job {
  Job { owner_id, details: Details { title: "A job", height, minutes }, is_posted: true }
}

// Ann offers to do one of Bo's jobs, if he'll do one of hers.
fn swap(current: State, bos_job: Str = "pots", status: Status = :offered) -> Trade {
  sender = Side { helper_id: "ann", tasks: [task_for(current, bos_job)] }
  recipient = Side { helper_id: "bo", tasks: [task_for(current, "vines")] }
  Trade {
    terms: Terms { sender, recipient },
    status,
    done_ids: if status is :finished { [bos_job, "vines"] } else { [] },
    changed_by: "ann",
    changed_at: Moment.epoch(),
  }
}

fn task_for(current: State, job_id: Str) -> Task {
  Task { job_id, details: (current.jobs.get(job_id) else never).details }
}

// If there's a `status`, Ann and Bo have a trade that's in it.
fn sample_state(status: Status?) -> State {
  var sample = State {}
  sample.gardeners.insert("ann", Gardener { profile: seated })
  sample.gardeners.insert("bo", Gardener { profile: standing })
  sample.jobs.insert("vines", job_of("ann", 190))
  sample.jobs.insert("pots", job_of("bo", 80))
  sample.jobs.insert("weeds", job_of("bo", 10))
  sample.jobs.insert("private", Job { ..job_of("bo", 80), is_posted: false })
  sample.jobs.insert("long", job_of("bo", 80, 41))
  sample.jobs.insert("hour", job_of("bo", 80, 60))
  sample.jobs.insert("bulbs", job_of("bo", 80))
  sample.jobs.insert("baskets", job_of("ann", 190))
  sample.jobs.insert("hedge", job_of("ann", 190, 60))
  if status is some(given) { sample.trades.insert("trade", swap(sample, status: given)) }
  sample
}

// Returns the name of the first rule that `user_id` would break by this edit, or "". Each trade
// that it moves on, and each tick, is given their name and the status that it had, so that it isn't
// refused just for the lack of those.
fn rule_broken_in(
  before: State,
  user_id: Str,
  role: Role = :member,
  make_edit: fn(edit State),
) -> Text {
  var after = copy before
  make_edit(edit after)
  for (id, saved) in after.trades.all().to_list() {
    var signed = saved
    was = before.trades.get(id)
    if was?.status != saved.status {
      signed.changed_by = user_id
      signed.previous_status = was?.status
    }

    for job_id in saved.terms.job_ids() {
      if was is some(earlier) and earlier.done_ids.has(job_id) != saved.done_ids.has(job_id) {
        signed.last_ticks[job_id] = Tick { by: user_id, at: Moment.epoch() }
      }
    }

    after.trades.put(id, signed)
  }

  first_broken_rule(before, after, saved_state.fake_tx(user_id, Moment.epoch(), role.rank()))
}

fn first_broken_rule(before: State, after: State, take tx: saved_state.Tx) -> Text {
  saved_state.run_rules(before, after, edit tx)
  if tx.broken_rule is some(broken) { "{broken.text()}" } else { "" }
}

fn is_allowed(
  user_id: Str,
  role: Role = :member,
  status: Status? = none,
  make_edit: fn(edit State),
) -> Bool {
  rule_broken_in(sample_state(status), user_id, role, make_edit).is_empty()
}

// Returns whether the rules let someone with this role admit a new account, or that account itself.
fn may_admit(role: Role, is_own_account: Bool = false) -> Bool {
  var tx = saved_state.fake_tx("ann", Moment.epoch(), role.rank())
  newcomer = members.add_account(edit tx, "new@example.com", members.no_password(), database)
  if is_own_account { saved_state.act_as(edit tx, newcomer.id) }
  members.set_role(edit tx, newcomer.id, Role.member.rank(), members.allowed_by_app(), database)
  saved_state.run_rules(State {}, State {}, edit tx)
  tx.broken_rule is none
}

test "only an organizer gives roles, and not to themselves" {
  expect may_admit(:organizer) and not may_admit(:organizer, is_own_account: true)
  expect not may_admit(each(Role.waiting, Role.member))
}

test "only an organizer can set someone else's name" {
  expect is_allowed("ann", current => current.names.put("ann", "Ann"))
  expect not is_allowed("bo", current => current.names.put("ann", "Ann"))
  expect is_allowed("bo", :organizer, current => current.names.put("ann", "Ann"))
}

test "only an organizer can change or remove a name, even their own" {
  var before = sample_state(none)
  before.names.insert("ann", "Ann")
  (user_id, role) = (each("ann", "bo"), each(Role.waiting, Role.member, Role.organizer))
  renaming = rule_broken_in(before, user_id, role, current => current.names.put("ann", "Bo"))
  removing = rule_broken_in(before, user_id, role, current => current.names.remove("ann"))
  expect renaming.is_empty() == (role is :organizer) and removing.is_empty() == (role is :organizer)
}

test "only a member has a profile, and only they can change it" {
  row = Gardener { profile: seated }
  expect is_allowed("cy", current => current.gardeners.put("cy", row))
  expect not is_allowed("cy", :waiting, current => current.gardeners.put("cy", row))
  expect not is_allowed("cy", :organizer, current => current.gardeners.put("bo", row))
}

test "only an organizer can suspend or restore someone" {
  expect is_allowed("bo", :organizer, current => current.suspensions.put("ann", Moment.epoch()))
  expect not is_allowed("bo", current => current.suspensions.put("ann", Moment.epoch()))
}

test "only a member has jobs, and only they can change them" {
  expect is_allowed("bo", current => current.jobs.put("new", job_of("bo", 80)))
  expect not is_allowed("bo", :waiting, current => current.jobs.put("new", job_of("bo", 80)))
  expect not is_allowed("bo", current => current.jobs.put("new", job_of("ann", 80)))
  expect not is_allowed("bo", :organizer, current => current.jobs.put("vines", job_of("bo", 80)))
  expect not is_allowed("bo", current => current.jobs.remove("vines"))
}

test "nobody adds a job beyond 100 that aren't done" {
  // Ann has three jobs, of which Vines is done if her trade has finished.
  (status, most) = each<(Status, Int)>((:agreed, 100), (:finished, 101))
  (count, added) = (each(98, 99, 100, 101, 150), each(1, 2))
  var before = sample_state(status)
  for i in 3..count {
    before.jobs.insert("old {i}", Job { ..job_of("ann", 10), is_posted: false })
  }

  adding = rule_broken_in(before, "ann", current => {
    for i in 0..added { current.jobs.insert("new {i}", job_of("ann", 10)) }
  })

  expect adding.contains("beyond 100") == (count + added > most)
  expect rule_broken_in(before, "ann", current => current.jobs.put("old 3", job_of("ann", 20)))
    .is_empty()
  expect rule_broken_in(before, "ann", current => {
    current.jobs.remove("old 3")
    current.jobs.insert("edited", job_of("ann", 20))
  }).is_empty()
}

fn may_offer(user_id: Str, bos_job: Str, status: Status = :offered) -> Bool {
  is_allowed(user_id, current => current.trades.put("new", swap(current, bos_job, status)))
}

test "a trade begins as its sender's own offer" {
  expect may_offer("ann", "pots")
  expect not may_offer("bo", "pots")
  expect not may_offer("ann", "pots", :agreed)
}

// Ann offers to do these of Bo's jobs, if he'll do those of hers.
fn rule_against(bos_jobs: List<Text>, anns_jobs: List<Text>) -> Text {
  rule_broken_in(sample_state(none), "ann", current => {
    sender = Side { helper_id: "ann", tasks: bos_jobs.map(id => task_for(current, id)) }
    recipient = Side { helper_id: "bo", tasks: anns_jobs.map(id => task_for(current, id)) }
    current.trades.put("new", Trade { ..swap(current), terms: Terms { sender, recipient } })
  })
}

test "a trade is even, and lists each job once" {
  expect rule_against(["pots", "bulbs"], ["hedge"]).is_empty()
  expect rule_against(["hour"], ["vines", "baskets"]).is_empty()
  (bos_jobs, anns_jobs) = each<(List<Text>, List<Text>)>(
    (["long"], ["vines"]),
    (["pots"], []),
    ([], []),
    (["pots", "pots"], ["hedge"]),
    (["hour"], ["vines", "vines"]),
    (["pots"], ["pots"]),
  )

  expect rule_against(bos_jobs, anns_jobs).contains("a trade is even, and lists each job once")
}

test "an offer can't have a job that's out of reach, isn't posted or is someone else's" {
  expect not may_offer("ann", each("weeds", "private", "vines"))
}

test "a change to a profile, a job or a membership can't leave an open trade that doesn't fit" {
  status = each(Status.offered, Status.agreed)
  with_steps = Gardener { profile: Profile { ..standing, entrance: :has_steps } }
  shorter = Gardener { profile: Profile { ..standing, reach: Reach { low: 100, high: 189 } } }
  expect not is_allowed(
    "bo",
    status: status,
    current => current.gardeners.put("bo", each(with_steps, shorter)),
  )
  expect is_allowed("bo", status: :finished, current => current.gardeners.put("bo", shorter))
  expect not is_allowed("bo", status: status, current => current.jobs.remove("pots"))
  expect not is_allowed(
    "cy",
    :organizer,
    status: status,
    current => current.suspensions.put("bo", Moment.epoch()),
  )
}

// Bo's weeds, which are too low for Ann, are marked, and she has a bench.
fn state_with_bench() -> State {
  var sample = sample_state(none)
  sample.gardeners.put("ann", Gardener { profile: with_bench })
  for id in ["weeds", "pots"] {
    _ = sample.jobs.update(id, job => { job.details.can_be_brought = true })
  }

  sample
}

fn swap_at_bench(current: State, bos_job: Str, status: Status = :offered) -> Trade {
  var trade = swap(current, bos_job, status)
  var sender = trade.terms.sender
  sender.tasks[0].place = :bench
  trade.terms = Terms { ..trade.terms, sender }
  trade
}

test "a job is only brought if it's marked, to a bench, in a garden that its owner can enter" {
  var before = state_with_bench()
  (offer, unmarked) = (swap_at_bench(before, "weeds"), swap_at_bench(before, "bulbs"))
  expect rule_broken_in(before, "ann", current => current.trades.put("new", offer)).is_empty()
  expect rule_broken_in(before, "ann", current => current.trades.put("new", unmarked))
    .contains("its helper can do it")

  before.gardeners.put("bo", Gardener {
    profile: Profile { ..standing, mobility: :needs_step_free },
  })

  before.trades.put("trade", Trade { ..offer, status: :agreed, done_ids: ["vines"] })
  changed = Gardener { profile: each(seated, Profile { ..with_bench, entrance: :has_steps }) }
  expect rule_broken_in(before, "ann", current => current.gardeners.put("ann", changed))
    .contains("its helper can do it")
}

test "a job's place never changes, even if it would fit in the other" {
  var before = state_with_bench()
  (in_garden, at_bench) = (swap(before, "pots", :agreed), swap_at_bench(before, "pots", :agreed))
  (was, saved) = each((in_garden, at_bench), (at_bench, in_garden))
  before.trades.put("trade", was)
  expect rule_broken_in(before, "ann", current => current.trades.put("trade", saved))
    .contains("a trade keeps its jobs")
}

test "a job in an accepted trade can't be changed or removed" {
  expect not is_allowed("bo", status: :finished, current => current.jobs.remove("pots"))
  expect is_allowed("bo", status: :called_off, current => current.jobs.remove("pots"))
}

fn may_set(user_id: Str, from: Status, to: Status, done_ids: List<Text> = []) -> Bool {
  is_allowed(user_id, status: from, current => current.trades.put("trade", Trade {
    ..swap(current, status: to),
    done_ids,
    first_finished_at: if from is :finished { some(Moment.epoch()) } else { none },
  }))
}

test "only the right person moves a trade on" {
  expect may_set("bo", :offered, :agreed) and not may_set(each("ann", "cy"), :offered, :agreed)
  expect may_set("ann", :offered, :withdrawn)
    and not may_set("cy", :offered, each(Status.withdrawn, Status.declined))
  expect may_set("ann", :agreed, :called_off) and not may_set("cy", :agreed, :called_off)
  expect not may_set("bo", :withdrawn, :agreed)
}

// Bo saves `saved` in place of `was`, this long after the epoch.
fn rule_against_saving(was: Trade, saved: Trade, later: Duration) -> Text {
  var before = sample_state(none), after = sample_state(none)
  before.trades.put("trade", was)
  after.trades.put("trade", saved)
  first_broken_rule(
    before,
    after,
    saved_state.fake_tx("bo", Moment.epoch() + later, Role.member.rank()),
  )
}

test "a trade says who gave it its status, and when" {
  (was, at) = (swap(sample_state(none), status: :agreed), Moment.epoch() + 1h)
  called_off = Trade {
    ..was,
    status: :called_off,
    previous_status: :agreed,
    changed_by: "bo",
    changed_at: at,
  }

  expect rule_against_saving(was, called_off, 1h).is_empty()
  forged = each(
    Trade { ..called_off, changed_by: "ann" },
    Trade { ..called_off, changed_at: at + 1h },
    Trade { ..was, changed_by: "bo" },
    Trade { ..was, changed_at: at },
  )

  expect rule_against_saving(was, forged, 1h).contains("who gave it its status")
}

test "a trade says which status it had before" {
  was = swap(sample_state(none))
  declined = Trade { ..was, status: :declined, previous_status: :offered, changed_by: "bo" }
  expect rule_against_saving(was, declined, 0s).is_empty()
  forged = Trade { ..declined, previous_status: each<Status?>(none, :agreed) }
  expect rule_against_saving(was, forged, 0s).contains("which status it had")
}

fn ticked(job_id: Str, by: Str, at: Moment) -> Map<Text, Tick> {
  Map.of([job_id], id => (Text(id), Tick { by, at }))
}

test "a trade says who last ticked or unticked each job, and when" {
  (start, now) = (Moment.epoch(), Moment.epoch() + 1h)
  fresh = swap(sample_state(none), status: :agreed)
  by_ann = Trade { ..fresh, done_ids: ["pots"], last_ticks: ticked("pots", "ann", start) }
  by_bo = Trade { ..by_ann, last_ticks: ticked("pots", "bo", now) }
  unticked = Trade { ..by_bo, done_ids: [] }
  expect rule_against_saving(fresh, by_bo, 1h).is_empty()
  expect rule_against_saving(by_ann, unticked, 1h).is_empty()
  (was, forged) = each<(Trade, Trade)>(
    (fresh, Trade { ..by_bo, last_ticks: Map() }),
    (fresh, Trade { ..by_bo, last_ticks: ticked("pots", "ann", now) }),
    (fresh, Trade { ..by_bo, last_ticks: ticked("pots", "bo", start) }),
    (fresh, unticked),
    (by_ann, by_bo),
    (by_ann, fresh),
    (by_ann, Trade { ..by_ann, done_ids: [] }),
    (
      unticked,
      Trade {
        ..fresh,
        status: :called_off,
        previous_status: :agreed,
        changed_by: "bo",
        changed_at: now,
      },
    ),
  )

  expect rule_against_saving(was, forged, 1h).contains("who last ticked")
  expect not is_allowed("ann", current => current.trades.put("new", Trade {
    ..unticked,
    status: :offered,
  }))
}

test "a trade is only reopened within a week of first finishing" {
  (rule, start) = ("within a week", Moment.epoch())
  once = swap(sample_state(none), status: :finished)
  finished = each(once, Trade { ..once, changed_at: start + 100h, first_finished_at: start })
  reopened = Trade {
    ..finished,
    status: :agreed,
    previous_status: :finished,
    done_ids: ["pots"],
    last_ticks: ticked("vines", "bo", start + 168h),
    changed_by: "bo",
    changed_at: start + 168h,
    first_finished_at: start,
  }

  expect rule_against_saving(finished, reopened, 168h).is_empty()
  late = Trade {
    ..reopened,
    changed_at: start + 169h,
    last_ticks: ticked("vines", "bo", start + 169h),
  }

  expect rule_against_saving(finished, late, 169h).contains(rule)
  forgetful = Trade { ..reopened, first_finished_at: none }
  expect rule_against_saving(each(finished, reopened), forgetful, 168h).contains(rule)
}

test "a trade only ends by itself when it has to" {
  (from, to) = each<(Status, Status)>(
    (:offered, :overtaken),
    (:offered, :lapsed(:no_way_in)),
    (:agreed, :lapsed(:no_way_in)),
  )

  expect not may_set(each("bo", "cy"), from, to)
  expect is_allowed("bo", status: from, current => {
    current.gardeners.put("bo", Gardener { profile: Profile { ..standing, entrance: :has_steps } })
    current.trades.put("trade", swap(current, status: :lapsed(:no_way_in)))
  })
}

test "only the two people in an agreed trade tick its jobs off" {
  expect may_set(each("ann", "bo"), :agreed, :agreed, ["pots"])
  expect not may_set("cy", :agreed, each(Status.agreed, Status.lapsed(:suspension)), ["pots"])

  // An organizer who ends the trade by a suspension can't tick a job on the way.
  expect not is_allowed("cy", :organizer, status: :agreed, current => {
    current.suspensions.put("bo", Moment.epoch())
    current.trades.put("trade", Trade {
      ..swap(current, status: :lapsed(:suspension)),
      done_ids: ["pots"],
    })
  })

  expect not may_set("bo", :offered, :agreed, ["pots"])
}

// Ann and Bo's trade, which had the status `previous` until it ended at the epoch.
fn state_after_ending(status: Status, previous: Status?, done_ids: List<Text> = []) -> State {
  var sample = sample_state(none)
  ended = Trade { ..swap(sample, status: status), previous_status: previous, done_ids }
  sample.trades.insert("trade", ended)
  sample
}

fn rule_against_ticks(before: State, user_id: Str, done_ids: List<Text>) -> Text {
  rule_broken_in(before, user_id, :organizer, current => {
    _ = current.trades.update("trade", trade => { trade.done_ids = done_ids })
  })
}

test "a trade that has ended early stays ended" {
  from = each(Status.called_off, Status.lapsed(:no_bench), Status.lapsed(:suspension))
  to = each(Status.offered, Status.agreed, Status.finished, Status.lapsed(:no_way_in))
  rule = rule_broken_in(state_after_ending(from, :agreed), each("ann", "bo"), current => {
    current.trades.put("trade", swap(current, status: to))
  })

  expect rule.contains("stays ended")
}

test "only its partners tick an ended trade's jobs, and nobody unticks one" {
  status = each(Status.called_off, Status.lapsed(:no_bench))
  before = state_after_ending(status, :agreed, ["pots"])
  expect rule_against_ticks(before, each("ann", "bo"), ["pots", "vines"]).is_empty()
  expect rule_against_ticks(before, "cy", ["pots", "vines"]).contains("only its partners tick")
  expect rule_against_ticks(before, "ann", each<List<Text>>([], ["vines"]))
    .contains("nobody unticks one")
  expect rule_against_ticks(before, "ann", ["pots", "weeds"]).contains("for its own jobs")
}

test "an ended trade only takes ticks if it was agreed, and no suspension ended it" {
  (status, previous, done_ids, takes_ticks) = each<(Status, Status?, List<Text>, Bool)>(
    (:lapsed(:out_of_reach), :agreed, [], true),
    (:lapsed(:suspension), :agreed, ["pots"], false),
    (:lapsed(:out_of_reach), :offered, [], false),
    (:declined, :offered, [], false),
    (:withdrawn, :offered, [], false),
    (:overtaken, :offered, [], false),

    // These ended before previous statuses were saved.
    (:called_off, none, [], true),
    (:lapsed(:out_of_reach), none, ["pots"], true),
    (:lapsed(:out_of_reach), none, [], false),
  )

  before = state_after_ending(status, previous, done_ids)
  rule = rule_against_ticks(before, "ann", done_ids + [Text("vines")])
  expect if takes_ticks { rule.is_empty() } else { rule.contains("an ended trade's jobs") }
}

test "a job that a late tick could mark stays as it was agreed" {
  (status, previous, may_edit) = each<(Status, Status, Bool)>(
    (:called_off, :agreed, false),
    (:lapsed(:out_of_reach), :agreed, false),
    (:lapsed(:out_of_reach), :offered, true),
    (:lapsed(:suspension), :agreed, true),
  )

  (before, pots) = (state_after_ending(status, previous), job_of("bo", 80))
  rule = rule_broken_in(before, "bo", current => current.jobs.put("pots", job_of("bo", 81)))
  expect if may_edit { rule.is_empty() } else { rule.contains("as it was agreed") }
  taken_down = Job { ..pots, is_posted: false }
  expect rule_broken_in(before, "bo", current => current.jobs.put("pots", taken_down)).is_empty()
}

test "an ended trade only takes ticks for a week" {
  was = Trade { ..swap(sample_state(none), status: :called_off), previous_status: :agreed }
  (later, is_too_late) = each((0s, false), (168h, false), (168h + 1ms, true))
  saved = Trade {
    ..was,
    done_ids: ["pots"],
    last_ticks: ticked("pots", "bo", Moment.epoch() + later),
  }

  rule = rule_against_saving(was, saved, later)
  expect if is_too_late { rule.contains("within a week") } else { rule.is_empty() }
}

test "a trade's ticks are for its own jobs, and the last finishes it if it's under way" {
  expect may_set("ann", :agreed, :finished, ["vines", "pots"])
  expect may_set("ann", :finished, :agreed, ["vines"])
  (status, done_ids) = each<(Status, List<Text>)>(
    (:finished, []),
    (:finished, ["pots"]),
    (:finished, ["vines"]),
    (:finished, ["pots", "vines", "weeds"]),
    (:agreed, ["weeds"]),
    (:agreed, ["pots", "pots"]),
    (:agreed, ["pots", "vines"]),
  )

  rule = rule_broken_in(sample_state(:agreed), "ann", current => current.trades.put("trade", Trade {
    ..swap(current, status: status),
    done_ids,
  }))

  expect rule.contains("a trade's ticks are for its own jobs")
}

test "a trade keeps its jobs, and is never removed" {
  expect not is_allowed(
    "bo",
    status: :offered,
    current => current.trades.put("trade", swap(current, "bulbs", :agreed)),
  )
  expect not is_allowed("ann", status: :offered, current => current.trades.remove("trade"))
}

test "the store won't hold two accepted trades that share a job" {
  var current = sample_state(each(Status.agreed, Status.finished))
  expect not current.trades.has_conflict("second", swap(current, "long"))
  expect current.trades.has_conflict("second", swap(current, "long", :agreed))
}

test "a job that was done in a trade which ended early isn't traded again, or changed" {
  var before = sample_state(none)
  ended = swap(before, status: each(Status.called_off, Status.lapsed(:suspension)))
  before.trades.put("trade", Trade { ..ended, done_ids: ["pots"] })
  expect before.trades.has_conflict("second", swap(before, "pots", :agreed))
  expect not before.trades.has_conflict("second", swap(before, "bulbs", :agreed))
  expect rule_broken_in(before, "bo", current => current.jobs.remove("pots"))
    .contains("can't be changed or removed")
  expect rule_broken_in(before, "ann", current => current.jobs.remove("vines")).is_empty()
}

test "no waiting offer has a job that another trade holds" {
  rule = "no waiting offer has a job that another trade holds"
  offer = swap(sample_state(none), "bulbs")
  taken = sample_state(each(Status.agreed, Status.finished))
  expect rule_broken_in(taken, "ann", current => current.trades.put("new", offer)).contains(rule)
  expect is_allowed("ann", status: :called_off, current => current.trades.put("new", offer))

  // Cy has been offered the same vines, so that offer has to end as Bo accepts his.
  var before = sample_state(:offered)
  before.gardeners.insert("cy", Gardener { profile: standing })
  before.jobs.insert("trays", job_of("cy", 80))
  var rival = swap(before, "trays")
  rival.terms = Terms {
    ..rival.terms,
    recipient: Side { ..rival.terms.recipient, helper_id: "cy" },
  }

  before.trades.insert("rival", rival)
  accepted = swap(before, status: :agreed)
  expect rule_broken_in(before, "bo", current => current.trades.put("trade", accepted))
    .contains(rule)
  expect rule_broken_in(before, "bo", current => {
    current.trades.put("trade", accepted)
    current.trades.put("rival", Trade { ..rival, status: :overtaken })
  }).is_empty()
}

test "only you can change your contact details" {
  home = Home { contact: Contact {} }
  expect is_allowed("ann", current => current.homes.put("ann", Private("ann", home)))
  expect not is_allowed("bo", :organizer, current => current.homes.put("ann", Private("ann", home)))
  expect not is_allowed("bo", current => current.homes.put("bo", Private("ann", home)))
}

fn message_by(
  author_id: Str,
  owner: Str = "trade",
  sent_at: Moment = Moment.epoch(),
) -> Private<Message> {
  Private(owner, Message { author_id, text: "Hello", sent_at })
}

fn may_write(user_id: Str, message: Private<Message>) -> Bool {
  is_allowed(user_id, status: :offered, current => current.messages.put(("trade", "1"), message))
}

test "only a trade's partners add messages" {
  expect may_write("ann", message_by("ann")) and may_write("bo", message_by("bo"))
  expect not may_write("cy", message_by(each("ann", "cy")))
}

test "no message is added once a conversation is closed" {
  var before = state_with_bench()
  ended = Trade { ..swap_at_bench(before, "weeds", :lapsed(:no_bench)), previous_status: :agreed }
  (trade, is_closed) = each(
    (ended, false),
    (Trade { ..ended, changed_at: Moment.epoch() - 168h }, false),
    (Trade { ..ended, changed_at: Moment.epoch() - 168h - 1s }, true),
    (Trade { ..ended, previous_status: :offered }, true),
    (Trade { ..ended, status: :lapsed(:suspension) }, true),
    (Trade { ..ended, terms: swap(before).terms }, true),
  )

  before.trades.put("trade", trade)
  rule = rule_broken_in(
    before,
    "ann",
    current => current.messages.put(("trade", "1"), message_by("ann")),
  )
  expect if is_closed { rule.contains("is closed") } else { rule.is_empty() }
}

test "a message is saved for its trade, with who wrote it and when" {
  expect not may_write("ann", message_by(each("bo", "cy", "")))
  expect not may_write("ann", message_by("ann", owner: "another trade"))
  expect not may_write("ann", message_by("ann", sent_at: Moment.epoch() - 1h))
}

test "a message is never changed or removed, even by its writer" {
  var before = sample_state(:offered)
  before.messages.insert(("trade", "1"), message_by("ann"))
  expect rule_broken_in(before, "ann", current => current.messages.remove(("trade", "1")))
    .contains("none is changed")
  expect rule_broken_in(
    before,
    "bo",
    current => current.messages.put(("trade", "1"), message_by("bo")),
  ).contains("none is changed")
}

test "the count of a day's mail only goes up" {
  key = (Text("bo"), Text("ann"))
  today = time.date(Moment.epoch())
  (yesterday, five) = (time.date(Moment.epoch() - 1h), MailCount { day: today, count: 5 })
  var before = sample_state(none)
  before.mail_counts.insert(key, five)
  six = MailCount { day: today, count: 6 }
  expect rule_broken_in(before, "bo", current => current.mail_counts.put(key, six)).is_empty()
  expect rule_broken_in(before, "cy", current => current.mail_counts.put(key, six))
    .contains("goes up")
  expect rule_broken_in(before, "bo", current => current.mail_counts.remove(key))
    .contains("goes up")
  forged = each(MailCount { ..five, count: 4 }, MailCount { ..six, day: yesterday })
  expect rule_broken_in(before, "bo", current => current.mail_counts.put(key, forged))
    .contains("goes up")
}
