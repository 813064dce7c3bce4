// These tests break each rule in `State.rules` on purpose. The mutations never do, so nothing else
// would notice if a rule were weakened or removed.
import ../share/task { Details }
import ./samples { seated }

fn job_of(owner_id: Str, height: Int) -> Job {
  Job { owner_id, details: Details { title: "A job", height, minutes: 30 }, is_posted: true }
}

fn sample_state() -> State {
  var sample = State {}
  sample.jobs.insert("vines", job_of("ann", 190))
  sample
}

// Returns whether the rules let `user_id` make this edit, starting from the sample.
fn is_allowed(user_id: Str, role: Role = :member, make_edit: fn(edit State)) -> Bool {
  before = sample_state()
  var after = copy before, tx = saved_state.fake_tx(user_id, Moment.epoch(), role.rank())
  make_edit(edit after)
  saved_state.run_rules(before, after, edit tx)
  tx.broken_rule is none  // It's an Error, whose text() is the rule's message, or else its name.
}

test "only an organizer can set someone else's name" {
  expect is_allowed("ann", current => current.names.put("ann", "Ann"))
  expect not is_allowed("bo", current => current.names.put("ann", "Ann"))
  expect is_allowed("bo", :organizer, current => current.names.put("ann", "Ann"))
}

test "only a member has a profile, and only they can change it" {
  expect not is_allowed("ann", :waiting, current => current.gardeners.put("ann", Gardener {
    profile: seated,
  }))

  expect is_allowed("ann", current => current.gardeners.put("ann", Gardener { profile: seated }))
  expect not is_allowed("bo", current => current.gardeners.put("ann", Gardener { profile: seated }))
}

test "only an organizer can suspend or restore someone" {
  expect is_allowed("bo", :organizer, current => current.suspensions.put("ann", Moment.epoch()))
  expect not is_allowed("bo", current => current.suspensions.put("ann", Moment.epoch()))
}

test "only a member has jobs, and only they can change them" {
  expect is_allowed("bo", current => current.jobs.put("new", job_of("bo", 80)))
  expect not is_allowed("bo", :waiting, current => current.jobs.put("new", job_of("bo", 80)))
  expect not is_allowed("bo", current => current.jobs.put("new", job_of("ann", 80)))
  expect not is_allowed("bo", :organizer, current => current.jobs.put("vines", job_of("bo", 80)))
  expect not is_allowed("bo", current => current.jobs.remove("vines"))
}
