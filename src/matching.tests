fn beyond(minutes: Minutes) -> Candidate { Candidate { minutes, is_beyond_owner: true } }
fn within(minutes: Minutes) -> Candidate { Candidate { minutes, is_beyond_owner: false } }

fn chosen(first: [Candidate], second: [Candidate]) -> (List<Size>, List<Size>)? {
  plan = try best_plan(first, second)
  (plan.first.positions, plan.second.positions)
}

test "several short jobs can be traded for one long one" {
  expect chosen([within(20), within(90), within(40)], [beyond(60)]) == ([0, 2], [0])
}

test "work that its owner can't reach comes before a longer trade or a closer one" {
  expect chosen([beyond(50), within(200)], [beyond(45), within(200)]) == ([0], [0])
}

test "no job is counted twice, and nobody gets more than four hours" {
  expect chosen([within(30)], [within(60)]) is none
  expect chosen(List.filled(5, beyond(60)), List.filled(3, beyond(120))) == ([0, 1, 2, 3], [0, 1])
}

test "there's no trade unless each can help the other" {
  expect chosen([within(5)], []) is none and chosen([], []) is none
}

test "thousands of jobs are no trouble" {
  many = List.filled_by(2_000, i => within(5 + i % 97))
  expect best_plan(many, many)?.merit() == (0, 0, 480)
}

// ## A slow model, which tries every choice of jobs

type FewCandidates = List<Candidate> where it.size <= 6

fn every_choice(candidates: [Candidate]) -> List<List<Candidate>> {
  var choices: List<List<Candidate>> = [[]]
  for candidate in candidates { choices += choices.map(choice => choice + [candidate]) }
  choices
}

// This is none if the trade isn't even.
fn model_merit(first: [Candidate], second: [Candidate]) -> (Int, Int, Int)? {
  (a, b) = (first.sum(job => Int(job.minutes)), second.sum(job => Int(job.minutes)))
  gap = (a - b).abs()
  if a == 0 or b == 0 or a > 240 or b > 240 or gap > 10 or 4 * gap > max(a, b) { return none }
  relief = (first + second).filter(job => job.is_beyond_owner).sum(job => Int(job.minutes))
  (relief, -gap, a + b)
}

fn picked(candidates: [Candidate], bundle: Bundle) -> List<Candidate> {
  expect Set.of(bundle.positions).size == bundle.positions.size
  bundle.positions.map(position => candidates[position])
}

test "the plan is as good as the best of all the even trades" (
  first: FewCandidates,
  second: FewCandidates,
) {
  merits =
    every_choice(first).flat_map(a => every_choice(second).filter_map(b => model_merit(a, b)))
  if best_plan(first, second) is some(plan) {
    expect not merits.is_empty()
    expect model_merit(picked(first, plan.first), picked(second, plan.second)) == merits.max()
  } else {
    expect merits.is_empty()
  }
}

test "both people are suggested the same trade" (first: FewCandidates, second: FewCandidates) {
  expect chosen(first, second) == chosen(second, first).map(((a, b)) => (b, a))
}
