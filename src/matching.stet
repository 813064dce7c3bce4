// Chooses the best even trade from the jobs that two people could do for each other.
//
// The best is the one that gets the most work done which its owners can't reach. Among those it's
// the closest to equal, and then the longest.
import ../share/fairness { balance, max_gap }
import ../share/minutes { Minutes, max_minutes }
import ./promises { is_choice }

pub data Candidate { minutes: Minutes, is_beyond_owner: Bool }

fn Candidate.relief(self) -> Int {
  if @is_beyond_owner { @minutes } else { 0 }
}

// Some of one person's candidates, by their positions. `relief` is how many of its minutes are
// beyond the owner's reach.
pub data Bundle { positions: List<Size> = [], minutes: Int = 0, relief: Int = 0 }

pub data Plan { first: Bundle, second: Bundle }

// A higher merit is better.
pub fn Plan.merit(self) -> (Int, Int, Int) { merit_of(@first, @second) }

fn merit_of(first: Bundle, second: Bundle) -> (Int, Int, Int) {
  gap = (first.minutes - second.minutes).abs()
  (first.relief + second.relief, -gap, first.minutes + second.minutes)
}

// Returns none if there's no even trade.
pub fn best_plan(first: [Candidate], second: [Candidate]) -> Plan? {
  claim if result is some(plan) {
    plan.first.is_from(first, first.size)
      and plan.second.is_from(second, second.size)
      and promises.are_even(plan.first.minutes, plan.second.minutes)
  }

  claim every one: List<Size> {
    every other: List<Size> {
      if is_choice(one, first.size) and is_choice(other, second.size) {
        is_as_good(
          result,
          minutes_at(first, one),
          minutes_at(second, other),
          relief_at(first, one) + relief_at(second, other),
        )
      }
    }
  }

  first_bundles = best_bundles(first).values()
  second_bundles = best_bundles(second)
  var best: Plan? = none
  for done, bundle in first_bundles {
    invariant every earlier in first_bundles[..done] {
      every _, other in second_bundles {
        is_as_good(best, earlier.minutes, other.minutes, earlier.relief + other.relief)
      }
    }

    minutes = bundle.minutes
    for other_minutes in minutes - max_gap..minutes + max_gap + 1 {
      invariant every earlier in first_bundles[..done] {
        every _, other in second_bundles {
          is_as_good(best, earlier.minutes, other.minutes, earlier.relief + other.relief)
        }
      }

      invariant every total, other in second_bundles {
        total >= other_minutes or is_as_good(best, minutes, total, bundle.relief + other.relief)
      }

      other = second_bundles.get(other_minutes) else continue
      if balance(minutes, other_minutes) is not :even { continue }
      if best is some(plan) and plan.merit() >= merit_of(bundle, other) { continue }
      best = Plan { first: bundle, second: other }
    }
  }

  best
}

// For each total of minutes that some of the candidates add up to, gives the ones with the most
// relief. There are only so many totals, so this stays quick however many jobs someone posts.
fn best_bundles(candidates: [Candidate]) -> Map<Int, Bundle> {
  claim are_from(result, candidates, candidates.size)
  claim beats_every_choice(result, candidates, candidates.size)

  var best = Map<Int, Bundle>()
  best[0] = Bundle {}
  for position in 0..candidates.size {
    invariant are_from(best, candidates, position)
    invariant beats_every_choice(best, candidates, position)

    add_candidate(edit best, candidates, position)
    prove every positions: List<Size> {
      if is_choice(positions, position + 1) {
        beats(best, minutes_at(candidates, positions), relief_at(candidates, positions))
      }
    } by {
      is_earlier_choice_or_adds_one(candidates, positions, position)
    }
  }

  best
}

fn add_candidate(edit best: Map<Int, Bundle>, candidates: [Candidate], position: Size) {
  require position < candidates.size
  proved require are_from(best, candidates, position)
  claim are_from(best, candidates, position + 1)
  claim every _, bundle in old best {
    beats(best, bundle.minutes, bundle.relief)
      and beats(
        best,
        bundle.minutes + candidates[position].minutes,
        bundle.relief + candidates[position].relief(),
      )
  }

  candidate = candidates[position]

  // This is a copy from before this candidate, so no bundle can get it twice.
  bundles = best.values()
  for done, bundle in bundles {
    invariant every earlier in bundles { beats(best, earlier.minutes, earlier.relief) }
    invariant every earlier in bundles[..done] {
      beats(best, earlier.minutes + candidate.minutes, earlier.relief + candidate.relief())
    }

    minutes = bundle.minutes + candidate.minutes
    relief = bundle.relief + candidate.relief()
    if minutes > max_minutes { continue }
    if best.get(minutes) is some(rival) and rival.relief >= relief { continue }
    best[minutes] = Bundle { positions: bundle.positions + [position], minutes, relief }
  }
}

// ## For the proofs

pub spec fn minutes_at(candidates: [Candidate], positions: [Size]) -> Int {
  positions.sum(at => if at < candidates.size { Int(candidates[at].minutes) } else { 0 })
}

pub spec fn relief_at(candidates: [Candidate], positions: [Size]) -> Int {
  positions.sum(at => if at < candidates.size and candidates[at].is_beyond_owner {
    Int(candidates[at].minutes)
  } else {
    0
  })
}

// The bundle is a choice among the first `count` candidates, and its totals are right.
pub spec fn Bundle.is_from(self, candidates: [Candidate], count: Int) -> Bool {
  is_choice(@positions, count)
    and @minutes == minutes_at(candidates, @positions)
    and @relief == relief_at(candidates, @positions)
}

spec fn are_from(best: Map<Int, Bundle>, candidates: [Candidate], count: Int) -> Bool {
  every minutes, bundle in best {
    bundle.minutes == minutes and bundle.is_from(candidates, count)
  }
}

// No choice among the first `count` candidates has more relief than the bundle for its minutes.
spec fn beats_every_choice(best: Map<Int, Bundle>, candidates: [Candidate], count: Int) -> Bool {
  every positions: List<Size> {
    if is_choice(positions, count) {
      beats(best, minutes_at(candidates, positions), relief_at(candidates, positions))
    }
  }
}

spec fn beats(best: Map<Int, Bundle>, minutes: Int, relief: Int) -> Bool {
  minutes > 240 or (any total, bundle in best { total == minutes and bundle.relief >= relief })
}

// If a trade with these minutes and this relief is even, there's a plan that's at least as good.
pub spec fn is_as_good(found: Plan?, first: Int, second: Int, relief: Int) -> Bool {
  if not promises.are_even(first, second) { return true }
  plan = found else return false
  promises.is_no_worse(
    (plan.first.minutes, plan.second.minutes, plan.first.relief + plan.second.relief),
    (first, second, relief),
  )
}

// A choice either leaves out the newest candidate, or ends with it.
proof fn is_earlier_choice_or_adds_one(candidates: [Candidate], positions: [Size], position: Int) {
  require 0 <= position < candidates.size and is_choice(positions, position + 1)

  spec rest = positions[..max(positions.size - 1, 0)]
  claim is_choice(positions, position)
    or (is_choice(rest, position)
      and minutes_at(candidates, positions)
        == minutes_at(candidates, rest) + candidates[position].minutes
      and relief_at(candidates, positions)
        == relief_at(candidates, rest) + candidates[position].relief())
}
