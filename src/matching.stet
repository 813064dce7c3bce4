// Chooses the best even trade from the jobs that two people could do for each other.
//
// The best is the one that gets the most work done which its owners can't reach. Among those it's
// the closest to equal, and then the longest.
import ../share/fairness { balance, max_gap }
import ../share/minutes { Minutes, max_minutes }
import ./promises

pub data Candidate { minutes: Minutes, is_beyond_owner: Bool }

// Some of one person's candidates, by their positions. `relief` is how many of its minutes are
// beyond the owner's reach.
pub data Bundle { positions: List<Size> = [], minutes: Int = 0, relief: Int = 0 }

pub data Plan { first: Bundle, second: Bundle }

// A higher merit is better.
pub fn Plan.merit(self) -> (Int, Int, Int) { merit_of(@first, @second) }

fn merit_of(first: Bundle, second: Bundle) -> (Int, Int, Int) {
  gap = (first.minutes - second.minutes).abs()
  (first.relief + second.relief, -gap, first.minutes + second.minutes)
}

// The positions are those of different candidates, in order, among the first `count`.
pub spec fn is_choice(positions: [Size], count: Int) -> Bool {
  (every at in positions { at < count })
    and (every i in 0..positions.size {
      every j in 0..i { positions[j] < positions[i] }
    })
}

pub spec fn minutes_at(candidates: [Candidate], positions: [Size]) -> Int {
  positions.sum(at => if at < candidates.size { Int(candidates[at].minutes) } else { 0 })
}

spec fn relief_at(candidates: [Candidate], positions: [Size]) -> Int {
  positions.sum(at => if at < candidates.size and candidates[at].is_beyond_owner {
    Int(candidates[at].minutes)
  } else {
    0
  })
}

pub spec fn Bundle.is_from(self, candidates: [Candidate], count: Int) -> Bool {
  is_choice(@positions, count)
    and @minutes == minutes_at(candidates, @positions)
    and @relief == relief_at(candidates, @positions)
}

// Returns none if there's no even trade.
pub fn best_plan(first: [Candidate], second: [Candidate]) -> Plan? {
  claim if result is some(plan) {
    plan.first.is_from(first, first.size)
      and plan.second.is_from(second, second.size)
      and promises.are_even(plan.first.minutes, plan.second.minutes)
  }

  second_bundles = best_bundles(second)
  var best: Plan? = none
  for minutes, bundle in best_bundles(first) {
    for other_minutes in minutes - max_gap..=minutes + max_gap {
      other = second_bundles.get(other_minutes) else continue
      if balance(minutes, other_minutes) is not :even { continue }
      if best is some(plan) and plan.merit() >= merit_of(bundle, other) { continue }
      best = Plan { first: bundle, second: other }
    }
  }

  best
}

// For each total of minutes that some of the candidates add up to, gives the ones with the most
// relief. There are only so many totals, so this stays quick however many jobs someone posts.
fn best_bundles(candidates: [Candidate]) -> Map<Int, Bundle> {
  claim every minutes, bundle in result {
    bundle.minutes == minutes and bundle.is_from(candidates, candidates.size)
  }

  var best = Map<Int, Bundle>()
  best[0] = Bundle {}
  for position, candidate in candidates {
    invariant every minutes, bundle in best {
      bundle.minutes == minutes and bundle.is_from(candidates, position)
    }

    // `values` is a copy from before this candidate, so no bundle can get it twice.
    for bundle in best.values() {
      invariant every total, kept in best {
        kept.minutes == total and kept.is_from(candidates, position + 1)
      }

      minutes = bundle.minutes + candidate.minutes
      relief = bundle.relief + if candidate.is_beyond_owner { candidate.minutes } else { 0 }
      if minutes > max_minutes { continue }
      if best.get(minutes) is some(rival) and rival.relief >= relief { continue }
      best[minutes] = Bundle { positions: bundle.positions + [position], minutes, relief }
    }
  }

  best
}
