// Finds the people whom a member could trade with, and suggests a trade with each.
import calls
import server/backend { User }
import ../share/reach { Entrance, Height, Reach }
import ../share/task { Task, total_minutes }
import ./access
import ./access { Member }
import ./account
import ./fit
import ./gardener { Profile }
import ./matching { Candidate }
import ./promises
import ./state { State }

// What any member may know about another.
pub data Neighbor {
  id: Text,
  name: Text,
  neighborhood: Text,
  introduction: Text,
  reach: Reach,
  entrance: Entrance,
  bench: Height?,
}

// Some work each way: what I'd do for them, and what they'd do for me.
pub data Exchange { mine: List<Task>, theirs: List<Task> }

// `possible` has every job that fits, and `suggested` is the best even trade among those.
// `offer_id` is the offer that's waiting between the two of them, if there is one.
pub data Partner { neighbor: Neighbor, possible: Exchange, suggested: Exchange?, offer_id: Text? }

pub fn Neighbor.new(db: State, id: Str, profile: Profile) -> Neighbor {
  Profile { neighborhood, introduction, reach, entrance, bench, .. } = profile
  Neighbor { id, name: account.name_of(db, id), neighborhood, introduction, reach, entrance, bench }
}

pub data Shortlist { partners: List<Partner> = [], has_more: Bool = false }

// Lists the first `count` people with whom help could go at least one way, with the best trades
// first. In a large club that could be almost everyone.
export query list(user: User, db: State, count: Size) -> Shortlist {
  claim if succeeds {
    every found in result.partners { found.keeps_the_rules(db, user.id) }
  }

  me = access.member(user)
  mine = access.own_profile(db, me) else return Shortlist {}
  var partners = each_partner(db, me, access.neighbor_ids(db, me))
    .filter(it => not it.possible.mine.is_empty() or not it.possible.theirs.is_empty())
    .sorted_by(it => rank(it, mine.reach))

  has_more = partners.size > count
  if has_more { partners.truncate(count) }
  Shortlist { partners, has_more }
}

export query one(user: User, db: State, id: Text) -> Partner {
  claim if succeeds {
    result.neighbor.id == id and result.keeps_the_rules(db, user.id)
  }

  me = access.member(user)
  if access.own_profile(db, me) is none { fail calls.invalid("Fill in your profile first.") }
  _ = access.neighbor(db, me, id)
  partner(db, me, id)
}

// This and `partner` are public for the proof in privacy.stet.
pub fn each_partner(db: State, me: Member, ids: [Text]) -> List<Partner> {
  claim result.size == ids.size
  claim every at in 0..ids.size { identical(result[at], partner(db, me, ids[at])) }
  claim every found in result { found.keeps_the_rules(db, me.id) }

  ids.map(id => partner(db, me, id))
}

pub fn partner(db: State, me: Member, id: Str) -> Partner {
  claim result.neighbor.id == id and result.keeps_the_rules(db, me.id)

  mine = access.own_profile(db, me) else panic("the queries ask for a profile first")
  theirs = access.find_neighbor(db, me, id) else panic("the queries only ask about neighbors")
  possible = possible_with(db, me, id)
  suggested = suggest(possible, theirs.reach, mine.reach)
  offer_id = access.offer_with(db, me, id).map(offer => offer.0)
  Partner { neighbor: Neighbor(db, id, theirs), possible, suggested, offer_id }
}

pub fn possible_with(db: State, me: Member, id: Str) -> Exchange {
  Exchange { mine: fit.open_tasks(db, me.id, id), theirs: fit.open_tasks(db, id, me.id) }
}

pub fn Exchange.only(self, job_ids: [Text]) -> Exchange {
  Exchange {
    mine: @mine.filter(task => job_ids.has(task.job_id)),
    theirs: @theirs.filter(task => job_ids.has(task.job_id)),
  }
}

// Returns none if there's no even trade.
fn suggest(possible: Exchange, their_reach: Reach, my_reach: Reach) -> Exchange? {
  proved require possible.mine.all_distinct(task => task.job_id)
  proved require possible.theirs.all_distinct(task => task.job_id)
  claim if result is some(suggested) { suggested.is_even_part_of(possible) }
  claim is_best(result, possible, their_reach, my_reach)

  plan = try matching.best_plan(
    candidates(possible.mine, their_reach),
    candidates(possible.theirs, my_reach),
  )
  best = Exchange {
    mine: plan.first.positions.map(at => possible.mine[at]),
    theirs: plan.second.positions.map(at => possible.theirs[at]),
  }

  prove identical(best.mine[..], picked(possible.mine, plan.first.positions))
  prove identical(best.theirs[..], picked(possible.theirs, plan.second.positions))
  prove weigh(best.mine, their_reach, best.theirs, my_reach)
    == (plan.first.minutes, plan.second.minutes, plan.first.relief + plan.second.relief)
  best
}

fn candidates(tasks: [Task], owners_reach: Reach) -> List<Candidate> {
  claim result.size == tasks.size
  claim every positions: List<Size> {
    if promises.is_choice(positions, tasks.size) {
      matching.minutes_at(result, positions) == promises.minutes_of(picked(tasks, positions))
        and matching.relief_at(result, positions)
          == picked(tasks, positions).sum(task => promises.relief(task, owners_reach))
    }
  }

  tasks.map(task => Candidate {
    minutes: task.details.minutes,
    is_beyond_owner: not owners_reach.covers(task.details.height),
  })
}

// A trade comes sooner the more it does for me that I can't reach, and then the longer it is.
fn rank(found: Partner, my_reach: Reach) -> (Int, Int, Text) {
  name = found.neighbor.name
  for_me = found.suggested?.theirs else return (1, 0, name)
  beyond_me = for_me.filter(task => not my_reach.covers(task.details.height))
  (-total_minutes(beyond_me), -total_minutes(for_me), name)
}

// ## What the queries promise

spec fn Partner.keeps_the_rules(self, db: State, my_id: Str) -> Bool {
  promises.are_open_to(db, my_id, @neighbor.id, @possible.mine)
    and promises.are_open_to(db, @neighbor.id, my_id, @possible.theirs)
    and (if @suggested is some(suggested) { suggested.is_even_part_of(@possible) })
    and db.gardeners.row(my_id) is some(me)
    and db.gardeners.row(@neighbor.id) is some(them)
    and is_best(@suggested, @possible, them.profile.reach, me.profile.reach)
}

// If any choice of the possible jobs is even, a trade is suggested that's no worse.
spec fn is_best(found: Exchange?, possible: Exchange, their_reach: Reach, my_reach: Reach) -> Bool {
  opaque
  every mine: List<Size> {
    every theirs: List<Size> {
      if promises.is_choice(mine, possible.mine.size)
          and promises.is_choice(theirs, possible.theirs.size) {
        rival =
          weigh(picked(possible.mine, mine), their_reach, picked(possible.theirs, theirs), my_reach)
        if promises.are_even(rival.0, rival.1) {
          found is some(best)
            and promises.is_no_worse(weigh(best.mine, their_reach, best.theirs, my_reach), rival)
        }
      }
    }
  }
}

spec fn picked(tasks: [Task], positions: [Size]) -> [Task] {
  require every at in positions { at < tasks.size }

  positions.map(at => tasks[at])
}

// Gives each side's minutes, and how many in all are beyond their owners' reach.
spec fn weigh(
  mine: [Task],
  their_reach: Reach,
  theirs: [Task],
  my_reach: Reach,
) -> (Int, Int, Int) {
  relief = mine.sum(task => promises.relief(task, their_reach))
    + theirs.sum(task => promises.relief(task, my_reach))
  (promises.minutes_of(mine), promises.minutes_of(theirs), relief)
}

spec fn Exchange.is_even_part_of(self, possible: Exchange) -> Bool {
  promises.is_part_of(@mine, possible.mine)
    and promises.is_part_of(@theirs, possible.theirs)
    and promises.are_even(promises.minutes_of(@mine), promises.minutes_of(@theirs))
}
