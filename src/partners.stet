// Finds the people whom a member could trade with, and suggests a trade with each.
import calls
import server/backend { User }
import ../share/reach { Entrance, Reach }
import ../share/task { Task, total_minutes }
import ./access
import ./access { Member }
import ./account
import ./fit
import ./gardener { Profile }
import ./matching { Candidate }
import ./promises
import ./state { State }

// What any member may know about another.
pub data Neighbor {
  id: Text,
  name: Text,
  neighborhood: Text,
  introduction: Text,
  reach: Reach,
  entrance: Entrance,
}

// Some work each way: what I'd do in their garden, and what they'd do in mine.
pub data Exchange { mine: List<Task>, theirs: List<Task> }

// `possible` has every job that fits, and `suggested` is the best even trade among those.
// `offer_id` is the offer that's waiting between the two of them, if there is one.
pub data Partner { neighbor: Neighbor, possible: Exchange, suggested: Exchange?, offer_id: Text? }

pub fn Neighbor.new(db: State, id: Str, profile: Profile) -> Neighbor {
  Profile { neighborhood, introduction, reach, entrance, .. } = profile
  Neighbor { id, name: account.name_of(db, id), neighborhood, introduction, reach, entrance }
}

pub data Shortlist { partners: List<Partner> = [], has_more: Bool = false }

// Lists the first `count` people with whom help could go at least one way, with the best trades
// first. In a large club that could be almost everyone.
export query list(user: User, db: State, count: Size) -> Shortlist {
  me = access.member(user)
  mine = access.own_profile(db, me) else return Shortlist {}
  var partners = access.neighbors(db, me)
    .map(((id, profile)) => partner(db, me, mine, id, profile))
    .filter(it => not it.possible.mine.is_empty() or not it.possible.theirs.is_empty())
    .sorted_by(it => rank(it, mine.reach))

  has_more = partners.size > count
  if has_more { partners.truncate(count) }
  Shortlist { partners, has_more }
}

export query one(user: User, db: State, id: Text) -> Partner {
  me = access.member(user)
  mine = access.own_profile(db, me) else fail calls.invalid("Fill in your profile first.")
  partner(db, me, mine, id, access.neighbor(db, me, id))
}

fn partner(db: State, me: Member, mine: Profile, id: Str, theirs: Profile) -> Partner {
  claim every task in result.possible.mine { promises.is_suitable(db, me.id, id, task) }
  claim every task in result.possible.theirs { promises.is_suitable(db, id, me.id, task) }
  claim if result.suggested is some(suggested) {
    suggested.mine.all(task => result.possible.mine.has(task))
      and suggested.theirs.all(task => result.possible.theirs.has(task))
  }

  possible = possible_with(db, me, id)
  job_ids = suggest(possible.mine, theirs.reach, possible.theirs, mine.reach)
  suggested = if job_ids.is_empty() { none } else { some(possible.only(job_ids)) }
  offer_id = access.offer_with(db, me, id).map(offer => offer.0)
  Partner { neighbor: Neighbor(db, id, theirs), possible, suggested, offer_id }
}

pub fn possible_with(db: State, me: Member, id: Str) -> Exchange {
  Exchange { mine: fit.open_tasks(db, me.id, id), theirs: fit.open_tasks(db, id, me.id) }
}

pub fn Exchange.only(self, job_ids: [Text]) -> Exchange {
  Exchange {
    mine: @mine.filter(task => job_ids.has(task.job_id)),
    theirs: @theirs.filter(task => job_ids.has(task.job_id)),
  }
}

// Takes each garden's tasks and its owner's reach, and gives the ids of the jobs to trade.
fn suggest(first: [Task], first_reach: Reach, second: [Task], second_reach: Reach) -> List<Text> {
  plan = matching.best_plan(candidates(first, first_reach), candidates(second, second_reach))
    else return []
  plan.first.positions.map(at => first[at].job_id)
    + plan.second.positions.map(at => second[at].job_id)
}

fn candidates(tasks: [Task], owners_reach: Reach) -> List<Candidate> {
  tasks.map(task => Candidate {
    minutes: task.details.minutes,
    is_beyond_owner: not owners_reach.covers(task.details.height),
  })
}

// A trade comes sooner the more it does for me that I can't reach, and then the longer it is.
fn rank(found: Partner, my_reach: Reach) -> (Int, Int, Text) {
  name = found.neighbor.name
  for_me = found.suggested?.theirs else return (1, 0, name)
  beyond_me = for_me.filter(task => not my_reach.covers(task.details.height))
  (-total_minutes(beyond_me), -total_minutes(for_me), name)
}
