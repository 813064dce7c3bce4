// Who may see and do what. Queries and mutations get their rows from these functions, and don't
// test the user themselves.
import calls
import server/backend { User }
import ./gardener { Profile }
import ./job { Job }
import ./roles { Role }
import ./state { State }

// A caller who has been admitted. Only `member` can make one, so an export can't skip that test.
pub check Member { pub readonly id: Text }

pub fn member(user: User) -> Member {
  claim succeeds == (user.role >= Role.member.rank())
  claim if succeeds { result.id == user.id }

  if user.role < Role.member.rank() {
    fail calls.forbidden("An organizer has to admit you first.").with_code("waiting")
  }

  Member { id: user.id }
}

pub fn own_profile(db: State, me: Member) -> Profile? { db.gardeners.get(me.id)?.profile }

// The other gardeners in the club, by id.
pub fn neighbors(db: State, me: Member) -> List<(Text, Profile)> {
  ids = db.gardeners.all().keys()
  ids.filter_map(id => find_neighbor(db, me, id).map(profile => (id, profile)))
}

pub fn neighbor(db: State, me: Member, id: Str) -> Profile {
  find_neighbor(db, me, id)
    else fail calls.not_found("That gardener isn't available to trade with.")
}

fn find_neighbor(db: State, me: Member, id: Str) -> Profile? {
  if id == me.id or db.suspensions.has(id) { none } else { db.gardeners.get(id)?.profile }
}

// ## Jobs
// Someone else's jobs only come from `fit.open_tasks`.

pub fn own_jobs(db: State, me: Member) -> List<(Text, Job)> {
  db.jobs.all_with_key(it => it.owner, me.id).to_list()
}

pub fn job_to_change(db: State, me: Member, id: Str) -> Job {
  if db.jobs.get(id) is some(job) and job.owner_id == me.id { return job }
  fail calls.not_found("That job isn't on your list.")
}
