// Proves that no query tells anyone whether another member needs step-free access. Nothing calls
// this code. Add a case to Query for each new query that takes `db`.
import server/backend { Now, User }
import ../share/reach { Mobility }
import ../share/task { Task }
import ./access { Member }
import ./account
import ./contacts
import ./fit
import ./gardener { Profile }
import ./jobs
import ./messages
import ./partners
import ./profile
import ./promises
import ./state { State }
import ./trades

pub type Query =
  | my_account
  | my_contact
  | partners_contact(Text)
  | my_jobs
  | messages(Text, Size)
  | my_profile
  | open_trades
  | past_trades(Size)
  | my_totals
  | one_trade(Text)
  | offers_to_answer
  | one_partner(Text)
  | partners(Size)

// Changing a gardener's answer makes no difference to what anyone else is sent, or to how they're
// refused, unless they could work it out.
pub fn mobility_changes_no_reply(
  db: State,
  user: User,
  now: Now,
  query: Query,
  gardener_id: Str,
  mobility: Mobility,
) -> ProofOnly<Bool> fails nothing {
  claim result

  if gardener_id == user.id { return proof_only(true) }
  other = with_mobility(db, gardener_id, mobility) else return proof_only(true)
  is_same = match query {
    :my_account => agree(db, other, it => account.me(user, it))
    :my_contact => agree(db, other, it => contacts.mine(user, it))
    :partners_contact(id) => agree(db, other, it => contacts.of_partner(user, it, id))
    :my_jobs => agree(db, other, it => jobs.mine(user, it))
    :messages(id, count) => agree(db, other, it => messages.list(user, it, id, count))
    :my_profile => agree(db, other, it => profile.mine(user, it))
    :open_trades => agree(db, other, it => trades.open(user, it, now))
    :past_trades(count) => agree(db, other, it => trades.past(user, it, now, count))
    :my_totals => agree(db, other, it => trades.totals(user, it))
    :one_trade(id) => agree(db, other, it => trades.one(user, it, now, id))
    :offers_to_answer => agree(db, other, it => trades.offers_to_answer(user, it))
    :one_partner(id) => agree_on_one_partner(db, other, user, gardener_id, id)
    :partners(count) => agree_on_partners(db, other, user, gardener_id, count)
  }

  proof_only(can_work_it_out(db, user.id, gardener_id) or is_same)
}

// Someone whose garden has steps sees whether a gardener is asked to come in: to do a job that's
// within their reach, or to bring one to the bench.
spec fn can_work_it_out(db: State, viewer_id: Str, gardener_id: Str) -> Bool {
  db.gardeners.row(viewer_id) is some(viewer)
    and viewer.profile.entrance is :has_steps
    and db.gardeners.row(gardener_id) is some(gardener)
    and (any job_id: Text {
      db.jobs.row(job_id) is some(job)
        and job.is_posted
        and not promises.is_held(db.trades, job_id)
        and ((job.owner_id == viewer_id
            and gardener.profile.reach.low <= job.details.height <= gardener.profile.reach.high)
          or (job.owner_id == gardener_id
            and job.details.can_be_brought
            and viewer.profile.bench is not none
            and not promises.fits_in_garden(job.details, viewer.profile, gardener.profile)))
    })
}

fn with_mobility(db: State, gardener_id: Str, mobility: Mobility) -> State? {
  var changed = try db.gardeners.get(gardener_id), other = copy db
  changed.profile.mobility = mobility
  other.gardeners.put(gardener_id, changed)
  other
}

type Outcome<T, E> = replied(T) | refused(E)

fn outcome<T, E>(db: State, ask: fn(State) -> T fails E) -> Outcome<T, E> {
  :replied(ask(db) catch failure { return :refused(failure) })
}

fn agree<T, E>(db: State, other: State, ask: fn(State) -> T fails E) -> ProofOnly<Bool> {
  (first, second) = (outcome(db, ask), outcome(other, ask))
  proof_only(identical(first, second))
}

// ## The two queries that do read the answer

fn agree_on_one_partner(
  db: State,
  other: State,
  user: User,
  gardener_id: Str,
  id: Str,
) -> ProofOnly<Bool> {
  proved require gardener_id != user.id and differ_in_mobility(db, other, gardener_id)
  claim can_work_it_out(db, user.id, gardener_id) or result

  if as_member(user) is some(me) {
    proof partner_is_the_same(db, other, gardener_id, me, id)
  }

  agree(db, other, it => partners.one(user, it, id))
}

fn agree_on_partners(
  db: State,
  other: State,
  user: User,
  gardener_id: Str,
  count: Size,
) -> ProofOnly<Bool> {
  proved require gardener_id != user.id and differ_in_mobility(db, other, gardener_id)
  proved require identical(
    db.gardeners.entries().map(row => row.0),
    other.gardeners.entries().map(row => row.0),
  )
  spec is_hidden = not can_work_it_out(db, user.id, gardener_id)
  claim if is_hidden { result }

  if as_member(user) is some(me) and access.own_profile(db, me) is not none {
    (ids, other_ids) = (access.neighbor_ids(db, me), access.neighbor_ids(other, me))
    prove identical(ids, other_ids)
    (first, second) = (partners.each_partner(db, me, ids), partners.each_partner(other, me, ids))
    prove every at in 0..ids.size {
      if is_hidden { identical(first[at], second[at]) }
    } by {
      partner_is_the_same(db, other, gardener_id, me, ids[at])
    }

    prove if is_hidden { identical(first, second) }
  }

  agree(db, other, it => partners.list(user, it, count))
}

fn as_member(user: User) -> Member? {
  access.member(user) catch _ { return none }
}

spec fn differ_in_mobility(db: State, other: State, gardener_id: Str) -> Bool {
  identical(other, State { ..db, gardeners: other.gardeners })
    and other.gardeners.differs_only_at(db.gardeners, gardener_id)
    and db.gardeners.row(gardener_id) is some(was)
    and other.gardeners.row(gardener_id) is some(now)
    and identical(now.profile, Profile { ..was.profile, mobility: now.profile.mobility })
}

proof fn partner_is_the_same(db: State, other: State, gardener_id: Str, me: Member, id: Str) {
  require gardener_id != me.id and differ_in_mobility(db, other, gardener_id)
  claim if not can_work_it_out(db, me.id, gardener_id)
      and partners.partner(db, me, id) returns first {
    if partners.partner(other, me, id) returns second { identical(first, second) }
  }

  if not can_work_it_out(db, me.id, gardener_id) {
    open_tasks_are_the_same(db, other, me.id, id)
    open_tasks_are_the_same(db, other, id, me.id)
  }
}

proof fn open_tasks_are_the_same(db: State, other: State, helper_id: Str, owner_id: Str) {
  require identical(db.jobs, other.jobs)
  require every task: Task {
    promises.is_open_to(db, helper_id, owner_id, task)
      == promises.is_open_to(other, helper_id, owner_id, task)
  }

  claim if fit.open_tasks(db, helper_id, owner_id) returns first {
    if fit.open_tasks(other, helper_id, owner_id) returns second { identical(first, second) }
  }
}
