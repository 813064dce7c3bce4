// Who may see and do what. Queries and mutations get their rows from these functions, and don't
// test the user themselves.
import calls
import server/backend { Staff, User }
import server/members
import server/private_rows
import ../share/task { visits_partner }
import ./account
import ./fit
import ./gardener { Contact, Profile }
import ./job { Job }
import ./promises
import ./roles { Role }
import ./state { State }
import ./trade { Message, Party, Terms, Trade }

// A caller who has been admitted. Only `member` can make one, so an export can't skip that test.
pub check Member { pub readonly id: Text }

pub fn member(user: User) -> Member {
  claim succeeds == (user.role >= Role.member.rank())
  claim if succeeds { result.id == user.id }

  if user.role < Role.member.rank() {
    fail calls.forbidden("An organizer has to admit you first.").with_code("waiting")
  }

  Member { id: user.id }
}

// The permission that it takes to admit, invite, promote, suspend or restore someone. main.stet
// claims that there's no other way to get one.
pub fn as_organizer(staff: Staff) -> members.Permission {
  claim succeeds == (staff.role >= Role.organizer.rank())

  if staff.role < Role.organizer.rank() { fail calls.forbidden("That's for an organizer to do.") }
  members.as_staff(staff)
}

pub fn own_profile(db: State, me: Member) -> Profile? { db.gardeners.get(me.id)?.profile }

// The other gardeners in the club.
pub fn neighbor_ids(db: State, me: Member) -> List<Text> {
  db.gardeners.all().keys().filter(id => id != me.id and not db.suspensions.has(id))
}

pub fn neighbor(db: State, me: Member, id: Str) -> Profile {
  find_neighbor(db, me, id)
    else fail calls.not_found("That gardener isn't available to trade with.")
}

pub fn find_neighbor(db: State, me: Member, id: Str) -> Profile? {
  if id == me.id or db.suspensions.has(id) { none } else { db.gardeners.get(id)?.profile }
}

// ## Jobs
// Someone else's jobs only come from `fit.open_tasks`.

pub fn own_jobs(db: State, me: Member) -> List<(Text, Job)> {
  claim every (_, job) in result { job.owner_id == me.id }

  db.jobs.all_with_key(it => it.owner, me.id).to_list()
}

const max_undone_jobs = 100

pub fn check_room_for_a_job(db: State, me: Member) {
  if fit.undone_job_ids(db, me.id).size >= max_undone_jobs {
    fail calls.invalid(
      "You can have up to {max_undone_jobs} jobs that aren't done. Remove one first."
    )
  }
}

pub fn job_to_change(db: State, me: Member, id: Str) -> Job {
  claim if succeeds { result.owner_id == me.id }

  job = db.jobs.get(id) else fail not_my_job()
  if job.owner_id != me.id { fail not_my_job() }
  if fit.is_taken(db, id) {
    fail calls.invalid("That job is in a trade, so it can't be changed.")
  }

  job
}

fn not_my_job() -> calls.CallError { calls.not_found("That job isn't on your list.") }

// ## Trades
// Only the two people in a trade can tell that it exists.

spec fn is_in(me: Member, found: Trade) -> Bool {
  me.id == found.terms.sender.helper_id or me.id == found.terms.recipient.helper_id
}

// The member's waiting offers, and their trades that are under way.
pub fn open_trades(db: State, me: Member) -> List<(Text, Trade)> {
  claim every (_, found) in result { is_in(me, found) }
  claim every id: Text {
    if db.trades.row(id) is some(found)
        and found.status is :offered | :agreed
        and is_in(me, found) {
      result.has((id, found))
    }
  }

  db.trades.all_with_key(it => it.open_for, me.id).to_list()
}

// The last `count` to finish or end, with the latest first.
pub fn past_trades(db: State, me: Member, count: Int) -> List<(Text, Trade)> {
  claim if succeeds {
    every (_, found) in result { is_in(me, found) }
  }

  ids = db.trades.all_by(it => it.past_for).under(me.id).reversed().limit(count).keys()
  ids.map(id => (id, trade(db, me, id)))
}

// Those in which a job has been ticked off.
pub fn trades_worked_on(db: State, me: Member) -> List<(Text, Trade)> {
  claim every (_, found) in result { is_in(me, found) }

  db.trades.all_with_key(it => it.worked_on_by, me.id).to_list()
}

pub fn trade(db: State, me: Member, id: Str) -> Trade {
  claim if succeeds { is_in(me, result) }

  if db.trades.get(id) is some(found) and found.terms.party(me.id) is not :outsider { return found }
  fail calls.not_found("That isn't one of your trades.")
}

// Two people have at most one offer waiting between them.
pub fn offer_with(db: State, me: Member, partner_id: Str) -> (Text, Trade)? {
  open_trades(db, me).first_where(
    ((_, found)) => found.status is :offered and found.terms.party(partner_id) is not :outsider
  )
}

// Returns an offer that's still open, if `party` is the part that the member has in it.
pub fn offer_to_answer(db: State, me: Member, id: Str, party: Party) -> Trade {
  offer = trade(db, me, id)
  if offer.terms.party(me.id) != party { fail calls.forbidden("That's for your partner to do.") }
  if offer.status.is_accepted() { fail calls.invalid("This offer has already been accepted.") }
  if offer.status is not :offered {
    fail calls.invalid(
      "This offer is no longer open. {offer.news(account.name_of(db, offer.changed_by))}"
    )
  }

  offer
}

// An old trade still says who it was with, even if they've been suspended since.
pub fn partners_profile(db: State, me: Member, own_trade: Trade) -> Profile {
  partner_id = own_trade.terms.partner_of(me.id)
  db.gardeners.get(partner_id)?.profile else panic("nobody trades without a profile")
}

// ## Private rows
// main.stet claims that only these functions look inside one.

pub fn own_contact(db: State, me: Member) -> Contact {
  claim before private_rows.read_as(owner) { owner == me.id }

  stored = db.homes.get(me.id) else return Contact {}
  stored.read(private_rows.read_as(me.id))?.contact else panic("a home is saved under its owner")
}

// This is none unless the trade is under way. It has just the phone number, unless one of the
// trade's jobs takes the member to their partner's garden.
pub fn partners_contact(db: State, me: Member, trade_id: Str) -> Contact? {
  claim before private_rows.read_as(owner) {
    db.trades.row(trade_id) is some(ours)
      and ours.status is :agreed
      and ((ours.terms.sender.helper_id == me.id and ours.terms.recipient.helper_id == owner)
        or (ours.terms.recipient.helper_id == me.id and ours.terms.sender.helper_id == owner))
  }

  claim if succeeds and result is some(shown) and db.trades.row(trade_id) is some(ours) {
    Terms { sender, recipient } = ours.terms
    host_id = if sender.helper_id == me.id { recipient.helper_id } else { sender.helper_id }
    promises.has_a_job_at(ours.terms, host_id) or (shown.address == "" and shown.directions == "")
  }

  own_trade = trade(db, me, trade_id)
  if own_trade.status is not :agreed { return none }
  partner_id = own_trade.terms.partner_of(me.id)
  stored = db.homes.get(partner_id) else return Contact {}
  contact = try stored.read(private_rows.read_as(partner_id))?.contact
  (mine, theirs) = own_trade.terms.sides_for(me.id)
  if visits_partner(mine.tasks, theirs.tasks) { contact } else { Contact { phone: contact.phone } }
}

// Gives a trade's last `count` messages and their ids, with the latest first.
pub fn messages(db: State, me: Member, trade_id: Str, count: Int) -> List<(Text, Message)> {
  claim before private_rows.read_as(owner) {
    db.trades.row(owner) is some(ours)
      and (ours.terms.sender.helper_id == me.id or ours.terms.recipient.helper_id == me.id)
  }

  _ = trade(db, me, trade_id)
  reader = private_rows.read_as(trade_id)
  var found = List<(Text, Message)>()
  for ((_, id), stored) in db.messages.all().under(trade_id).reversed().limit(count).to_list() {
    found.push((id, stored.read(reader) else panic("a message is saved under its trade")))
  }

  found
}
