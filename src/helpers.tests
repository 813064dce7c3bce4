// The gardeners and the helpers that tests share. A helper that only one file needs stays in that
// file, and `play`, which starts a scene, is in main.tests, since only that can see `main`.
//
// `Server.FILE.NAME(…)` makes the call that the page would. A client's `send` sends it and returns
// the result, or fails as it would on the page. `post_call` returns the whole reply.
import calls { Edit, ExportCall, Seen }
import test_tabs { BrowserTab, css }
import server/scenarios {
  Checkpoint, Reply, TestClient, anonymous, as_user, becomes_true, checkpoint, last_as_reply, wait,
}
import ../share/reach { Reach }
import ../share/task { Details, Task }
import ./account
import ./contacts { Contact }
import ./gardener { Profile }
import ./jobs { OwnJob }
import ./messages
import ./offers
import ./partners { Exchange, Partner }
import ./people { Person }
import ./profile
import ./trades { Phase, TradeView }
import ./work { Tally }

// ## Gardeners

// A wheelchair user, who works at bench height.
pub const seated = Profile {
  reach: Reach { low: 40, high: 130 },
  mobility: :needs_step_free,
  entrance: :step_free,
  neighborhood: "Mill Lane",
}

// Someone who can stretch, but can't bend.
pub const standing = Profile {
  reach: Reach { low: 100, high: 220 },
  mobility: :manages_steps,
  entrance: :step_free,
  neighborhood: "Orchard Hill",
}

pub const with_bench = Profile { ..seated, bench: 75 }

// These two can reach the vines, but not a tray at 50 cm.
pub const tall = Profile { ..standing, reach: Reach { low: 80, high: 220 } }
pub const with_steps = Profile { ..tall, entrance: :has_steps }

// Ann can do Bo's pots, and Bo can do Ann's vines. The texts are those jobs' ids.
pub data Pair { ann: TestClient, bo: TestClient, vines: Text, pots: Text }

pub fn pair() -> Pair {
  (ann, bo) = (enrolled("ann", seated), enrolled("bo", standing))
  Pair { vines: post(ann, "Vines", 190, 30), pots: post(bo, "Pots", 80, 30), ann, bo }
}

// Bo can do Ann's vines, and so can Cy. She can get to Bo's pots, but Cy has to bring her his
// trays. The texts are those jobs' ids.
pub data Trio {
  ann: TestClient,
  bo: TestClient,
  cy: TestClient,
  vines: Text,
  pots: Text,
  trays: Text,
}

// If Bo's pots are marked, they'd fit at Ann's bench as well as in his garden.
pub fn trio(are_pots_marked: Bool = false) -> Trio {
  (ann, bo, cy) = (enrolled("ann", with_bench), enrolled("bo", tall), enrolled("cy", with_steps))
  vines = post(ann, "Vines", 190, 30)
  pots = if are_pots_marked { post_marked(bo, "Pots", 50, 30) } else { post(bo, "Pots", 50, 30) }
  Trio { trays: post_marked(cy, "Trays", 50, 30), ann, bo, cy, vines, pots }
}

// Di has no bench, and only Bo has one that she can bring her seedlings to.
pub fn add_di(bo: TestClient, cy: TestClient) -> TestClient {
  di = enrolled("di", seated)
  _ = post_marked(di, "Seedlings", 20, 30)
  set_profile(bo, Profile { ..tall, bench: 90 })
  set_profile(cy, Profile { ..with_steps, bench: 90 })
  di
}

// ## Accounts

// Returns someone who has joined, and is waiting to be admitted.
pub fn joined(name: Str, typed_name: Str? = none) -> TestClient {
  since = checkpoint()
  _ = post_join(name, none)
  as_user(name).with_login(post_join(name, mailed_code(name, since), typed_name))
}

pub fn post_join(name: Str, code: Text?, typed_name: Str? = none) -> Reply {
  anonymous()
    .post_call(Server.account.join(typed_name else name, "{name}@example.com", "a-password", code))
}

// Returns the code in the newest mail to them, which starts with that or with a link that ends in
// it.
pub fn mailed_code(name: Str, since: Checkpoint) -> Text {
  to_them: Text = "MAIL {name.lower_ascii()}@example.com"
  expect becomes_true(20s, () => not since.outgoing_calls(to_them).is_empty())
  line = copy last_as_reply(since.outgoing_calls(to_them)).body.lines()[0]
  Text(line.cut('#').1 else line)
}

// The settings in `play` add an organizer, who is `signed_in("admin")`.
pub fn signed_in(name: Str) -> TestClient {
  signing_in = Server.account.sign_in("{name}@example.com", "a-password")
  as_user(name).with_login(anonymous().post_call(signing_in))
}

pub fn sign_in_by_form(tab: BrowserTab, name: Str, password: Str) {
  tab.type("Email", "{name}@example.com")
  tab.type("Password", password)
  tab.click("Sign in")
}

// Returns someone who has joined and been admitted.
pub fn admitted(name: Str) -> TestClient {
  newcomer = joined(name)
  signed_in("admin").send(Server.people.admit(id_of(newcomer)))
  newcomer
}

pub fn id_of(person: TestClient) -> Text { person.send(Server.account.me()).id }

// Their row in the organizers' list.
pub fn person_named(name: Str) -> Person? {
  signed_in("admin").send(Server.people.list()).first_where(person => person.name == name)
}

pub fn suspend(member: TestClient) {
  signed_in("admin").send(Server.people.suspend(id_of(member)))
}

// This goes by their name, since they've been signed out.
pub fn restore(name: Str) {
  signed_in("admin").send(Server.people.restore((person_named(name) else never).id))
}

// ## Profiles

// Returns a member who has filled in their profile.
pub fn enrolled(name: Str, profile: Profile) -> TestClient {
  member = admitted(name)
  set_profile(member, profile)
  member
}

// What the page sends. `accepted_ids` are the trades that the member has agreed to end.
pub fn saving_profile(
  change: Edit<Profile?>,
  accepted_ids: List<Text> = [],
) -> ExportCall<Profile?> {
  Server.profile.save(change, accepted_ids, accepted_warning: none)
}

pub fn set_profile(member: TestClient, profile: Profile) {
  _ = member.send(saving_profile(Edit.of(member.send(Server.profile.mine()), some(profile))))
}

// Expects to be warned that a trade would end, says yes, and returns the warning.
pub fn set_profile_despite_warning(member: TestClient, profile: Profile) -> Text {
  change = Edit.of(member.send(Server.profile.mine()), some(profile))
  (warning, ids) = warning_for(member, change)
  _ = member.send(saving_profile(change, ids))
  warning
}

// Expects to be warned, and returns the warning's words and its trades' ids. It reads them as open
// tabs do, and not by share/profile_warning.stet, so that a change to their shape is noticed.
pub fn warning_for(member: TestClient, change: Edit<Profile?>) -> (Text, List<Text>) {
  _ = member.send(saving_profile(change)) catch refusal {
    expect refusal.code == "would_end_trades"
    return (refusal.message, (refusal.others else []).filter_map(trade => trade.field))
  }

  panic("it was saved with no warning")
}

pub fn set_address(member: TestClient, address: Str) {
  _ = member.send(Server.contacts.save(Edit.of(member.send(Server.contacts.mine()), Contact {
    address,
  })))
}

// ## Jobs

// Posts a job, and returns its id.
pub fn post(owner: TestClient, title: Str, height: Int, minutes: Int) -> Text {
  owner.send(Server.jobs.add(Details { title, height, minutes }, true))
}

// Posts a job that its owner could bring to a helper.
pub fn post_marked(owner: TestClient, title: Str, height: Int, minutes: Int) -> Text {
  owner.send(Server.jobs.add(Details { title, height, minutes, can_be_brought: true }, true))
}

pub fn own_job(owner: TestClient, id: Str) -> OwnJob {
  owner.send(Server.jobs.mine()).first_where(job => job.id == id) else panic("it isn't listed")
}

// The titles and stages on their list.
pub fn job_list(owner: TestClient) -> List<Text> {
  owner.send(Server.jobs.mine()).map(job => Text("{job.details.title}: {job.stage.name}"))
}

pub fn edit_job(owner: TestClient, id: Str, change: fn(edit Details)) {
  saved = own_job(owner, id).details
  var edited = copy saved
  change(edit edited)
  _ = owner.send(Server.jobs.change(id, Edit.of(saved, edited)))
}

// This is out of Ann's reach, so it doesn't change which trade is suggested.
pub const weeding = Details { title: "Weeds", height: 10, minutes: 30 }

pub const no_room = "You can have up to 100 jobs that aren't done. Remove one first."

// Tries to add a job, which may only be refused for the limit.
pub fn adds_a_job(owner: TestClient, is_posted: Bool = true) -> Bool {
  _ = owner.send(Server.jobs.add(weeding, is_posted)) catch refusal {
    expect refusal.kind is :invalid and refusal.message == no_room
    return false
  }

  true
}

// ## Partners

pub fn partner_of(member: TestClient, other: TestClient) -> Partner {
  member.send(Server.partners.one(id_of(other)))
}

pub fn partner_names(member: TestClient) -> List<Text> {
  member.send(Server.partners.list(10)).partners.map(partner => partner.neighbor.name)
}

pub fn titles(tasks: [Task]) -> List<Text> { tasks.map(task => task.details.title) }

// As in "Trays (bench) for Vines (garden)", with the member's own work first.
pub fn places(exchange: Exchange) -> Text {
  [exchange.mine, exchange.theirs]
    .map(side => side.map(task => "{task.details.title} ({task.place.name})").join(", "))
    .join(" for ")
}

pub fn suggested_places(member: TestClient, other: TestClient) -> Text {
  places(partner_of(member, other).suggested else return "none")
}

// ## Trades

// The call that accepts the trade which is suggested now.
pub fn suggestion(sender: TestClient, recipient: TestClient) -> ExportCall<Text> {
  suggested = partner_of(sender, recipient).suggested else panic("no trade is suggested")
  Server.offers.send(id_of(recipient), Seen.of(suggested))
}

pub fn offer(sender: TestClient, recipient: TestClient) -> Text {
  sender.send(suggestion(sender, recipient))
}

pub fn agreed(sender: TestClient, recipient: TestClient) -> Text {
  id = offer(sender, recipient)
  recipient.send(Server.offers.accept(id))
  id
}

// `done_ids` are the jobs that the caller saw ticked.
pub fn calling_off(id: Str, done_ids: List<Text> = []) -> ExportCall<()> {
  Server.work.call_off(Seen.of(Tally { id, done_ids }))
}

pub fn call_it_off(member: TestClient, id: Str, done_ids: List<Text> = []) {
  member.send(calling_off(id, done_ids))
}

// What the page sends for a trade that's under way or finished.
pub fn tick(job_id: Str, id: Str, is_done: Bool = true) -> ExportCall<()> {
  Server.work.set_done(job_id, id, is_done)
}

// This also says yes to the question before a late tick. Use it too where a tick should be refused,
// to show that not even a yes gets it through.
pub fn tick_with_yes(job_id: Str, id: Str, is_done: Bool = true) -> ExportCall<()> {
  Server.work.set_done(job_id, id, is_done, expects_undo: false)
}

pub fn all_trades(member: TestClient) -> List<TradeView> {
  member.send(Server.trades.open()) + member.send(Server.trades.past(1_000)).trades
}

pub fn phase(member: TestClient, id: Str) -> Phase { member.send(Server.trades.one(id)).phase }
pub fn news(member: TestClient, id: Str) -> Text { member.send(Server.trades.one(id)).news }

// The minutes that they've given and received, and how many trades they've finished.
pub fn totals(member: TestClient) -> (Int, Int, Int) {
  found = member.send(Server.trades.totals())
  (found.minutes_given, found.minutes_received, found.finished_count)
}

// The screen and the server have to agree.
pub fn can_write(member: TestClient, id: Str) -> Bool {
  is_offered = member.send(Server.trades.one(id)).takes_messages
  reply = member.post_call(Server.messages.send(id, "When can I fetch the trays?"))
  expect reply.status() == if is_offered { 200 } else { 400 }
  is_offered
}

// ## A trade's screen

// What the trade's screen says beside each job that it says anything about, after its title.
pub fn tick_notes(member: TestClient, id: Str) -> List<Text> {
  tab = member.open_tab("/trades/{id}")
  (titles, notes) = (tab.texts(css(".task:has(.last-tick) strong")), tab.texts(css(".last-tick")))
  expect tab.is_visible("All trades")
  tab.close()
  List.filled_by(notes.size, at => Text("{titles[at]}: {notes[at]}"))
}

// What the trade's screen shows of the partner's contact details.
pub fn contact_lines(member: TestClient, id: Str) -> List<Text> {
  tab = member.open_tab("/trades/{id}")
  lines = tab.texts(css(".contact dd"))
  expect tab.is_visible("All trades")
  tab.close()
  lines
}

// ## Mail

// Waits for the mail to go out, and then gives a moment to count from.
pub fn quiet_moment() -> Checkpoint {
  wait(10s)
  checkpoint()
}

// The lines of each mail that they've had since then.
pub fn mail_to(name: Str, since: Checkpoint) -> List<List<Text>> {
  wait(10s)
  sent = since.outgoing_calls("MAIL {name}@example.com")
  sent.map(call => last_as_reply([call]).body.lines().map(line => Text(line)))
}
