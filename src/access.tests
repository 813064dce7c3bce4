// These tests find each export by themselves, so they also cover any that's added later.
import calls { Edit, Seen }
import server/access_test { Customer }
import server/request_search
import server/scenarios { Reply, TestClient, anonymous }
import server/two_worlds
import ../share/reach { Mobility }
import ../share/task { Details }
import ./account
import ./contacts { Contact }
import ./gardener { Profile }
import ./helpers {
  Pair, Trio, add_di, admitted, agreed, call_it_off, calling_off, edit_job, enrolled, id_of, joined,
  offer, own_job, pair, partner_of, post, post_marked, saving_profile, seated, set_address,
  signed_in, standing, tick_with_yes, trio, with_bench,
}
import ./jobs
import ./main { play }
import ./offers
import ./people
import ./messages
import ./trades

with scenarios

test "each route keeps one pair of partners apart from another" {
  set_time_limit(5m)
  access_test.run(play, set_up_partners, [
    :shared("/_calls/account/join"),
    :shared("/_calls/reset/*"),

    // Members are meant to find each other, and to offer each other trades.
    :shared("/_calls/partners/*"),
    :shared("/_calls/offers/send"),
  ])
}

test "no request breaks a rule or gets a 500" (seed: request_search.Seed) {
  set_time_limit(10m)
  request_search.run(play, seed, set_up_partners)
}

// The first test can't repeat these as a newcomer, since each only works once.
test "a newcomer can't save a profile, or act on a job or a trade" {
  play(() => {
    (Pair { ann, bo, vines, .. }, newcomer) = (pair(), joined("new"))
    id = offer(ann, bo)
    replies = [
      newcomer.post_call(saving_profile(Edit.of(none, some(seated)))),
      newcomer.post_call(Server.jobs.remove(Seen.of(own_job(ann, vines)))),
      newcomer.post_call(Server.offers.accept(id)),
      newcomer.post_call(Server.offers.decline(id)),
      newcomer.post_call(Server.offers.withdraw(id)),
      newcomer.post_call(calling_off(id)),
    ]

    expect replies.all(reply => reply.contains("An organizer has to admit you first."))
  })
}

// ## Secrets
// The first test lets a `:shared` route send anything. Each of these plays a scene twice, changing
// only a secret, and fails if any route then sends an outsider something different.

test "only an organizer can tell what a member's email address is" {
  set_time_limit(5m)
  two_worlds.run(play, worlds => {
    (organizer, Pair { ann, bo, .. }) = (signed_in("admin"), pair())
    _ = worlds.secretly_either(
      owner: organizer,
      outsiders: [bo, anonymous()],
      () => organizer.post_call(Server.people.invite("Cy", "cy@example.com")),
      () => organizer.post_call(Server.people.invite("Cy", "cyril@example.com")),
    )
    _ = partner_of(bo, ann)
  })
}

test "not even a partner can tell what a job is that hasn't been posted" {
  set_time_limit(5m)
  two_worlds.run(play, worlds => {
    Pair { ann, bo, .. } = pair()
    _ = agreed(ann, bo)
    _ = worlds.secretly_either(
      owner: ann,
      outsiders: [copy bo],
      () => ann.post_call(
        Server.jobs.add(Details { title: "Hedge", height: 150, minutes: 30 }, false)
      ),
      () => ann.post_call(
        Server.jobs.add(Details { title: "Pond", height: 0, minutes: 90 }, false)
      ),
    )
    _ = partner_of(bo, ann)
  })
}

test "an address is hidden from an organizer, and from someone whose offer hasn't been accepted" {
  set_time_limit(5m)
  two_worlds.run(play, worlds => {
    Pair { ann, bo, .. } = pair()
    id = offer(bo, ann)
    _ = worlds.secretly(
      owner: ann,
      outsiders: [copy bo, signed_in("admin")],
      () => ann.post_call(
        Server.contacts.save(Edit.of(Contact {}, Contact { address: "4 Mill Lane" }))
      ),
    )
    _ = (partner_of(bo, ann), bo.send(Server.contacts.of_partner(id)))
  })
}

test "an address is hidden from a partner who never has to go there" {
  set_time_limit(5m)
  two_worlds.run(play, worlds => {
    Trio { bo, cy, .. } = trio(are_pots_marked: true)
    di = add_di(bo, cy)
    id = agreed(bo, di)
    secret = Contact { address: "4 Mill Lane", directions: "The side gate is unlocked." }
    _ = worlds.secretly(
      owner: di,
      outsiders: [copy bo],
      () => di.post_call(Server.contacts.save(Edit.of(Contact {}, secret))),
    )
    _ = (partner_of(bo, di), bo.send(Server.contacts.of_partner(id)))
  })
}

test "a member can't tell what a posted job is that they couldn't do" {
  set_time_limit(5m)
  two_worlds.run(play, worlds => {
    Pair { ann, bo, .. } = pair()
    _ = worlds.secretly_either(
      owner: ann,
      outsiders: [copy bo],
      () => ann.post_call(
        Server.jobs.add(Details { title: "Weeds", height: 99, minutes: 30 }, true)
      ),
      () => ann.post_call(
        Server.jobs.add(Details { title: "Gutter", height: 221, minutes: 90 }, true)
      ),
    )
    _ = partner_of(bo, ann)
  })
}

test "what partners write is hidden from an organizer, and from another partner" {
  set_time_limit(5m)
  two_worlds.run(play, worlds => {
    (Pair { ann, bo, .. }, cy) = (pair(), enrolled("cy", standing))
    _ = post(cy, "Bed", 50, 30)
    (id, other_id) = (offer(ann, bo), offer(ann, cy))
    _ = worlds.secretly_either(
      owner: ann,
      outsiders: [copy cy, signed_in("admin")],
      () => ann.post_call(Server.messages.send(id, "The key is under the pot.")),
      () => ann.post_call(Server.messages.send(id, "Ring first.")),
    )
    _ = (partner_of(cy, ann), cy.send(Server.messages.list(other_id, 50)))
  })
}

test "who ticked a job is hidden from an organizer, and from another partner" {
  set_time_limit(5m)
  two_worlds.run(play, worlds => {
    (Pair { ann, bo, pots, .. }, cy) = (pair(), enrolled("cy", standing))
    id = agreed(ann, bo)
    _ = (post(ann, "Baskets", 210, 20), post(cy, "Bed", 50, 20))
    _ = offer(ann, cy)
    _ = worlds.secretly_either(
      owner: ann,
      outsiders: [copy cy, signed_in("admin")],
      () => ann.post_call(tick_with_yes(pots, id)),
      () => bo.post_call(tick_with_yes(pots, id)),
    )
    _ = (partner_of(cy, ann), cy.post_call(Server.trades.one(id)))
  })
}

// privacy.stet proves this of the queries that it lists. This test finds new ones too, and writes.
// As README.md says, someone whose garden has steps can work it out by posting a job within Ann's
// reach. Di has steps and no such job, so she mustn't be told.
test "nobody is shown whether someone needs step-free access" {
  set_time_limit(5m)
  has_steps = each(false, true)
  two_worlds.run(play, except: if has_steps { posting_a_job } else { [] }, worlds => {
    (Pair { ann, bo, .. }, cy) = (pair(), enrolled("cy", standing))
    di = enrolled("di", Profile { ..standing, entrance: :has_steps })
    trade_id = agreed(ann, bo)
    _ = (post(ann, "Baskets", 210, 20), post(cy, "Bed", 50, 20), post(di, "Gutter", 280, 20))
    _ = offer(ann, cy)
    _ = worlds.secretly_either(
      owner: ann,
      outsiders: if has_steps { [copy di] } else { [copy bo, copy cy, signed_in("admin")] },
      () => save_mobility(ann, :needs_step_free),
      () => save_mobility(ann, :manages_steps),
    )
    _ = (partner_of(bo, ann), partner_of(cy, ann), partner_of(di, ann))
    stale = calling_off(trade_id, ["stale"])
    _ = (bo.post_call(stale), di.post_call(stale))
  })
}

// Di's bench would tell her, if her garden had steps.
test "a bench in a step-free garden doesn't show who needs step-free access" {
  set_time_limit(5m)
  two_worlds.run(play, worlds => {
    (ann, di) = (enrolled("ann", seated), enrolled("di", Profile { ..standing, bench: 110 }))
    _ = (post_marked(ann, "Seedlings", 20, 30), post(di, "Pots", 80, 30))
    id = agreed(ann, di)
    _ = (post_marked(ann, "Tubs", 10, 20), post_marked(di, "Bed", 50, 20))
    _ = worlds.secretly_either(
      owner: ann,
      outsiders: [copy di],
      () => save_mobility(ann, :needs_step_free),
      () => save_mobility(ann, :manages_steps),
    )
    _ = (partner_of(di, ann), di.send(Server.trades.one(id)))
  })
}

const posting_a_job: [Str] = ["POST /_calls/jobs/add", "POST /_calls/jobs/change"]

fn save_mobility(member: TestClient, mobility: Mobility) -> Reply {
  member.post_call(saving_profile(Edit.of(some(seated), some(Profile { ..seated, mobility }))))
}

// ## The set-up

// What a newcomer may use comes after `except`, so a route that's added later has to refuse them.
const only_for_members = """
  /_calls/* except /_calls/account/* /_calls/reset/* /_calls/session /_calls/sign_out /_calls/live
  """

// This is called for each of two pairs, on one server. If the test can't make an export work, it
// prints a line to add here.
fn set_up_partners(name: Str) -> Customer {
  (ann, bo) = (enrolled("ann-{name}", with_bench), enrolled("bo-{name}", standing))
  cy = with_new_password(admitted("cy-{name}"))
  (newcomer, organizer) = (joined("new-{name}"), signed_in("admin"))
  (signed_out, leaver) = (joined("old-{name}"), admitted("left-{name}"))
  expect signed_out.post("/_calls/sign_out", "").status() == 204
  trade_in_every_way(ann, bo, name)
  _ = post(leaver, "Lawn of {name}", 0, 30)
  ann.send(Server.jobs.remove(Seen.of(own_job(ann, post(ann, "Pond of {name}", 0, 30)))))
  organizer.send(Server.people.set_organizer(id_of(bo), false))
  unwanted_id = id_of(joined("odd-{name}"))
  organizer.send(Server.people.turn_away(unwanted_id))
  organizer.send(Server.people.restore(unwanted_id))
  withdraw_an_invitation(organizer, "guest-{name}")
  suspension = organizer.new_call(Server.people.suspend(id_of(leaver)))
  Customer {
    people: [ann, bo, cy],
    staff: [organizer],
    staff_only: ["/_calls/people/*"],
    refused: [(signed_out, "/_calls/account/me"), (newcomer, only_for_members)],
    leavers: [(leaver, suspension)],
  }
}

// This replaces their cookie. So it's for someone who does nothing else, or the search would be
// signed out when it replayed their requests.
fn with_new_password(person: TestClient) -> TestClient {
  person.with_login(person.post_call(Server.account.change_password("a-password", "a-password")))
}

// Leaves one trade under way, and one offer waiting, which has a job for Ann's bench.
fn trade_in_every_way(ann: TestClient, bo: TestClient, name: Str) {
  set_address(ann, "4 {name} Lane")
  set_address(bo, "9 {name} Hill")

  // Totals have no text in them, so each pair's have to be different numbers.
  vines = post(ann, "Vines of {name}", 190, 25 + name.size)
  _ = post(bo, "Pots of {name}", 80, 30)
  ann.send(Server.offers.withdraw(offer(ann, bo)))
  bo.send(Server.offers.decline(offer(ann, bo)))
  call_it_off(ann, agreed(ann, bo))

  id = agreed(ann, bo)
  bo.send(tick_with_yes(vines, id))
  bo.send(Server.messages.send(id, "Hello from {name}"))
  _ = bo.send(Server.contacts.of_partner(id))
  _ = post(ann, "Baskets of {name}", 210, 20)
  edit_job(bo, post_marked(bo, "Tubs of {name}", 10, 20), _ => {})
  _ = offer(bo, ann)
}

fn withdraw_an_invitation(organizer: TestClient, name: Str) {
  organizer.send(Server.people.invite(name, "{name}@example.com"))
  guest = organizer.send(Server.people.list()).first_where(person => person.name == name) else never
  organizer.send(Server.people.withdraw(guest.id))
}
