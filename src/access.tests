import server/access_test { Customer }
import server/scenarios { TestClient, anonymous }
import server/two_worlds
import ./account { joined, signed_in }
import ./main { play }
import ./people { admitted, id_of, invited }

// This fails if a user can see or change what's another's, or use what's only for staff. It finds
// each export by itself, so keep it when you replace the example. If the app is meant to share
// something, list that here.
test "each route keeps users apart" with scenarios {
  set_time_limit(5m)
  access_test.run(play, set_up_users, [
    :shared("/_calls/account/join"),
    :shared("/_calls/reset/*"),
    :shared("/_calls/partners/*"),  // Members are meant to find each other.
  ])
}

// The test above lets a `:shared` route send anything. This one plays a scene twice, changing only
// a secret, and fails if any route then sends an outsider something different. Copy it for each
// thing that your app hides, such as a private title or a bid.
test "only an organizer can tell what a member's email address is" with scenarios {
  set_time_limit(5m)
  two_worlds.run(play, worlds => {
    (admin, bo) = (signed_in("admin"), invited("bo"))
    _ = worlds.secretly_either(
      owner: admin,
      outsiders: [bo, anonymous()],
      () => admin.post_call(Server.people.invite("Ann", "ann@example.com")),
      () => admin.post_call(Server.people.invite("Ann", "amy@example.com")),
    )
  })
}

// What a newcomer may use comes after `except`, so a route that's added later has to refuse them.
const only_for_members = """
  /_calls/* except /_calls/account/* /_calls/reset/* /_calls/session /_calls/sign_out /_calls/live
  """

// This is called for each of two users, on one server. If the test can't make an export work, it
// prints a line to add here.
fn set_up_users(name: Str) -> Customer {
  (user, newcomer, organizer) = (admitted(name), joined("new-{name}"), signed_in("admin"))
  (signed_out, leaver) = (joined("old-{name}"), admitted("left-{name}"))
  expect signed_out.post("/_calls/sign_out", "").status() == 204
  withdraw_an_invitation(organizer, "guest-{name}")
  suspension = organizer.new_call(Server.people.suspend(id_of(leaver)))
  Customer {
    people: [user],
    staff: [organizer],
    staff_only: ["/_calls/people/*"],
    refused: [(signed_out, "/_calls/account/me"), (newcomer, only_for_members)],
    leavers: [(leaver, suspension)],
  }
}

fn withdraw_an_invitation(organizer: TestClient, name: Str) {
  organizer.send(Server.people.invite(name, "{name}@example.com"))
  guest = organizer.send(Server.people.list()).first_where(person => person.name == name) else never
  organizer.send(Server.people.withdraw(guest.id))
}
