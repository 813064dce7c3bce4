// One member can keep adding rows to another's records. If a screen fetched them all, it would at
// last go over a request's memory limit, and never open again.
import test_tabs { css }
import server/scenarios { TestClient }
import ./helpers { Pair, agreed, id_of, offer, pair, post }
import ./jobs
import ./main { play }
import ./messages
import ./offers

with scenarios, test_tabs

// How much the server sends for a screen, in a browser that hasn't been used before.
fn bytes_for(member: TestClient, address: Str, browser: Str) -> Int {
  tab = member.open_tab(address, browser: browser)
  expect tab.is_visible("Sign out") and tab.count(css(".error-page")) == 0
  size = tab.received_text().size
  tab.close()
  size
}

test "offers that were withdrawn long ago don't weigh down the first screen" {
  play(() => {
    Pair { ann, bo, .. } = pair()
    for _ in 0..25 { bo.send(Server.offers.withdraw(offer(bo, ann))) }
    before = bytes_for(ann, "/", "first")
    for _ in 0..25 { bo.send(Server.offers.withdraw(offer(bo, ann))) }
    expect bytes_for(ann, "/", "second") - before < 100
  })
}

// What Bo can add to Ann's records for good, without her doing anything.
type Nuisance = withdrawn_offer | lapsed_offer | message

test "no screen keeps growing with what another member adds to your records" {
  set_time_limit(5m)
  nuisance = Nuisance.all[each(0..Nuisance.all.size)]
  play(() => {
    Pair { ann, bo, .. } = pair()
    id = agreed(ann, bo)
    (_, bed) = (post(ann, "Baskets", 210, 60), post(bo, "Bed", 50, 60))
    screens: List<Text> = [
      "/",
      "/partners/{id_of(bo)}",
      "/trades",
      "/trades/{id}",
      "/jobs",
      "/profile",
    ]
    var sizes = Map<Text, Int>()
    for round in 0..2 {
      for _ in 0..55 {
        match nuisance {
          :withdrawn_offer => bo.send(Server.offers.withdraw(offer(bo, ann)))
          :lapsed_offer => {
            _ = offer(bo, ann)
            for is_posted in [false, true] { bo.send(Server.jobs.set_posted(bed, is_posted)) }
          }
          :message => bo.send(Server.messages.send(id, "Hello?"))
        }
      }

      for at, screen in screens {
        size = bytes_for(ann, screen, "browser {round} {at}")
        expect size - sizes.get_or_insert(screen, size) < 100
      }
    }
  })
}
