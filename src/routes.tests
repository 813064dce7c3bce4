// One member can keep adding rows to another's records. If a screen fetched them all, it would at
// last go over a request's memory limit, and never open again.
import test_tabs { css }
import server/scenarios { TestClient }
import ./main { play }
import ./offers { Pair, offer, pair }

with scenarios, test_tabs

// How much the server sends for a screen, in a browser that hasn't been used before.
fn bytes_for(member: TestClient, address: Str, browser: Str) -> Int {
  tab = member.open_tab(address, browser: browser)
  expect tab.is_visible("Sign out") and tab.count(css(".error-page")) == 0
  size = tab.received_text().size
  tab.close()
  size
}

test "offers that were withdrawn long ago don't weigh down the first screen" {
  play(() => {
    Pair { ann, bo, .. } = pair()
    for _ in 0..25 { bo.send(Server.offers.withdraw(offer(bo, ann))) }
    before = bytes_for(ann, "/", "first")
    for _ in 0..25 { bo.send(Server.offers.withdraw(offer(bo, ann))) }
    expect bytes_for(ann, "/", "second") - before < 100
  })
}
