import test_tabs { css }
import server/scenarios { TestClient, becomes_true, wait }
import ./gardener { Profile }
import ./helpers {
  Pair, Trio, agreed, all_trades, edit_job, id_of, offer, pair, phase, post, post_marked, seated,
  set_profile, set_profile_despite_warning, tall, tick, trio, with_bench, with_steps,
}
import ./main { play }
import ./offers

with scenarios, test_tabs

test "one gardener adjusts and accepts a suggestion, and the other accepts it too" {
  play(() => {
    Pair { ann, bo, .. } = pair()
    _ = (post(ann, "Baskets", 210, 70), post(bo, "Bed", 50, 45))
    (anns, bos) = (ann.open_tab("/"), bo.open_tab("/trades"))
    expect bos.count(css(".empty")) == 1
    anns.click("Look at the trade with bo")
    expect anns.texts(css(".total")) == ["1 h 15 min", "1 h 10 min"]
    expect anns.texts(css(".task:has(:checked) strong")) == ["Pots", "Bed", "Baskets"]

    anns.click("Trade Pots")
    anns.click("Back to the suggestion")
    expect anns.texts(css(".total")) == ["1 h 15 min", "1 h 10 min"]

    anns.click("Trade Bed")
    expect anns.texts(css(".total")) == ["30 min", "1 h 10 min"]
    expect anns.has_text(css(".verdict"), "isn't even") and anns.is_disabled("Accept and ask bo")
    anns.click("Trade Baskets")
    anns.click("Trade Vines")
    expect anns.texts(css(".task:has(:checked) .pin")) == ["1", "4"]
    expect anns.attribute(css(".wall"), "aria-label")
      == "You: 40–130 cm. Job 1 is at 80 cm. bo: 100–220 cm. Job 4 is at 190 cm."
    anns.click("Accept and ask bo")
    expect anns.is_visible("You accepted this trade first.")
      and not anns.is_visible("Accept this trade")

    expect becomes_true(15s, () => bos.texts(css("nav .count")) == ["1"])
    expect anns.count(css("nav .count")) == 0
    expect bos.texts(css(".my_turn .mine .task-lines span")) == ["Vines"]
    bos.click("Answer the trade with ann")
    expect bos.texts(css(".theirs.side-of-trade strong")) == ["Pots"]
    expect bos.texts(css(".task .pin")) == ["1", "2"]
      and bos.texts(css(".flower text")) == ["1", "2"]
    expect bos.texts(css("main > header .badge")) == ["Waiting for you"]
    expect anns.texts(css("main > header .badge")) == ["Waiting for them"]
    bos.click("Accept this trade")
    expect becomes_true(15s, () => anns.is_visible("You've both accepted."))
  })
}

test "a partner who has an offer waiting isn't suggested again, until it's turned down" {
  play(() => {
    Pair { ann, bo, .. } = pair()
    id = offer(ann, bo)
    (anns, bos) = (ann.open_tab("/"), bo.open_tab("/"))
    expect anns.count(css(".suggestions article")) == 0
    expect anns.texts(css(".waiting-offer span")) == ["You're waiting for bo to answer."]
    expect bos.texts(css(".waiting-offer span")) == ["ann would like to trade with you."]

    bos.click("See the offer")
    bos.click("Decline")
    expect phase(ann, id) is :ended
    expect becomes_true(
      15s,
      () => anns.texts(css(".last-time")) == ["Last time: bo declined the offer."],
    )
    anns.visit("/trades")
    expect anns.texts(css(".past div small")) == ["bo declined the offer."]
    anns.visit("/trades/{offer(ann, bo)}")
    anns.click("Withdraw the offer")
    expect anns.is_visible("You withdrew the offer.")

    anns.visit("/trades")
    expect anns.texts(css(".past div small"))
      == ["You withdrew the offer.", "bo declined the offer."]
    expect anns.texts(css(".past .badge")) == ["Ended", "Ended"]
    expect anns.texts(css(".stats dd")) == ["0 min", "0 min", "0"]
  })
}

test "Accept is refused once if the suggestion changed while it was on the screen" {
  play(() => {
    Pair { ann, bo, pots, .. } = pair()
    tab = ann.open_tab("/partners/{id_of(bo)}")
    edit_job(bo, pots, it => { it.minutes = 40 })
    expect becomes_true(15s, () => tab.texts(css(".total")) == ["40 min", "30 min"])
    tab.click("Accept and ask bo")
    expect tab.has_text(css("body"), "has changed since") and all_trades(ann).is_empty()
    tab.click("Accept and ask bo")
    expect all_trades(ann).size == 1
  })
}

test "an offer is sent once, even if the reply is lost" {
  play(() => {
    Pair { ann, bo, .. } = pair()
    tab = ann.open_tab("/partners/{id_of(bo)}")
    tab.set_network(:lost_reply(1))
    tab.click("Accept and ask bo")
    wait(45s)
    expect all_trades(ann).size == 1 and tab.is_visible("Withdraw the offer")
  })
}

test "someone whose Accept arrives after the offer was withdrawn is told why" {
  play(() => {
    Pair { ann, bo, .. } = pair()
    id = offer(ann, bo)
    tab = bo.open_tab("/trades/{id}")
    tab.set_network(:late_request(2s))
    tab.click("Accept this trade")
    ann.send(Server.offers.withdraw(id))
    expect becomes_true(15s, () => tab.has_text(css("body"), "This offer is no longer open."))
  })
}

test "earlier trades are shown twenty at a time, and the totals count them all" {
  play(() => {
    Pair { ann, bo, vines, pots } = pair()
    id = agreed(ann, bo)
    for job_id in [vines, pots] { ann.send(tick(job_id, id)) }
    _ = (post(ann, "Baskets", 210, 60), post(bo, "Bed", 50, 60))
    for _ in 0..39 { bo.send(Server.offers.withdraw(offer(bo, ann))) }

    tab = ann.open_tab("/trades")
    expect tab.texts(css(".past .badge")) == List.filled(20, Text("Ended"))
    expect tab.texts(css(".stats dd")) == ["30 min", "30 min", "1"]
    tab.click("Show earlier trades")
    expect tab.count(css(".past li")) == 40 and tab.texts(css(".past .badge"))[39] == "Finished"
    expect not tab.is_visible("Show earlier trades")
  })
}

// ## Brought jobs

test "suggestions, offers and trades say whose bench a job goes to, how high, and who brings it" {
  play(() => {
    Trio { ann, cy, .. } = trio(are_pots_marked: true)
    set_profile(cy, Profile { ..with_steps, bench: 90 })
    (member, other, note) = each(
      (ann, cy, "cy brings it to your bench, at 75 cm"),
      (cy, ann, "You bring it to ann's bench, at 75 cm"),
    )
    tab = member.open_tab("/")
    expect tab.texts(css("li:has(.carrying) > *")) == ["Trays", "50 cm · 30 min", note]
    tab.visit("/partners/{id_of(other)}")
    expect tab.texts(css(".job-text:has(.carrying) > *")) == ["Trays", "50 cm high · 30 min", note]

    id = offer(ann, cy)
    for is_agreed in [false, true] {
      if is_agreed { cy.send(Server.offers.accept(id)) }
      for address in ["/trades", "/trades/{id}"] {
        tab.visit(address)
        expect tab.texts(css(".carrying")) == [note]
      }
    }
  })
}

test "a brought job's line gives the bench's present height, if there's still a bench" {
  play(() => {
    Trio { ann, cy, .. } = trio()
    id = agreed(ann, cy)
    set_profile(ann, Profile { ..with_bench, bench: 80 })
    expect carrying(ann, id) == ["cy brings it to your bench, at 80 cm"]
    expect carrying(cy, id) == ["You bring it to ann's bench, at 80 cm"]

    _ = set_profile_despite_warning(ann, seated)
    expect carrying(ann, id) == ["cy brings it to your bench"]
    expect carrying(cy, id) == ["You bring it to ann's bench"]
  })
}

fn carrying(member: TestClient, id: Str) -> List<Text> {
  member.open_tab("/trades/{id}").texts(css(".carrying"))
}

test "the chart draws a brought job at the bench's present height, or not at all" {
  play(() => {
    Trio { ann, cy, trays, .. } = trio()
    (tubs, _) = (post_marked(cy, "Tubs", 10, 20), post(ann, "Baskets", 210, 20))
    expect chart(ann, "/partners/{id_of(cy)}")
      == "You: 40–130 cm. Job 1 is at 75 cm. Job 2 is at 75 cm. cy: 80–220 cm. Job 3 is at 210 cm. Job 4 is at 190 cm."

    id = agreed(ann, cy)
    set_profile(ann, Profile { ..with_bench, bench: 80 })
    expect chart(cy, "/trades/{id}")
      == "You: 80–220 cm. Job 1 is at 210 cm. Job 2 is at 190 cm. ann: 40–130 cm. Job 3 is at 80 cm. Job 4 is at 80 cm."

    for job_id in [trays, tubs] { ann.send(tick(job_id, id)) }
    set_profile(ann, seated)
    expect chart(ann, "/trades/{id}")
      == "You: 40–130 cm. cy: 80–220 cm. Job 3 is at 210 cm. Job 4 is at 190 cm."
  })
}

fn chart(member: TestClient, address: Str) -> Text {
  member.open_tab(address).attribute(css(".wall"), "aria-label") else never
}

test "Accept is refused once if a job's place changed while it was on the screen" {
  play(() => {
    Trio { ann, cy, .. } = trio()
    tab = ann.open_tab("/partners/{id_of(cy)}")
    expect tab.count(css(".carrying")) == 1
    set_profile(cy, tall)
    expect becomes_true(15s, () => tab.count(css(".carrying")) == 0)
    tab.click("Accept and ask cy")
    expect tab.has_text(css("body"), "has changed since") and all_trades(ann).is_empty()
    tab.click("Accept and ask cy")
    expect all_trades(ann).size == 1
  })
}
