import test_tabs { BrowserTab, css }
import server/scenarios { TestClient, wait }
import ../share/reach { Entrance }
import ./helpers {
  Pair, admitted, agreed, call_it_off, enrolled, id_of, news, offer, pair, phase, post,
  saving_profile, seated, set_profile, signed_in, standing, tall, tick, warning_for, with_bench,
}
import ./main { play }
import ./offers
import ./people
import ./trades

with scenarios

test "a gardener enters their reach and access, and has to answer both questions" with test_tabs {
  play(() => {
    ann = admitted("ann")
    tab = ann.open_tab("/profile")
    tab.type("Lowest", "40")
    tab.type("Highest", "130")
    tab.type("Neighborhood", "Mill Lane")
    tab.click("I need step-free access")
    tab.click("Save profile")
    expect ann.send(Server.profile.mine()) is none

    tab.click("My garden or patio is step-free")
    tab.click("Save profile")
    expect ann.send(Server.profile.mine()) == seated
  })
}

test "a starting point fills in both heights, and the drawing follows" with test_tabs {
  play(() => {
    tab = admitted("ann").open_tab("/profile")
    tab.click("Standing, no bending")
    expect (tab.value("Lowest"), tab.value("Highest")) == ("80", "200")
    expect tab.attribute(css(".wall"), "aria-label") == "Your reach: 80–200 cm."
  })
}

test "a reach that's upside down or too high is explained" with test_tabs {
  play(() => {
    ann = enrolled("ann", seated)
    tab = ann.open_tab("/profile")
    tab.type("Lowest", "140")
    tab.click("Save profile")
    expect tab.has_text(css("main"), "The lowest height can't be above the highest.")
    tab.type("Highest", "301")
    tab.click("Save profile")
    expect tab.has_text(css("main"), "Enter a height from 0 to 300 cm.")
    expect ann.send(Server.profile.mine()) == seated
  })
}

const bench_is_out_of_reach = "Your bench has to be at a height that you can work at."

test "a bench is only saved within its owner's reach, and can be removed" with test_tabs {
  play(() => {
    ann = enrolled("ann", Profile { ..seated, bench: 75 })
    tab = ann.open_tab("/profile")
    (label, typed, saved) = each<(Text, Text, Int?)>(
      ("Bench height", "40", 40),
      ("Bench height", "130", 130),
      ("Bench height", "", none),
      ("Bench height", "39", 75),
      ("Bench height", "131", 75),
      ("Lowest", "80", 75),
    )

    tab.type(label, typed)
    tab.click("Save profile")
    expect tab.has_text(css("main"), bench_is_out_of_reach) == (saved == 75)
    expect ann.send(Server.profile.mine()) == Profile { ..seated, bench: saved }
  })
}

test "a request that's made by hand can't save a bench that's out of reach" {
  play(() => {
    ann = enrolled("ann", seated)
    call = saving_profile(Edit.of(some(seated), some(Profile { ..seated, bench: 75 })))
    (height, status) = each(("40", 200), ("39", 400), ("131", 400), ("75.5", 400))
    sender = ann.with_header("idempotency-key", "bench")
    expect sender.post("/_calls/profile/save", call.body.replace("75", height)).status() == status
    expect (ann.send(Server.profile.mine()) == seated) == (status == 400)
  })
}

test "a profile isn't overwritten from a screen that's out of date, or erased" {
  play(() => {
    ann = enrolled("ann", seated)
    expect ann.send(saving_profile(Edit.of(none, some(standing)))) fails e
      and e.code == "changed_elsewhere"
    expect ann.send(saving_profile(Edit.of(some(seated), none))) fails e and e.kind is :invalid
    expect ann.send(Server.profile.mine()) == seated
  })
}

test "a change that would end an agreed trade is only saved once that's confirmed" with test_tabs {
  play(() => {
    Pair { ann, bo, .. } = pair()
    (id, tab) = (agreed(ann, bo), bo.open_tab("/profile"))
    tab.click("There's at least one step")
    tab.click("Save profile")
    expect tab.has_text(css("dialog"), "A job in your trade with ann would no longer fit.")
    tab.click("Cancel")
    expect phase(ann, id) is :under_way and bo.send(Server.profile.mine()) == standing

    tab.click("Save profile")
    tab.click("Save and end it")
    expect news(ann, id) == "A profile changed, and one of its jobs no longer fits."
    expect bo.send(Server.profile.mine())?.entrance == Entrance.has_steps
  })
}

test "a trade that's agreed while the question is open doesn't end unasked" with test_tabs {
  play(() => {
    (Pair { ann, bo, .. }, cy) = (pair(), enrolled("cy", seated))
    with_ann = agreed(ann, bo)
    _ = (post(cy, "Baskets", 210, 60), post(bo, "Bed", 50, 60))
    (with_cy, tab) = (offer(bo, cy), bo.open_tab("/profile"))
    tab.click("There's at least one step")
    tab.click("Save profile")
    expect tab.has_text(css("dialog"), "your trade with ann would")

    cy.send(Server.offers.accept(with_cy))
    tab.click("Save and end it")
    expect phase(bo, with_ann) is :under_way and phase(bo, with_cy) is :under_way
    expect tab.has_text(css("dialog"), "your trade with ann and with cy would")
    tab.click("Save and end it")
    expect phase(bo, with_ann) is :ended and phase(bo, with_cy) is :ended
  })
}

test "another tab's change while the question is open is shown before any save" with test_tabs {
  play(() => {
    Pair { ann, bo, .. } = pair()
    (id, tab) = (agreed(ann, bo), bo.open_tab("/profile"))
    tab.click("There's at least one step")
    tab.click("Save profile")
    set_profile(bo, Profile { ..standing, neighborhood: "Elm Row" })
    wait(20s)
    tab.click("Save and end it")
    expect tab.is_visible("This changed while you were editing.") and phase(ann, id) is :under_way

    tab.click("Save profile")
    tab.click("Save and end it")
    expect bo.send(Server.profile.mine())
      == Profile { ..standing, entrance: :has_steps, neighborhood: "Elm Row" }
  })
}

// What a partner does with an offer, before the question is asked or while it's open.
type Timing = never_accepts | accepts_before | accepts_meanwhile | calls_off_meanwhile

test "a yes only ends the trades that its question named, whatever partners do" with test_tabs {
  set_time_limit(5m)
  play(() => {
    Pair { ann, bo, .. } = pair()
    _ = agreed(ann, bo)
    var others = List<(Text, TestClient, Text, Timing)>()
    for (name, minutes) in [("cyril", 60), ("dinah", 200)] {
      (partner, timing) = (enrolled(name, seated), Timing.all[each(0..4)])
      _ = (post(partner, "Baskets", 210, minutes), post(bo, "Bed", 50, minutes))
      is_early = timing is :accepts_before | :calls_off_meanwhile
      id = if is_early { agreed(bo, partner) } else { offer(bo, partner) }
      others.push((name, partner, id, timing))
    }

    tab = bo.open_tab("/profile")
    tab.click("There's at least one step")
    tab.click("Save profile")
    for (_, partner, id, timing) in others {
      match timing {
        :accepts_meanwhile => partner.send(Server.offers.accept(id))
        :calls_off_meanwhile => call_it_off(partner, id)
        else => {}
      }
    }

    var question = ""
    for _ in 0..2 {
      if not tab.is_visible("Save and end it") { break }
      question = tab.texts(css("dialog")).join("")
      tab.click("Save and end it")
    }

    expect bo.send(Server.profile.mine())?.entrance == Entrance.has_steps
    for (name, _, id, timing) in others {
      // An offer that's still waiting ends with no question.
      was_let_down = timing is not :never_accepts and news(bo, id).contains("no longer fits")
      expect was_let_down == question.contains(name)
    }
  })
}

// ## Trades that read the same

// Ann has agreed to do Bo's pots, and has offered to do `other`'s sowing. Both are below 60 cm.
data LowJobs { pots: Text, first: Text, second: Text }

fn LowJobs.new(ann: TestClient, bo: TestClient, other: TestClient) -> LowJobs {
  (vines, pots) = (post(ann, "Vines", 190, 30), post(bo, "Pots", 50, 30))
  first = agreed(ann, bo)
  bo.send(tick(vines, first))
  _ = (post(ann, "Baskets", 200, 60), post(other, "Sowing", 45, 60))
  LowJobs { pots, first, second: offer(ann, other) }
}

fn asked_about_60_cm(ann: TestClient) -> BrowserTab {
  tab = ann.open_tab("/profile")
  tab.type("Lowest", "60")
  tab.click("Save profile")
  expect tab.has_text(css("dialog"), "A job in your trade with bo would no longer fit.")
  tab
}

fn lowest(member: TestClient) -> Int? { member.send(Server.profile.mine())?.reach.low }

test "a yes about one trade doesn't end the next one with the same partner" with test_tabs {
  play(() => {
    (ann, bo) = (enrolled("ann", with_bench), enrolled("bo", tall))
    LowJobs { pots, first, second } = LowJobs(ann, bo, bo)
    tab = asked_about_60_cm(ann)
    bo.send(tick(pots, first))
    bo.send(Server.offers.accept(second))
    expect not tab.has_text(css("dialog"), "Your trades have changed")
    tab.click("Save and end it")
    expect lowest(ann) == 40 and phase(ann, second) is :under_way
    expect tab.has_text(css("dialog"), "Your trades have changed since you were asked.")

    if each(true, false) {
      tab.click("Save and end it")
      expect lowest(ann) == 60 and phase(ann, second) is :ended
    } else {
      tab.click("Cancel")
      expect lowest(ann) == 40 and phase(ann, second) is :under_way
    }

    expect phase(ann, first) is :finished
  })
}

test "a yes just saves the profile if no trade would end any more" with test_tabs {
  play(() => {
    (ann, bo) = (enrolled("ann", with_bench), enrolled("bo", tall))
    LowJobs { pots, first, second } = LowJobs(ann, bo, bo)
    tab = asked_about_60_cm(ann)
    bo.send(tick(pots, first))
    tab.click("Save and end it")
    expect tab.count(css("dialog")) == 0 and lowest(ann) == 60
    expect phase(ann, first) is :finished and phase(ann, second) is :ended
  })
}

test "a yes about one partner doesn't end a trade with another of the same name" with test_tabs {
  play(() => {
    (ann, bo, cy) = (enrolled("ann", with_bench), enrolled("bo", tall), enrolled("cy", tall))
    _ = signed_in("admin").send(Server.people.rename(id_of(cy), Edit.of("cy", "bo")))
    LowJobs { first, second, .. } = LowJobs(ann, bo, cy)
    tab = asked_about_60_cm(ann)
    call_it_off(bo, first, bo.send(Server.trades.one(first)).done_ids)
    cy.send(Server.offers.accept(second))
    tab.click("Save and end it")
    expect lowest(ann) == 40 and phase(ann, second) is :under_way
    expect tab.has_text(css("dialog"), "A job in your trade with bo would no longer fit.")
  })
}

test "an earlier release's tab is told to reload if its yes would end a trade, and otherwise saves" {
  play(() => {
    Pair { ann, bo, .. } = pair()
    id = agreed(ann, bo)
    change = Edit.of(some(standing), some(Profile { ..standing, entrance: :has_steps }))
    yes = Server.profile.save(change, accepted_warning: warning_for(bo, change).0)
    expect bo.send(yes) fails e and e.message.contains("Reload it") and e.code is none
    expect phase(ann, id) is :under_way
    call_it_off(ann, id)
    expect bo.send(yes)?.entrance == Entrance.has_steps
  })
}

// A page sends a digest of the names in each call, and Stet refuses one that no longer matches.
// This is what open tabs send with a profile, as seen in a browser.
const names_from_open_tabs = "329a14.753941.7a4510.8ff77c.972516.9e3bf0-732c05.9cda59"

test "a tab that was opened before this release can still save a profile" {
  play(() => {
    ann = enrolled("ann", seated)
    call = saving_profile(Edit.of(some(seated), some(with_bench)))
    sender = ann.with_header("idempotency-key", "old-tab")
    expect sender.post("{call.path}?stet-names={names_from_open_tabs}", call.body).status() == 200
    expect ann.send(Server.profile.mine()) == with_bench
  })
}

// What a partner does while a question is open. Agreeing again gives a new trade of the same jobs.
type Meanwhile = waits | calls_off | agrees_again

fn ids_under_way(member: TestClient) -> List<Text> {
  member.send(Server.trades.open()).filter(it => it.phase is :under_way).map(it => it.id).sorted()
}

test "a yes only ends the very trades that were under way when it was asked for" (
  rounds: [[Meanwhile; 2]; 3],
) with test_tabs {
  set_time_limit(5m)
  play(() => {
    (ann, partners) = (enrolled("ann", with_bench), ["bo", "cy"].map(name => enrolled(name, tall)))
    _ = signed_in("admin").send(Server.people.rename(id_of(partners[1]), Edit.of("cy", "bo")))
    for partner in partners {
      _ = (post(ann, "Vines", 190, 30), post(partner, "Pots", 50, 30))
    }

    _ = agreed(ann, partners[0])
    tab = asked_about_60_cm(ann)
    for round in rounds {
      asked_about = ids_under_way(ann)
      for at, partner in partners {
        if round[at] is :waits { continue }
        for id in ids_under_way(partner) { call_it_off(partner, id) }
        if round[at] is :agrees_again { _ = agreed(ann, partner) }
      }

      at_risk = ids_under_way(ann)
      tab.click("Save and end it")
      if at_risk == asked_about or at_risk.is_empty() {
        expect lowest(ann) == 60 and ids_under_way(ann).is_empty() and tab.count(css("dialog")) == 0
        return
      }

      expect ids_under_way(ann) == at_risk and lowest(ann) == 40
    }
  })
}

test "one yes covers as many trades as a member can have" with test_tabs {
  set_time_limit(5m)
  play(() => {
    (ann, bo) = (enrolled("ann", with_bench), enrolled("bo", tall))
    for _ in 0..100 {
      _ = (post(ann, "Vines", 190, 30), post(bo, "Pots", 50, 30))
      _ = agreed(ann, bo)
    }

    tab = ann.open_tab("/profile")
    tab.type("Lowest", "60")
    tab.click("Save profile")
    tab.click("Save and end it")
    expect lowest(ann) == 60 and ids_under_way(ann).is_empty()
  })
}
