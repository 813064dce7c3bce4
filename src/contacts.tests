import test_tabs { css }
import server/scenarios { TestClient, becomes_true, wait }
import ./helpers {
  Pair, Trio, add_di, agreed, call_it_off, contact_lines, enrolled, offer, pair, post_marked,
  set_address, tick, tick_with_yes, trio, with_bench,
}
import ./main { play }
import ./offers

with scenarios

test "a partner sees an address only while the trade is under way" {
  play(() => {
    Pair { ann, bo, vines, pots } = pair()
    set_address(ann, "4 Mill Lane")
    set_address(bo, "9 Orchard Hill")
    id = offer(ann, bo)
    expect ann.send(Server.contacts.of_partner(id)) is none
    expect bo.send(Server.contacts.of_partner(id)) is none

    bo.send(Server.offers.accept(id))
    expect ann.send(Server.contacts.of_partner(id))?.address == "9 Orchard Hill"
    expect bo.send(Server.contacts.of_partner(id))?.address == "4 Mill Lane"

    if each(true, false) {
      for job_id in [vines, pots] { ann.send(tick(job_id, id)) }
    } else {
      call_it_off(ann, id)
    }

    expect bo.send(Server.contacts.of_partner(id)) is none
  })
}

test "an address that's typed on the profile screen reaches a partner's" with test_tabs {
  play(() => {
    Pair { ann, bo, .. } = pair()
    (anns, bos) = (ann.open_tab("/profile"), bo.open_tab("/trades/{offer(ann, bo)}"))
    bos.click("Accept this trade")
    expect bos.has_text(css(".contact"), "ann hasn't given an address")
    anns.type("Address", "4 Mill Lane")
    anns.type("Phone", "555 0142")
    anns.type("Getting in", "The side gate is unlocked.")
    anns.click("Save contact details")
    expected: List<Text> = ["4 Mill Lane", "555 0142", "The side gate is unlocked."]
    expect becomes_true(15s, () => bos.texts(css(".contact dd")) == expected)
  })
}

test "a former partner can't get your new address by reopening your trade each week" {
  play(() => {
    Pair { ann, bo, vines, pots } = pair()
    id = agreed(ann, bo)
    for job_id in [vines, pots] { ann.send(tick(job_id, id)) }
    wait(144h)
    for is_done in [false, true] { bo.send(tick(vines, id, is_done)) }
    wait(144h)
    set_address(ann, "2 New Road")
    _ = bo.post_call(tick_with_yes(vines, id, false))
    expect bo.send(Server.contacts.of_partner(id)) is none
  })
}

fn give_details(member: TestClient, name: Str) {
  contact = Contact { address: "{name} Lane", phone: "{name} 0142", directions: "{name} gate" }
  _ = member.send(Server.contacts.save(Edit.of(Contact {}, contact)))
}

test "a partner who never has to come to you only gets your phone number" with test_tabs {
  play(() => {
    Trio { bo, cy, .. } = trio(are_pots_marked: true)
    di = add_di(bo, cy)
    give_details(bo, "Bo")
    give_details(di, "Di")
    id = if each(true, false) { agreed(bo, di) } else { agreed(di, bo) }
    expect contact_lines(di, id) == ["Bo Lane", "Bo 0142", "Bo gate"]
    expect bo.send(Server.contacts.of_partner(id)) == Contact { phone: "Di 0142" }

    tab = bo.open_tab("/trades/{id}")
    expect tab.texts(css(".contact :is(h3, p, dd)"))
      == ["Reaching di", "di comes to you for every job, so their address isn't shown.", "Di 0142"]
    expect not tab.received_text().contains(each("Di Lane", "Di gate"))
  })
}

test "a job at a bench shows where that is, even once it's done" with test_tabs {
  play(() => {
    (ann, di) = (enrolled("ann", with_bench), enrolled("di", with_bench))
    (tubs, _) = (post_marked(ann, "Tubs", 10, 30), post_marked(di, "Seedlings", 20, 30))
    give_details(ann, "Ann")
    give_details(di, "Di")
    id = agreed(ann, di)
    di.send(tick(tubs, id))
    expect contact_lines(ann, id) == ["Di Lane", "Di 0142", "Di gate"]
    expect contact_lines(di, id) == ["Ann Lane", "Ann 0142", "Ann gate"]
  })
}
