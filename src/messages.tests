import json
import test_tabs { css }
import server/scenarios { becomes_true, kill, start, wait }
import ./contacts
import ./helpers {
  Pair, Trio, agreed, call_it_off, can_write, offer, pair, phase, seated, set_address, set_profile,
  set_profile_despite_warning, signed_in, suggested_places, suspend, tick, tick_with_yes, trio,
}
import ./main { play }
import ./offers

with scenarios

test "partners talk about a trade until it ends, and nobody else can join in" with test_tabs {
  play(() => {
    Pair { ann, bo, .. } = pair()
    id = offer(ann, bo)
    (anns, bos) = (ann.open_tab("/trades/{id}"), bo.open_tab("/trades/{id}"))
    anns.type("Message", "Would Saturday suit?")
    anns.click("Send")
    expect anns.value("Message") == ""
    expect anns.attribute("Message", "placeholder") == "Suggest a day, or ask about a job"
    expect becomes_true(15s, () => bos.texts(css(".message.theirs p")) == ["Would Saturday suit?"])
    bos.type("Message", "Sorry, I'm away.")
    bos.click("Send")
    expect bos.texts(css(".message p")) == ["Would Saturday suit?", "Sorry, I'm away."]
    expect bos.texts(css(".message.mine p")) == ["Sorry, I'm away."]

    organizer = signed_in("admin")
    expect organizer.send(Server.messages.list(id, 50)) fails e and e.kind is :not_found
    expect organizer.send(Server.messages.send(id, "Hello")) fails e and e.kind is :not_found

    bos.click("Decline")
    expect not bos.is_visible("Send") and bos.count(css(".message")) == 2
    expect ann.send(Server.messages.send(id, "Please?")) fails e and e.message.contains("closed")

    // A new trade between the same two starts afresh.
    expect ann.send(Server.messages.list(offer(ann, bo), 50)).messages.is_empty()
  })
}

test "a long conversation shows its last fifty messages, and the rest on request" with test_tabs {
  play(() => {
    Pair { ann, bo, .. } = pair()
    (id, texts) = (offer(ann, bo), List.filled_by(100, number => Text("Message {number}")))
    for text in texts { bo.send(Server.messages.send(id, text)) }

    tab = ann.open_tab("/trades/{id}")
    expect tab.texts(css(".message p")) == texts[50..]
    tab.type("Message", "Half written")
    tab.click("Show earlier messages")
    expect tab.texts(css(".message p")) == texts and not tab.is_visible("Show earlier messages")
    expect tab.value("Message") == "Half written"
  })
}

test "a message can't be blank or over 1,000 characters" with test_tabs {
  play(() => {
    Trio { ann, bo, .. } = trio()
    id = offer(ann, bo)
    (tab, refusal) = (ann.open_tab("/trades/{id}"), "Write a message of up to 1,000 characters.")
    for text in ["é".repeat(1_001), " ".repeat(3)] {
      tab.type("Message", text)
      tab.click("Send")
      expect tab.is_visible(refusal)
      reply = ann.post("/_calls/messages/send", json.fill(`{"id": ?, "text": ?}`, id, text))
      expect reply.status() == 400 and reply.contains(refusal)
    }

    tab.type("Message", "é".repeat(1_000))
    tab.click("Send")
    expect bo.send(Server.messages.list(id, 50)).messages.map(it => it.text) == ["é".repeat(1_000)]
  })
}

// ## Getting pots back

test "a trade with a brought job takes messages for a week after it's called off" with test_tabs {
  play(() => {
    Trio { ann, cy, trays, .. } = trio()
    for member in [ann, cy] { set_address(member, "4 Mill Lane") }
    id = agreed(ann, cy)
    wait(72h)
    call_it_off(cy, id)
    expect suggested_places(ann, cy) == "Trays (bench) for Vines (garden)"
    expect phase(ann, agreed(ann, cy)) is :under_way

    wait(144h)
    kill()
    start([])
    for member in [ann, cy] {
      expect can_write(member, id) and member.send(Server.contacts.of_partner(id)) is none
      expect member.send(tick_with_yes(trays, id)) fails e
        and e.message.contains("into another trade")
    }

    tab = ann.open_tab("/trades/{id}")
    expect tab.has_text(css(".returns"), "You can both write for a week")
    expect tab.attribute("Message", "placeholder") == "Ask about anything that was brought"
    tab.type("Message", "Any morning.")
    tab.click("Send")
    expect tab.count(css(".message")) == 3 and tab.count(css(".task input, .contact")) == 0
    tab.close()

    wait(48h)
    expect not can_write(ann, id) and not can_write(cy, id)
  })
}

test "it also does if the job no longer fits, or had already been done" {
  play(() => {
    Trio { ann, cy, trays, .. } = trio()
    id = agreed(cy, ann)
    if each(true, false) {
      _ = set_profile_despite_warning(ann, seated)
    } else {
      ann.send(tick(trays, id))
      call_it_off(ann, id, [trays])
    }

    expect phase(ann, id) is :ended and can_write(ann, id) and can_write(cy, id)
  })
}

type Ending = declined | offer_lapsed | suspended | nothing_brought

test "an offer, a suspension or a trade with nothing brought leaves no week for messages" {
  ending = Ending.all[each(0..Ending.all.size)]
  play(() => {
    Trio { ann, bo, cy, .. } = trio(are_pots_marked: true)
    id = match ending {
      :declined | :offer_lapsed => offer(ann, cy)
      :suspended => agreed(ann, cy)
      :nothing_brought => agreed(ann, bo)
    }

    match ending {
      :declined => cy.send(Server.offers.decline(id))
      :offer_lapsed => set_profile(ann, seated)
      :suspended => suspend(cy)
      :nothing_brought => call_it_off(ann, id)
    }

    expect phase(ann, id) is :ended and not can_write(ann, id)
  })
}
