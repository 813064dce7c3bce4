import test_tabs { css }
import server/scenarios { becomes_true }
import ./account { signed_in }
import ./main { play }
import ./offers { Pair, offer, pair }

with scenarios

test "partners talk about a trade until it ends, and nobody else can join in" with test_tabs {
  play(() => {
    Pair { ann, bo, .. } = pair()
    id = offer(ann, bo)
    (anns, bos) = (ann.open_tab("/trades/{id}"), bo.open_tab("/trades/{id}"))
    anns.type("Message", "Would Saturday suit?")
    anns.click("Send")
    expect anns.value("Message") == ""
    expect becomes_true(15s, () => bos.texts(css(".message.theirs p")) == ["Would Saturday suit?"])
    bos.type("Message", "Sorry, I'm away.")
    bos.click("Send")
    expect bos.texts(css(".message p")) == ["Would Saturday suit?", "Sorry, I'm away."]
    expect bos.texts(css(".message.mine p")) == ["Sorry, I'm away."]

    organizer = signed_in("admin")
    expect organizer.send(Server.messages.list(id, 50)) fails e and e.kind is :not_found
    expect organizer.send(Server.messages.send(id, "Hello")) fails e and e.kind is :not_found

    bos.click("Decline")
    expect not bos.is_visible("Send") and bos.count(css(".message")) == 2
    expect ann.send(Server.messages.send(id, "Please?")) fails e and e.message.contains("closed")

    // A new trade between the same two starts afresh.
    expect ann.send(Server.messages.list(offer(ann, bo), 50)).messages.is_empty()
  })
}

test "a long conversation shows its last fifty messages, and the rest on request" with test_tabs {
  play(() => {
    Pair { ann, bo, .. } = pair()
    (id, texts) = (offer(ann, bo), List.filled_by(100, number => Text("Message {number}")))
    for text in texts { bo.send(Server.messages.send(id, text)) }

    tab = ann.open_tab("/trades/{id}")
    expect tab.texts(css(".message p")) == texts[50..]
    tab.type("Message", "Half written")
    tab.click("Show earlier messages")
    expect tab.texts(css(".message p")) == texts and not tab.is_visible("Show earlier messages")
    expect tab.value("Message") == "Half written"
  })
}
