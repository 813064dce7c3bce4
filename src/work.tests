import tasks
import test_tabs { css }
import server/scenarios { TestClient, becomes_true, kill, start, wait }
import ../share/reach { Reach }
import ./contacts
import ./gardener { Profile }
import ./helpers {
  Pair, Trio, agreed, call_it_off, enrolled, job_list, mail_to, news, offer, own_job, pair,
  partner_of, phase, post, quiet_moment, restore, seated, set_address, set_profile, signed_in,
  standing, suspend, tick, tick_notes, tick_with_yes, totals, trio,
}
import ./main { play }
import ./messages
import ./offers
import ./trades

with scenarios

test "only the two partners tick jobs, and only those of a trade that they've agreed" {
  play(() => {
    (Pair { ann, bo, pots, .. }, cy) = (pair(), enrolled("cy", standing))
    id = offer(ann, bo)
    expect ann.send(tick_with_yes(pots, id)) fails e
      and e.message == "You both have to accept this trade first."
    bo.send(Server.offers.accept(id))
    expect cy.send(tick_with_yes(pots, id)) fails e and e.kind is :not_found
    expect ann.send(tick_with_yes(post(bo, "Other", 80, 30), id)) fails e and e.kind is :not_found
  })
}

test "ticks from both partners at once all count, and finish the trade" {
  play(() => {
    Pair { ann, bo, vines, pots } = pair()
    id = agreed(ann, bo)
    ticks = [(copy ann, pots), (copy bo, pots), (copy bo, vines), (copy ann, vines)]
    _ = tasks.map_index(4, i => ticks[i].0.send(tick(ticks[i].1, id)))
    trade = ann.send(Server.trades.one(id))
    expect trade.phase is :finished and trade.done_ids.size == 2
    expect call_it_off(ann, id, trade.done_ids) fails e and e.kind is :invalid
  })
}

test "a finished trade can be reopened for a week" {
  play(() => {
    Pair { ann, bo, vines, pots } = pair()
    id = agreed(ann, bo)
    for job_id in [vines, pots] { ann.send(tick(job_id, id)) }
    wait(167h)
    bo.send(tick(pots, id, false))
    expect phase(ann, id) is :under_way
    bo.send(tick(pots, id))
    wait(169h)
    expect bo.send(tick_with_yes(pots, id, false)) fails e and e.message.contains("over a week ago")
  })
}

test "a reopened trade says who unticked a job, and its mail warns of contact details"
    with test_tabs {
  play(() => {
    Pair { ann, bo, vines, pots } = pair()
    for member in [ann, bo] { set_address(member, "4 Mill Lane") }
    id = agreed(ann, bo)
    expect news_on_screens([ann, bo], id) == ["You've both accepted.", "You've both accepted."]
    for job_id in [vines, pots] { ann.send(tick(job_id, id)) }
    wait(144h)
    since = quiet_moment()
    bo.send(tick(vines, id, false))
    expect news_on_screens([ann, bo], id) == [
      "bo unticked a job, so the trade is under way again.",
      "You unticked a job, so the trade is under way again.",
    ]

    notice = "About your trade with bo: bo unticked a job, so the trade is under way again. Contact details are shown again until it's finished or called off."
    expect mail_to("ann", since) == [[notice, "", "https://app.example/trades/{id}"]]
    expect mail_to("bo", since).is_empty()
    ann.send(tick(vines, id))
    expect news_on_screens([ann, bo], id) == ["Every job is done.", "Every job is done."]
  })
}

fn news_on_screens(members: [TestClient], id: Str) -> List<Text> {
  members.flat_map(member => {
    tab = member.open_tab("/trades/{id}")
    shown = tab.texts(css(".news > span"))
    tab.close()
    shown
  })
}

// A wait, and then a tick or an untick of the last job.
data Retick { days: Int, is_by_ann: Bool } where 0 <= days <= 4

test "no run of ticks and unticks lengthens or shortens that week" (steps: [Retick; 6]) {
  set_time_limit(5m)
  play(() => {
    Pair { ann, bo, vines, pots } = pair()
    id = agreed(ann, bo)
    for job_id in [vines, pots] { ann.send(tick(job_id, id)) }
    wait(1h)
    var days = 0, is_finished = true
    for step in steps {
      wait(24h * step.days)
      days += step.days
      partner = if step.is_by_ann { ann } else { bo }
      is_over = is_finished and days >= 7
      status = if is_over { 400 } else { 200 }
      expect partner.post_call(Server.messages.send(id, "Hello")).status() == status
      expect partner.post_call(tick_with_yes(pots, id, not is_finished)).status() == status
      if not is_over { is_finished = not is_finished }
    }
  })
}

// A tick or an untick of either job, by either partner.
data Toggle { is_of_pots: Bool, is_by_ann: Bool }

test "whenever a partner's tick or untick shows your address again, you're mailed that it does" (
  toggles: [Toggle; 8],
) {
  set_time_limit(5m)
  play(() => {
    Pair { ann, bo, vines, pots } = pair()
    id = agreed(ann, bo)
    ann.send(tick(vines, id))
    for toggle in toggles {
      (ticker, name, other) = if toggle.is_by_ann { (ann, "ann", "bo") } else { (bo, "bo", "ann") }
      job_id = if toggle.is_of_pots { pots } else { vines }
      was_hidden = ticker.send(Server.contacts.of_partner(id)) is none
      since = quiet_moment()
      ticker.send(tick(job_id, id, not ticker.send(Server.trades.one(id)).done_ids.has(job_id)))
      is_shown_again = was_hidden and ticker.send(Server.contacts.of_partner(id)) is not none
      warnings = mail_to(other, since).count(lines => lines[0].contains("details are shown again"))
      expect warnings == (if is_shown_again { 1 } else { 0 }) and mail_to(name, since).is_empty()
    }
  })
}

test "a job that's done needn't fit any more, but then it can't be unticked" {
  play(() => {
    Pair { ann, bo, pots, .. } = pair()
    id = agreed(ann, bo)
    ann.send(tick(pots, id))
    set_profile(ann, Profile { ..seated, reach: Reach { low: 90, high: 130 } })
    expect phase(ann, id) is :under_way
    expect bo.send(tick_with_yes(pots, id, false)) fails e
      and e.message.contains("has to stay ticked")
  })
}

test "calling a trade off frees the jobs that weren't done, and only those" {
  play(() => {
    Pair { ann, bo, vines, pots } = pair()
    id = agreed(ann, bo)
    ann.send(tick(pots, id))
    expect call_it_off(bo, id) fails e and e.code == "changed_elsewhere"
    call_it_off(bo, id, [pots])

    expect news(ann, id) == "bo called the trade off."
    expect own_job(ann, vines).stage is :posted and own_job(bo, pots).stage is :done
    possible = partner_of(ann, bo).possible
    expect possible.mine.is_empty() and possible.theirs.size == 1
    expect bo.send(tick_with_yes(pots, id, false)) fails e and e.message == "This trade has ended."
    wait(169h)
    expect bo.send(tick_with_yes(vines, id)) fails e and e.message == "This trade has ended."
  })
}

test "suspending a member ends their trade, and frees their partner's job" {
  play(() => {
    Pair { ann, bo, vines, .. } = pair()
    id = agreed(ann, bo)
    expect own_job(ann, vines).stage is :traded
    suspend(bo)
    expect phase(ann, id) is :ended and own_job(ann, vines).stage is :posted
  })
}

test "work that was done before a suspension counts, and restoring doesn't bring the trade back" {
  play(() => {
    Trio { ann, bo, pots, .. } = trio()
    id = agreed(ann, bo)
    ann.send(tick(pots, id))
    since = quiet_moment()
    suspend(bo)
    expect news(ann, id) == "One of you stopped being an active member."
    expect mail_to("ann", since).map(lines => lines[0])
      == ["About your trade with bo: One of you stopped being an active member."]
    expect totals(ann) == (30, 0, 0) and job_list(ann) == ["Vines: posted"]

    restore("bo")
    restored = signed_in("bo")
    expect phase(restored, id) is :ended and job_list(restored) == ["Pots: done"]
    expect totals(restored) == (0, 30, 0) and mail_to("bo", since).is_empty()
  })
}

// ## Through the page

test "partners tick jobs off, and each sees what they've given and been given" with test_tabs {
  play(() => {
    Pair { ann, bo, .. } = pair()
    _ = (post(ann, "Baskets", 210, 70), post(bo, "Bed", 50, 45))
    id = agreed(ann, bo)
    (anns, bos) = (ann.open_tab("/trades/{id}"), bo.open_tab("/trades/{id}"))
    anns.click("Done: Pots")
    expect becomes_true(15s, () => bos.is_checked("Done: Pots")) and not bos.is_checked("Done: Bed")
    expect bos.is_visible("1 of 3 jobs done")
    expect bos.attribute(css("progress"), "value") == "1"
      and bos.attribute(css("progress"), "max") == "3"
    bos.click("Done: Baskets")

    anns.visit("/trades")
    expect anns.texts(css(".stats dd")) == ["30 min", "1 h 10 min", "0"]
    expect anns.texts(css(".under_way .done span")) == ["Pots", "Baskets"]
    bos.click("Done: Bed")
    expect bos.is_visible("Every job is done.") and not bos.is_visible("Call it off…")
    bos.visit("/trades")
    expect bos.texts(css(".stats dd")) == ["1 h 10 min", "1 h 15 min", "1"]
  })
}

test "a job shows that it's in a trade, and can be posted again once it's done" with test_tabs {
  play(() => {
    Pair { ann, bo, vines, .. } = pair()
    id = agreed(ann, bo)
    tab = ann.open_tab("/jobs")
    expect tab.attribute("In a trade", "href") == "/trades/{id}"
      and not tab.is_visible("Change Vines")
    bo.send(tick(vines, id))
    tab.reload()
    expect tab.count(css(".job")) == 0 and tab.texts(css(".done-jobs strong")) == ["Vines"]
    tab.click("Post Vines again")
    expect tab.texts(css(".job .facts")) == ["190 cm high · 30 min"]
  })
}

test "someone who calls a trade off is first told who has done what" with test_tabs {
  play(() => {
    Pair { ann, bo, pots, .. } = pair()
    id = agreed(ann, bo)
    ann.send(tick(pots, id))
    tab = bo.open_tab("/trades/{id}")
    tab.click("Call it off…")
    expect tab.has_text(css("dialog"), "So far you've done 0 min, and ann has done 30 min.")
    tab.click("Call it off")
    expect tab.is_visible("You called the trade off.") and tab.is_disabled("Done: Pots")
    expect not tab.is_disabled("Done: Vines")
  })
}

test "both partners see who last ticked or unticked a job, even after the trade" with test_tabs {
  play(() => {
    Pair { ann, bo, vines, pots } = pair()
    id = agreed(ann, bo)
    ann.send(tick(pots, id))
    wait(2h)
    bo.send(tick(pots, id))
    bo.send(tick(vines, id, false))
    expect tick_notes(ann, id) == ["Pots: Ticked by you, 2 hours ago"]
    expect tick_notes(bo, id) == ["Pots: Ticked by ann, 2 hours ago"]

    bo.send(tick(pots, id, false))
    wait(1h)
    call_it_off(bo, id)
    wait(2h)
    kill()
    start([])
    expect tick_notes(ann, id) == ["Pots: Unticked by bo, 3 hours ago"]
    expect tick_notes(bo, id) == ["Pots: Unticked by you, 3 hours ago"]
    expect own_job(ann, vines).stage is :posted and own_job(bo, pots).stage is :posted
    expect totals(ann) == (0, 0, 0)
  })
}
