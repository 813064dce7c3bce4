// Ticking a job in the week after its trade has ended early.
import calls { Edit, Seen }
import tasks
import test_tabs { css }
import server/scenarios { Reply, TestClient, becomes_true, kill, start, wait }
import ../share/reach { Reach }
import ../share/task { Details }
import ./contacts
import ./gardener { Profile }
import ./helpers {
  Trio, adds_a_job, agreed, call_it_off, can_write, edit_job, job_list, mail_to, news, offer,
  own_job, partner_of, phase, post, quiet_moment, restore, set_address, set_profile,
  set_profile_despite_warning, signed_in, suspend, tick, tick_notes, tick_with_yes, totals, trio,
  with_bench,
}
import ./jobs
import ./main { play }
import ./offers
import ./trades { Phase }

with scenarios

// The two agree the suggested trade, and the second calls it off.
fn called_off(first: TestClient, second: TestClient) -> Text {
  id = agreed(first, second)
  call_it_off(second, id)
  id
}

test "a late tick counts and is mailed once, but the trade stays ended, even with every job done" {
  play(() => {
    Trio { ann, bo, vines, pots, .. } = trio()
    for member in [ann, bo] { set_address(member, "4 Mill Lane") }
    id = agreed(ann, bo)
    bo.send(tick(vines, id))
    call_it_off(bo, id, [vines])
    (since, ended_at) = (quiet_moment(), ann.send(Server.trades.one(id)).changed_at)
    ann.send(tick_with_yes(pots, id))
    ticked = ann.send(Server.trades.one(id))
    expect ticked.phase is :ended and ticked.changed_at == ended_at
    expect ticked.news == "bo called the trade off."

    notice = "ann has ticked off a job in your trade that ended early."
    for _ in 0..2 {
      wait(1h)
      expect own_job(ann, vines).stage is :done and own_job(bo, pots).stage is :done
      for member in [ann, bo] {
        for job_id in [pots, vines] {
          expect member.send(tick_with_yes(job_id, id, false)) fails e
            and e.message == "This trade has ended."
        }

        member.send(tick_with_yes(pots, id))
        expect totals(member) == (30, 30, 0)
        expect member.send(Server.contacts.of_partner(id)) is none and not can_write(member, id)
      }

      expect ann.send(Server.trades.one(id)) == ticked
      expect mail_to("bo", since) == [[notice, "", "https://app.example/trades/{id}"]]
      expect mail_to("ann", since).is_empty()
      kill()
      start([])
    }
  })
}

test "a job that's ticked late needn't still fit, and its trade's messages stay open" {
  play(() => {
    Trio { ann, cy, trays, .. } = trio()
    id = agreed(ann, cy)
    _ = set_profile_despite_warning(ann, Profile { ..with_bench, bench: none })

    // Nor does it matter if what ended the trade has been put right.
    if each(true, false) { set_profile(ann, with_bench) }
    cy.send(tick_with_yes(trays, id))
    expect totals(ann) == (30, 0, 0) and totals(cy) == (0, 30, 0) and phase(ann, id) is :ended
    expect can_write(ann, id) and can_write(cy, id)
  })
}

test "the week counts from when the trade ended, and a tick doesn't extend it" {
  play(() => {
    Trio { ann, bo, vines, pots, .. } = trio()
    id = agreed(ann, bo)
    wait(72h)
    call_it_off(ann, id)
    wait(167h)
    bo.send(tick_with_yes(vines, id))
    wait(61m)
    expect each(ann, bo).send(tick_with_yes(pots, id)) fails e
      and e.message == "This trade has ended."
    expect totals(bo) == (30, 0, 0)
  })
}

test "a trade that's reopened and then called off gets a new week for late ticks and messages" {
  play(() => {
    Trio { ann, cy, vines, trays, .. } = trio()
    set_address(ann, "4 Mill Lane")
    id = agreed(ann, cy)
    for job_id in [trays, vines] { ann.send(tick(job_id, id)) }
    wait(24h * 6)
    ann.send(tick(vines, id, false))
    wait(24h * 3)
    call_it_off(ann, id, [trays])

    wait(24h * 6)
    expect can_write(cy, id)
    cy.send(tick_with_yes(vines, id))
    expect totals(ann) == (30, 30, 0) and news(cy, id) == "ann called the trade off."
    expect cy.send(Server.contacts.of_partner(id)) is none
    wait(24h * 2)
    expect not can_write(cy, id)
  })
}

test "only the two partners tick late, and only that trade's jobs" {
  play(() => {
    Trio { ann, bo, cy, pots, trays, .. } = trio()
    id = called_off(bo, ann)
    for (member, job_id) in [(cy, pots), (signed_in("admin"), pots), (ann, trays)] {
      expect member.send(tick_with_yes(job_id, id)) fails e and e.kind is :not_found
    }

    expect ann.send(Server.trades.one(id)).done_ids.is_empty()
  })
}

type Ending = declined | withdrawn | offer_lapsed | overtaken | suspended

test "nothing is ticked in an offer that ended, or in a trade that a suspension ended" {
  ending = Ending.all[each(0..Ending.all.size)]
  play(() => {
    Trio { ann, bo, cy, vines, pots, .. } = trio()
    id = offer(ann, bo)
    match ending {
      :declined => bo.send(Server.offers.decline(id))
      :withdrawn => ann.send(Server.offers.withdraw(id))
      :offer_lapsed =>
        set_profile(ann, Profile { ..with_bench, reach: Reach { low: 60, high: 130 } })
      :overtaken => _ = agreed(ann, cy)
      :suspended => {
        bo.send(Server.offers.accept(id))
        suspend(bo)
      }
    }

    expect ann.send(tick_with_yes(pots, id)) fails e and e.message == "This trade has ended."
    if ending is :suspended { restore("bo") }
    for member in [ann, signed_in("bo")] {
      for job_id in [pots, vines] {
        expect member.send(tick_with_yes(job_id, id)) fails e
          and e.message == "This trade has ended."
      }
    }
  })
}

test "a suspension after the trade has ended doesn't shorten the week" {
  play(() => {
    Trio { ann, bo, pots, .. } = trio()
    id = called_off(ann, bo)
    suspend(bo)
    ann.send(tick_with_yes(pots, id))
    expect totals(ann) == (30, 0, 0)
  })
}

// ## Jobs that have moved on meanwhile

test "a late tick ends the waiting offers of its job, which isn't suggested again" {
  play(() => {
    Trio { ann, bo, cy, vines, pots, .. } = trio()
    id = called_off(ann, bo)
    (with_bo, with_cy) = (offer(ann, bo), offer(ann, cy))
    ann.send(tick_with_yes(pots, id))
    expect phase(ann, with_bo) is :ended and phase(ann, with_cy) is :their_turn
    expect partner_of(ann, bo).possible.mine.is_empty()

    since = quiet_moment()
    bo.send(tick_with_yes(vines, id))
    expect news(cy, with_cy) == "One of its jobs went into another trade."
    expect mail_to("cy", since).size == 1 and partner_of(cy, ann).possible.mine.is_empty()
  })
}

test "a job isn't ticked late while another trade holds it, so it never counts twice" {
  play(() => {
    Trio { ann, bo, cy, vines, pots, .. } = trio()
    (first, second) = (called_off(ann, bo), agreed(ann, cy))
    expect bo.send(tick_with_yes(vines, first)) fails e and e.message.contains("into another trade")
    ann.send(tick_with_yes(pots, first))
    expect phase(ann, second) is :under_way

    call_it_off(cy, second)
    (earlier, later) = each((first, second), (second, first))
    ann.send(tick_with_yes(vines, earlier))
    expect ann.send(tick_with_yes(vines, later)) fails e
      and e.message.contains("into another trade")
    expect totals(ann) == (30, 30, 0) and own_job(ann, vines).trade_id == earlier
  })
}

test "editing, taking down or removing a job doesn't cost its helper the agreed minutes" {
  change = each(0..3)
  play(() => {
    Trio { ann, bo, pots, .. } = trio()
    (id, job) = (called_off(ann, bo), own_job(bo, pots))
    match change {
      0 => edit_job(bo, pots, it => { it.minutes = 60 })
      1 => bo.send(Server.jobs.set_posted(pots, false))
      else => bo.send(Server.jobs.remove(Seen.of(job)))
    }

    ann.send(tick_with_yes(pots, id))
    expect totals(ann) == (30, 0, 0) and totals(bo) == (0, 30, 0)
    expect bo.send(Server.jobs.mine()).map(it => it.stage.name) == match change {
      0 => ["posted"]
      1 => ["done"]
      else => []
    }
  })
}

test "if a job is ticked late just as a new offer of it is accepted, only one trade gets it" {
  play(() => {
    Trio { ann, bo, cy, vines, .. } = trio()
    (id, offer_id) = (called_off(ann, bo), offer(ann, cy))
    simulate(only: [], () => {
      replies = tasks.map_index(2, i => {
        if i == 0 {
          bo.post_call(tick_with_yes(vines, id))
        } else {
          cy.post_call(Server.offers.accept(offer_id))
        }
      })

      expect replies.map(reply => reply.status()).sorted() == [200, 400]
      was_ticked = replies[0].status() == 200
      expect own_job(ann, vines).trade_id == if was_ticked { id } else { offer_id }
      expect phase(cy, offer_id) == if was_ticked { Phase.ended } else { Phase.under_way }
    })
  })
}

// ## Jobs that have been edited

test "a late tick counts the agreed job, and leaves alone what it was edited into" with test_tabs {
  accepts_first = each(false, true)
  play(() => {
    Trio { ann, bo, cy, vines, .. } = trio()
    id = called_off(ann, bo)
    anns = ann.open_tab("/jobs")
    anns.click("Change Vines")
    anns.click("Edit…")
    anns.type("What needs doing?", "Clear gutter")
    anns.type("Height", "210")
    anns.type("Length", "35")
    anns.click("Save job")
    expect anns.count(css("dialog, [role=alert] *")) == 0
    with_cy = offer(ann, cy)
    if accepts_first { cy.send(Server.offers.accept(with_cy)) }

    bos = bo.open_tab("/trades/{id}")
    bos.click("Done: Vines")
    bos.click("Tick it off")
    expect totals(bo) == (30, 0, 0) and totals(ann) == (0, 30, 0)
    expect bos.texts(css(".task.done strong")) == ["Vines"]
    anns.reload()
    expect anns.texts(css(".job strong")) == ["Clear gutter"] and anns.count(css(".done-jobs")) == 0
    if not accepts_first {
      expect job_list(ann) == ["Clear gutter: posted"] and phase(cy, with_cy) is :my_turn
      cy.send(Server.offers.accept(with_cy))
    }

    second = cy.send(Server.trades.one(with_cy))
    expect second.phase is :under_way and second.done_ids.is_empty()
    for task in second.exchange.mine + second.exchange.theirs {
      cy.send(tick(task.job_id, with_cy))
    }

    for _ in 0..2 {
      expect totals(ann) == (30, 65, 1) and ann.send(Server.trades.one(id)).done_ids == [vines]
      kill()
      start([])
    }
  })
}

test "only an edit after its trade ended moves a job down the list, even once the week is over" {
  play(() => {
    Trio { ann, bo, vines, .. } = trio()
    _ = post(ann, "Baskets", 190, 60)
    expect job_list(ann) == ["Vines: posted", "Baskets: posted"]
    edit_job(ann, vines, it => { it.notes = "Bring twine." })
    expect job_list(ann) == ["Vines: posted", "Baskets: posted"]

    _ = called_off(ann, bo)
    wait(24h * each(0, 8))
    edit_job(ann, vines, it => { it.notes = "Bring wire." })
    expect job_list(ann) == ["Baskets: posted", "Vines: posted"]
  })
}

test "saving a job unchanged or taking it down isn't an edit" {
  play(() => {
    Trio { ann, bo, vines, .. } = trio()
    id = called_off(ann, bo)
    edit_job(ann, vines, _ => {})
    ann.send(Server.jobs.set_posted(vines, false))
    bo.send(tick_with_yes(vines, id))
    expect job_list(ann) == ["Vines: done"]
  })
}

test "a job whose notes were corrected stays posted, however many jobs its owner has" {
  play(() => {
    Trio { ann, bo, vines, .. } = trio()
    id = called_off(ann, bo)
    for _ in 0..each(0, 99) { expect adds_a_job(ann) }
    edit_job(ann, vines, it => { it.notes = "Bring twine." })
    bo.send(tick_with_yes(vines, id))
    expect totals(bo) == (30, 0, 0) and job_list(ann)[0] == "Vines: posted"
  })
}

test "a member who has over a hundred jobs that aren't done can still make that edit" {
  play(() => {
    Trio { ann, bo, vines, .. } = trio()
    (baskets, _) = (post(ann, "Baskets", 180, 60), post(bo, "Tubs", 50, 60))
    id = agreed(ann, bo)
    bo.send(tick(baskets, id))
    for _ in 0..99 { expect adds_a_job(ann) }
    bo.send(tick(baskets, id, false))
    call_it_off(bo, id)
    edit_job(ann, vines, it => { it.title = "Clear gutter" })
    expect job_list(ann).size == 101 and job_list(ann)[0] == "Clear gutter: posted"
  })
}

test "a job that's edited and then edited back is still a different job" {
  play(() => {
    Trio { ann, bo, vines, .. } = trio()
    id = called_off(ann, bo)
    edit_job(ann, vines, it => { it.can_be_brought = true })
    edit_job(ann, ann.send(Server.jobs.mine())[0].id, it => { it.can_be_brought = false })
    second = agreed(ann, bo)
    bo.send(tick_with_yes(vines, id))
    expect job_list(ann) == ["Vines: traded"] and totals(bo) == (30, 0, 0)
    expect ann.send(Server.trades.one(second)).done_ids.is_empty()
  })
}

test "an edit ends the job's offers as any does, and the agreed job still only counts once" {
  play(() => {
    Trio { ann, bo, cy, vines, .. } = trio()
    (first, second, waiting) = (called_off(ann, bo), called_off(ann, cy), offer(ann, cy))
    edit_job(ann, vines, it => { it.minutes = 35 })
    expect news(cy, waiting) == "One of its jobs was edited."
    bo.send(tick_with_yes(vines, first))
    expect cy.send(tick_with_yes(vines, second)) fails e
      and e.message.contains("into another trade")
    expect totals(ann) == (0, 30, 0) and job_list(ann) == ["Vines: posted"]
  })
}

test "if a job is ticked late just as it's edited, the edited job is never the one that's done" {
  play(() => {
    Trio { ann, bo, vines, .. } = trio()
    id = called_off(ann, bo)
    agreed_vines = own_job(ann, vines).details
    change = Edit.of(agreed_vines, Details { ..agreed_vines, title: "Clear gutter" })
    simulate(only: [], () => {
      replies = tasks.map_index(2, i => {
        if i == 0 {
          ann.post_call(Server.jobs.change(vines, change))
        } else {
          bo.post_call(tick_with_yes(vines, id))
        }
      })

      was_edited = replies[0].status() == 200
      expect job_list(ann) == [if was_edited { "Clear gutter: posted" } else { "Vines: done" }]
      expect totals(bo) == (30, 0, 0)
    })
  })
}

// ## Through the page

test "the screen asks before a late tick, and the job is then done like any other" with test_tabs {
  play(() => {
    Trio { ann, bo, vines, .. } = trio()
    id = called_off(ann, bo)
    wait(48h)
    (since, before, anns) =
      (quiet_moment(), ann.send(Server.trades.one(id)), ann.open_tab("/trades/{id}"))
    anns.click("Done: Pots")
    expect anns.has_text(css("dialog"), "can't be unticked")
    anns.click("Leave it")
    expect not anns.is_checked("Done: Pots") and ann.send(Server.trades.one(id)) == before
    expect mail_to("bo", since).is_empty()

    anns.click("Done: Pots")
    anns.click("Tick it off")
    expect anns.is_checked("Done: Pots") and anns.is_disabled("Done: Pots")
    expect not anns.is_disabled("Done: Vines") and anns.count(css(".elsewhere")) == 0
    expect anns.texts(css(".news > *")) == ["bo called the trade off.", "2 days ago"]
    anns.visit("/trades")
    expect anns.texts(css(".stats dd")) == ["30 min", "0 min", "0"]

    wait(2h)
    expect tick_notes(ann, id) == ["Pots: Ticked by you, 2 hours ago"]
    expect tick_notes(bo, id) == ["Pots: Ticked by ann, 2 hours ago"]
    expect mail_to("bo", since).size == 1 and own_job(ann, vines).stage is :posted
    bos = bo.open_tab("/trades")
    expect bos.texts(css(".stats dd")) == ["0 min", "30 min", "0"]
    bos.visit("/jobs")
    expect bos.texts(css(".done-jobs strong")) == ["Pots"]
    bos.click("Post Pots again")
    expect bos.texts(css(".job strong")) == ["Pots"]
  })
}

test "a tick that crosses with calling off isn't made final without asking" with test_tabs {
  play(() => {
    Trio { ann, bo, .. } = trio()
    id = agreed(ann, bo)
    tab = ann.open_tab("/trades/{id}")
    tab.set_network(:late_request(2s))
    tab.click("Done: Pots")
    call_it_off(bo, id)
    expect becomes_true(15s, () => tab.has_text(css("body"), "This trade has just ended."))
    expect totals(ann) == (0, 0, 0) and not tab.is_checked("Done: Pots")

    tab.set_network(:ok)
    expect becomes_true(15s, () => tab.count(css(".late-ticks")) == 1)
    tab.click("Done: Pots")
    tab.click("Tick it off")
    expect totals(ann) == (30, 0, 0)
  })
}

test "the screen says until when jobs can be ticked, and then has nothing to tick" with test_tabs {
  play(() => {
    Trio { ann, bo, pots, .. } = trio()
    id = agreed(ann, bo)
    wait(26h)
    call_it_off(ann, id)
    wait(144h)
    tab = bo.open_tab("/trades/{id}")
    tab.click("Done: Vines")
    tab.click("Tick it off")
    expect tab.texts(css(".late-ticks"))
      == ["If a job was done, either of you can still tick it off until Mar 9, 2027, 11:00 AM."]
    tab.close()

    wait(48h)
    later = bo.open_tab("/trades/{id}")
    expect later.is_checked("Done: Vines") and later.is_disabled("Done: Vines")
    expect later.is_disabled("Done: Pots") and later.count(css(".late-ticks, .elsewhere")) == 0
    expect bo.send(tick_with_yes(pots, id)) fails e and e.message == "This trade has ended."
  })
}

test "the screen says why a job that's in another trade can't be ticked" with test_tabs {
  play(() => {
    Trio { ann, bo, cy, pots, .. } = trio()
    (id, _) = (called_off(ann, bo), agreed(ann, cy))
    tab = bo.open_tab("/trades/{id}")
    expect tab.texts(css(".task:has(.elsewhere) strong")) == ["Vines"]
    expect tab.is_disabled("Done: Vines") and not tab.is_disabled("Done: Pots")
    bo.send(tick_with_yes(pots, id))
    tab.reload()
    expect tab.count(css(".late-ticks")) == 0
  })
}

test "an offer that has ended has nothing to tick" with test_tabs {
  play(() => {
    Trio { ann, bo, .. } = trio()
    id = offer(ann, bo)
    bo.send(Server.offers.decline(id))
    tab = ann.open_tab("/trades/{id}")
    expect tab.count(css(".task")) == 2
    expect tab.count(css(".task input, .late-ticks, .elsewhere")) == 0
  })
}

// ## Tabs from earlier releases

// Sends a tick by hand. `more` is whatever follows the three fields that every release has sent.
fn post_tick(member: TestClient, job_id: Str, id: Str, more: Str = "") -> Reply {
  body = "\{\"job_id\":\"{job_id}\",\"id\":\"{id}\",\"is_done\":true{more}}"
  member.with_header("idempotency-key", "{id}-{job_id}").post("/_calls/work/set_done", body)
}

test "a tab from before late ticks only ticks a job in a trade that's under way" with test_tabs {
  play(() => {
    Trio { ann, bo, pots, .. } = trio()
    (id, since) = (called_off(ann, bo), quiet_moment())
    expect post_tick(ann, pots, id).contains("This trade has just ended.")
    expect own_job(bo, pots).stage is :posted and mail_to("bo", since).is_empty()
    expect totals(ann) == (0, 0, 0) and totals(bo) == (0, 0, 0)

    tab = ann.open_tab("/trades/{id}")
    tab.click("Done: Pots")
    tab.click("Tick it off")
    expect totals(ann) == (30, 0, 0)

    bed = post(bo, "Bed", 50, 30)
    expect post_tick(ann, bed, agreed(ann, bo)).status() == 200 and totals(ann) == (60, 0, 0)
  })
}

// What a tick may say after those fields, and whether that's a yes to a late tick.
table Wording | more: Str               | is_a_yes: Bool {
  nothing     | ""                      | false
  blank       | `,"expects_undo":null`  | false
  misspelled  | `,"expect_undo":false`  | false
  unasked     | `,"expects_undo":true`  | false
  asked       | `,"expects_undo":false` | true
}

test "however a trade ended, a late tick is only saved if its request says yes" {
  set_time_limit(5m)
  (wording, was_called_off) = (Wording.all[each(0..Wording.all.size)], each(true, false))
  play(() => {
    Trio { ann, cy, vines, trays, .. } = trio()
    id = agreed(ann, cy)
    if was_called_off {
      call_it_off(cy, id)
    } else {
      _ = set_profile_despite_warning(ann, Profile { ..with_bench, bench: none })
    }

    (before, since) = (ann.send(Server.trades.one(id)), quiet_moment())
    for (member, job_id) in [(ann, trays), (cy, vines)] {
      expect post_tick(member, job_id, id, wording.more).status()
        == if wording.is_a_yes { 200 } else { 400 }
    }

    after = ann.send(Server.trades.one(id))
    expect if wording.is_a_yes { after.done_ids == [trays, vines] } else { after == before }
    expect mail_to("ann", since).size + mail_to("cy", since).size == after.done_ids.size
  })
}
