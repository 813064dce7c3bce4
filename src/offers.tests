import tasks
import test_tabs { css }
import server/scenarios { kill, start }
import ../share/task { Task }
import ./gardener { Profile }
import ./helpers {
  Pair, Trio, all_trades, edit_job, enrolled, id_of, mail_to, news, offer, own_job, pair,
  partner_of, phase, post, quiet_moment, seated, set_profile, signed_in, standing, suggestion,
  suspend, trio,
}
import ./jobs
import ./main { play }
import ./trades { Phase }

with scenarios

test "a trade is agreed once both have accepted, and its jobs are then nobody else's to take" {
  play(() => {
    (Pair { ann, bo, vines, .. }, cy) = (pair(), enrolled("cy", standing))
    id = offer(ann, bo)
    expect phase(ann, id) is :their_turn and phase(bo, id) is :my_turn
    expect ann.send(Server.offers.accept(id)) fails e and e.kind is :forbidden
    expect bo.send(Server.offers.withdraw(id)) fails e and e.kind is :forbidden
    expect cy.send(Server.offers.accept(id)) fails e and e.kind is :not_found
    expect signed_in("admin").send(Server.trades.one(id)) fails e and e.kind is :not_found
    expect partner_of(cy, ann).possible.mine.size == 1

    bo.send(Server.offers.accept(id))
    kill()
    start([])
    expect phase(ann, id) is :under_way and partner_of(cy, ann).possible.mine.is_empty()
    expect ann.send(Server.offers.withdraw(id)) fails e
      and e.message.contains("already been accepted")
    expect ann.send(Server.jobs.set_posted(vines, false)) fails e
      and e.message.contains("in a trade")
  })
}

test "an offer that has been withdrawn or declined can't be accepted, but can be made again" {
  play(() => {
    Pair { ann, bo, .. } = pair()
    first = offer(ann, bo)
    expect ann.send(suggestion(ann, bo)) fails e and e.message.contains("already have an offer")
    ann.send(Server.offers.withdraw(first))
    expect bo.send(Server.offers.accept(first)) fails e
      and e.message == "This offer is no longer open. ann withdrew the offer."

    second = offer(ann, bo)
    bo.send(Server.offers.decline(second))
    expect news(ann, second) == "bo declined the offer."
      and news(bo, second) == "You declined the offer."
    expect bo.send(Server.offers.accept(second)) fails e and e.kind is :invalid
  })
}

test "an offer that's made up by hand is refused unless it fits and is even" {
  play(() => {
    Pair { ann, bo, pots, .. } = pair()
    hidden = post(bo, "Private", 80, 30)
    bo.send(Server.jobs.set_posted(hidden, false))
    (weeds, long) = (post(bo, "Weeds", 10, 30), post(bo, "Long", 80, 45))
    theirs = partner_of(ann, bo).possible.theirs
    for (job_ids, reason) in [
      (List.filled(1, weeds), "can't be traded"),
      (List.filled(1, hidden), "can't be traded"),
      (List.filled(2, pots), "can't be traded"),
      (List.filled(1, long), "isn't even"),
      (List<Text>(), "at least one job"),
    ] {
      mine = job_ids.map(job_id => Task { job_id, details: own_job(bo, job_id).details })
      forged = Server.offers.send(id_of(bo), Seen.of(Exchange { mine, theirs }))
      expect ann.send(forged) fails e and e.message.contains(reason)
    }
  })
}

test "a suggestion can't be accepted from a screen that's out of date" {
  play(() => {
    Pair { ann, bo, pots, .. } = pair()
    as_it_was = suggestion(ann, bo)
    match each(0..3) {
      0 => edit_job(bo, pots, it => { it.notes = "Nettles!" })
      1 => bo.send(Server.jobs.set_posted(pots, false))
      else => set_profile(bo, Profile { ..standing, entrance: :has_steps })
    }

    expect ann.send(as_it_was) fails e and e.message.contains("Have another look.")
  })
}

test "an offer ends as soon as it no longer fits" {
  play(() => {
    Pair { ann, bo, pots, .. } = pair()
    (id, job) = (offer(ann, bo), own_job(bo, pots))
    match each(0..5) {
      0 => edit_job(bo, pots, it => { it.minutes = 35 })
      1 => bo.send(Server.jobs.set_posted(pots, false))
      2 => bo.send(Server.jobs.remove(Seen.of(job)))
      3 => set_profile(bo, Profile { ..standing, entrance: :has_steps })
      else => suspend(bo)
    }

    expect phase(ann, id) is :ended
  })
}

test "an offer whose job is removed says why it ended, and still shows that job" with test_tabs {
  play(() => {
    Trio { ann, bo, vines, .. } = trio()
    edit_job(ann, vines, it => { it.notes = "Bring twine." })
    (id, since) = (offer(bo, ann), quiet_moment())
    ann.send(Server.jobs.remove(Seen.of(own_job(ann, vines))))
    expect phase(bo, id) is :ended and news(bo, id) == "One of its jobs was taken down."
    expect mail_to("bo", since).map(lines => lines[0])
      == ["About your trade with ann: One of its jobs was taken down."]
    expect bo.open_tab("/trades/{id}").texts(css(".mine .job-text > *"))
      == ["Vines", "190 cm high · 30 min", "Bring twine."]
  })
}

test "a change that doesn't touch an offer leaves it open" {
  play(() => {
    Pair { ann, bo, .. } = pair()
    id = offer(ann, bo)
    set_profile(ann, Profile { ..seated, entrance: :has_steps })
    bo.send(Server.jobs.set_posted(post(bo, "Other", 80, 30), false))
    expect phase(bo, id) is :my_turn
  })
}

test "two people who accept the same suggestion at once get one agreed trade" {
  play(() => {
    Pair { ann, bo, .. } = pair()
    sends = [(copy ann, suggestion(ann, bo)), (copy bo, suggestion(bo, ann))]
    ids = tasks.map_index(2, i => sends[i].0.send(sends[i].1))
    expect ids[0] == ids[1] and all_trades(ann).map(it => it.phase) == [Phase.under_way]
  })
}

test "three people race to accept offers of one job, and exactly one gets it" {
  play(() => {
    ann = enrolled("ann", seated)
    _ = post(ann, "Vines", 190, 30)
    helpers = ["bo", "cy", "di"].map(name => enrolled(name, standing))
    for helper in helpers { _ = post(helper, "Pots", 80, 30) }
    ids = helpers.map(helper => offer(ann, helper))

    simulate(only: [], () => {
      replies = tasks.map_index(3, i => helpers[i].post_call(Server.offers.accept(ids[i])))
      expect replies.count(reply => reply.status() == 200) == 1
      expect replies.count(reply => reply.contains("went into another trade")) == 2
      expect ids.count(id => phase(ann, id) is :under_way) == 1
    })
  })
}

test "an offer is accepted once, even if the server crashes or its disk fails" {
  play(() => {
    Pair { ann, bo, .. } = pair()
    (id, same_call) = (offer(ann, bo), bo.with_header("idempotency-key", "accept"))
    _ = simulate(() => same_call.post_call(Server.offers.accept(id)))
    same_call.send(Server.offers.accept(id))
    expect phase(ann, id) is :under_way
  })
}
