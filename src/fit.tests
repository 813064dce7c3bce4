// Where a job is done, and what happens when it stops fitting there.
import calls { Edit, Seen }
import tasks
import server/scenarios { TestClient, kill, start }
import ../share/reach { Reach }
import ../share/task { Details, Place, total_minutes }
import ./gardener { Profile }
import ./helpers {
  Trio, add_di, agreed, edit_job, id_of, news, offer, own_job, partner_of, phase, places, post,
  post_marked, saving_profile, seated, set_profile, set_profile_despite_warning, suggested_places,
  tall, tick, tick_with_yes, totals, trio, with_bench, with_steps,
}
import ./main { play }
import ./offers
import ./profile
import ./trades { Phase }

with scenarios

fn agreed_places(member: TestClient, id: Str) -> Text {
  places(member.send(Server.trades.one(id)).exchange)
}

test "a marked job is offered at the helper's bench, unless it fits in its owner's garden" {
  play(() => {
    Trio { ann, bo, cy, .. } = trio(are_pots_marked: true)
    expect suggested_places(ann, cy) == "Trays (bench) for Vines (garden)"
    expect suggested_places(cy, ann) == "Vines (garden) for Trays (bench)"
    expect suggested_places(ann, bo) == "Pots (garden) for Vines (garden)"
    set_profile(ann, seated)
    expect suggested_places(ann, cy) == "none"
  })
}

test "a side may mix both places" {
  play(() => {
    Trio { ann, bo, .. } = trio(are_pots_marked: true)
    _ = (post(ann, "Baskets", 210, 20), post_marked(bo, "Tubs", 10, 20))
    expect suggested_places(ann, bo)
      == "Pots (garden), Tubs (bench) for Baskets (garden), Vines (garden)"
  })
}

test "the best suggestion goes by a brought job's own height" {
  play(() => {
    Trio { ann, cy, .. } = trio()

    // Both would be worked at one height, but Cy can reach the cuttings at home.
    _ = post_marked(cy, "Cuttings", 100, 30)
    expect suggested_places(ann, cy) == "Trays (bench) for Vines (garden)"
  })
}

test "a brought job's own height doesn't matter, but one that isn't marked can't be brought" {
  play(() => {
    Trio { ann, cy, .. } = trio()
    (_, border) = (post_marked(cy, "Tubs", 10, 20), post(cy, "Border", 10, 20))
    _ = post(ann, "Baskets", 210, 20)
    expected = "Trays (bench), Tubs (bench) for Baskets (garden), Vines (garden)"
    expect suggested_places(ann, cy) == expected
    possible = partner_of(ann, cy).possible
    expect places(possible) == expected
    expect total_minutes(possible.mine) == 50 and total_minutes(possible.theirs) == 50

    var forged = copy possible
    details = Details { ..own_job(cy, border).details, can_be_brought: each(false, true) }
    forged.mine[1] = Task { job_id: border, details, place: each(Place.garden, Place.bench) }
    expect ann.send(Server.offers.send(id_of(cy), Seen.of(forged))) fails e
      and e.message.contains("can't be traded")

    id = agreed(ann, cy)
    for task in possible.mine + possible.theirs { ann.send(tick(task.job_id, id)) }
    expect phase(ann, id) is :finished
    expect totals(ann) == (50, 50, 1) and totals(cy) == (50, 50, 1)
  })
}

test "nobody is asked to bring a job to a garden that they can't enter" {
  play(() => {
    Trio { bo, cy, .. } = trio(are_pots_marked: true)
    di = add_di(bo, cy)
    expect partner_of(cy, di).possible.mine.is_empty()
    expect suggested_places(bo, di) == "Seedlings (bench) for Pots (garden)"
    expect suggested_places(di, bo) == "Pots (garden) for Seedlings (bench)"
  })
}

test "a brought job stays at its bench until that's removed, and is never moved to the garden" {
  play(() => {
    Trio { ann, cy, .. } = trio()
    id = agreed(ann, cy)
    set_profile(ann, Profile { ..with_bench, bench: 80 })
    set_profile(cy, tall)
    kill()
    start([])
    expect phase(ann, id) is :under_way
    expect agreed_places(ann, id) == "Trays (bench) for Vines (garden)"

    expect set_profile_despite_warning(ann, seated).contains("your trade with cy")
    expect news(cy, id) == "A profile changed, and one of its jobs no longer fits."
    expect agreed_places(ann, id) == "Trays (bench) for Vines (garden)"
    expect suggested_places(ann, cy) == "Trays (garden) for Vines (garden)"
  })
}

test "a job that stops fitting in its owner's garden is never moved to the bench" {
  play(() => {
    Trio { ann, bo, .. } = trio(are_pots_marked: true)
    id = agreed(ann, bo)
    expect set_profile_despite_warning(bo, with_steps).contains("your trade with ann")
    expect phase(ann, id) is :ended
    expect suggested_places(ann, bo) == "Pots (bench) for Vines (garden)"
  })
}

test "a bench can be removed once its job is done, and that job then can't be unticked" {
  play(() => {
    Trio { ann, cy, trays, .. } = trio()
    id = agreed(ann, cy)
    set_profile(cy, tall)
    ann.send(tick(trays, id))
    set_profile(ann, seated)
    expect phase(ann, id) is :under_way
    expect cy.send(tick_with_yes(trays, id, false)) fails e
      and e.message.contains("has to stay ticked")
  })
}

test "a trade ends when a job's owner could no longer bring it in" {
  play(() => {
    Trio { ann, cy, vines, .. } = trio()
    id = agreed(ann, cy)
    cy.send(tick(vines, id))
    set_profile(cy, Profile { ..with_steps, mobility: :needs_step_free })
    expect phase(ann, id) is :under_way
    warning = set_profile_despite_warning(ann, Profile { ..with_bench, entrance: :has_steps })
    expect warning == "A job in your trade with cy would no longer fit."
    expect phase(ann, id) is :ended and own_job(ann, vines).stage is :done
  })
}

test "a suggestion is refused if a place has changed, and an offer ends if the mark comes off" {
  play(() => {
    Trio { ann, cy, trays, .. } = trio()
    seen = Seen.of(partner_of(ann, cy).suggested else never)
    set_profile(cy, tall)
    expect ann.send(Server.offers.send(id_of(cy), seen)) fails e
      and e.message.contains("Have another look.")
    expect suggested_places(ann, cy) == "Trays (garden) for Vines (garden)"

    id = offer(ann, cy)
    edit_job(cy, trays, it => { it.can_be_brought = false })
    expect phase(ann, id) is :ended and news(ann, id) == "One of its jobs was edited."
  })
}

test "a bench's new height isn't a new place, but removing it ends an offer unasked" {
  play(() => {
    Trio { ann, cy, .. } = trio()
    seen = Seen.of(partner_of(cy, ann).suggested else never)
    set_profile(ann, Profile { ..with_bench, reach: Reach { low: 90, high: 130 }, bench: 100 })
    id = cy.send(Server.offers.send(id_of(ann), seen))
    set_profile(ann, seated)
    expect phase(cy, id) is :ended
  })
}

test "accepting the same jobs in another place doesn't agree to a waiting offer" {
  play(() => {
    Trio { ann, cy, .. } = trio()
    id = offer(ann, cy)
    set_profile(cy, tall)
    expect offer(cy, ann) fails e and e.message.contains("already have an offer")
    cy.send(Server.offers.accept(id))
    expect agreed_places(cy, id) == "Vines (garden) for Trays (bench)"
  })
}

test "a bench that's removed as its offer is accepted never leaves a job with nowhere to go" {
  play(() => {
    Trio { ann, cy, .. } = trio()
    id = offer(ann, cy)
    removal = saving_profile(Edit.of(some(with_bench), some(seated)))
    simulate(only: [], () => {
      replies = tasks.map_index(2, i => {
        if i == 0 { ann.post_call(removal) } else { cy.post_call(Server.offers.accept(id)) }
      })

      // Whichever comes second is refused: she's warned, or he's told that the offer has ended.
      expect replies.count(reply => reply.status() == 200) == 1
      has_bench = ann.send(Server.profile.mine()) == with_bench
      expect phase(ann, id) == if has_bench { Phase.under_way } else { Phase.ended }
    })
  })
}
