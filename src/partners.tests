import test_tabs { css }
import server/scenarios
import ../share/reach { Mobility }
import ./gardener { Profile }
import ./helpers {
  Trio, admitted, enrolled, id_of, partner_of, post, seated, set_profile, standing, suspend, tall,
  titles, trio,
}
import ./jobs
import ./main { play }

with scenarios

test "nobody is offered a job outside their reach, or one that isn't posted" {
  play(() => {
    (ann, bo) = (enrolled("ann", seated), enrolled("bo", standing))
    for height in [39, 40, 130, 131] { _ = post(bo, "At {height}", height, 30) }
    bo.send(Server.jobs.set_posted(post(bo, "Private", 80, 30), false))
    _ = (post(ann, "Vines", 190, 30), post(ann, "Weeds", 10, 30))

    found = partner_of(ann, bo).possible
    expect titles(found.mine) == ["At 130", "At 40"] and titles(found.theirs) == ["Vines"]
  })
}

test "steps keep out only those who need step-free access" {
  play(() => {
    (ann, bo) = (enrolled("ann", seated), enrolled("bo", standing))
    cy = enrolled("cy", Profile { ..standing, entrance: :has_steps })
    _ = (post(cy, "Pots", 110, 30), post(ann, "Vines", 190, 30))

    expect partner_of(ann, cy).possible.mine.is_empty() and partner_of(ann, cy).suggested is none
    expect titles(partner_of(cy, ann).possible.mine) == ["Vines"]
    expect partner_of(cy, ann).possible.theirs.is_empty()
    expect titles(partner_of(bo, cy).possible.mine) == ["Pots"]
  })
}

test "partners are listed by how much they'd do that you can't, without those who are suspended" {
  play(() => {
    ann = enrolled("ann", seated)
    _ = (post(ann, "Vines", 190, 30), post(ann, "Baskets", 210, 60), post(ann, "Pots", 110, 120))
    for (name, minutes) in [
      ("one-way", 0), ("pots", 120), ("vines", 30), ("baskets", 60), ("gone", 90),
    ] {
      other = enrolled(name, standing)
      if minutes > 0 { _ = post(other, "Seedlings", 80, minutes) }
      if name == "gone" { suspend(other) }
    }

    _ = enrolled("no-use", Profile { ..standing, reach: Reach { low: 0, high: 20 } })
    names = ann.send(Server.partners.list(10)).partners.map(found => found.neighbor.name)
    expect names == ["baskets", "vines", "pots", "one-way"]
    expect admitted("new").send(Server.partners.list(10)).partners.is_empty()
    expect ann.send(Server.partners.one(id_of(ann))) fails e and e.kind is :not_found
  })
}

// ## Through the page

test "a new member is led to their profile, and then to their jobs" with test_tabs {
  play(() => {
    ann = admitted("ann")
    expect ann.open_tab("/").is_visible("Fill in your profile")
    set_profile(ann, seated)
    expect ann.open_tab("/").is_visible("Post a job")
    _ = post(ann, "Vines", 190, 30)
    expect ann.open_tab("/").has_text(css(".empty"), "There's no even trade yet.")
  })
}

test "the first screen shows each side of a trade, and why others aren't a match" with test_tabs {
  play(() => {
    (ann, bo) = (enrolled("ann", seated), enrolled("bo", standing))
    _ = (post(ann, "Vines", 190, 65), post(ann, "Weeds", 10, 30))
    _ = (post(bo, "Pots", 80, 20), post(bo, "Bed", 50, 40), post(bo, "Hedge", 90, 200))
    _ = enrolled("cy", standing)
    _ = post(enrolled("di", standing), "Trays", 80, 10)
    _ = post(
      enrolled("ed", Profile { ..standing, reach: Reach { low: 60, high: 90 } }),
      "Bulbs",
      40,
      10,
    )

    tab = ann.open_tab("/")
    expect tab.texts(css(".suggestions h3")) == ["bo"]
    expect tab.texts(css(".suggestions .neighbor small")) == ["Orchard Hill · Works at 100–220 cm"]
    expect tab.texts(css(".mine .task-lines span")) == ["Pots", "Bed"]
    expect tab.texts(css(".theirs .task-lines small")) == ["190 cm · 1 h 5 min"]
    expect tab.texts(css(".side-heading span"))
      == ["You do for bo", "1 h", "bo does for you", "1 h 5 min"]
    expect tab.texts(css(".near-misses strong")) == ["cy", "di", "ed"]
    expect tab.texts(css(".near-misses small")) == [
      "They could do 1 of your jobs, but have none open that you can do.",
      "You could help each other, but the lengths don't come out even. Try splitting a job.",
      "You could do 1 of their jobs, but have none open that they can do. They work at 60–90 cm.",
    ]
  })
}

test "a long list of partners is shown ten at a time" with test_tabs {
  play(() => {
    ann = enrolled("ann", seated)
    _ = post(ann, "Vines", 190, 30)
    for number in 0..11 {
      _ = post(enrolled("helper{number}", standing), "Pots", 80, 30)
    }

    tab = ann.open_tab("/")
    expect tab.count(css(".suggestions article")) == 10
    tab.click("Show more partners")
    expect tab.count(css(".suggestions article")) == 11 and not tab.is_visible("Show more partners")
  })
}

test "a partner's screen says whether their garden has steps" with test_tabs {
  play(() => {
    (ann, bo) =
      (enrolled("ann", Profile { ..seated, entrance: :has_steps }), enrolled("bo", standing))
    expect ann.open_tab("/partners/{id_of(bo)}").texts(css(".neighbor .badge"))
      == ["Step-free garden"]
    expect bo.open_tab("/partners/{id_of(ann)}").texts(css(".neighbor .badge"))
      == ["Garden has steps"]
  })
}

test "a member who has no bench is invited to add one, which others then see" with test_tabs {
  play(() => {
    (ann, bo) = (enrolled("ann", seated), enrolled("bo", standing))
    tab = ann.open_tab("/")
    tab.click("Add a bench")
    tab.type("Bench height", "75")
    tab.click("Save profile")
    tab.visit("/")
    expect not tab.is_visible("Add a bench")
    expect bo.open_tab("/partners/{id_of(ann)}").texts(css(".neighbor .badge"))
      == ["Step-free garden", "Bench at 75 cm"]
  })
}

test "a near miss says that a garden has steps, only to someone whom they keep out" with test_tabs {
  play(() => {
    Trio { ann, .. } = trio(are_pots_marked: true)
    _ = enrolled("di", tall)
    (mobility, ending) =
      each<(Mobility, Text)>((:needs_step_free, " Their garden has steps."), (:manages_steps, ""))

    // Without her bench, and at this reach, she can't do Cy's trays either way.
    set_profile(ann, Profile { ..seated, mobility, reach: Reach { low: 60, high: 130 } })
    tab = ann.open_tab("/")
    reason: Text = "They could do 1 of your jobs, but have none open that you can do."
    expect tab.texts(css(".near-misses strong")) == ["bo", "cy", "di"]
    expect tab.texts(css(".near-misses small")) == [reason, reason + ending, reason]
  })
}

test "without her bench, a partner behind steps is only nearly a match" with test_tabs {
  play(() => {
    Trio { ann, .. } = trio(are_pots_marked: true)
    expect ann.open_tab("/").texts(css(".suggestions h3")) == ["bo", "cy"]
    set_profile(ann, seated)
    tab = ann.open_tab("/")
    expect tab.texts(css(".near-misses strong")) == ["cy"]
    expect tab.has_text(css(".near-misses"), "Their garden has steps.")
    expect tab.is_visible("Add a bench")
  })
}
