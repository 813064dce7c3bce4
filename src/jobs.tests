import json
import tasks
import test_tabs { BrowserTab, css }
import server/scenarios { kill, start, wait }
import ./helpers {
  Pair, adds_a_job, agreed, edit_job, enrolled, no_room, offer, own_job, pair, post, post_marked,
  seated, standing, tick, weeding, with_bench,
}
import ./main { play }
import ./offers

with scenarios

test "a member adds a job, takes it down, edits it and removes it" with test_tabs {
  play(() => {
    ann = enrolled("ann", seated)
    tab = ann.open_tab("/jobs")
    expect tab.count(css(".empty")) == 1
    tab.click("Add a job")
    tab.click("Tie up vines")
    tab.type("Length", "75")
    tab.click("Add job")
    expect tab.texts(css(".job .facts")) == ["190 cm high · 1 h 15 min"]
    expect ann.send(Server.jobs.mine())[0].stage is :posted

    tab.click("Posted for help: Tie up vines")
    expect ann.send(Server.jobs.mine())[0].stage is :kept

    tab.click("Change Tie up vines")
    tab.click("Edit…")
    tab.type("Notes for the helper", "The twine is in the shed.")
    tab.click("Save job")
    expect tab.texts(css(".job .notes")) == ["The twine is in the shed."]

    tab.click("Change Tie up vines")
    tab.click("Remove…")
    tab.click("Remove")
    expect ann.send(Server.jobs.mine()).is_empty()
  })
}

test "a job that's too long is explained, and one can be added without posting it" with test_tabs {
  play(() => {
    ann = enrolled("ann", seated)
    tab = ann.open_tab("/jobs")
    tab.click("Add a job")
    tab.click("Weed a border")
    tab.type("Length", "241")
    tab.click("Post it for help")
    tab.click("Add job")
    expect tab.is_visible("Enter from 5 to 240 minutes. Split a longer job into parts.")
    tab.type("Length", "240")
    tab.click("Add job")
    expect ann.send(Server.jobs.mine()).map(job => job.stage) == [Stage.kept]
  })
}

test "a title can have 80 characters and notes 500, and no more" with test_tabs {
  (title, notes) = ("é".repeat(80), "é".repeat(500))
  play(() => {
    ann = enrolled("ann", with_bench)
    tab = ann.open_tab("/jobs")
    tab.click("Add a job")
    tab.click("Tie up vines")
    for (typed_title, typed_notes, refusal) in [
      (title + "é", copy notes, "Say what needs doing, in up to 80 characters."),
      (copy title, notes + "é", "Keep the notes to 500 characters."),
    ] {
      add_with_words(tab, typed_title, typed_notes)
      expect tab.is_visible(refusal)
      body = json.fill(
        `{"details": {"title": ?, "height": 190, "minutes": 30, "notes": ?}, "is_posted": true}`,
        typed_title,
        typed_notes,
      )
      reply = ann.post("/_calls/jobs/add", body)
      expect reply.status() == 400 and reply.contains(refusal)
    }

    add_with_words(tab, title, notes)
    expect ann.send(Server.jobs.mine()).map(job => (job.details.title, job.details.notes))
      == [(title, notes)]
  })
}

fn add_with_words(tab: BrowserTab, title: Str, notes: Str) {
  tab.type("What needs doing?", title)
  tab.type("Notes for the helper", notes)
  tab.click("Add job")
}

test "a job is added once, whatever the network does, and outlasts a restart" with test_tabs {
  play(() => {
    ann = enrolled("ann", seated)
    tab = ann.open_tab("/jobs")
    tab.click("Add a job")
    tab.click("Tie up vines")
    tab.set_network(each(:lost_request(1), :lost_reply(1)))
    tab.click("Add job")
    wait(45s)
    kill()
    start([])
    expect ann.send(Server.jobs.mine()).size == 1
  })
}

test "nobody can edit, post or remove someone else's job" {
  play(() => {
    (ann, bo) = (enrolled("ann", seated), enrolled("bo", standing))
    vines = own_job(ann, post(ann, "Vines", 190, 30))
    unchanged = Edit.of(vines.details, vines.details)
    expect bo.send(Server.jobs.change(vines.id, unchanged)) fails e and e.kind is :not_found
    expect bo.send(Server.jobs.set_posted(vines.id, false)) fails e and e.kind is :not_found
    expect bo.send(Server.jobs.remove(Seen.of(vines))) fails e and e.kind is :not_found
  })
}

test "jobs are listed and drawn from the highest down, against their owner's reach" with test_tabs {
  play(() => {
    ann = enrolled("ann", seated)
    _ = (post(ann, "Pots", 130, 20), post(ann, "Weeds", 10, 60), post(ann, "Vines", 190, 30))
    tab = ann.open_tab("/jobs")
    expect tab.texts(css(".job strong")) == ["Vines", "Pots", "Weeds"]
    expect tab.texts(css(".job:has(.beyond) .pin")) == ["1", "3"]
    expect tab.attribute(css(".wall"), "aria-label")
      == "Your reach: 40–130 cm. Job 1 is at 190 cm. Job 2 is at 130 cm. Job 3 is at 10 cm."

    // The ground is at 320, and the drawing's units are centimeters.
    expect tab.attribute(css(".band"), "y") == "190"
      and tab.attribute(css(".band"), "height") == "90"
    expect tab.attribute(css(".flower.mine .heart"), "cy") == "190"
    expect tab.texts(css(".flower.theirs text")) == ["1", "3"]
  })
}

// ## The mark

const mark = "I could bring it to a helper and take it home again"

test "a job is marked as it's added or edited, and the list shows that" with test_tabs {
  play(() => {
    tab = enrolled("ann", seated).open_tab("/jobs")
    for idea in ["Tie up vines", "Pot up seedlings"] {
      tab.click("Add a job")
      tab.click(idea)
      if idea == "Pot up seedlings" { tab.click(mark) }
      tab.click("Add job")
    }

    expect tab.texts(css(".job:has(.mark) small"))
      == ["80 cm high · 30 min", "Can be brought to a helper"]
    for title in ["Tie up vines", "Pot up seedlings"] {
      tab.click("Change {title}")
      tab.click("Edit…")
      tab.click(mark)
      tab.click("Save job")
    }

    expect tab.texts(css(".job:has(.mark) strong")) == ["Tie up vines"]
  })
}

test "a done job keeps its mark when it's posted again" with test_tabs {
  play(() => {
    (ann, bo) = (enrolled("ann", seated), enrolled("bo", standing))
    (_, pots) = (post(ann, "Vines", 190, 30), post_marked(bo, "Pots", 80, 30))
    ann.send(tick(pots, agreed(ann, bo)))
    tab = bo.open_tab("/jobs")
    tab.click("Post Pots again")
    expect tab.count(css(".done-jobs .mark")) == 1 and tab.count(css(".job .mark")) == 1
  })
}

// ## A hundred jobs

test "a member who has a hundred jobs that aren't done can do anything but add another" {
  play(() => {
    Pair { ann, bo, pots, .. } = pair()
    ids = List.filled_by(99, i => bo.send(Server.jobs.add(weeding, i < 59)))
    expect not adds_a_job(bo, is_posted: true) and not adds_a_job(bo, is_posted: false)

    edit_job(bo, ids[0], it => { it.minutes = 45 })
    bo.send(Server.jobs.set_posted(ids[98], true))
    id = offer(bo, ann)
    ann.send(Server.offers.accept(id))
    expect not adds_a_job(bo)

    ann.send(tick(pots, id))
    expect adds_a_job(bo) and not adds_a_job(bo)
    ann.send(tick(pots, id, false))
    expect bo.send(Server.jobs.mine()).count(job => job.stage is not :done) == 101
    bo.send(Server.jobs.remove(Seen.of(own_job(bo, ids[0]))))
    expect not adds_a_job(bo)
    bo.send(Server.jobs.remove(Seen.of(own_job(bo, ids[1]))))
    expect adds_a_job(bo) and not adds_a_job(bo) and adds_a_job(ann)
  })
}

test "the screen explains the limit, for a new job and for one that's posted again" with test_tabs {
  play(() => {
    Pair { ann, bo, pots, .. } = pair()
    ann.send(tick(pots, agreed(ann, bo)))
    for _ in 0..100 { expect adds_a_job(bo) }
    tab = bo.open_tab("/jobs")
    if each(true, false) {
      tab.click("Post Pots again")
    } else {
      tab.click("Add a job")
      tab.click("Weed a border")
      tab.click("Add job")
    }

    expect tab.has_text(css("body"), no_room) and tab.count(css(".job")) == 100
  })
}

test "of several jobs that are added at once, only one gets the last place" {
  play(() => {
    bo = enrolled("bo", standing)
    for _ in 0..99 { expect adds_a_job(bo) }
    expect tasks.map_index(4, _ => adds_a_job(bo)).count(is_added => is_added) == 1
  })
}
