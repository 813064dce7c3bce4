// Scenes run the real main on a simulated network, disk and clock.
import gzip
import test_tabs { BrowserTab, css, open_tab }
import server/scenarios { TestClient, anonymous, becomes_true, checkpoint, wait }

// `joined` is for stet eval.
import ./helpers {
  adds_a_job, agreed, all_trades, contact_lines, joined, mailed_code, phase, post, sign_in_by_form,
  signed_in, tick, tick_notes, titles,
}
import ./jobs
import ./offers
import ./reset
import ./trades { Phase }

// Starts the server and runs a scene. Put any settings that the server needs here, as in "LIMIT=5".
pub fn play(scene: fn()) { play_on([], scene) }

fn play_on(files: [(Str, [u8])], scene: fn()) {
  settings: [Str] = [
    "ADMIN_EMAIL=admin@example.com",
    "ADMIN_PASSWORD=a-password",
    "SMTP={scenarios.mail_relay_address("smtp")}",
    "MAIL_FROM=app@example.com",
    "SITE_URL=https://app.example",
  ]

  scenarios.run(main, settings: settings, files: files, scene)
}

test "README.md's example goes from an empty club to a finished trade" with scenarios, test_tabs {
  play(() => {
    (bo, ann) = (open_tab("/"), open_tab("/", browser: "private"))
    sign_in_by_form(bo, "admin", "a-password")
    for label in ["Club", "Change Organizer", "Rename…"] { bo.click(label) }
    bo.type("Name", "Bo")
    bo.click("Save name")

    ann.click("Create an account")
    ann.type("Email", "ann@example.com")
    ann.type("Name", "Ann")
    ann.type("Password", "another-password")
    since = checkpoint()
    ann.click("Join")
    ann.type("Code", mailed_code("ann", since))
    ann.click("Join")
    expect becomes_true(15s, () => bo.is_visible("Admit Ann"))
    for label in ["Admit Ann", "Admit"] { bo.click(label) }
    expect becomes_true(15s, () => ann.is_visible("Profile"))

    fill_in_profile(ann, 40, 130, "I need step-free access")
    add_job(ann, "Tie up vines", 190, 40)
    fill_in_profile(bo, 100, 220, "I can manage steps")
    add_job(bo, "Pot up seedlings", 80, 30)

    ann.click("Partners")
    expect ann.texts(css(".task-lines span")) == ["Pot up seedlings", "Tie up vines"]
    for label in ["Look at the trade with Bo", "Accept and ask Bo"] { ann.click(label) }
    for label in ["Partners", "See the offer", "Accept this trade"] { bo.click(label) }
    expect bo.is_visible("Under way")
    for label in ["Done: Tie up vines", "Done: Pot up seedlings"] { bo.click(label) }
    expect bo.is_visible("Every job is done.")
    ann.click("Trades")
    expect ann.texts(css(".stats dd")) == ["30 min", "40 min", "1"]
  })
}

fn fill_in_profile(tab: BrowserTab, lowest: Int, highest: Int, mobility: Str) {
  tab.click("Profile")
  tab.type("Lowest", "{lowest}")
  tab.type("Highest", "{highest}")
  for label in [mobility, "My garden or patio is step-free", "Save profile"] { tab.click(label) }
}

fn add_job(tab: BrowserTab, title: Str, height: Int, minutes: Int) {
  for label in ["My jobs", "Add a job"] { tab.click(label) }
  tab.type("What needs doing?", title)
  tab.type("Height", "{height}")
  tab.type("Length", "{minutes}")
  tab.click("Add job")
}

// The journal of a real server, built before ticks had names or jobs a limit. Ann and Bo have
// agreed to trade Vines for Pots, and she has ticked Pots. He has 149 more jobs, each at 50 cm for
// an hour.
const store_before_job_limit: [u8] = embed "store_before_job_limit.gz"

// Tests hash passwords in their own way, so a real server's don't work.
fn after_a_reset(name: Str) -> TestClient {
  since = checkpoint()
  anonymous().send(Server.reset.send_link("{name}@example.com"))
  anonymous().send(Server.reset.set_password(mailed_code(name, since), "a-password"))
  signed_in(name)
}

test "a store from before the limit on jobs opens, with its nameless tick and its 150 jobs"
    with scenarios, test_tabs {
  journal = gzip.decompress(store_before_job_limit, max_output: 1_000_000)
  play_on([("data/state.1", journal[..])], () => {
    (ann, bo) = (after_a_reset("ann"), after_a_reset("bo"))
    trade = copy ann.send(Server.trades.open())[0]
    pots = trade.exchange.mine[0].job_id
    bo.send(tick(pots, trade.id))
    expect trade.done_ids == [pots] and tick_notes(ann, trade.id).is_empty()
    bo.send(tick(pots, trade.id, false))
    wait(2h)
    expect tick_notes(ann, trade.id) == ["Pots: Unticked by bo, 2 hours ago"]

    expect not adds_a_job(bo) and bo.send(Server.jobs.mine()).size == 150
    _ = post(ann, "Baskets", 210, 60)
    expect phase(ann, agreed(bo, ann)) is :under_way
  })
}

// The journal of a real server, built before jobs could be brought. Ann and Bo have finished one
// trade and have another under way, and Cy, whose garden has steps, has sent Bo an offer.
const store_before_benches: [u8] = embed "store_before_benches.gz"

test "a store from before benches shows what it did, and its offer can be accepted"
    with scenarios, test_tabs {
  journal = gzip.decompress(store_before_benches, max_output: 1_000_000)
  play_on([("data/state.1", journal[..])], () => {
    (ann, bo) = (after_a_reset("ann"), after_a_reset("bo"))
    tab = ann.open_tab("/")
    expect tab.texts(css(".suggestions .task-lines li > *"))
      == ["Bed", "50 cm · 1 h", "Baskets", "210 cm · 1 h"]
    expect tab.texts(css(".near-misses strong")) == ["cy"]
    expect not bo.send(Server.jobs.mine()).any(job => job.details.can_be_brought)
    expect tab.is_visible("Add a bench")

    all = all_trades(bo)
    expect all.map(it => (it.phase, titles(it.exchange.mine + it.exchange.theirs).join(" for ")))
      == [
        (Phase.my_turn, Text("Arch for Hedge")),
        (Phase.under_way, Text("Vines for Pots")),
        (Phase.finished, Text("Gutter for Bulbs")),
      ]
    expect contact_lines(ann, all[1].id) == ["bo's address", "bo's phone", "bo's gate"]
    expect contact_lines(bo, all[1].id) == ["ann's address", "ann's phone", "ann's gate"]
    expect contact_lines(bo, all[0].id).is_empty() and contact_lines(bo, all[2].id).is_empty()

    bo.send(Server.offers.accept(all[0].id))
    expect contact_lines(bo, all[0].id) == ["cy's address", "cy's phone", "cy's gate"]
  })
}
