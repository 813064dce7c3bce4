// Scenes run the real main on a simulated network, disk and clock.
import gzip
import test_tabs { css }
import server/scenarios { TestClient, anonymous, checkpoint, wait }

// `joined` is for stet eval.
import ./helpers {
  adds_a_job, agreed, all_trades, contact_lines, joined, mailed_code, phase, post, signed_in, tick,
  tick_notes, titles,
}
import ./jobs
import ./offers
import ./reset
import ./trades { Phase }

// Starts the server and runs a scene. Put any settings that the server needs here, as in "LIMIT=5".
pub fn play(scene: fn()) { play_on([], scene) }

fn play_on(files: [(Str, [u8])], scene: fn()) {
  settings: [Str] = [
    "ADMIN_EMAIL=admin@example.com",
    "ADMIN_PASSWORD=a-password",
    "SMTP={scenarios.mail_relay_address("smtp")}",
    "MAIL_FROM=app@example.com",
    "SITE_URL=https://app.example",
  ]

  scenarios.run(main, settings: settings, files: files, scene)
}

// The journal of a real server, built before ticks had names or jobs a limit. Ann and Bo have
// agreed to trade Vines for Pots, and she has ticked Pots. He has 149 more jobs, each at 50 cm for
// an hour.
const store_before_job_limit: [u8] = embed "store_before_job_limit.gz"

// Tests hash passwords in their own way, so a real server's don't work.
fn after_a_reset(name: Str) -> TestClient {
  since = checkpoint()
  anonymous().send(Server.reset.send_link("{name}@example.com"))
  anonymous().send(Server.reset.set_password(mailed_code(name, since), "a-password"))
  signed_in(name)
}

test "a store from before the limit on jobs opens, with its nameless tick and its 150 jobs"
    with scenarios, test_tabs {
  journal = gzip.decompress(store_before_job_limit, max_output: 1_000_000)
  play_on([("data/state.1", journal[..])], () => {
    (ann, bo) = (after_a_reset("ann"), after_a_reset("bo"))
    trade = copy ann.send(Server.trades.open())[0]
    pots = trade.exchange.mine[0].job_id
    bo.send(tick(pots, trade.id))
    expect trade.done_ids == [pots] and tick_notes(ann, trade.id).is_empty()
    bo.send(tick(pots, trade.id, false))
    wait(2h)
    expect tick_notes(ann, trade.id) == ["Pots: Unticked by bo, 2 hours ago"]

    expect not adds_a_job(bo) and bo.send(Server.jobs.mine()).size == 150
    _ = post(ann, "Baskets", 210, 60)
    expect phase(ann, agreed(bo, ann)) is :under_way
  })
}

// The journal of a real server, built before jobs could be brought. Ann and Bo have finished one
// trade and have another under way, and Cy, whose garden has steps, has sent Bo an offer.
const store_before_benches: [u8] = embed "store_before_benches.gz"

test "a store from before benches shows what it did, and its offer can be accepted"
    with scenarios, test_tabs {
  journal = gzip.decompress(store_before_benches, max_output: 1_000_000)
  play_on([("data/state.1", journal[..])], () => {
    (ann, bo) = (after_a_reset("ann"), after_a_reset("bo"))
    tab = ann.open_tab("/")
    expect tab.texts(css(".suggestions .task-lines li > *"))
      == ["Bed", "50 cm · 1 h", "Baskets", "210 cm · 1 h"]
    expect tab.texts(css(".near-misses strong")) == ["cy"]
    expect not bo.send(Server.jobs.mine()).any(job => job.details.can_be_brought)
    expect tab.is_visible("Add a bench")

    all = all_trades(bo)
    expect all.map(it => (it.phase, titles(it.exchange.mine + it.exchange.theirs).join(" for ")))
      == [
        (Phase.my_turn, Text("Arch for Hedge")),
        (Phase.under_way, Text("Vines for Pots")),
        (Phase.finished, Text("Gutter for Bulbs")),
      ]
    expect contact_lines(ann, all[1].id) == ["bo's address", "bo's phone", "bo's gate"]
    expect contact_lines(bo, all[1].id) == ["ann's address", "ann's phone", "ann's gate"]
    expect contact_lines(bo, all[0].id).is_empty() and contact_lines(bo, all[2].id).is_empty()

    bo.send(Server.offers.accept(all[0].id))
    expect contact_lines(bo, all[0].id) == ["cy's address", "cy's phone", "cy's gate"]
  })
}
