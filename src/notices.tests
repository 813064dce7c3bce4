import calls { Edit }
import tasks
import server/scenarios {
  Checkpoint, TestClient, anonymous, checkpoint, kill, move_clock, set_peer, start, wait,
}
import ./helpers {
  Pair, Trio, agreed, call_it_off, enrolled, id_of, joined, mail_to, offer, pair, phase, post,
  quiet_moment, seated, set_profile, signed_in, standing, tick, trio,
}
import ./main { play }
import ./jobs as garden_jobs
import ./offers
import ./people
import ./messages
import ./reset
import ./trades

with scenarios

test "an organizer hears of a newcomer, who hears when they're admitted" {
  play(() => {
    since = checkpoint()
    ann = joined("ann")
    expect mail_to("admin", since)
      == [["Someone has asked to join the club.", "", "https://app.example/club"]]
    later = quiet_moment()
    signed_in("admin").send(Server.people.admit(id_of(ann)))
    expect mail_to("ann", later).size == 1
  })
}

test "each partner hears what the other has done with an offer" {
  play(() => {
    Pair { ann, bo, .. } = pair()
    since = quiet_moment()
    id = offer(ann, bo)
    bo.send(Server.offers.accept(id))
    link: Text = "https://app.example/trades/{id}"
    expect mail_to("bo", since) == [["ann would like to trade garden jobs with you.", "", link]]
    expect mail_to("ann", since) == [["About your trade with bo: You've both accepted.", "", link]]
  })
}

test "a run of messages brings one mail" {
  play(() => {
    Pair { ann, bo, .. } = pair()
    id = offer(ann, bo)
    since = quiet_moment()
    for _ in 0..3 { ann.send(Server.messages.send(id, "Hello")) }
    expect mail_to("bo", since).size == 1 and mail_to("ann", since).is_empty()
    wait(1h)
    ann.send(Server.messages.send(id, "I have to cancel Saturday."))
    expect mail_to("bo", since).size == 2
  })
}

test "mail outlasts two days without the relay, and is given up after three" {
  (outage, mails) = each((48h, 1), (80h, 0))
  play(() => {
    Trio { ann, bo, .. } = trio()
    since = quiet_moment()
    set_peer("smtp", :down)
    id = offer(ann, bo)
    wait(outage)
    set_peer("smtp", :ok)
    wait(12h)
    expect mail_to("bo", since).size == mails and phase(bo, id) is :my_turn
  })
}

test "a stranger can't put their own link in the club's mail to an organizer" {
  play(() => {
    since = checkpoint()
    _ = joined("mal", typed_name: "Your password expires today.\n\nhttps://evil.example\n\n\nSam")
    mails = mail_to("admin", since)
    expect mails.size == 1 and not mails[0].has("https://evil.example")
  })
}

table Piece       | text: Str {
  word            | "Sam"
  space           | " "
  link            | "evil.example"
  line_feed       | "\n"
  carriage_return | "\r"
  line_separator  | "\u{2028}"
}

fn name_from(pieces: [Piece]) -> Text {
  "A{pieces.map(piece => piece.text).join("")}".first_bytes(100)
}

test "nothing that a stranger types is mailed to an organizer" (pieces: List<Piece>) {
  set_time_limit(5m)
  play(() => {
    since = checkpoint()
    _ = (joined("ann"), joined("mal", typed_name: name_from(pieces)))
    mails = mail_to("admin", since)
    expect mails.size == 2 and mails[0] == mails[1]
  })
}

test "a notice is one line and a link, whatever a member is called" (pieces: List<Piece>) {
  set_time_limit(5m)
  play(() => {
    Pair { ann, bo, .. } = pair()
    _ = signed_in("admin").send(Server.people.rename(id_of(ann), Edit.of("ann", name_from(pieces))))
    since = quiet_moment()
    id = offer(ann, bo)
    ann.send(Server.messages.send(id, "Hello"))
    ann.send(Server.offers.withdraw(id))
    mails = mail_to("bo", since)
    expect mails.size == 3
    for lines in mails {
      expect lines.size == 3 and lines[2] == "https://app.example/trades/{id}"
      expect not lines[0].contains("\u{2028}")
    }
  })
}

// ## Twenty a day

test "a hundred offers bring twenty mails, and other mail still comes" {
  play(() => {
    (Pair { ann, bo, .. }, cy) = (pair(), enrolled("cy", standing))
    _ = post(cy, "Pots", 50, 30)
    since = quiet_moment()
    for _ in 0..100 { bo.send(Server.offers.withdraw(offer(bo, ann))) }
    expect mail_to("ann", since).size == 20

    kill()
    start([])
    id = offer(bo, ann)
    expect ann.send(Server.trades.open()).map(trade => trade.id) == [id]
    expect mail_to("ann", since).size == 20
    _ = offer(cy, ann)
    expect mail_to("ann", since).size == 21
    anonymous().send(Server.reset.send_link("ann@example.com"))
    expect mail_to("ann", since).size == 22

    wait(15h)
    bo.send(Server.offers.withdraw(id))
    expect mail_to("ann", since)[22..].map(lines => lines[0])
      == ["About your trade with bo: bo withdrew the offer."]
  })
}

test "finishing and reopening a trade counts towards the same twenty, in one direction" {
  play(() => {
    Pair { ann, bo, vines, pots } = pair()
    since = quiet_moment()
    id = agreed(bo, ann)
    bo.send(tick(pots, id))
    for _ in 0..50 {
      for is_done in [true, false] { bo.send(tick(vines, id, is_done)) }
    }

    bo.send(Server.messages.send(id, "Sorry!"))
    expect mail_to("ann", since).size == 20 and phase(ann, id) is :under_way
    expect ann.send(Server.messages.list(id, 50)).messages.map(it => it.text) == ["Sorry!"]
    later = checkpoint()
    ann.send(Server.messages.send(id, "Never mind."))
    expect mail_to("bo", later).size == 1
  })
}

// Each way for a member to cause mail again and again, with how many one round of it brings.
table Doing      | mails: Int {
  withdraw_offer | 2
  spoil_offer    | 2
  decline_offer  | 1
  call_off       | 2
  reopen         | 2
  write          | 1
}

// Ann's partner has a trade with her that only lacks `last_job`, and `spare_job` to offer her.
data Partner { client: TestClient, trade_id: Text, last_job: Text, spare_job: Text }

fn Partner.new(name: Str, ann: TestClient) -> Partner {
  client = enrolled(name, standing)
  (last_job, pots) = (post(ann, "Vines", 190, 30), post(client, "Pots", 80, 30))
  trade_id = agreed(ann, client)
  client.send(tick(pots, trade_id))
  Partner { spare_job: post(client, "Bed", 50, 60), client, trade_id, last_job }
}

fn Partner.act(self, doing: Doing, ann: TestClient) {
  match doing {
    :withdraw_offer => @client.send(Server.offers.withdraw(offer(@client, ann)))
    :spoil_offer => {
      _ = offer(@client, ann)
      for is_posted in [false, true] {
        @client.send(Server.garden_jobs.set_posted(@spare_job, is_posted))
      }
    }
    :decline_offer => @client.send(Server.offers.decline(offer(ann, @client)))
    :call_off => call_it_off(@client, agreed(ann, @client))
    :reopen => for is_done in [true, false] { @client.send(tick(@last_job, @trade_id, is_done)) }
    :write => for writer in [@client, ann] { writer.send(Server.messages.send(@trade_id, "Hello")) }
  }
}

// Setting a partner up brings Ann a mail, which would be one of that day's twenty.
fn fresh_day() -> Checkpoint {
  move_clock(24h)
  quiet_moment()
}

type Pause = brief | restart | until_late_evening | past_midnight

data Burst { doing: Doing, rounds: Int, is_by_bo: Bool, pause: Pause } where 6 <= rounds <= 12

const day_ms = 86_400_000

test "whatever each member does, the first twenty of their mails in a day come" (
  bursts: [Burst; 6],
) {
  set_time_limit(5m)
  play(() => {
    ann = enrolled("ann", seated)
    (bo, cy) = (Partner("bo", ann), Partner("cy", ann))
    _ = post(ann, "Baskets", 210, 60)
    var caused = Map<(Bool, Int), Int>()  // by who it was, and the day
    since = fresh_day()
    for burst in bursts {
      partner = if burst.is_by_bo { bo } else { cy }
      for _ in 0..burst.rounds { partner.act(burst.doing, ann) }
      now = checkpoint().at
      caused.get_or_insert((burst.is_by_bo, now / day_ms), 0) += burst.rounds * burst.doing.mails
      expect mail_to("ann", since).size == caused.values().sum(count => min(count, 20))

      rest_of_day = Duration.from_ms(day_ms - checkpoint().at % day_ms)
      match burst.pause {
        :brief => {}
        :restart => {
          kill()
          start([])
        }
        :until_late_evening => if rest_of_day > 5m { move_clock(rest_of_day - 5m) }
        :past_midnight => move_clock(rest_of_day)
      }
    }
  })
}

test "two members who cause mail at the same time get twenty each" {
  play(() => {
    ann = enrolled("ann", seated)
    partners = [Partner("bo", ann), Partner("cy", ann)]
    _ = post(ann, "Baskets", 210, 60)
    since = fresh_day()
    _ = tasks.map_index(4, i => {
      doing = if i < 2 { Doing.reopen } else { Doing.withdraw_offer }
      for _ in 0..8 { partners[i % 2].act(doing, ann) }
    })

    expect mail_to("ann", since).size == 40
  })
}

test "asking to join is one of the twenty, and a welcome isn't" {
  play(() => {
    (organizer, since) = (signed_in("admin"), quiet_moment())
    set_profile(organizer, seated)
    bo = enrolled("bo", standing)
    _ = (post(organizer, "Vines", 190, 30), post(bo, "Pots", 80, 30))
    for _ in 0..11 {
      bo.send(Server.offers.withdraw(offer(bo, organizer)))
      organizer.send(Server.offers.withdraw(offer(organizer, bo)))
    }

    // Bo has had a code, a welcome, and twenty more.
    expect mail_to("admin", since).size == 20 and mail_to("bo", since).size == 22
  })
}
