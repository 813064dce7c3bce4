import json
import tasks
import test_tabs { BrowserTab, css }
import server/scenarios { TestClient, anonymous, becomes_true, checkpoint, wait }
import ./account
import ./helpers {
  Pair, admitted, enrolled, id_of, joined, mail_to, mailed_code, pair, partner_names, person_named,
  quiet_moment, restore, signed_in,
}
import ./main { play }
import ./partners
import ./people
import ./reset

with scenarios

test "a newcomer waits, and their screen opens up when they're admitted" with test_tabs {
  play(() => {
    office = signed_in("admin").open_tab("/club")
    ann = joined("ann")
    tab = ann.open_tab("/profile")
    expect tab.is_visible("Thanks for joining")
    expect ann.send(Server.people.admit(id_of(ann))) fails e and e.kind is :forbidden

    expect becomes_true(15s, () => office.texts(css(".newcomers small")) == ["ann@example.com"])
    office.click("Admit ann")
    office.click("Admit")
    expect office.count(css(".newcomers li")) == 0
    expect becomes_true(15s, () => tab.is_visible("Save profile"))
    expect not tab.is_visible("Club")
  })
}

test "someone who is turned away can't sign in, or be admitted from an old screen" with test_tabs {
  play(() => {
    (organizer, id) = (signed_in("admin"), id_of(joined("mal")))
    office = organizer.open_tab("/club")
    office.click("Turn away mal")
    office.click("Turn away")
    expect office.texts(css("td .badge")) == ["Turned away", "Organizer"]
    expect anonymous().send(Server.account.sign_in("mal@example.com", "a-password")) fails _
    expect organizer.send(Server.people.admit(id)) fails e and e.message.contains("turned away")
  })
}

test "a newcomer can't be made an organizer, and restoring one doesn't admit them" with test_tabs {
  play(() => {
    (organizer, id, since) = (signed_in("admin"), id_of(joined("dee")), quiet_moment())
    expect organizer.send(Server.people.set_organizer(id, true)) fails e
      and e.message == "Admit them first."
    organizer.send(Server.people.turn_away(id))
    restore("dee")

    dee = signed_in("dee")
    expect person_named("dee")?.standing == Standing.waiting
    expect dee.open_tab("/").is_visible("Thanks for joining")
    expect dee.send(Server.partners.list(10)) fails e and e.code == "waiting"
    expect mail_to("dee", since).is_empty()
  })
}

test "withdrawing an invitation ends its link, and frees its address for joining" {
  play(() => {
    (organizer, since) = (signed_in("admin"), checkpoint())
    organizer.send(Server.people.invite("eve", "eve@example.com"))
    code = mailed_code("eve", since)
    organizer.send(Server.people.withdraw((person_named("eve") else never).id))
    expect organizer.send(Server.people.list()).map(person => person.name) == ["Organizer"]
    expect anonymous().send(Server.reset.set_password(code, "a-password")) fails e
      and e.message == "This link has been used or has expired."

    _ = joined("eve")
    expect person_named("eve")?.standing == Standing.waiting
  })
}

test "an organizer invites someone, promotes them, and suspends them" with test_tabs {
  play(() => {
    (office, since) = (signed_in("admin").open_tab("/account"), checkpoint())
    office.click("Club")
    office.click("Invite someone")
    office.type("Their name", "ann")
    office.type("Their email", "ann@example.com")
    office.click("Invite")
    expect office.texts(css("td .badge")) == ["Invited", "Organizer"]
    anonymous().send(Server.reset.set_password(mailed_code("ann", since), "a-password"))

    ann = signed_in("ann")
    expect ann.send(Server.people.list()) fails e and e.kind is :forbidden
    expect becomes_true(15s, () => office.texts(css("td .badge")) == ["Member", "Organizer"])
    office.click("Change ann")
    office.click("Make an organizer")
    expect ann.send(Server.people.list()).size == 2
    office.click("Change ann")
    office.click("Suspend…")
    office.click("Suspend")
    expect ann.send(Server.people.list()) fails e and e.kind is :signed_out
    office.click("Change ann")
    office.click("Restore")
    expect signed_in("ann").send(Server.people.list()).size == 2
  })
}

test "a late Turn away doesn't suspend someone who has just been admitted" {
  play(() => {
    ann = admitted("ann")
    turning_away = Server.people.turn_away(id_of(ann))
    expect signed_in("admin").send(turning_away) fails e
      and e.message == "They've just been admitted."
    expect ann.send(Server.account.me()).role is :member
  })
}

test "a late Admit doesn't demote someone who has since become an organizer" {
  play(() => {
    (organizer, ann) = (signed_in("admin"), admitted("ann"))
    organizer.send(Server.people.set_organizer(id_of(ann), true))
    organizer.send(Server.people.admit(id_of(ann)))
    expect ann.send(Server.account.me()).role is :organizer
  })
}

test "an organizer can suspend another, even the first, but can't change themselves" {
  play(() => {
    (first, ann) = (signed_in("admin"), admitted("ann"))
    first.send(Server.people.set_organizer(id_of(ann), true))
    ann.send(Server.people.suspend(id_of(first)))
    expect first.send(Server.people.list()) fails e and e.kind is :signed_out
    expect ann.send(Server.people.suspend(id_of(ann))) fails e and e.kind is :forbidden
    expect ann.send(Server.people.set_organizer(id_of(ann), false)) fails e and e.kind is :forbidden
  })
}

// ## Asking first

test "Admit and Turn away ask first, so a second tap leaves the next one waiting" with test_tabs {
  (verb, outcome, mails) = each(("Admit", "Member", 1), ("Turn away", "Turned away", 0))
  play(() => {
    _ = (joined("dee"), joined("eve"))
    (office, since) = (signed_in("admin").open_tab("/club"), quiet_moment())
    (first_button, yes) =
      (css(".newcomers li:first-child button", text: verb), css("dialog button", text: verb))
    office.click(first_button)
    expect office.texts(css(".newcomers strong")) == ["dee", "eve"]
    expect office.has_text(css("dialog"), "{verb} dee?")
    expect office.has_text(css("dialog"), "dee@example.com")
    office.click("Cancel")
    expect mail_to("dee", since).is_empty() and mail_to("eve", since).is_empty()
    expect office.texts(css(".newcomers strong")) == ["dee", "eve"]

    office.click(first_button)
    office.click(yes)
    wait(650ms)
    office.click(first_button)
    expect mail_to("dee", since).size == mails and mail_to("eve", since).is_empty()
    expect office.texts(css(".newcomers strong")) == ["eve"]
    expect office.texts(css("td .badge")) == [outcome, "Organizer"]
  })
}

type Answer = yes | no | escape

// A press in one row of the newcomers. Before it's answered, the first newcomer may be admitted
// from elsewhere, which moves the other rows up.
data Press { row: Int, admits: Bool, do_rows_move: Bool, answer: Answer } where 0 <= row <= 3

fn standings(organizer: TestClient) -> Map<Text, Standing> {
  Map.of(organizer.send(Server.people.list()), person => (person.email, person.standing))
}

test "a newcomer is only let in or turned away by a yes to a question with their address" (
  presses: [Press; 3],
) with test_tabs {
  set_time_limit(5m)
  play(() => {
    for i in 0..6 { _ = joined("sam{i}", typed_name: "Sam") }
    organizer = signed_in("admin")
    office = organizer.open_tab("/club")
    var expected = standings(organizer)
    for press in presses {
      verb = if press.admits { "Admit" } else { "Turn away" }
      row = press.row % office.count(css(".newcomers li"))
      email = copy office.texts(css(".newcomers small"))[row]
      office.click(css(".newcomers li:nth-child({row + 1}) button", text: verb))
      expect standings(organizer) == expected and office.has_text(css("dialog"), email)

      if press.do_rows_move and row > 0 {
        first =
          organizer.send(Server.people.list()).first_where(it => it.standing is :waiting) else never
        organizer.send(Server.people.admit(first.id))
        expected[first.email] = :member
        wait(15s)
      }

      match press.answer {
        :yes => {
          office.click(css("dialog button", text: verb))
          expected[email] = if press.admits { :member } else { :turned_away }
        }
        :no => office.click("Cancel")
        :escape => office.press("escape")
      }

      expect standings(organizer) == expected
    }
  })
}

// ## Names

fn save_name(office: BrowserTab, name: Str) {
  office.type("Name", name)
  office.click("Save name")
}

test "an organizer renames a member, who may then share a name" with test_tabs {
  play(() => {
    (Pair { ann, .. }, _) = (pair(), enrolled("cy", helpers.standing))
    office = signed_in("admin").open_tab("/club")
    office.click("Change cy")
    office.click("Rename…")
    expect office.value("Name") == "cy" and office.has_text(css("dialog"), "cy@example.com")
    save_name(office, "cyril")
    expect partner_names(ann) == ["bo", "cyril"]
    office.click("Change cyril")
    office.click("Rename…")
    save_name(office, "bo")
    expect partner_names(ann) == ["bo", "bo"]
  })
}

test "the first organizer gives themselves a name, and renames a newcomer" with test_tabs {
  play(() => {
    (organizer, newcomer) = (signed_in("admin"), joined("di"))
    office = organizer.open_tab("/club")
    office.click("Change Organizer")
    expect office.texts(css("[role=menuitem]")) == ["Rename…"]
    office.click("Rename…")
    save_name(office, "Rosa Okafor")
    expect organizer.send(Server.account.me()).name == "Rosa Okafor"

    office.click("Rename di")
    save_name(office, "Diana")
    expect office.texts(css(".newcomers strong")) == ["Diana"]
    expect newcomer.send(Server.account.me()).role is :waiting
  })
}

test "a new name can't be blank or over 100 characters" with test_tabs {
  play(() => {
    (organizer, ann) = (signed_in("admin"), admitted("ann"))
    office = organizer.open_tab("/club")
    office.click("Change ann")
    office.click("Rename…")
    for name in [" ".repeat(3), "é".repeat(101)] {
      save_name(office, name)
      expect office.is_visible("Enter a name of up to 100 characters.")
      body = json.fill(`{"id": ?, "name": {"was": "ann", "now": ?}}`, id_of(ann), name)
      reply = organizer.post("/_calls/people/rename", body)
      expect reply.status() == 400 and reply.contains("up to 100 characters")
    }

    save_name(office, "é".repeat(100))
    expect ann.send(Server.account.me()).name == "é".repeat(100)
  })
}

test "of two renamings at once only one is saved, and an unknown account gets no name" {
  play(() => {
    (organizer, ann) = (signed_in("admin"), admitted("ann"))
    (id, names) = (id_of(ann), ["Anna", "Annie"])
    replies = tasks.map_index(
      2,
      i => organizer.post_call(Server.people.rename(id, Edit.of("ann", names[i]))),
    )
    expect replies.count(reply => reply.status() == 200) == 1
    expect organizer.send(Server.people.rename("nobody", Edit.of("ann", "Anna"))) fails e
      and e.kind is :not_found
  })
}
