import calls { Edit }
import test_tabs { css, open_tab }
import server/scenarios { anonymous, checkpoint }
import ./helpers {
  Pair, enrolled, id_of, joined, mailed_code, pair, partner_names, post_join, sign_in_by_form,
  standing,
}
import ./main { play }
import ./people

test "signing in takes the right password, which its owner can change" with scenarios, test_tabs {
  play(() => {
    (_, tab) = (joined("ann"), open_tab("/"))
    sign_in_by_form(tab, "ann", "a-wrong-one")
    expect tab.is_visible("Those details don't match an account.")
    sign_in_by_form(tab, "ann", "a-password")
    tab.visit("/account")
    tab.type("Current password", "a-password")
    tab.type("New password", "another-password")
    tab.click("Change password")
    expect tab.is_visible("Your password has been changed.")
  })
}

test "nobody joins without the code that was mailed to their address" with scenarios {
  play(() => {
    since = checkpoint()
    _ = post_join("ann", none)
    expect post_join("bo", mailed_code("ann", since)).contains("That code is wrong")
    expect anonymous().send(Server.account.sign_in("bo@example.com", "a-password")) fails _
  })
}

test "the account screen shows a name, and says who can change it" with scenarios, test_tabs {
  play(() => {
    tab = joined("ann").open_tab("/account")
    expect tab.texts(css(".own-name")) == ["Other members see you as ann"]
    expect tab.is_visible("To change your name, ask an organizer.")
    expect tab.count(css("input:not([type=password])")) == 0
  })
}

test "a member can't pose as another by taking their name, and nor can a newcomer" with scenarios {
  play(() => {
    (Pair { ann, .. }, cy, newcomer) = (pair(), enrolled("cy", standing), joined("di"))
    for (person, name) in [(cy, "cy"), (newcomer, "di")] {
      renaming = Server.people.rename(id_of(person), Edit.of(name, "bo"))
      expect person.send(renaming) fails e and e.kind is :forbidden

      // Joining again with the same address is no way round that.
      since = checkpoint()
      _ = post_join(name, none, typed_name: "bo")
      _ = post_join(name, mailed_code(name, since), typed_name: "bo")
      expect person.send(Server.account.me()).name == name
    }

    expect partner_names(ann) == ["bo", "cy"]
  })
}
