// Scenes get their users from `joined` and `signed_in`, and from people.tests and studio.tests.
import test_tabs { BrowserTab, css, open_tab }
import server/scenarios {
  Checkpoint, Reply, TestClient, anonymous, as_user, becomes_true, checkpoint, last_as_reply,
}
import ./main { play }
import ./people { invited }
import ./reset

pub fn joined(name: Str) -> TestClient { invited(name).0 }

// Returns the code in the newest mail to them, which starts with a link that ends in it.
pub fn mailed_code(name: Str, since: Checkpoint) -> Text {
  to_them: Text = "MAIL {name.lower_ascii()}@example.com"
  expect becomes_true(20s, () => not since.outgoing_calls(to_them).is_empty())
  line = copy last_as_reply(since.outgoing_calls(to_them)).body.lines()[0]
  Text(line.cut('#').1 else line)
}

// The settings in `play` add a coordinator, who is `signed_in("admin")`.
pub fn signed_in(name: Str) -> TestClient {
  signing_in = Server.account.sign_in("{name}@example.com", "a-password")
  as_user(name).with_login(anonymous().post_call(signing_in))
}

pub fn sign_in_by_form(tab: BrowserTab, name: Str, password: Str) {
  tab.type("Email", "{name}@example.com")
  tab.type("Password", password)
  tab.click("Sign in")
}

test "signing in takes the right password, which its owner can change" with scenarios, test_tabs {
  play(() => {
    (_, tab) = (joined("ann"), open_tab("/"))
    sign_in_by_form(tab, "ann", "a-wrong-one")
    expect tab.is_visible("Those details don't match an account.")
    sign_in_by_form(tab, "ann", "a-password")
    tab.visit("/account")
    tab.type("Current password", "a-password")
    tab.type("New password", "another-password")
    tab.click("Change password")
    expect tab.is_visible("Your password has been changed.")
  })
}

test "nobody gets an account without the link that was mailed to their address" with scenarios {
  play(() => {
    signed_in("admin").send(Server.people.invite("bo", "bo@example.com", :artist))
    expect anonymous().send(Server.reset.set_password("a-guess", "a-password")) fails _
    expect anonymous().send(Server.account.sign_in("bo@example.com", "a-password")) fails _
  })
}

test "someone changes their name, but not to a colleague's" with scenarios, test_tabs {
  play(() => {
    (tab, _) = (joined("ann").open_tab("/account"), joined("bo"))
    tab.type("Your name", " BO")
    tab.click("Change name")
    expect tab.has_text(css("body"), "Someone here already has that name.")
    tab.type("Your name", "Ann")
    tab.click("Change name")
    expect tab.texts(css(".me .wide-only")) == ["Ann"]
    expect signed_in("admin").send(Server.people.invite("ann", "amy@example.com", :artist)) fails e
      and e.message == "Someone here already has that name."
  })
}

test "nobody takes a colleague's name by adding what can't be seen" with scenarios {
  play(() => {
    (ann, admin) = (joined("ann"), signed_in("admin"))
    admin.send(Server.people.invite("Ed Lee", "ed@example.com", :artist))
    for name in ["Ed  Lee", "Ed\u{a0}Lee", "Ed Lee\u{200b}"] {
      expect ann.send(Server.account.rename(Edit.of("ann", name))) fails e
        and e.message == "Someone here already has that name."
    }

    // The first shows as nothing, and the second from right to left, as "Ed Lee".
    for name in ["\u{200e}", "\u{202e}eeL dE"] {
      expect ann.send(Server.account.rename(Edit.of("ann", name))) fails e
        and e.message == "Enter a name that can be read."
    }
  })
}
