// Plays the example in README.md, step by step. Change the two together.
import test_tabs { BrowserTab, css, open_tab }
import server/scenarios
import server/scenarios { checkpoint }
import ./account { mailed_code, sign_in_by_form }
import ./main { play }

with scenarios, test_tabs

// Returns the code in their link.
fn invite(tab: BrowserTab, name: Str, role: Str) -> Text {
  since = checkpoint()
  tab.type("Their name", name)
  tab.type("Their email", "{name.lower_ascii()}@example.com")
  tab.type("Their role", role)
  tab.click("Invite")
  mailed_code(name, since)
}

fn join_and_pick(tab: BrowserTab, name: Str, code: Str, number: Int) {
  tab.visit("/reset#{code}")
  tab.type("Password", "a-password")
  tab.click("Set password")
  tab.click("Sign in with it")
  sign_in_by_form(tab, name.lower_ascii(), "a-password")
  tab.click(css(".round-card a", text: "Spot the lead"))
  tab.click("Pick No. {number}")
}

test "one browser plays a first week, from an empty server to the standings" {
  set_time_limit(2m)
  play(() => {
    tab = open_tab("/")
    sign_in_by_form(tab, "admin", "a-password")
    tab.click("People")
    _ = invite(tab, "Lea", "Lead designer")
    codes = ["Ann", "Bo", "Cy"].map(name => invite(tab, name, "Artist"))

    tab.click("Rounds")
    tab.click("Start a round")
    tab.type("Character", "Pip")
    tab.type("Pose", "Waving")
    tab.click("Start the round")
    for i, name in ["Ann", "Lea", "Bo"] {
      tab.type("Number for {name}", "{i + 1}")
      tab.click("Pin {name}'s sketch")
    }

    tab.click("Open voting")
    join_and_pick(tab, "Ann", codes[0], 2)
    join_and_pick(tab, "Bo", codes[1], 1)
    join_and_pick(tab, "Cy", codes[2], 3)

    tab.click("Sign out")
    sign_in_by_form(tab, "admin", "a-password")
    for button in ["Follow the vote", "Reveal", "Reveal now", "Standings"] { tab.click(button) }
    cells = tab.texts(css(".standings :is(.place, .name, .best, .spotted, .fooled, .points)"))
    expect cells.chunks(6).map(row => row.join(" | ")) == [
      "1 | Ann | Pip | 1 of 1 | 1 | 2",
      "2 | Bo | Pip | 0 of 1 | 1 | 1",
      "3 | Cy | – | 0 of 1 | 0 | 0",
    ]
  })
}
