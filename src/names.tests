import calls { Edit }
import test_tabs { css }
import unicode
import server/backend
import server/http
import server/saved_state
import server/scenarios
import server/verbs { Verbs }
import ./account
import ./account { signed_in }
import ./contest { Brief }
import ./main
import ./main { play }
import ./people
import ./rounds
import ./routes
import ./state { database }
import ./studio { Colleague, Studio, waving }

// A browser shows nothing for any of the first, and a gap for any run of the second.
const invisibles = "\u{ad}\u{34f}\u{200b}\u{200c}\u{200d}\u{2060}\u{fe0f}\u{feff}\u{e0041}"
const spaces = " \t\u{a0}\u{2009}\u{202f}"

// What's typed before each letter of a name, and after the last.
data Filler { is_capital: Bool, invisible: u8?, gap: List<u8> } where gap.size <= 2

fn one_of(choices: Str, number: u8) -> Char {
  chars = choices.chars.list()
  chars[Int(number) % chars.size]
}

// Another way to type "ed lee".
fn disguised(fillers: [Filler; 6]) -> Text {
  var name = ""
  for i, letter in ["e", "d", "l", "e", "e", ""] {
    filler = fillers[i]
    if i is 0 | 2 | 5 {
      for number in filler.gap { name.push_char(one_of(spaces, number)) }
    }

    if i == 2 and filler.gap.is_empty() { name.add(" ") }
    if filler.invisible is some(number) { name.push_char(one_of(invisibles, number)) }
    name.add(if filler.is_capital { letter.upper_ascii() } else { letter })
  }

  name
}

test "names that read the same are one person's, or one character's" (fillers: [Filler; 6])
    with scenarios {
  set_time_limit(5m)
  play(() => {
    (studio, twin) = (Studio(), disguised(fillers))
    (cleo, ann) = (copy studio.cleo.client, copy studio.ann.client)
    cleo.send(Server.people.invite("Ed Lee", "ed@example.com", :artist))
    taken = "Someone here already has that name."
    expect ann.send(Server.account.rename(Edit.of("ann", twin))) fails e and e.message == taken
    expect cleo.send(Server.people.invite(twin, "twin@example.com", :artist)) fails e
      and e.message == taken
    expect ann.send(Server.account.rename(Edit.of("ann", "Edlee"))) == "Edlee"

    for character in ["Ed Lee", twin, "Edlee"] { _ = studio.start_round(character) }
    expect cleo.send(Server.rounds.characters()).size == 2
  })
}

// No new name may have either of these, but one that's already saved may.
expect key("Ed\nLee\u{200e}") == key("ed lee")

test "a name or a character may have 40 letters and a pose 200, whatever their bytes"
    with scenarios, test_tabs {
  play(() => {
    studio = Studio()
    (name, pose) = ("é".repeat(40), "é".repeat(200))
    desk = studio.ann.client.open_tab("/account")
    desk.type("Your name", "{name}é")
    desk.click("Change name")
    expect desk.is_visible("Enter a name of up to 40 letters.")
    desk.type("Your name", name)
    desk.click("Change name")
    expect studio.ann.client.send(Server.account.me()).name == name

    office = studio.cleo.client.open_tab("/new-round")
    office.type("Character", "{name}é")
    office.type("Pose", "{pose}é")
    office.click("Start the round")
    expect office.is_visible("Name the character, in up to 40 letters.")
    expect office.is_visible("Describe the pose, in up to 200 letters.")
    office.type("Character", name)
    office.type("Pose", pose)
    office.click("Start the round")
    expect office.texts(css("h1")) == [name] and office.texts(css(".pose")) == [pose]
  })
}

// ## Names that can't be read

const unreadable = "Enter a name that can be read."

test "nobody is renamed or invited as a copy of a colleague, a blank or a backward name"
    with scenarios {
  play(() => {
    Studio { cleo, bo, .. } = Studio()
    since = scenarios.checkpoint()
    for name in [
      "Ann\u{fffc}",
      "Ann\u{2800}",
      "\u{fffc}",
      "\u{2800}",
      "\u{202b}n\u{200f}n\u{200f}A",
      "B\no",
    ] {
      expect bo.client.send(Server.account.rename(Edit.of("bo", name))) fails e
        and e.message == unreadable
      expect cleo.client.send(Server.people.invite(name, "new@example.com", :artist)) fails e
        and e.message == unreadable
    }

    scenarios.wait(1m)
    expect bo.client.send(Server.account.me()).name == "bo"
      and since.outgoing_calls("MAIL").is_empty()

    for i, name in ["Zoë", "O'Neil", "李明", "דנה"] {
      expect bo.client.send(Server.account.rename(Edit.of("bo", name))) == name
      _ = bo.client.send(Server.account.rename(Edit.of(name, "bo")))
      cleo.client.send(Server.people.invite(name, "new{i}@example.com", :artist))
    }

    expect scenarios.becomes_true(1m, () => since.outgoing_calls("MAIL").size == 4)
  })
}

test "a character's name isn't blank, or on two lines" with scenarios, test_tabs {
  play(() => {
    studio = Studio()
    id = studio.start_round()
    for character in ["Pip\nMoss", "\u{2800}", "\u{fe0f}"] {
      expect studio.start_round(character) fails e and e.message == unreadable
      rewording = Server.rounds.reword(id, Edit.of(waving, Brief { ..waving, character }))
      expect studio.cleo.client.send(rewording) fails e and e.message == unreadable
    }

    office = studio.cleo.open_round(id)
    office.click("More for this round")
    office.click("Edit character or pose")
    office.type("Character", "\u{2800}")
    office.click("Save")
    expect office.has_text(css("dialog"), unreadable)
    office.visit("/new-round")
    office.type("Character", "\u{2800}")
    office.type("Pose", "Asleep")
    office.click("Start the round")
    expect office.has_text(css("form"), unreadable)
    expect studio.cleo.client.send(Server.rounds.characters()) == ["Pip"]
  })
}

// Every line break, the two blanks, and all that Unicode's own table lists as setting direction.
fn forbidden() -> List<Char> {
  var chars = "\n\u{b}\u{c}\r\u{85}\u{2028}\u{2029}\u{fffc}\u{2800}".chars.list()
  ranges = unicode.property_ranges("Bidi_Control") else panic("that's a property")
  for range in ranges.chunks(2) {
    for code in range[0]..=range[1] { chars.push(Char.of(code) else panic("it's in the table")) }
  }

  chars
}

// Persian and emoji need the two joiners, and only the blank pattern of Braille is forbidden.
const harmless = "aZë'- 李דنی\u{200c}\u{200d}\u{fe0f}\u{2801}🎨"

type Naming = rename | invite | start_round | reword
type Letters = List<u8> where it.size <= 4

fn spelled(letters: Letters) -> Text { letters.map(it => "{one_of(harmless, it)}").join("") }

fn give_name(studio: Studio, way: Naming, name: Str) {
  cleo = copy studio.cleo.client
  match way {
    :rename => _ = studio.bo.client.send(Server.account.rename(Edit.of("bo", name)))
    :invite => cleo.send(Server.people.invite(name, "new@example.com", :artist))
    :start_round => _ = studio.start_round(name)
    :reword => _ = cleo.send(
      Server.rounds.reword(
        studio.start_round(),
        Edit.of(waving, Brief { ..waving, character: name }),
      )
    )
  }
}

test "a new name is refused for any forbidden character, anywhere, and accepted without it" (
  first: Letters,
  last: Letters,
) with scenarios {
  set_time_limit(5m)
  way = each(Naming.all)
  play(() => {
    (studio, start, end) = (Studio(), spelled(first), spelled(last))
    for char in forbidden() {
      for name in ["{start}{char}{end}x", "x{start}{end}{char}"] {
        expect give_name(studio, way, name) fails e and e.message == unreadable
      }
    }

    give_name(studio, way, "{start}x{end}")
  })
}

// ## Names that were saved before they were checked

const old_name = "Ann\u{2800}"
const old_character = " Pip\nMoss\u{2800}"

// Gives such names to Bo, to the invitee Eve and to every character, as an earlier release could.
fn save_old_names(staff: http.Staff<Text>) {
  database.change(staff, (db, _) => {
    for (id, name) in db.names.all().to_list() {
      if name == "bo" { db.names.put(id, old_name) }
      if name == "eve" { db.names.put(id, "Eve\u{200f}") }
    }

    for id in db.rounds.all().keys() {
      _ = db.rounds.update(id, round => round.brief.character = old_character)
    }
  })
}

// With OLD_NAMES=1, it serves only that.
fn old_or_new_main() -> u8 {
  if Env.get("OLD_NAMES") != "1" { return main.main() }
  with saved_state.Store = database.open(state.store_options) {
    http.serve(
      "127.0.0.1",
      scenarios.port,
      routes.config(),
      routes.identify,
      backend.error_response,
      store: database.upkeep(),
      router => { router.write("POST /old-names", save_old_names) },
    )
  } catch e {
    panic("{e}")
  }

  0
}

test "names that are already saved keep working" with scenarios, test_tabs {
  scenarios.run(old_or_new_main, settings: main.scene_settings(), () => {
    studio = Studio()
    (id, cleo) = (studio.voting_round(), copy studio.cleo.client)
    cleo.send(Server.people.invite("eve", "eve@example.com", :artist))
    scenarios.kill()
    scenarios.start(["OLD_NAMES=1"])
    expect cleo.post("/old-names", "").status() == 204
    scenarios.kill()
    scenarios.start(["OLD_NAMES=0"])

    bo = Colleague { client: signed_in("bo"), id: studio.bo.id }
    bo.pick(id, 3)
    expect bo.page(id).my_pick == 3 and studio.cleo.wall(id)[0] == "1 {old_name}"
    expect studio.ann.client.send(Server.account.rename(Edit.of("ann", "Ann"))) == "Ann"
    expect bo.client.send(Server.account.rename(Edit.of(old_name, "Bo"))) == "Bo"
    cleo.send(Server.people.invite("Eve\u{200f}", "eve@example.com", :designer))

    // The character's pose can be reworded, and it can be drawn again as it's offered.
    office = studio.cleo.open_round(id)
    office.click("More for this round")
    office.click("Edit character or pose")
    office.type("Pose", "Sneezing")
    office.click("Save")
    expect bo.page(id).heading.brief == Brief { character: old_character, pose: "Sneezing" }
    offered = cleo.send(Server.rounds.characters())
    _ = studio.start_round(offered[0])
    expect cleo.send(Server.rounds.characters()) == offered
  })
}
