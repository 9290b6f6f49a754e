import calls { Edit }
import server/scenarios
import ./account
import ./contest { Brief }
import ./main { play }
import ./people
import ./rounds
import ./studio { Studio, waving }

// A browser shows nothing for any of the first, and a gap for any run of the second.
const invisibles = "\u{ad}\u{34f}\u{200b}\u{200c}\u{200d}\u{200e}\u{2060}\u{fe0f}\u{feff}\u{e0041}"
const spaces = " \t\n\u{a0}\u{2009}\u{202f}"

// What's typed before each letter of a name, and after the last.
data Filler { is_capital: Bool, invisible: u8?, gap: List<u8> } where gap.size <= 2

fn one_of(choices: Str, number: u8) -> Char {
  chars = choices.chars.list()
  chars[Int(number) % chars.size]
}

// Another way to type "ed lee".
fn disguised(fillers: [Filler; 6]) -> Text {
  var name = ""
  for i, letter in ["e", "d", "l", "e", "e", ""] {
    filler = fillers[i]
    if i is 0 | 2 | 5 {
      for number in filler.gap { name.push_char(one_of(spaces, number)) }
    }

    if i == 2 and filler.gap.is_empty() { name.add(" ") }
    if filler.invisible is some(number) { name.push_char(one_of(invisibles, number)) }
    name.add(if filler.is_capital { letter.upper_ascii() } else { letter })
  }

  name
}

test "names that read the same are one person's, or one character's" (fillers: [Filler; 6])
    with scenarios {
  set_time_limit(5m)
  play(() => {
    (studio, twin) = (Studio(), disguised(fillers))
    (cleo, ann) = (copy studio.cleo.client, copy studio.ann.client)
    cleo.send(Server.people.invite("Ed Lee", "ed@example.com", :artist))
    taken = "Someone here already has that name."
    expect ann.send(Server.account.rename(Edit.of("ann", twin))) fails e and e.message == taken
    expect cleo.send(Server.people.invite(twin, "twin@example.com", :artist)) fails e
      and e.message == taken
    expect ann.send(Server.account.rename(Edit.of("ann", "Edlee"))) == "Edlee"

    for character in ["Ed Lee", twin, "Edlee"] { _ = studio.start_round(character) }
    expect cleo.send(Server.rounds.characters()).size == 2
  })
}

// ## Names that can't be read

const unreadable = "Enter a name that can be read."

test "nobody is renamed or invited as a copy of a colleague, a blank or a backward name"
    with scenarios {
  play(() => {
    Studio { cleo, bo, .. } = Studio()
    since = scenarios.checkpoint()
    for name in [
      "Ann\u{fffc}",
      "Ann\u{2800}",
      "\u{fffc}",
      "\u{2800}",
      "\u{202b}n\u{200f}n\u{200f}A",
      "B\no",
    ] {
      expect bo.client.send(Server.account.rename(Edit.of("bo", name))) fails e
        and e.message == unreadable
      expect cleo.client.send(Server.people.invite(name, "new@example.com", :artist)) fails e
        and e.message == unreadable
    }

    scenarios.wait(1m)
    expect bo.client.send(Server.account.me()).name == "bo"
      and since.outgoing_calls("MAIL").is_empty()

    for i, name in ["Zoë", "O'Neil", "李明", "דנה"] {
      expect bo.client.send(Server.account.rename(Edit.of("bo", name))) == name
      _ = bo.client.send(Server.account.rename(Edit.of(name, "bo")))
      cleo.client.send(Server.people.invite(name, "new{i}@example.com", :artist))
    }

    expect scenarios.becomes_true(1m, () => since.outgoing_calls("MAIL").size == 4)
  })
}

test "a character's name isn't blank, or on two lines" with scenarios {
  play(() => {
    studio = Studio()
    id = studio.start_round()
    for character in ["Pip\nMoss", "\u{2800}"] {
      expect studio.start_round(character) fails e and e.message == unreadable
      rewording = Server.rounds.reword(id, Edit.of(waving, Brief { ..waving, character }))
      expect studio.cleo.client.send(rewording) fails e and e.message == unreadable
    }

    expect studio.cleo.client.send(Server.rounds.characters()) == ["Pip"]
  })
}
