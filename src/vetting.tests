import calls { ExportCall }
import tasks
import test_tabs { BrowserTab, css }
import server/scenarios
import server/scenarios { becomes_true }
import ./hand_ins
import ./main { play }
import ./people
import ./pinning
import ./studio { attaching, chosen_in, handing_in, hired, shaded, stop_following, Studio }

with scenarios

test "a hand-in is pinned under a typed number, and a later one keeps that number" {
  play(() => {
    studio = Studio()
    (id, cleo, ann) = (studio.start_round(), copy studio.cleo, copy studio.ann)
    studio.pin(id, studio.lea, 3)
    a = ann.hand_in(id, 1)
    expect studio.pin_hand_in(id, ann, 3) fails e and e.message == "Number 3 is taken."
    studio.pin_hand_in(id, ann, 7)
    expect cleo.wall(id) == ["3 lea", "7 ann"] and cleo.waiting(id) == []
    expect ann.wall(id) == [] and ann.page(id).own.pinned_picture_id == a
    expect ann.fetch(id, a).bytes() == shaded(1)
    expect studio.bo.fetch(id, a).status() == 404

    _ = ann.hand_in(id, 2)
    expect studio.pin_hand_in(id, ann, 8) fails e and e.message == "Their sketch is already up."
    _ = studio.lea.hand_in(id, 3)
    cleo.client.send(Server.vetting.pin_all(id, studio.shown(id)))
    expect cleo.wall(id) == ["3 lea", "7 ann"]
    expect studio.pinned_picture(id, ann) == shaded(2)
    expect studio.pinned_picture(id, studio.lea) == shaded(3)
  })
}

test "only a round's coordinator pins or sends back a hand-in, as its owner's, and before the vote" {
  play(() => {
    (studio, ida) = (Studio(), hired("ida", :coordinator))
    (id, cleo, di) = (studio.pinned_round(), copy studio.cleo, copy studio.di)
    chosen = HandInToPin { owner_id: di.id, picture_id: di.hand_in(id) }
    calls = [
      Server.vetting.pin(id, chosen, none),
      Server.vetting.pin_all(id, [copy chosen]),
      Server.vetting.send_back(id, di.id, chosen.picture_id, "No"),
    ]
    for call in calls {
      for other in [copy di, copy studio.bo, copy studio.lea, copy ida] {
        expect other.client.send(call) fails e and e.kind is :forbidden
      }
    }

    _ = studio.bo.hand_in(id)
    expect cleo.client.send(
      Server.vetting.pin(id, HandInToPin { ..chosen, owner_id: studio.bo.id }, none)
    ) fails e and e.message == "bo's hand-in has changed since you saw it. Have another look."
    studio.open_voting(id)
    for call in calls {
      expect cleo.client.send(call) fails e and e.message.starts_with("People are voting")
    }
  })
}

test "nothing is pinned if one of those shown has been replaced or withdrawn" {
  is_withdrawn = each(false, true)
  play(() => {
    studio = Studio()
    (id, cleo, bo) = (studio.start_round(), copy studio.cleo, copy studio.bo)
    (_, picture_id) = (studio.ann.hand_in(id), bo.hand_in(id))
    shown = studio.shown(id)
    if is_withdrawn {
      bo.client.send(Server.hand_ins.withdraw(id, picture_id))
    } else {
      _ = bo.hand_in(id)
    }

    for call in [Server.vetting.pin_all(id, shown), Server.vetting.pin(id, shown[1], 1)] {
      expect cleo.client.send(call) fails e and e.message.starts_with("bo's hand-in has changed")
    }

    expect cleo.wall(id) == [] and cleo.waiting(id).has("ann")
  })
}

test "a pin that races with a replacement and a withdrawal puts up just the picture it named" {
  play(() => {
    studio = Studio()
    (id, cleo, ann) = (studio.start_round(), copy studio.cleo, copy studio.ann)
    withdrawing = Server.hand_ins.withdraw(id, ann.hand_in(id, 1))
    pinning_all = Server.vetting.pin_all(id, studio.shown(id))
    simulate(only: [], () => {
      are_done = tasks.map_index(3, i => match i {
        0 => cleo.client.post_call(pinning_all).status() == 200
        1 => ann.client.post_call(withdrawing).status() == 200
        else => ann.client.post_call(handing_in(id, shaded(2))).status() == 200
      })

      expect are_done[2] and not (are_done[0] and are_done[1])
      expect cleo.wall(id).size == Int(are_done[0])
      if are_done[0] { expect studio.pinned_picture(id, ann) == shaded(1) }
      expect ann.fetch(id, ann.waiting_id(id)).bytes() == shaded(2)
    })
  })
}

test "someone who can no longer be pinned isn't, even from a screen that didn't know" {
  play(() => {
    studio = Studio()
    (id, cleo) = (studio.start_round(), copy studio.cleo)
    for artist in [copy studio.ann, copy studio.bo, copy studio.cy] { _ = artist.hand_in(id) }
    shown = studio.shown(id)
    studio.disable(studio.bo)
    studio.give_role(studio.ann, :designer)
    expect cleo.client.send(Server.vetting.pin(id, shown[each(0, 1)], none)) fails e
      and e.message.starts_with("Only the artists")
    cleo.client.send(Server.vetting.pin_all(id, shown))
    expect cleo.page(id).wall.map(it => it.artist?.name else "") == ["cy"]
    expect cleo.waiting(id) == ["ann", "bo"]
  })
}

test "a disabled artist's sketch can be given a scan while it's up, but not their hand-in" {
  play(() => {
    studio = Studio()
    (id, cleo, bo) = (studio.start_round(), copy studio.cleo, copy studio.bo)
    studio.pin(id, bo, 3)
    chosen = HandInToPin { owner_id: bo.id, picture_id: bo.hand_in(id, 1) }
    studio.disable(bo)
    refusal = "Only the artists and this round's lead can have a sketch on the wall."
    expect cleo.client.send(Server.vetting.pin(id, chosen, none)) fails e and e.message == refusal

    cleo.client.send(attaching(id, bo.id, shaded(2)))
    expect cleo.wall(id) == ["3 bo"] and studio.pinned_picture(id, bo) == shaded(2)
    expect cleo.waiting(id) == ["bo"]

    cleo.client.send(Server.pinning.unpin(id, bo.id))
    expect cleo.client.send(attaching(id, bo.id)) fails e and e.message == refusal
  })
}

// Gives the start of the message that refuses Cleo's call, or "" if it's accepted.
fn refusal_of(studio: Studio, call: ExportCall<()>) -> Text {
  studio.cleo.client.send(call) catch e { return e.message.first_bytes(16) }
  ""
}

test "with several things wrong, a scan and a hand-in each get their own answer" {
  (barred, up, newer) = ("Only the artists", "Their sketch is ", "bo's sketch has ")
  (is_disabled, is_overtaken, number, for_scan, for_hand_in) = each(
    (false, false, 9, up, up),
    (false, true, 3, "", newer),
    (false, true, 9, "", newer),
    (true, false, 3, "", barred),
    (true, false, 9, barred, barred),
    (true, true, 3, "", barred),
    (true, true, 9, "", barred),
  )
  play(() => {
    studio = Studio()
    (id, cleo, bo) = (studio.start_round(), copy studio.cleo, copy studio.bo)
    cleo.client.send(attaching(id, bo.id, shaded(1), number: 3))
    choice = chosen_in(if is_overtaken { -1h } else { 1h })
    chosen = HandInToPin { owner_id: bo.id, picture_id: bo.hand_in(id), choice }
    if is_disabled { studio.disable(bo) }

    expect refusal_of(studio, Server.vetting.pin(id, chosen, number)) == for_hand_in
    expect refusal_of(studio, attaching(id, bo.id, shaded(2), number, choice)) == for_scan
    is_replaced = for_scan == "" and not is_overtaken
    expect studio.pinned_picture(id, bo) == shaded(if is_replaced { 2 } else { 1 })
    expect cleo.wall(id) == ["3 bo"] and cleo.waiting(id) == ["bo"]
  })
}

test "hand-ins are pinned only while the wall has room" {
  set_time_limit(2m)
  play(() => {
    studio = Studio()
    (id, cleo) = (studio.start_round(), copy studio.cleo)
    for i in 0..98 {
      cleo.client.send(Server.people.invite("a{i}", "a{i}@example.com", :artist))
    }

    for person in cleo.client.send(Server.people.list()).filter(it => it.is_invited) {
      cleo.client.send(Server.pinning.pin(id, person.id, none))
    }

    _ = (studio.ann.hand_in(id), studio.bo.hand_in(id))
    expect cleo.client.send(Server.vetting.pin_all(id, studio.shown(id))) fails e
      and e.message == "The wall doesn't have room for them all."
    expect cleo.waiting(id) == ["ann", "bo"] and cleo.wall(id).size == 98
    studio.pin_hand_in(id, studio.ann)
    expect cleo.page(id).wall.map(it => it.number) == List.filled_by(99, i => i + 1)
    expect studio.pin_hand_in(id, studio.bo) fails e and e.message == "The wall is full."
    expect cleo.waiting(id) == ["bo"]

    // A picture for someone who's already up needs no room.
    _ = studio.ann.hand_in(id, 1)
    cleo.client.send(Server.vetting.pin_all(id, studio.shown(id)[..1]))
    expect studio.pinned_picture(id, studio.ann) == shaded(1)
  })
}

test "pinning a hand-in counts as choosing its picture then" {
  play(() => {
    studio = Studio()
    (id, cleo, ann) = (studio.start_round(), copy studio.cleo, copy studio.ann)
    ann.client.send(handing_in(id, shaded(1), chosen_in(each(-24h, 24h))))
    before_the_pin = chosen_in(-1s)
    studio.pin_hand_in(id, ann)
    cleo.client.send(attaching(id, ann.id, shaded(2), choice: before_the_pin))
    expect studio.pinned_picture(id, ann) == shaded(1)
    cleo.client.send(attaching(id, ann.id, shaded(3), choice: chosen_in(1s)))
    expect studio.pinned_picture(id, ann) == shaded(3)

    late = HandInToPin { owner_id: ann.id, picture_id: ann.hand_in(id, 4), choice: before_the_pin }
    expect cleo.client.send(Server.vetting.pin(id, late, none)) fails e
      and e.message == "ann's sketch has a newer picture. Have another look."
    expect studio.pinned_picture(id, ann) == shaded(3) and cleo.waiting(id) == ["ann"]
  })
}

test "an unpinned hand-in waits again unless a newer one is waiting, and a scan doesn't" {
  play(() => {
    studio = Studio()
    (id, cleo, ann) = (studio.start_round(), copy studio.cleo, copy studio.ann)
    (a, unpinning) = (ann.hand_in(id), Server.pinning.unpin(id, ann.id))
    studio.pin_hand_in(id, ann)
    cleo.client.send(Server.pinning.shuffle(id))
    cleo.client.send(unpinning)
    expect ann.waiting_id(id) == a and cleo.wall(id) == []

    studio.pin_hand_in(id, ann)
    b = ann.hand_in(id, 1)
    cleo.client.send(unpinning)
    expect ann.waiting_id(id) == b and ann.fetch(id, a).status() == 404

    studio.pin(id, ann, 7)
    expect ann.waiting_id(id) == b
    studio.pin_hand_in(id, ann)
    cleo.client.send(attaching(id, ann.id))
    cleo.client.send(unpinning)
    expect cleo.waiting(id) == [] and cleo.wall(id) == []
  })
}

test "a reason has 1 to 200 characters" {
  expect Reason.of(each("", " ", "é".repeat(201))) is none
  expect Reason.of(each("x", "é".repeat(200))) is not none
}

test "a reason stays while an earlier picture waits again, and a still earlier choice is dropped" {
  play(() => {
    studio = Studio()
    (id, ann) = (studio.start_round(), copy studio.ann)
    (a, early) = (ann.hand_in(id), chosen_in(0s))
    studio.pin_hand_in(id, ann)
    b = ann.hand_in(id, 1)
    studio.send_back(id, ann)
    expect studio.cleo.fetch(id, b).status() == 404
    studio.cleo.client.send(Server.pinning.unpin(id, ann.id))
    ann.client.send(handing_in(id, shaded(2), early))
    expect ann.waiting_id(id) == a and ann.page(id).own.reason == "It's signed"
  })
}

// ## On the desk

fn tray(tab: BrowserTab) -> List<Text> { tab.texts(css(".hand-in strong")) }

test "a desk that's out of date pins and sends back only what it showed, and then catches up"
    with test_tabs {
  play(() => {
    studio = Studio()
    (id, cleo, ann) = (studio.start_round(), copy studio.cleo, copy studio.ann)
    _ = (ann.hand_in(id, 1), studio.bo.hand_in(id))
    (office, phone) = (cleo.open_round(id), cleo.client.open_tab("/rounds/{id}", browser: "phone"))
    for tab in [copy office, copy phone] { stop_following(tab) }
    b = css(".hand-in img[src$='{ann.hand_in(id, 2)}']")
    changed = "ann's hand-in has changed since you saw it. Have another look."
    expect office.count(b) == 0 and phone.count(b) == 0

    office.click("Pin all")
    expect office.is_visible(changed) and cleo.wall(id) == []
    phone.click("Send back ann's hand-in")
    phone.type("Reason", "It's signed")
    phone.click("Send it back")
    expect phone.is_visible(changed) and cleo.waiting(id) == ["ann", "bo"]
    expect office.count(b) == 1 and phone.count(b) == 1

    _ = studio.cy.hand_in(id)
    expect tray(office) == ["ann", "bo"]
    office.click("Pin all")
    expect office.texts(css(".caption strong")).sorted() == ["ann", "bo"] and tray(office) == ["cy"]
    expect studio.pinned_picture(id, ann) == shaded(2)
  })
}

test "pinning one that has been withdrawn says so, though it leaves the desk" with test_tabs {
  play(() => {
    studio = Studio()
    (id, ann) = (studio.start_round(), copy studio.ann)
    (picture_id, office) = (ann.hand_in(id), studio.cleo.open_round(id))
    stop_following(office)
    ann.client.send(Server.hand_ins.withdraw(id, picture_id))
    office.click("Pin ann's hand-in")
    expect tray(office) == [] and studio.cleo.wall(id) == []
    expect office.is_visible("ann's hand-in has changed since you saw it. Have another look.")
  })
}

test "someone who's pinned hands in again, is sent back, and is pinned under the same number"
    with test_tabs {
  play(() => {
    studio = Studio()
    (id, cleo, ann) = (studio.start_round(), copy studio.cleo, copy studio.ann)
    (_, office, desk) = (ann.hand_in(id, 1), cleo.open_round(id), ann.open_round(id))
    office.type("Number for ann's hand-in", "100")
    office.click("Pin ann's hand-in")
    expect office.is_visible("Choose a number from 1 to 99.")
    office.type("Number for ann's hand-in", "7")
    office.click("Pin ann's hand-in")
    _ = ann.hand_in(id, 2)
    expect ann.badges(id) == ["Pinned", "Waiting"]
    expect becomes_true(10s, () => office.is_visible("Replaces No. 7"))

    office.click("Send back ann's hand-in")
    office.type("Reason", " ")
    office.click("Send it back")
    expect office.is_visible("Give a reason, in up to 200 characters.")
    office.type("Reason", "It's signed")
    office.click("Send it back")
    expect becomes_true(10s, () => desk.texts(css(".reason")) == ["It's signed"])
    expect ann.badges(id) == ["Pinned", "Sent back"] and tray(office) == []
    expect cleo.wall(id) == ["7 ann"] and studio.pinned_picture(id, ann) == shaded(1)

    c = ann.hand_in(id, 3)
    expect becomes_true(10s, () => desk.count(css(".reason")) == 0 and tray(office) == ["ann"])
    office.click("Pin ann's hand-in")
    expect cleo.wall(id) == ["7 ann"] and studio.pinned_picture(id, ann) == shaded(3)
    office.click("Unpin ann's sketch")
    expect ann.badges(id) == ["Waiting"] and ann.waiting_id(id) == c and tray(office) == ["ann"]
  })
}

test "the list to pin marks who has handed in, and the coordinator's card counts them"
    with test_tabs {
  play(() => {
    (studio, cora) = (Studio(), hired("cora", :coordinator))
    Studio { cleo, lea, ann, bo, cy, di } = copy studio
    id = studio.start_round()
    studio.pin(id, lea, 3)
    (_, bos_id, _) = (ann.hand_in(id), bo.hand_in(id), cy.hand_in(id))
    studio.send_back(id, cy)
    (office, home) = (cleo.open_round(id), cleo.client.open_tab("/"))
    (names, note) = (css(".to-pin .name"), css(".progress"))
    expect office.texts(names) == ["ann Handed in", "bo Handed in", "cy", "di"]
    expect home.texts(note) == ["1 pinned so far, 2 waiting"]
    for other in [lea, ann, di, cora] {
      expect other.client.open_tab("/").texts(note) == ["Sketches are being collected"]
    }

    bo.client.send(Server.hand_ins.withdraw(id, bos_id))
    expect becomes_true(10s, () => office.texts(names) == ["ann Handed in", "bo", "cy", "di"])
    expect becomes_true(10s, () => home.texts(note) == ["1 pinned so far, 1 waiting"])
    office.click("Pin ann's hand-in")
    expect becomes_true(10s, () => home.texts(note) == ["2 pinned so far"])

    // A replacement is waiting too, though its owner is no longer on the list.
    _ = studio.ann.hand_in(id, 1)
    expect becomes_true(10s, () => home.texts(note) == ["2 pinned so far, 1 waiting"])
    expect office.texts(names) == ["bo", "cy", "di"]
  })
}
