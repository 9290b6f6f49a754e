import tasks
import test_tabs { BrowserTab, css }
import server/scenarios
import server/scenarios { anonymous, becomes_true, kill, start }
import ./main { play }
import ./rounds
import ./studio {
  attaching, choose, chosen_in, handing_in, hired, own_badges, picture_address, plain_jpeg,
  plain_png, shaded, signed_png, Studio,
}

with scenarios

test "a hand-in waits off the wall without its metadata, for its owner and the round's coordinators" {
  play(() => {
    (studio, ida) = (Studio(), hired("ida", :coordinator))
    (id, ann) = (studio.start_round(), copy studio.ann)
    ann.client.send(handing_in(id, signed_png))
    kill()
    start([])
    address = picture_address(id, ann.waiting_id(id))
    for insider in [copy ann, copy studio.cleo] {
      expect insider.client.get(address).bytes() == plain_png()
    }

    for outsider in [copy studio.bo, copy studio.lea, ida] {
      expect outsider.client.get(address).status() == 404 and outsider.waiting(id) == []
    }

    expect anonymous().get(address).status() == 401
    expect studio.cleo.waiting(id) == ["ann"] and studio.cleo.wall(id) == []
    expect studio.cleo.waiting(studio.start_round("Moss")) == []
  })
}

test "only the round's lead and the artists who could be pinned in it hand in" {
  play(() => {
    (studio, ida, cora) = (Studio(), hired("ida", :coordinator), hired("cora", :coordinator))
    id = studio.start_round()
    cora.client.send(Server.rounds.help_run(id))
    studio.give_role(cora, :artist)
    for other in [copy studio.cleo, ida, cora, hired("max", :designer)] {
      expect other.hand_in(id) fails e and e.kind is :forbidden
      expect not other.page(id).own.may_hand_in
    }

    studio.give_role(studio.lea, each(:artist, :designer, :coordinator))
    _ = studio.lea.hand_in(id)
    expect studio.cleo.waiting(id) == ["lea"]
  })
}

test "a hand-in can be replaced, and then withdrawn whatever its owner's role has become" {
  play(() => {
    studio = Studio()
    (id, ann) = (studio.start_round(), copy studio.ann)
    (first, second) = (ann.hand_in(id, 1), ann.hand_in(id, 2))
    expect ann.fetch(id, first).status() == 404
    expect ann.client.send(Server.hand_ins.withdraw(id, first)) fails e
      and e.message == "That picture is no longer waiting. Have another look."
    for other in [copy studio.bo, copy studio.cleo] {
      expect other.client.send(Server.hand_ins.withdraw(id, second)) fails e and e.kind is :invalid
    }

    studio.give_role(ann, each(:artist, :designer, :coordinator))
    expect ann.fetch(id, second).bytes() == shaded(2)
    ann.client.send(Server.hand_ins.withdraw(id, second))
    expect studio.cleo.waiting(id) == [] and ann.page(id).own.waiting_picture_id is none
    expect studio.cleo.fetch(id, second).status() == 404
  })
}

test "a file that's too large or isn't a picture replaces nothing" {
  play(() => {
    studio = Studio()
    (id, ann) = (studio.start_round(), copy studio.ann)
    first = ann.hand_in(id)
    expect ann.client.send(handing_in(id, "not a picture")) fails e
      and e.message == "That file isn't a PNG or a JPEG."
    too_large = concat([signed_png, List.filled(5_000_001 - signed_png.size, u8(0))])
    expect ann.client.send(handing_in(id, too_large)) fails _
    expect ann.waiting_id(id) == first
  })
}

test "of several hand-ins that arrive together, the one that was chosen last stays" {
  order = each([0, 1, 2], [0, 2, 1], [1, 0, 2], [1, 2, 0], [2, 0, 1], [2, 1, 0])
  play(() => {
    studio = Studio()
    (id, ann) = (studio.start_round(), copy studio.ann)
    choices = order.map(turn => chosen_in(1ms * turn))
    simulate(only: [], () => {
      _ = tasks.map_index(3, i => ann.client.send(handing_in(id, shaded(order[i]), choices[i])))
      expect ann.fetch(id, ann.waiting_id(id)).bytes() == shaded(2)
    })
  })
}

test "an earlier choice doesn't come back after a withdrawal, and a fast clock blocks no later one" {
  play(() => {
    studio = Studio()
    (id, ann) = (studio.start_round(), copy studio.ann)
    ann.client.send(handing_in(id, shaded(1), chosen_in(24h)))
    ann.client.send(Server.hand_ins.withdraw(id, ann.waiting_id(id)))
    ann.client.send(handing_in(id, shaded(2), chosen_in(0s)))
    expect studio.cleo.waiting(id) == []
    ann.client.send(handing_in(id, shaded(3), chosen_in(0s, ann.page(id).own.last_picture_id)))
    expect studio.cleo.waiting(id) == ["ann"]
  })
}

test "nobody hands in, replaces or withdraws once voting has opened" {
  play(() => {
    studio = Studio()
    (id, di) = (studio.pinned_round(), copy studio.di)
    picture_id = di.hand_in(id)
    studio.open_voting(id)
    late = "Voting has opened, so it's too late to hand in or withdraw a sketch."
    expect di.hand_in(id) fails e and e.message == late
    expect studio.ann.hand_in(id) fails e and e.message == late
    expect di.client.send(Server.hand_ins.withdraw(id, picture_id)) fails e and e.message == late
    expect di.waiting_id(id) == picture_id
  })
}

// ## On the page

test "an artist hands in from a phone, replaces the picture and withdraws it" with test_tabs {
  set_time_limit(2m)
  play(() => {
    studio = Studio()
    (id, ann) = (studio.start_round(), copy studio.ann)
    expect ann.badges(id) == ["Nothing handed in"] and studio.cleo.badges(id) == []
    expect hired("ida", :coordinator).badges(id) == []
    phone = ann.open_round(id)
    phone.resize(390, 800)
    choose(phone, "Hand in a picture", "by-lea.png", signed_png)
    expect becomes_true(10s, () => own_badges(phone) == ["Waiting"])
    first = picture_address(id, ann.waiting_id(id))
    expect phone.attribute(css(".own-pictures img"), "src") == first
    expect not phone.overflows_horizontally(css("html")) and ann.badges(id) == ["Waiting"]
    reply = ann.client.get(first)
    expect reply.header("content-type") == "image/jpeg"
    expect not reply.bytes().contains("Lea Designer")

    choose(phone, "Replace", "better.png", shaded(1))
    expect becomes_true(10s, () => phone.attribute(css(".own-pictures img"), "src") != first)
    phone.click("Withdraw")
    expect own_badges(phone) == ["Nothing handed in"] and phone.count(css(".own-pictures img")) == 0
  })
}

test "two pictures that are dropped at once are both refused" with test_tabs {
  play(() => {
    studio = Studio()
    id = studio.start_round()
    desk = studio.ann.open_round(id)
    desk.add_file("one.png", "image/png", shaded(1))
    desk.add_file("two.png", "image/png", shaded(2))
    desk.drop_files(css(".own-sketch"), ["one.png", "two.png"])
    scenarios.wait(10s)
    expect desk.has_text(css("body"), "Each artist has one sketch, so choose one picture.")
    expect own_badges(desk) == ["Nothing handed in"] and studio.cleo.waiting(id) == []
  })
}

test "the picture that's handed in last stays, even if the first is held up" with test_tabs {
  set_time_limit(2m)
  is_other_device = each(false, true)
  play(() => {
    studio = Studio()
    (id, ann) = (studio.start_round(), copy studio.ann)
    (desk, phone) = (ann.open_round(id), ann.client.open_tab("/rounds/{id}", browser: "phone"))
    choose(desk, "Hand in a picture", "misnamed.png", plain_jpeg)  // Only its bytes matter.
    expect becomes_true(10s, () => phone.is_visible("Replace"))
    right = ann.fetch(id, ann.waiting_id(id)).bytes()

    desk.set_network(:late_request(5s), only: "hand_ins/hand_in")
    choose(desk, "Replace", "wrong.png", signed_png)
    scenarios.wait(1s)
    expect desk.is_disabled("Withdraw")
    choose(if is_other_device { phone } else { desk }, "Replace", "right.jpg", plain_jpeg)
    scenarios.wait(30s)
    expect ann.fetch(id, ann.waiting_id(id)).bytes() == right
  })
}

test "a coordinator's scan leaves a hand-in waiting, and its owner can't get the scan"
    with test_tabs {
  set_time_limit(2m)
  play(() => {
    studio = Studio()
    (id, cleo, di) = (studio.pinned_round(), copy studio.cleo, copy studio.di)
    (a, desk) = (di.hand_in(id), di.open_round(id))
    choose(desk, "Replace", "notes.png", "not a picture")
    expect becomes_true(10s, () => desk.has_text(css(".uploads"), "can't be read as a picture"))
    expect di.waiting_id(id) == a

    cleo.client.send(attaching(id, di.id, number: 5))
    expect becomes_true(10s, () => own_badges(desk) == ["Pinned", "Waiting"])
    expect desk.attribute(css(".own-pictures img"), "src") == picture_address(id, a)
    scan = studio.pinned_address(id, di)
    expect cleo.client.get(scan).status() == 200 and di.client.get(scan).status() == 404
    expect studio.ann.badges(id) == ["Pinned"]
    studio.open_voting(id)
    expect di.client.get(scan).status() == 200
  })
}
