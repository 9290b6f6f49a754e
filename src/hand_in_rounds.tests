// What becomes of hand-ins as a round goes on.
import test_tabs { css }
import server/scenarios
import server/scenarios { becomes_true, kill, start }
import ./hand_ins
import ./main { play }
import ./rounds
import ./standings
import ./studio { choose, Colleague, own_badges, picture_address, signed_png, Studio }

with scenarios

test "a round is played from hand-ins alone, across a restart" with test_tabs {
  play(() => {
    studio = Studio()
    Studio { cleo, lea, ann, bo, cy, .. } = copy studio
    id = studio.start_round()
    owners = [copy lea, copy ann, copy bo]
    picture_ids = owners.map(it => it.hand_in(id))
    kill()
    start([])
    for i, owner in owners {
      expect owner.badges(id) == ["Waiting"]
      expect owner.open_round(id).attribute(css("main img"), "src")
        == picture_address(id, picture_ids[i])
    }

    expect cy.badges(id) == ["Nothing handed in"] and cleo.wall(id) == []
    office = cleo.open_round(id)
    office.click("Pin all")
    expect Set.of(office.texts(css(".sketch-number"))).size == 3
    for owner in owners {
      expect owner.badges(id) == ["Pinned"] and owner.wall(id) == []
      expect not owner.open_round(id).screen().contains("No.")
    }

    office.click("Open voting")
    expect office.is_visible("0 votes in")
    numbers = picture_ids.map(
      it => cy.page(id).wall.first_where(sketch => sketch.picture_id == it)?.number else 0
    )
    ann.pick(id, numbers[0])
    bo.pick(id, numbers[1])
    studio.show_results(id)
    expect standings_of(cy) == ["ann 2", "bo 0"]
  })
}

fn standings_of(viewer: Colleague) -> List<Text> {
  viewer.client.send(Server.standings.get(none)).rows.map(it => "{it.person.name} {it.points}")
}

test "hand-ins are left out only once the coordinator has been told of each" with test_tabs {
  play(() => {
    studio = Studio()
    Studio { cleo, lea, ann, bo, cy, di } = copy studio
    id = studio.start_round()
    for i, artist in [lea, ann, bo] { studio.pin(id, artist, i + 1) }
    (cys, office) = (cy.hand_in(id), cleo.open_round(id))
    office.click("Open voting")
    expect office.is_visible("What cy handed in will be left out of the vote.")
    dis = di.hand_in(id)
    office.click("Open voting anyway")
    expect office.is_visible("What cy and di handed in will be left out of the vote.")
    expect cleo.page(id).heading.stage is :drawing
    office.click("Open voting anyway")
    expect cy.badges(id) == ["Not pinned"] and cy.open_round(id).count(css(".pick")) == 3
    expect cy.hand_in(id) fails e and e.message.starts_with("Voting has opened")

    studio.take_down(id)
    expect cy.badges(id) == ["Waiting"] and cleo.waiting(id) == ["cy", "di"]
    studio.open_voting(id)
    di.pick(id, 1)
    studio.show_results(id)
    for viewer in [copy cleo, copy cy, copy di, copy studio.ann] {
      for it in [copy cys, copy dis] { expect viewer.fetch(id, it).status() == 404 }
    }

    expect standings_of(cy) == ["di 1", "ann 0", "bo 0"]
  })
}

test "a replacement is asked about too, a withdrawal isn't, and the question can be declined"
    with test_tabs {
  play(() => {
    studio = Studio()
    (id, ann, di) = (studio.pinned_round(), copy studio.ann, copy studio.di)
    (_, dis, office) = (ann.hand_in(id), di.hand_in(id), studio.cleo.open_round(id))
    office.click("Open voting")
    office.click("Cancel")
    office.click("Open voting")
    _ = ann.hand_in(id, 1)
    office.click("Open voting anyway")
    expect ann.page(id).heading.stage is :drawing
    di.client.send(Server.hand_ins.withdraw(id, dis))
    office.click("Open voting anyway")
    expect ann.badges(id) == ["Pinned", "Not pinned"]
  })
}

test "an upload that arrives once voting has opened is refused, and its owner is told"
    with test_tabs {
  set_time_limit(2m)
  play(() => {
    studio = Studio()
    id = studio.pinned_round()
    phone = studio.di.open_round(id)
    phone.set_network(:late_request(5s), only: "hand_ins/hand_in")
    choose(phone, "Hand in a picture", "late.png", signed_png)
    scenarios.wait(1s)
    studio.open_voting(id)
    expect becomes_true(20s, () => phone.has_text(css("body"), "Voting has opened"))
    expect own_badges(phone) == ["Nothing handed in"] and studio.cleo.waiting(id) == []
  })
}

test "a reason goes for good when voting opens, and deleting a round discards its hand-ins" {
  play(() => {
    studio = Studio()
    Studio { cleo, cy, di, .. } = copy studio
    (id, other_id) = (studio.pinned_round(), studio.start_round("Moss"))
    for it in [copy id, copy other_id] {
      _ = (cy.hand_in(it), di.hand_in(it))
      studio.send_back(it, di)
    }

    address = picture_address(id, cy.waiting_id(id))
    studio.open_voting(id)
    studio.take_down(id)
    expect di.page(id).own.reason is none and di.page(other_id).own.reason == "It's signed"
    cleo.client.send(Server.rounds.delete(cleo.seen(id)))
    expect cy.client.get(address).status() == 404 and cleo.waiting(other_id) == ["cy"]
  })
}

test "a hand-in whose owner can't be pinned is marked, and keeps them from running the round"
    with test_tabs {
  play(() => {
    studio = Studio()
    Studio { cleo, ann, bo, cy, .. } = copy studio
    id = studio.start_round()
    _ = (ann.hand_in(id), bo.hand_in(id), cy.hand_in(id))
    studio.disable(bo)
    studio.give_role(ann, :coordinator)
    office = cleo.open_round(id)
    expect office.texts(css(".hand-in:has(.badge.danger) strong")) == ["ann", "bo"]
    office.click("Pin all")
    expect office.texts(css(".caption strong")) == ["cy"] and office.is_disabled("Pin all")

    desk = ann.open_round(id)
    expect desk.is_visible("Your role has changed, so you can no longer hand in for this round.")
    expect not desk.is_visible("Help run this round") and not desk.is_visible("Replace")
    expect ann.client.send(Server.rounds.help_run(id)) fails e
      and e.message == "You've handed in a sketch for this round, so you can't run it."
    desk.click("Withdraw")
    desk.click("Help run this round")
    expect desk.has_text(css(".credits"), "Run by cleo and ann")
  })
}

test "someone whose hand-in was left out can't run the round either" {
  play(() => {
    studio = Studio()
    (id, di) = (studio.pinned_round(), copy studio.di)
    _ = di.hand_in(id)
    studio.open_voting(id)
    studio.give_role(di, :coordinator)
    expect di.client.send(Server.rounds.help_run(id)) fails e and e.kind is :forbidden
  })
}
