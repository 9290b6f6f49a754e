import tasks
import server/scenarios
import server/scenarios { anonymous, kill, start }
import ./main { play }
import ./rounds
import ./studio { chosen_in, handing_in, hired, plain_png, shaded, signed_png, Studio }
import ./voting

with scenarios

test "a hand-in waits off the wall without its metadata, for its owner and the round's coordinators" {
  play(() => {
    (studio, ida) = (Studio(), hired("ida", :coordinator))
    (id, ann) = (studio.start_round(), copy studio.ann)
    ann.client.send(handing_in(id, signed_png))
    kill()
    start([])
    address = "/pictures/{id}/{ann.waiting_id(id)}"
    for insider in [copy ann, copy studio.cleo] {
      expect insider.client.get(address).bytes() == plain_png()
    }

    for outsider in [copy studio.bo, copy studio.lea, ida] {
      expect outsider.client.get(address).status() == 404 and outsider.waiting(id) == []
    }

    expect anonymous().get(address).status() == 401
    expect studio.cleo.waiting(id) == ["ann"] and studio.cleo.wall(id) == []
    expect studio.cleo.waiting(studio.start_round("Moss")) == []
  })
}

test "only the round's lead and the artists who could be pinned in it hand in" {
  play(() => {
    (studio, ida, cora) = (Studio(), hired("ida", :coordinator), hired("cora", :coordinator))
    id = studio.start_round()
    cora.client.send(Server.rounds.help_run(id))
    studio.give_role(cora, :artist)
    for other in [copy studio.cleo, ida, cora, hired("max", :designer)] {
      expect other.hand_in(id) fails e and e.kind is :forbidden
      expect not other.page(id).own.may_hand_in
    }

    studio.give_role(studio.lea, each(:artist, :designer, :coordinator))
    _ = studio.lea.hand_in(id)
    expect studio.cleo.waiting(id) == ["lea"]
  })
}

test "a hand-in can be replaced, and then withdrawn whatever its owner's role has become" {
  play(() => {
    studio = Studio()
    (id, ann) = (studio.start_round(), copy studio.ann)
    (first, second) = (ann.hand_in(id, 1), ann.hand_in(id, 2))
    expect ann.client.get("/pictures/{id}/{first}").status() == 404
    expect ann.client.send(Server.hand_ins.withdraw(id, first)) fails e
      and e.message == "That picture is no longer waiting. Have another look."
    for other in [copy studio.bo, copy studio.cleo] {
      expect other.client.send(Server.hand_ins.withdraw(id, second)) fails e and e.kind is :invalid
    }

    studio.give_role(ann, each(:artist, :designer, :coordinator))
    expect ann.client.get("/pictures/{id}/{second}").bytes() == shaded(2)
    ann.client.send(Server.hand_ins.withdraw(id, second))
    expect studio.cleo.waiting(id) == [] and ann.page(id).own.waiting_picture_id is none
    expect studio.cleo.client.get("/pictures/{id}/{second}").status() == 404
  })
}

test "a file that's too large or isn't a picture replaces nothing" {
  play(() => {
    studio = Studio()
    (id, ann) = (studio.start_round(), copy studio.ann)
    first = ann.hand_in(id)
    expect ann.client.send(handing_in(id, "not a picture")) fails e
      and e.message == "That file isn't a PNG or a JPEG."
    too_large = concat([signed_png, List.filled(5_000_001 - signed_png.size, u8(0))])
    expect ann.client.send(handing_in(id, too_large)) fails _
    expect ann.waiting_id(id) == first
  })
}

test "of several hand-ins that arrive together, the one that was chosen last stays" {
  order = each([0, 1, 2], [0, 2, 1], [1, 0, 2], [1, 2, 0], [2, 0, 1], [2, 1, 0])
  play(() => {
    studio = Studio()
    (id, ann) = (studio.start_round(), copy studio.ann)
    choices = order.map(turn => chosen_in(1ms * turn))
    simulate(only: [], () => {
      _ = tasks.map_index(3, i => ann.client.send(handing_in(id, shaded(order[i]), choices[i])))
      expect ann.client.get("/pictures/{id}/{ann.waiting_id(id)}").bytes() == shaded(2)
    })
  })
}

test "an earlier choice doesn't come back after a withdrawal, and a fast clock blocks no later one" {
  play(() => {
    studio = Studio()
    (id, ann) = (studio.start_round(), copy studio.ann)
    ann.client.send(handing_in(id, shaded(1), chosen_in(24h)))
    ann.client.send(Server.hand_ins.withdraw(id, ann.waiting_id(id)))
    ann.client.send(handing_in(id, shaded(2), chosen_in(0s)))
    expect studio.cleo.waiting(id) == []
    ann.client.send(handing_in(id, shaded(3), chosen_in(0s, ann.page(id).own.last_picture_id)))
    expect studio.cleo.waiting(id) == ["ann"]
  })
}

test "nobody hands in, replaces or withdraws once voting has opened" {
  play(() => {
    studio = Studio()
    (id, di) = (studio.pinned_round(), copy studio.di)
    picture_id = di.hand_in(id)
    studio.cleo.client.send(Server.voting.open(studio.cleo.seen(id)))
    late = "Voting has opened, so it's too late to hand in or withdraw a sketch."
    expect di.hand_in(id) fails e and e.message == late
    expect studio.ann.hand_in(id) fails e and e.message == late
    expect di.client.send(Server.hand_ins.withdraw(id, picture_id)) fails e and e.message == late
    expect di.waiting_id(id) == picture_id
  })
}
