import server/access_test { Customer }
import server/request_search
import server/scenarios
import ./account { joined }
import ./hand_ins
import ./main { play }
import ./people { id_of }
import ./pictures { Choice }
import ./studio { attaching, first_coordinator, handing_in, hired, waving }
import ./vetting
import ./vetting { HandInToPin }
import ./voting
import ./rounds
import ./pinning

with scenarios

// The whole studio shares one contest, so this is about roles. It finds each export by itself, and
// fails if someone can use one that isn't for them.
test "each route refuses the roles that it isn't for" {
  set_time_limit(5m)
  access_test.run(play, set_up_users, [:shared("/*")])
}

test "no run of requests breaks a rule or panics" (seed: request_search.Seed) {
  set_time_limit(30m)
  request_search.run(play, seed, set_up_users)
}

// These list what a role may use after `except`, so that a route that's added later is refused too.
const only_for_members = """
  /pictures/* /_calls/* except /_calls/account/sign_in /_calls/reset/* /_calls/session
  /_calls/sign_out
  """

const only_for_coordinators = """
  /_calls/* except /_calls/account/* /_calls/reset/* /_calls/session /_calls/sign_out
  /_calls/home/overview /_calls/round_page/get /_calls/rounds/characters /_calls/standings/get
  /_calls/characters/cast /_calls/artists/portfolio /_calls/voting/pick
  /_calls/hand_ins/hand_in /_calls/hand_ins/withdraw /_calls/last_time/with_page
  """

// This is called for each of two names, on one server. It leaves a round at each stage.
fn set_up_users(name: Str) -> Customer {
  (artist, other, lead) = (hired(name), hired("other-{name}"), hired("lead-{name}", :designer))
  (signed_out, runner) = (joined("old-{name}"), first_coordinator())
  coordinator = copy runner.client
  expect signed_out.post("/_calls/sign_out", "").status() == 204
  coordinator.send(Server.people.invite("typo-{name}", "typo-{name}@example.com", :artist))
  coordinator.send(Server.people.withdraw(id_of(coordinator, "typo-{name}")))
  choice = Choice { at: Moment.epoch(), shown_picture_id: "an-earlier-one" }
  mistake = coordinator.send(Server.rounds.start(waving, lead.id))
  coordinator.send(Server.rounds.delete(runner.seen(mistake)))
  for stage in contest.Stage.all {
    id = coordinator.send(Server.rounds.start(waving, lead.id))
    coordinator.send(Server.pinning.pin(id, artist.id, 1))
    coordinator.send(Server.pinning.pin(id, other.id, 2))
    coordinator.send(attaching(id, lead.id, number: 3, choice: choice))
    artist.client.send(Server.hand_ins.withdraw(id, artist.hand_in(id)))
    coordinator.send(Server.vetting.send_back(id, artist.id, artist.hand_in(id), "It's signed"))
    chosen = HandInToPin { owner_id: artist.id, picture_id: artist.hand_in(id), choice }
    coordinator.send(Server.vetting.pin(id, chosen, 1))
    coordinator.send(Server.vetting.pin_all(id, [
      HandInToPin { ..chosen, picture_id: artist.hand_in(id) },
    ]))
    artist.client.send(handing_in(id, choice: Choice {
      at: Clock.now() + 1h,
      shown_picture_id: "",
    }))

    if stage is :drawing { continue }
    runner.open_voting(id)
    artist.pick(id, 2)
    if stage is :revealed {
      coordinator.send(Server.voting.show_results(artist.seen(id)))
    }
  }

  Customer {
    people: [copy coordinator, copy artist.client, copy lead.client],
    refused: [
      (signed_out, only_for_members),
      (artist.client, only_for_coordinators),
      (lead.client, only_for_coordinators),
      (lead.client, "/_calls/voting/pick"),
      (coordinator, "/_calls/voting/pick /_calls/hand_ins/hand_in"),
    ],
  }
}
