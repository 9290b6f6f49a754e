import calls { Edit, Seen }
import server/access_test { Customer }
import server/request_search
import server/scenarios { anonymous, Reply }
import server/two_worlds
import ./account { joined, signed_in }
import ./contest { Brief }
import ./main { play }
import ./people { invited }
import ./studio { attaching, Colleague, hired, Studio }
import ./voting
import ./rounds
import ./seasons
import ./pinning

with scenarios

// ## Secrets
// Each of these plays a scene twice, changing only a secret. The outsiders then call every route,
// including any that's added later, and it fails if they're sent anything different.

test "until the reveal, nothing tells a voter which sketch is the lead's" {
  set_time_limit(5m)
  two_worlds.run(play, worlds => {
    studio = Studio()
    id = studio.start_round()
    studio.pin(id, studio.ann, 2)
    _ = worlds.secretly_either(
      owner: studio.cleo.client,
      outsiders: [copy studio.ann.client, copy studio.di.client, anonymous()],
      () => pin_and_open(studio, id, first: studio.lea, third: studio.bo),
      () => pin_and_open(studio, id, first: studio.bo, third: studio.lea),
    )
    for voter in [copy studio.ann, copy studio.di] {
      voter.pick(id, 1)
      try_the_rest(voter, id, studio.lea.id)
    }
  })
}

fn pin_and_open(studio: Studio, id: Str, first: Colleague, third: Colleague) -> Reply {
  studio.pin(id, first, 1)
  studio.pin(id, third, 3)
  studio.cleo.client.post_call(Server.voting.open(studio.cleo.seen(id)))
}

// The test can't make up these calls' arguments by itself.
fn try_the_rest(outsider: Colleague, id: Str, lead_id: Str) {
  _ = outsider.client.post_call(attaching(id, lead_id))
  _ = outsider.client.post_call(Server.rounds.start(waving, lead_id))
  _ = outsider.client.post_call(Server.seasons.start_next(Seen.of(1)))
  _ = outsider.client.post_call(Server.people.withdraw(lead_id))
  name = outsider.client.send(Server.account.me()).name
  _ = outsider.client.post_call(Server.account.rename(Edit.of(name, name)))
}

test "until the reveal, nothing tells anyone else what an artist has picked" {
  set_time_limit(5m)
  two_worlds.run(
    play,
    worlds => {
      studio = Studio()
      (id, bo) = (studio.voting_round(), copy studio.bo)
      _ = worlds.secretly_either(
        owner: bo.client,
        outsiders: [copy studio.ann.client, copy studio.lea.client, copy studio.cleo.client],
        () => bo.client.post_call(Server.voting.pick(bo.seen(id), 2)),
        () => bo.client.post_call(Server.voting.pick(bo.seen(id), 3)),
      )
      for outsider in [copy studio.ann, copy studio.lea, copy studio.cleo] {
        try_the_rest(outsider, id, studio.lea.id)
      }
    },
    except: ["POST /_calls/voting/show_results"],
  )
}

test "only a coordinator can tell what someone's email address is" {
  set_time_limit(5m)
  two_worlds.run(play, worlds => {
    studio = Studio()
    (id, cleo) = (studio.voting_round(), copy studio.cleo.client)
    _ = worlds.secretly_either(
      owner: cleo,
      outsiders: [copy studio.bo.client, anonymous()],
      () => cleo.post_call(Server.people.invite("Ed", "ed@example.com", :artist)),
      () => cleo.post_call(Server.people.invite("Ed", "eddie@example.com", :artist)),
    )
    try_the_rest(studio.bo, id, studio.lea.id)
  })
}

// ## Roles

// The whole studio shares one contest, so this is about roles. It finds each export by itself, and
// fails if someone can use one that isn't for them.
test "each route refuses the roles that it isn't for" {
  set_time_limit(5m)
  access_test.run(play, set_up_users, [:shared("/*")])
}

test "no run of requests breaks a rule or panics" (seed: request_search.Seed) {
  set_time_limit(30m)
  request_search.run(play, seed, set_up_users)
}

// These list what a role may use after `except`, so that a route that's added later is refused too.
const only_for_members = """
  /pictures/* /_calls/* except /_calls/account/sign_in /_calls/reset/* /_calls/session
  /_calls/sign_out
  """

const only_for_coordinators = """
  /_calls/* except /_calls/account/* /_calls/reset/* /_calls/session /_calls/sign_out
  /_calls/home/overview /_calls/round_page/get /_calls/rounds/characters /_calls/standings/get
  /_calls/characters/cast /_calls/artists/portfolio /_calls/voting/pick
  """

const waving = Brief { character: "Pip", pose: "Waving" }

// This is called for each of two names, on one server. It leaves a round at each stage.
fn set_up_users(name: Str) -> Customer {
  (artist, other, lead) = (hired(name), hired("other-{name}"), hired("lead-{name}", :designer))
  (signed_out, coordinator) = (joined("old-{name}"), signed_in("admin"))
  expect signed_out.post("/_calls/sign_out", "").status() == 204
  mistake = coordinator.send(Server.rounds.start(waving, lead.id))
  coordinator.send(Server.rounds.delete(artist.seen(mistake)))
  for stage in contest.Stage.all {
    id = coordinator.send(Server.rounds.start(waving, lead.id))
    coordinator.send(Server.pinning.pin(id, artist.id, 1))
    coordinator.send(Server.pinning.pin(id, other.id, 2))
    coordinator.send(attaching(id, lead.id))
    if stage is :drawing { continue }
    coordinator.send(Server.voting.open(artist.seen(id)))
    artist.pick(id, 2)
    if stage is :revealed {
      coordinator.send(Server.voting.show_results(artist.seen(id)))
    }
  }

  Customer {
    people: [copy coordinator, copy artist.client, copy lead.client],
    refused: [
      (signed_out, only_for_members),
      (artist.client, only_for_coordinators),
      (lead.client, only_for_coordinators),
      (lead.client, "/_calls/voting/pick"),
      (coordinator, "/_calls/voting/pick"),
    ],
  }
}
