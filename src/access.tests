import server/access_test { Customer }
import server/scenarios { anonymous }
import server/two_worlds
import ./account { joined, signed_in }
import ./contest { Brief }
import ./main { play }
import ./people { invited }
import ./rounds
import ./studio { attaching }

// The whole studio shares one contest, so this is about roles. It finds each export by itself, and
// fails if someone can use one that isn't for them.
test "each route refuses the roles that it isn't for" with scenarios {
  set_time_limit(5m)
  access_test.run(play, set_up_users, [:shared("/*")])
}

test "only a coordinator can tell what someone's email address is" with scenarios {
  set_time_limit(5m)
  two_worlds.run(play, worlds => {
    (admin, (bo, _)) = (signed_in("admin"), invited("bo"))
    _ = worlds.secretly_either(
      owner: admin,
      outsiders: [bo, anonymous()],
      () => admin.post_call(Server.people.invite("Ann", "ann@example.com", :artist)),
      () => admin.post_call(Server.people.invite("Ann", "amy@example.com", :artist)),
    )
  })
}

// These list what a role may use after `except`, so that a route that's added later is refused too.
const not_for_strangers = """
  /_calls/* except /_calls/account/sign_in /_calls/reset/* /_calls/session
  /_calls/sign_out
  """

const only_for_coordinators = """
  /_calls/* except /_calls/account/* /_calls/reset/* /_calls/session /_calls/sign_out
  /_calls/home/overview /_calls/rounds/characters /_calls/round_page/get /_calls/voting/pick
  /_calls/standings/get /_calls/characters/cast /_calls/artists/portfolio
  """

// This is called for each of two names, on one server.
fn set_up_users(name: Str) -> Customer {
  (artist, signed_out, coordinator) = (joined(name), joined("old-{name}"), signed_in("admin"))
  expect signed_out.post("/_calls/sign_out", "").status() == 204
  (lead, lead_id) = invited("lead-{name}", :designer)
  id = coordinator.send(Server.rounds.start(Brief { character: "Pip", pose: "Waving" }, lead_id))
  coordinator.send(attaching(id, lead_id))
  Customer {
    people: [coordinator, copy artist, copy lead],
    refused: [
      (signed_out, not_for_strangers),
      (artist, only_for_coordinators),
      (lead, only_for_coordinators),
    ],
  }
}
