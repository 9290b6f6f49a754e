// Each of these plays a scene twice, changing only a secret. The outsiders then call every route,
// including any that's added later, and it fails if they're sent anything different.
import calls { Edit, Seen }
import server/scenarios
import server/scenarios { anonymous, Reply }
import server/two_worlds
import ./account
import ./main { play }
import ./people
import ./rounds
import ./seasons
import ./studio { attaching, Colleague, Studio, waving }
import ./voting

with scenarios

test "until the reveal, nothing tells a voter which sketch is the lead's" {
  set_time_limit(5m)
  two_worlds.run(play, worlds => {
    studio = Studio()
    id = studio.start_round()
    studio.pin(id, studio.ann, 2)
    _ = worlds.secretly_either(
      owner: studio.cleo.client,
      outsiders: [copy studio.ann.client, copy studio.di.client, anonymous()],
      () => pin_and_open(studio, id, first: studio.lea, third: studio.bo),
      () => pin_and_open(studio, id, first: studio.bo, third: studio.lea),
    )
    for voter in [copy studio.ann, copy studio.di] {
      voter.pick(id, 1)
      try_the_rest(voter, id, studio.lea.id)
    }
  })
}

fn pin_and_open(studio: Studio, id: Str, first: Colleague, third: Colleague) -> Reply {
  studio.pin(id, first, 1)
  studio.pin(id, third, 3)
  studio.cleo.client.post_call(Server.voting.open(studio.cleo.seen(id)))
}

// The test can't make up these calls' arguments by itself.
fn try_the_rest(outsider: Colleague, id: Str, lead_id: Str) {
  _ = outsider.client.post_call(attaching(id, lead_id))
  _ = outsider.client.post_call(Server.rounds.start(waving, lead_id))
  _ = outsider.client.post_call(Server.seasons.start_next(Seen.of(1)))
  _ = outsider.client.post_call(Server.people.withdraw(lead_id))
  name = outsider.client.send(Server.account.me()).name
  _ = outsider.client.post_call(Server.account.rename(Edit.of(name, name)))
}

test "until the reveal, nothing tells anyone else what an artist has picked" {
  set_time_limit(5m)
  two_worlds.run(
    play,
    worlds => {
      studio = Studio()
      (id, bo) = (studio.voting_round(), copy studio.bo)
      _ = worlds.secretly_either(
        owner: bo.client,
        outsiders: [copy studio.ann.client, copy studio.lea.client, copy studio.cleo.client],
        () => bo.client.post_call(Server.voting.pick(bo.seen(id), 2)),
        () => bo.client.post_call(Server.voting.pick(bo.seen(id), 3)),
      )
      for outsider in [copy studio.ann, copy studio.lea, copy studio.cleo] {
        try_the_rest(outsider, id, studio.lea.id)
      }
    },
    except: ["POST /_calls/voting/show_results"],
  )
}

test "only a coordinator can tell what someone's email address is" {
  set_time_limit(5m)
  two_worlds.run(play, worlds => {
    studio = Studio()
    (id, cleo) = (studio.voting_round(), copy studio.cleo.client)
    _ = worlds.secretly_either(
      owner: cleo,
      outsiders: [copy studio.bo.client, anonymous()],
      () => cleo.post_call(Server.people.invite("Ed", "ed@example.com", :artist)),
      () => cleo.post_call(Server.people.invite("Ed", "eddie@example.com", :artist)),
    )
    try_the_rest(studio.bo, id, studio.lea.id)
  })
}
