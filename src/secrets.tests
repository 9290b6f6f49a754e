// Each of these plays a scene twice, changing only a secret, and fails if an outsider is sent
// anything different. After the scene, two_worlds has the outsiders call each route that it can
// make up arguments for, including any that's added later, apart from those under `except`. In the
// scene, `try_the_rest` has each who is signed in make the other calls.
//
// A run still warns that no arguments were found for hand_ins/hand_in, hand_ins/withdraw,
// pictures/attach and seasons/start_next, in the scenes where each such call is refused as invalid,
// as a hand-in is during the vote. The refusal that `try_the_rest` gets is compared, but no other
// arguments are tried. If a warning names any other route, add it to `try_the_rest`.
import calls { Edit, Seen }
import server/scenarios
import server/scenarios { anonymous, Reply }
import server/two_worlds
import ./account
import ./hand_ins
import ./last_time
import ./main { play }
import ./people
import ./pinning
import ./round_page { RoundPage }
import ./rounds
import ./seasons
import ./studio {
  attaching, Colleague, handing_in, hired, picture_address, shaded, signed_png, Studio, waving,
  with_shade,
}
import ./vetting
import ./vetting { HandInToPin }
import ./voting

with scenarios

test "until the reveal, nothing tells a voter which sketch is the lead's" {
  set_time_limit(5m)
  two_worlds.run(play, worlds => {
    studio = Studio()
    id = studio.start_round()
    studio.pin(id, studio.ann, 2)
    _ = worlds.secretly_either(
      owner: studio.cleo.client,
      outsiders: [copy studio.ann.client, copy studio.di.client, anonymous()],
      () => pin_and_open(studio, id, first: studio.lea, third: studio.bo),
      () => pin_and_open(studio, id, first: studio.bo, third: studio.lea),
    )
    for voter in [copy studio.ann, copy studio.di] {
      voter.pick(id, 1)
      try_the_rest(voter, id, studio.lea.id)
    }
  })
}

fn pin_and_open(studio: Studio, id: Str, first: Colleague, third: Colleague) -> Reply {
  studio.pin(id, first, 1)
  studio.pin(id, third, 3)
  studio.cleo.client.post_call(Server.voting.open(studio.cleo.seen(id)))
}

type Swap = lead_and_artist | two_artists

test "during the vote, nothing tells anyone else who drew which scan" {
  set_time_limit(10m)
  swap_in_secret(each(Swap.all), (studio, id, outsiders) => open_and_vote(studio, id, outsiders))
}

test "a shuffle doesn't give away who drew which" {
  set_time_limit(10m)
  swap_in_secret(each(Swap.all), (studio, id, outsiders) => {
    studio.cleo.client.send(Server.pinning.shuffle(id))
    open_and_vote(studio, id, outsiders)
  })
}

test "taking the wall down doesn't give away who drew which" {
  set_time_limit(10m)
  swap_in_secret(each(Swap.all), (studio, id, outsiders) => {
    open_and_vote(studio, id, outsiders)
    studio.take_down(id)
  })
}

test "the next round of the same character doesn't give away who drew which in this one" {
  set_time_limit(10m)
  is_opened = each(false, true)
  swap_in_secret(:lead_and_artist, (studio, id, outsiders) => {
    if is_opened { open_and_vote(studio, id, outsiders) }
    next_id = studio.start_round("Pip")
    for outsider in outsiders {
      _ = outsider.client.send(Server.last_time.with_page(next_id))
    }
  })
}

// Two people's sketches change places, on a wall of scans with drawn numbers, and then the round
// goes on. The outsiders are everyone else, and Cora, a coordinator who doesn't run it. The season
// has a revealed round of the same character, so its standings and its characters have rows.
fn swap_in_secret(swap: Swap, go_on: concurrent fn(Studio, Str, [Colleague])) {
  two_worlds.run(
    play,
    worlds => {
      (studio, cora) = (Studio(), hired("cora", :coordinator))
      _ = studio.played_round("Pip", [3, 2, 1, 2])
      id = studio.start_round("Pip")
      Studio { cleo, lea, ann, bo, cy, di } = copy studio
      (one, other, onlooker) = match swap {
        :lead_and_artist => (lea, bo, cy)
        :two_artists => (cy, bo, lea)
      }

      outsiders = [copy onlooker, copy ann, copy di, copy cora]
      _ = worlds.secretly_either(
        owner: cleo.client,
        outsiders: outsiders.map(it => copy it.client) + [anonymous()],
        () => pin_scans(cleo, id, [copy one, copy onlooker, copy other, copy ann]),
        () => pin_scans(cleo, id, [copy other, copy onlooker, copy one, copy ann]),
      )
      go_on(studio, id, outsiders)
      for outsider in outsiders {
        fetch_pictures(outsider, id, cleo.page(id))
        try_the_rest(outsider, id, lea.id)
        if outsider.id != cora.id { _ = outsider.client.post_call(Server.rounds.help_run(id)) }
      }
    },
    // Cora may join the round's coordinators, which is meant to tell her. The rest try it above.
    except: ["POST /_calls/rounds/help_run"],
  )
}

// The first three have scans, which differ, and the last is on paper. Each number is drawn.
fn pin_scans(coordinator: Colleague, id: Str, artists: [Colleague]) -> Reply {
  for i, artist in artists[..3] {
    coordinator.client.send(attaching(id, artist.id, with_shade(signed_png, i)))
  }

  coordinator.client.post_call(Server.pinning.pin(id, artists[3].id, none))
}

// Each outsider tries to pick every sketch, since a refusal could give one away too.
fn open_and_vote(studio: Studio, id: Str, outsiders: [Colleague]) {
  studio.open_voting(id)
  for outsider in outsiders {
    page = outsider.page(id)
    expect page.wall.size == 4
    for sketch in page.wall {
      _ = outsider.client.post_call(Server.voting.pick(Seen.of(page.version), sketch.number))
    }
  }

  expect studio.cleo.page(id).vote_count >= 2
}

// They ask for each picture at its true address, even if they haven't been told it.
fn fetch_pictures(outsider: Colleague, id: Str, coordinators_page: RoundPage) {
  for picture_id in coordinators_page.wall.filter_map(it => copy it.picture_id) {
    status = outsider.fetch(id, picture_id).status()
    expect status == if coordinators_page.heading.stage is :voting { 200 } else { 404 }
  }
}

// Lea, Ann and Cy are on both walls, with their pictures changed round, and Di is on neither.
test "while the wall is being pinned, nobody else can tell what's on it, but that they are" {
  set_time_limit(10m)
  two_worlds.run(
    play,
    worlds => {
      (studio, cora) = (Studio(), hired("cora", :coordinator))
      _ = studio.played_round("Pip", [3, 2, 1, 2])
      id = studio.start_round("Pip")
      Studio { cleo, lea, ann, bo, cy, di } = copy studio
      (ed, outsiders) = (hired("ed"), [copy lea, copy ann, copy di, cora])
      _ = worlds.secretly_either(
        owner: cleo.client,
        outsiders: outsiders.map(it => copy it.client) + [anonymous()],
        () => pin_scans(cleo, id, [copy lea, copy bo, copy cy, copy ann]),
        () => pin_scans(cleo, id, [copy ann, copy cy, copy ed, copy lea]),
      )
      for outsider in outsiders {
        fetch_pictures(outsider, id, cleo.page(id))
        try_the_rest(outsider, id, lea.id)
        for number in cleo.page(id).wall.map(it => it.number) + [1, 2, 3, 4, 5] {
          _ = outsider.client.post_call(Server.voting.pick(outsider.seen(id), number))
        }
      }
    },
    except: ["POST /_calls/rounds/help_run"],
  )
}

// two_worlds can't make up these calls' arguments by itself.
fn try_the_rest(outsider: Colleague, id: Str, lead_id: Str) {
  _ = outsider.client.post_call(attaching(id, lead_id))
  _ = outsider.client.post_call(handing_in(id))
  page = outsider.page(id)
  own_id = page.own.waiting_picture_id else "none"
  _ = outsider.client.post_call(Server.hand_ins.withdraw(id, own_id))
  guess = HandInToPin { owner_id: lead_id, picture_id: own_id }
  _ = outsider.client.post_call(Server.vetting.pin(id, guess, none))
  _ = outsider.client.post_call(Server.vetting.pin_all(id, [copy guess]))
  _ = outsider.client.post_call(Server.vetting.send_back(id, lead_id, own_id, "Mine now"))

  // The round's own coordinator would succeed, and so discard a secret pick.
  if not page.is_mine_to_run {
    _ = outsider.client.post_call(Server.voting.take_down(Seen.of(page.version)))
  }

  _ = outsider.client.post_call(Server.rounds.start(waving, lead_id))
  _ = outsider.client.post_call(Server.seasons.start_next(Seen.of(1)))
  _ = outsider.client.post_call(Server.people.withdraw(lead_id))
  name = outsider.client.send(Server.account.me()).name
  _ = outsider.client.post_call(Server.account.rename(Edit.of(name, name)))
}

test "until the reveal, nothing tells anyone else what an artist has picked" {
  set_time_limit(5m)
  two_worlds.run(
    play,
    worlds => {
      studio = Studio()
      (id, bo) = (studio.voting_round(), copy studio.bo)
      _ = worlds.secretly_either(
        owner: bo.client,
        outsiders: [copy studio.ann.client, copy studio.lea.client, copy studio.cleo.client],
        () => bo.client.post_call(Server.voting.pick(bo.seen(id), 2)),
        () => bo.client.post_call(Server.voting.pick(bo.seen(id), 3)),
      )
      for outsider in [copy studio.ann, copy studio.lea, copy studio.cleo] {
        try_the_rest(outsider, id, studio.lea.id)
      }
    },
    except: ["POST /_calls/voting/show_results"],
  )
}

test "only a coordinator can tell what someone's email address is" {
  set_time_limit(5m)
  two_worlds.run(play, worlds => {
    studio = Studio()
    (id, cleo) = (studio.voting_round(), copy studio.cleo.client)
    _ = worlds.secretly_either(
      owner: cleo,
      outsiders: [copy studio.bo.client, anonymous()],
      () => cleo.post_call(Server.people.invite("Ed", "ed@example.com", :artist)),
      () => cleo.post_call(Server.people.invite("Ed", "eddie@example.com", :artist)),
    )
    try_the_rest(studio.bo, id, studio.lea.id)
  })
}

// ## Hand-ins

test "nobody else can tell that someone has handed in, been sent back or been left out" {
  set_time_limit(10m)
  is_opened = each(false, true)
  two_worlds.run(
    play,
    worlds => {
      (studio, ida) = (Studio(), hired("ida", :coordinator))
      Studio { cleo, lea, ann, bo, cy, di } = copy studio
      id = studio.start_round()

      // A server's first upload takes longer, which would move later times, so these are scans.
      for i, artist in [copy lea, copy bo, cy] {
        cleo.client.send(attaching(id, artist.id, number: i + 1))
      }

      outsiders = [bo, copy lea, di, ida]
      anns_page = worlds.secretly(
        owner: ann.client,
        outsiders: outsiders.map(it => copy it.client) + [anonymous()],
        () => {
          _ = (ann.hand_in(id, 1), ann.hand_in(id, 2))
          studio.send_back(id, ann)
          _ = ann.hand_in(id, 3)
          ann.client.post_call(Server.round_page.get(id))
        },
      )
      if is_opened { studio.open_voting(id) }

      // They try its true id, even though they haven't been told it.
      picture_id = anns_page.text_at("own.waiting_picture_id")
      expect picture_id.size == 32
      chosen = HandInToPin { owner_id: ann.id, picture_id }
      expect anonymous().get(picture_address(id, picture_id)).status() == 401
      for outsider in outsiders {
        expect outsider.fetch(id, picture_id).status() == 404
        for call in [
          Server.hand_ins.withdraw(id, picture_id),
          Server.vetting.pin(id, chosen, none),
          Server.vetting.pin_all(id, [copy chosen]),
          Server.vetting.send_back(id, ann.id, picture_id, "Mine now"),
          attaching(id, ann.id),
        ] {
          expect outsider.client.send(call) fails _
        }

        try_the_rest(outsider, id, lea.id)
      }

      expect cleo.wall(id) == ["1 lea", "2 bo", "3 cy"]
    },
    // Ida may join the round's coordinators, which is meant to tell her.
    except: ["POST /_calls/rounds/help_run"],
  )
}

// The pictures are sent in the same steps in both worlds, so they get the same ids.
test "a voter can't tell whether the pictures were handed in or scanned, or when they went up" {
  set_time_limit(10m)
  two_worlds.run(play, worlds => {
    studio = Studio()
    Studio { cleo, lea, ann, bo, di, .. } = copy studio
    (id, owners, voters) = (studio.pinned_round(), [copy lea, bo], [ann, di])
    _ = worlds.secretly_either(
      owner: lea.client,
      outsiders: voters.map(it => copy it.client),
      () => {
        for i, owner in owners { owner.client.send(handing_in(id, shaded(i))) }
        scenarios.wait(1h)
        cleo.client.post_call(Server.vetting.pin_all(id, studio.shown(id)))
      },
      () => {
        cleo.client.send(attaching(id, owners[0].id, shaded(0)))
        cleo.client.post_call(attaching(id, owners[1].id, shaded(1)))
      },
    )
    for voter in voters { fetch_pictures(voter, id, cleo.page(id)) }
    open_and_vote(studio, id, voters)
    for voter in voters {
      fetch_pictures(voter, id, cleo.page(id))
      try_the_rest(voter, id, lea.id)
    }
  })
}
