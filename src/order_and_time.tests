// The order and the times in which sketches went up could give the lead away, since she's at the
// top of the list to pin, and so is often the first. secrets.tests wouldn't notice, since both of
// its worlds draw the same numbers and pin in the same order. These scenes are played once, and
// look only at the replies that they name.
import server/scenarios
import ./main { play }
import ./people
import ./pinning
import ./round_page { RoundPage }
import ./rounds
import ./studio { attaching, Colleague, hired, Studio, waving }
import ./vetting

with scenarios

test "the first sketch up may get a low, middle or high number, whether it's on paper or a scan" {
  is_scan = each(false, true)
  play(() => {
    studio = Studio()
    (id, cleo, lea_id) = (studio.start_round(), copy studio.cleo, copy studio.lea.id)
    var thirds = Set<Int>()
    for _ in 0..50 {
      cleo.client.send(
        if is_scan { attaching(id, lea_id) } else { Server.pinning.pin(id, lea_id, none) }
      )
      thirds.add((cleo.page(id).wall[0].number - 1) / 33)
      cleo.client.send(Server.pinning.unpin(id, lea_id))
    }

    expect thirds == Set.of([0, 1, 2])
  })
}

test "the lead's sketch may be anywhere, even if it was pinned before the artists were invited" {
  play(() => {
    (cleo, lea) = (hired("cleo", :coordinator), hired("lea", :designer))
    ids = List.filled_by(30, _ => cleo.client.send(Server.rounds.start(waving, lea.id)))
    pin_in_each(cleo, ids, lea)
    for name in ["ann", "bo"] { pin_in_each(cleo, ids, hired(name)) }
    expect places_of(lea, ids.map(id => cleo.page(id))).size == 3
  })
}

// Whether Cy and Di, who hand nothing in, are at the studio when a sketch is pinned.
data Turn { has_cy: Bool, has_di: Bool }

test "whoever comes and goes meanwhile, each sketch may be anywhere on the wall" (
  turns: [Turn; 3],
) {
  set_time_limit(5m)
  play(() => {
    studio = Studio()
    Studio { cleo, lea, ann, bo, cy, di } = copy studio
    ids = List.filled_by(40, _ => studio.start_round())
    for artist in [copy ann, copy bo] { set_present(cleo, artist, false) }
    artists = [lea, ann, bo]
    for i, turn in turns {
      set_present(cleo, artists[i], true)
      set_present(cleo, cy, turn.has_cy)
      set_present(cleo, di, turn.has_di)
      pin_in_each(cleo, ids, artists[i])
    }

    pages = ids.map(id => cleo.page(id))
    for artist in artists { expect places_of(artist, pages).size == 3 }
  })
}

fn set_present(coordinator: Colleague, artist: Colleague, is_present: Bool) {
  _ = coordinator.client.send(Server.people.set_disabled(artist.id, not is_present))
}

fn pin_in_each(coordinator: Colleague, round_ids: [Text], artist: Colleague) {
  for id in round_ids {
    coordinator.client.send(Server.pinning.pin(id, artist.id, none))
  }
}

// The positions that their sketches have on these walls.
fn places_of(artist: Colleague, pages: [RoundPage]) -> Set<Int> {
  Set.of(pages.filter_map(page => page.wall.find_where(it => it.artist?.id == artist.id)))
}

test "hand-ins that are pinned together may be in any order, under low, middle or high numbers" {
  set_time_limit(2m)
  play(() => {
    studio = Studio()
    ids = List.filled_by(60, _ => studio.start_round())
    for id in ids {
      for owner in [copy studio.lea, copy studio.ann, copy studio.bo] { _ = owner.hand_in(id) }
      studio.cleo.client.send(Server.vetting.pin_all(id, studio.shown(id)))
    }

    walls = ids.map(id => copy studio.cleo.page(id).wall)
    expect Set.of(walls.map(wall => wall.map(it => it.artist?.name else ""))).size == 6
    expect Set.of(walls.flat_map(wall => wall.map(it => (it.number - 1) / 33))).size == 3
  })
}

test "shuffles of the same wall may put the lead's sketch anywhere" {
  play(() => {
    studio = Studio()
    var places = Set<Int?>()
    for _ in 0..30 {
      id = studio.pinned_round()
      studio.cleo.client.send(Server.pinning.shuffle(id))
      places.add(studio.cleo.wall(id).find_where(it => it.ends_with("lea")))
    }

    expect places.size == 4
  })
}

test "neither a picture's address nor its headers say when it came" {
  play(() => {
    studio = Studio()
    (id, cleo) = (studio.pinned_round(), copy studio.cleo)
    var picture_ids = List<Text>(), etags = List<Text>(), other_headers = Set<Text>()
    for _ in 0..12 {
      cleo.client.send(attaching(id, studio.bo.id))
      picture_id = cleo.page(id).wall[0].picture_id else panic("it was just attached")
      reply = cleo.fetch(id, picture_id)
      (etag, sent_at) = (reply.header("etag"), reply.header("date"))
      other_headers.add(
        reply.header_text.replace("etag: {etag}", "").replace("date: {sent_at}", "")
      )
      etags.push(etag)
      picture_ids.push(picture_id)
      scenarios.wait(1h)
    }

    expect not is_in_order(picture_ids) and not is_in_order(etags)
    expect other_headers.size == 1
  })
}

fn is_in_order(texts: [Text]) -> Bool {
  texts == texts.sorted() or texts == texts.sorted().reversed()
}

test "nobody else can tell when the wall changes, or how often it has" {
  is_opened = each(false, true)
  play(() => {
    studio = Studio()
    (id, cleo) = (studio.start_round(), copy studio.cleo)
    (bare, plain_id) = (studio.di.page(id), studio.pinned_round())
    for artist in [copy studio.lea, copy studio.ann, copy studio.bo] {
      cleo.client.send(attaching(id, artist.id))
      cleo.client.send(Server.pinning.shuffle(id))
      expect studio.di.page(id) == bare
    }

    for it in [copy id, copy plain_id] {
      if is_opened { studio.open_voting(it) }
    }

    expect studio.di.page(id).version.revision == studio.di.page(plain_id).version.revision
  })
}
