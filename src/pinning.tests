import tasks
import test_tabs { css }
import server/scenarios
import ./main { play }
import ./studio { attaching, hired, Studio }
import ./rounds

with scenarios

test "a coordinator pins sketches by number, and unpins one" with test_tabs {
  play(() => {
    studio = Studio()
    office = studio.cleo.open_round(studio.start_round())
    expect office.texts(css(".to-pin .name")) == ["lea Lead designer", "ann", "bo", "cy", "di"]
    office.type("Number for lea", "7")
    office.click("Pin lea's sketch")
    office.type("Number for bo", "7")
    office.click("Pin bo's sketch")
    expect office.is_visible("Number 7 is taken.")
    office.type("Number for bo", "0")
    office.click("Pin bo's sketch")
    expect office.is_visible("Choose a number from 1 to 99.")
    office.type("Number for bo", "2")
    office.click("Pin bo's sketch")
    expect office.texts(css(".sketch-number")) == ["2", "7"]
    expect office.texts(css(".caption strong")) == ["bo", "lea"]
    expect office.texts(css(".is-lead .sketch-number")) == ["7"]

    office.click("Unpin lea's sketch")
    expect office.texts(css(".to-pin .name")) == ["lea Lead designer", "ann", "cy", "di"]
  })
}

test "nobody else sees the wall, or can change it, while it's being pinned" {
  play(() => {
    (studio, cora) = (Studio(), hired("cora", :coordinator))
    id = studio.pinned_round()
    for other in [copy studio.ann, copy studio.lea, cora] {
      expect other.wall(id).is_empty()
      expect other.client.send(Server.pinning.pin(id, studio.di.id, 5)) fails e
        and e.kind is :forbidden
      expect other.client.send(Server.pinning.unpin(id, studio.bo.id)) fails e
        and e.kind is :forbidden
      expect other.client.send(Server.pinning.shuffle(id)) fails e and e.kind is :forbidden
    }

    expect studio.cleo.wall(id) == ["1 bo", "2 ann", "3 lea", "4 cy"]
  })
}

test "only the artists and the round's lead have sketches, and one each" {
  play(() => {
    (studio, other_designer) = (Studio(), hired("max", :designer))
    id = studio.pinned_round()
    expect studio.pin(id, studio.ann, 9) fails e and e.message == "Their sketch is already up."
    studio.disable(studio.di)
    for outsider in [copy studio.cleo, copy studio.di, other_designer] {
      expect studio.pin(id, outsider, 9) fails e and e.message.starts_with("Only the artists")
    }
  })
}

test "someone who has run a round can't be given a sketch in it, even as an artist" {
  play(() => {
    (studio, cora) = (Studio(), hired("cora", :coordinator))
    (id, other_id) = (studio.pinned_round(), studio.start_round("Moss"))
    cora.client.send(Server.rounds.help_run(id))
    studio.give_role(cora, :artist)
    expect studio.pin(id, cora, 9) fails e and e.message.starts_with("Only the artists")
    expect studio.cleo.client.send(attaching(id, cora.id)) fails e
      and e.message.starts_with("Only the artists")
    studio.pin(other_id, cora, 9)
    expect studio.cleo.wall(other_id) == ["9 cora"]
  })
}

test "of several sketches that race for one number, one gets it" {
  play(() => {
    studio = Studio()
    (id, cleo) = (studio.start_round(), copy studio.cleo)
    ids = [copy studio.lea.id, copy studio.ann.id, copy studio.bo.id]
    simulate(only: [], () => {
      replies = tasks.map_index(3, i => cleo.client.post_call(Server.pinning.pin(id, ids[i], 1)))
      expect replies.count(reply => reply.status() == 200) == 1 and cleo.wall(id).size == 1
    })
  })
}

test "blank numbers are drawn, and a shuffle closes the gaps between them" with test_tabs {
  play(() => {
    studio = Studio()
    office = studio.cleo.open_round(studio.start_round())
    for name in ["lea", "ann", "bo", "cy", "di"] { office.click("Pin {name}'s sketch") }
    expect Set.of(office.texts(css(".sketch-number"))).size == 5
    office.click("Unpin {office.texts(css(".caption strong"))[1]}'s sketch")
    office.click("Shuffle numbers")
    office.click("Shuffle")
    expect office.texts(css(".sketch-number")) == ["1", "2", "3", "4"]
  })
}

fn wall_of(numbers: [Int]) -> Wall {
  Map.of(numbers, it => (it, Sketch { artist_id: "artist {it}" }))
}

test "a drawn number may be any that's free" {
  numbers = List.filled_by(99, i => i + 1)
  drawn = Set.of(List.filled_by(2000, seed => free_number(wall_of([2, 40]), seed)))
  expect drawn == Set.of(numbers.filter(it => it != 2 and it != 40))
  expect free_number(wall_of(numbers.filter(it => it != 3)), 0) == 3
  expect free_number(wall_of(numbers), 0) fails e and e.message == "The wall is full."
}

test "a shuffle keeps every sketch, and may put them in any order" {
  orders = Set.of(
    List.filled_by(
      200,
      seed => shuffled(wall_of([2, 5, 9]), seed).values().map(it => copy it.artist_id),
    )
  )
  expect orders.size == 6
  for order in orders {
    expect order.sorted() == ["artist 2", "artist 5", "artist 9"]
  }
}
