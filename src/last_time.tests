import calls { Seen }
import server/scenarios
import server/scenarios { kill, start }
import ./contest { Brief }
import ./main { play }
import ./people
import ./seasons
import ./studio { attaching, Colleague, hired, shaded, Studio }
import ./voting
import ./pinning

with scenarios

// Pins the lead's sketch as number 3, on paper unless it has a shade. Ann's is a picture, and Bo's
// is on paper.
fn pin_up(studio: Studio, id: Str, shade: Int?) {
  lead_id = studio.cleo.page(id).heading.lead.id
  studio.cleo.client.send(match shade {
    some(it) => attaching(id, lead_id, shaded(it), number: 3)
    none => Server.pinning.pin(id, lead_id, 3)
  })

  studio.cleo.client.send(attaching(id, studio.ann.id, shaded(255), number: 1))
  studio.pin(id, studio.bo, 2)
}

fn play_out(studio: Studio, id: Str, shade: Int?) {
  pin_up(studio, id, shade)
  studio.open_voting(id)
  studio.cy.pick(id, 1)
  studio.show_results(id)
}

// Returns the round's id.
fn played(studio: Studio, character: Str, shade: Int?) -> Text {
  id = studio.start_round(character)
  play_out(studio, id, shade)
  id
}

fn reference_of(viewer: Colleague, id: Str) -> Reference? {
  viewer.client.send(Server.last_time.with_page(id)).reference
}

// The bytes of the picture that they're shown for reference.
fn picture_for(viewer: Colleague, id: Str) -> List<u8>? {
  reference = try reference_of(viewer, id)
  copy viewer.client.get("/pictures/{reference.heading.id}/{reference.picture_id}").bytes()
}

test "a round whose lead drew on paper is passed over, and so is another character's" {
  play(() => {
    studio = Studio()
    _ = (played(studio, "Pip", 1), played(studio, "Pip", none), played(studio, "Moss", 3))
    expect picture_for(studio.ann, studio.start_round(" PIP ")) == shaded(1)
  })
}

test "the reference may be from an ended season, by another lead who has left" {
  play(() => {
    (studio, max) = (Studio(), hired("max", :designer))
    cleo = copy studio.cleo.client
    play_out(
      studio,
      cleo.send(Server.rounds.start(Brief { character: "Pip", pose: "Asleep" }, max.id)),
      1,
    )
    _ = cleo.send(Server.people.set_disabled(max.id, true))
    cleo.send(Server.seasons.start_next(Seen.of(1)))
    kill()
    start([])
    id = studio.start_round()
    expect picture_for(studio.ann, id) == shaded(1)
    heading = reference_of(studio.ann, id)?.heading else panic("its picture was just shown")
    expect heading.season == 1 and heading.week == 1 and heading.lead.name == "max"
  })
}

test "rounds are earlier or later by when they were started, whenever they're revealed" {
  play(() => {
    studio = Studio()
    (first, _) = (studio.start_round(), played(studio, "Pip", 2))
    expect reference_of(studio.ann, first) is none
    third = studio.start_round()
    expect picture_for(studio.ann, third) == shaded(2)
    play_out(studio, first, 1)
    expect picture_for(studio.ann, third) == shaded(2)
  })
}

test "an earlier round is passed over for everyone until its reveal, since it has the answer" {
  play(() => {
    (studio, cora) = (Studio(), hired("cora", :coordinator))
    (_, second, third) = (played(studio, "Pip", 1), studio.start_round(), studio.start_round())
    viewers = [copy studio.di, copy studio.lea, copy studio.cleo, cora]
    pin_up(studio, second, 2)
    for viewer in viewers { expect picture_for(viewer, third) == shaded(1) }
    studio.open_voting(second)
    for viewer in viewers { expect picture_for(viewer, third) == shaded(1) }
    studio.show_results(second)
    for viewer in viewers { expect picture_for(viewer, third) == shaded(2) }
    expect reference_of(studio.di, second) is none
  })
}
