import calls { Edit, Seen }
import test_tabs { BrowserTab, css }
import server/scenarios
import server/scenarios { anonymous, becomes_true, kill, start }
import ./contest { Brief }
import ./main { play }
import ./rounds
import ./seasons
import ./standings
import ./studio { attaching, Colleague, hired, shaded, Studio }
import ./pinning

with scenarios

// Pins the lead's sketch as number 3, on paper unless it has a shade. Ann's is a picture, and Bo's
// is on paper.
fn pin_up(studio: Studio, id: Str, shade: Int?) {
  lead_id = studio.cleo.page(id).heading.lead.id
  studio.cleo.client.send(match shade {
    some(it) => attaching(id, lead_id, shaded(it), number: 3)
    none => Server.pinning.pin(id, lead_id, 3)
  })

  studio.cleo.client.send(attaching(id, studio.ann.id, shaded(255), number: 1))
  studio.pin(id, studio.bo, 2)
}

fn play_out(studio: Studio, id: Str, shade: Int?) {
  pin_up(studio, id, shade)
  studio.open_voting(id)
  studio.cy.pick(id, 1)
  studio.show_results(id)
}

// Returns the round's id.
fn played(studio: Studio, character: Str, shade: Int?) -> Text {
  id = studio.start_round(character)
  play_out(studio, id, shade)
  id
}

fn reference_of(viewer: Colleague, id: Str) -> Reference? {
  viewer.client.send(Server.last_time.with_page(id)).reference
}

// The bytes of the picture that they're shown for reference.
fn picture_for(viewer: Colleague, id: Str) -> List<u8>? {
  reference = try reference_of(viewer, id)
  copy viewer.fetch(reference.heading.id, reference.picture_id).bytes()
}

test "a round whose lead drew on paper is passed over, and so is another character's" {
  play(() => {
    studio = Studio()
    _ = (played(studio, "Pip", 1), played(studio, "Pip", none), played(studio, "Moss", 3))
    expect picture_for(studio.ann, studio.start_round(" PIP ")) == shaded(1)
  })
}

test "the reference may be from an ended season, by another lead who has left" with test_tabs {
  play(() => {
    (studio, max) = (Studio(), hired("max", :designer))
    cleo = copy studio.cleo.client
    play_out(
      studio,
      cleo.send(Server.rounds.start(Brief { character: "Pip", pose: "Asleep" }, max.id)),
      1,
    )
    studio.disable(max)
    cleo.send(Server.seasons.start_next(Seen.of(1)))
    kill()
    start([])
    tab = studio.ann.open_round(studio.start_round())
    expect picture_in(tab, studio.ann) == shaded(1)
    expect caption(tab) == ["Season 1 · Week 1", "Asleep", "Drawn by max"]
  })
}

test "rounds are earlier or later by when they were started, whenever they're revealed" {
  play(() => {
    studio = Studio()
    (first, _) = (studio.start_round(), played(studio, "Pip", 2))
    expect reference_of(studio.ann, first) is none
    third = studio.start_round()
    expect picture_for(studio.ann, third) == shaded(2)
    play_out(studio, first, 1)
    expect picture_for(studio.ann, third) == shaded(2)
  })
}

test "an earlier round is passed over for everyone until its reveal, since it has the answer" {
  play(() => {
    (studio, cora) = (Studio(), hired("cora", :coordinator))
    (_, second, third) = (played(studio, "Pip", 1), studio.start_round(), studio.start_round())
    viewers = [copy studio.di, copy studio.lea, copy studio.cleo, cora]
    pin_up(studio, second, 2)
    for viewer in viewers { expect picture_for(viewer, third) == shaded(1) }
    studio.open_voting(second)
    for viewer in viewers { expect picture_for(viewer, third) == shaded(1) }
    studio.show_results(second)
    for viewer in viewers { expect picture_for(viewer, third) == shaded(2) }
    expect reference_of(studio.di, second) is none
  })
}

// ## On the page

fn caption(tab: BrowserTab) -> List<Text> { tab.texts(css(".last-time figcaption > *")) }

// The bytes of the picture that's in the panel, or none if there's no panel.
fn picture_in(tab: BrowserTab, viewer: Colleague) -> List<u8>? {
  if not tab.is_visible("Last time") { return none }
  address = tab.attribute(css(".last-time img"), "src") else panic("a panel has a picture")
  copy viewer.client.get(address).bytes()
}

fn reword(studio: Studio, id: Str, character: Str, pose: Str = "Waving") {
  change = Edit.of(studio.cleo.page(id).heading.brief, Brief { character, pose })
  _ = studio.cleo.client.send(Server.rounds.reword(id, change))
}

test "everyone sees the lead's last picture, and can enlarge it or go to its round" with test_tabs {
  play(() => {
    (studio, cora) = (Studio(), hired("cora", :coordinator))
    Studio { cleo, lea, ann, .. } = copy studio
    first = studio.start_round()
    expect picture_in(ann.open_round(first), ann) is none
    play_out(studio, first, 1)
    id = cleo.client.send(Server.rounds.start(Brief { character: "Pip", pose: "Running" }, lea.id))
    for viewer in [copy ann, lea, cleo, copy cora] {
      seen = viewer.open_round(id)
      expect picture_in(seen, viewer) == shaded(1)
      expect caption(seen) == ["Season 1 · Week 1", "Waving", "Drawn by lea"]
    }

    covered = cora.open_round(id)
    covered.click("Help run this round")
    expect covered.is_visible("The wall is covered") and picture_in(covered, cora) == shaded(1)

    tab = ann.open_round(id)
    address = tab.attribute(css(".last-time img"), "src") else panic("a panel has a picture")
    tab.click("Enlarge last time's sketch")
    expect tab.attribute(css(".layers img"), "src") == address
    tab.click("Close")
    tab.click("Season 1 · Week 1")
    expect tab.address() == "/rounds/{first}" and tab.is_visible("No. 3 was lea's")
    expect anonymous().get(address).status() == 401
    expect anonymous().send(Server.last_time.with_page(id)) fails e and e.kind is :signed_out
  })
}

test "the reference is apart from the ballot, earns nothing, and goes at the reveal"
    with test_tabs {
  play(() => {
    studio = Studio()
    Studio { cleo, lea, ann, bo, di, .. } = copy studio
    (_, id) = (played(studio, "Pip", 1), studio.start_round())
    _ = lea.hand_in(id, 2)
    studio.pin_hand_in(id, lea, 7)
    studio.pin(id, ann, 1)
    studio.pin(id, bo, 2)
    studio.open_voting(id)
    for viewer in [cleo, lea] {
      expect picture_in(viewer.open_round(id), viewer) == shaded(1)
    }

    tab = di.open_round(id)
    expect picture_in(tab, di) == shaded(1) and tab.count(css(".wall .last-time")) == 0
    expect tab.texts(css(".sketch-number")) == ["1", "2", "7"]
    expect tab.texts(css(".pick")) == ["Pick No. 1", "Pick No. 2", "Pick No. 7"]
    expect tab.count(css(".last-time button")) == 1
    tab.click("Enlarge last time's sketch")
    expect tab.texts(css(".light-table h2")) == ["Last time: Season 1 · Week 1"]
    tab.click("Close")

    // This was the reference's number in its own round.
    expect di.pick(id, 3) fails e and e.message == "There's no sketch with that number."
    expect di.page(id).vote_count == 0
    tab.click("Pick No. 7")
    studio.show_results(id)
    expect becomes_true(10s, () => tab.is_visible("No. 7 was lea's"))
    expect picture_in(tab, di) is none
    row = di.client.send(Server.standings.get(none)).rows.first_where(it => it.is_me)
    expect row?.weeks.map(it => it.points) == some([none, some(1)])
    expect picture_in(di.open_round(studio.start_round()), di) == shaded(2)
  })
}

test "an enlarged reference stays open when voting opens" with test_tabs {
  play(() => {
    studio = Studio()
    (_, id) = (played(studio, "Pip", 1), studio.pinned_round())
    tab = studio.ann.open_round(id)
    tab.click("Enlarge last time's sketch")
    studio.open_voting(id)
    expect becomes_true(10s, () => tab.count(css(".pick")) == 3)
    expect tab.texts(css(".light-table h2")) == ["Last time: Season 1 · Week 1"]
  })
}

test "an open page follows the rewording of either round" with test_tabs {
  play(() => {
    studio = Studio()
    (first, second) = (played(studio, "Pip", 1), played(studio, "Moss", 3))
    (id, ann) = (studio.start_round("Wren"), copy studio.ann)
    tab = ann.open_round(id)
    expect picture_in(tab, ann) is none
    reword(studio, id, "Moss")
    expect becomes_true(10s, () => picture_in(tab, ann) == shaded(3))
    reword(studio, first, "Moss")
    scenarios.wait(10s)
    expect picture_in(tab, ann) == shaded(3)
    reword(studio, second, "Pip")
    expect becomes_true(10s, () => picture_in(tab, ann) == shaded(1))
    reword(studio, first, "Moss", "Asleep")
    expect becomes_true(10s, () => caption(tab) == ["Season 1 · Week 1", "Asleep", "Drawn by lea"])
    reword(studio, first, "Pip")
    expect becomes_true(10s, () => picture_in(tab, ann) is none)
  })
}

test "the panel is beside handing in or the ballot, and on a phone it's below" with test_tabs {
  set_time_limit(2m)
  is_voting = each(false, true)
  play(() => {
    studio = Studio()
    reword(studio, played(studio, "Pip", 1), "Pip", "W".repeat(200))
    id = if is_voting { studio.voting_round() } else { studio.start_round() }
    (tab, work) = (studio.ann.open_round(id), css(if is_voting { ".wall" } else { ".own-sketch" }))
    for width in [1280, 390] {
      tab.resize(width, 800)
      (main, panel) = (tab.bounding_box(work), tab.bounding_box(css(".last-time")))
      expect if width == 390 {
        panel.y > main.y + main.height
      } else {
        panel.x > main.x + main.width
      }

      expect not tab.overflows_horizontally(css("html"))
    }
  })
}
