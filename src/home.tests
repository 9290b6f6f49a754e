import test_tabs { css }
import server/scenarios
import ./main { play }
import ./studio { Colleague, hired, Studio }

with scenarios, test_tabs

fn notes_for(person: Colleague) -> List<Text> {
  person.client.open_tab("/").texts(css(".progress"))
}

test "the first screen tells each person what the rounds need from them" {
  play(() => {
    studio = Studio()
    expect studio.ann.client.open_tab("/").is_visible("The wall is bare")
    _ = studio.pinned_round("Moss")
    studio.bo.pick(studio.voting_round("Pip"), 4)

    expect studio.ann.client.open_tab("/").texts(css(".round-card h2")) == ["Pip", "Moss"]
    expect notes_for(studio.ann) == ["You haven't voted yet", "Sketches are being collected"]
    expect notes_for(studio.bo) == ["You picked No. 4", "Sketches are being collected"]
    expect notes_for(studio.lea) == ["1 vote in", "Sketches are being collected"]
    expect notes_for(studio.cleo) == ["1 vote in", "4 pinned so far"]
  })
}

test "the first screen has the revealed rounds, newest first, and the leaders" {
  play(() => {
    studio = Studio()
    studio.play_season()
    tab = studio.ann.client.open_tab("/")
    expect tab.texts(css(".tile strong")) == ["pip", "Moss", "Pip"]
    expect tab.texts(css(".tile .result"))
      == ["2 of 3 spotted it", "1 of 2 spotted it", "1 of 4 spotted it"]
    expect tab.texts(css(".tile .badge")) == ["You +1", "You +3"]
    expect tab.texts(css(".leaders .name")) == ["ann", "bo", "cy", "di"]
    expect tab.texts(css(".leaders .points")) == ["4", "2", "2", "1"]
  })
}

test "someone with no points sees their own place among the leaders, and nobody else does" {
  play(() => {
    studio = Studio()
    _ = studio.played_round("Pip", [3, 0, 0, 0])
    expect studio.cy.client.open_tab("/").texts(css(".leaders .name")) == ["ann", "cy"]
    expect studio.lea.client.open_tab("/").texts(css(".leaders .name")) == ["ann"]
  })
}

// Each row under "Leaders", as its place, its name and its points.
fn leaders_for(person: Colleague) -> List<Text> {
  cells = person.client.open_tab("/").texts(css(".leaders :is(.place, .name, .points)"))
  cells.chunks(3).map(row => row.join(" "))
}

test "the leaders are the first five places, and the viewer's own" {
  play(() => {
    studio = Studio()
    Studio { lea, ann, bo, cy, di, .. } = copy studio
    (eve, fay, gus) = (hired("eve"), hired("fay"), hired("gus"))
    for week in 1..=2 {
      id = studio.start_round()
      for i, artist in [copy lea, copy ann, copy gus] { studio.pin(id, artist, i + 1) }
      studio.open_voting(id)
      for voter in [copy ann, copy bo, copy cy, copy di, copy eve] { voter.pick(id, 1) }
      if week == 1 { fay.pick(id, 1) }
      studio.show_results(id)
    }

    five: List<Text> = ["1 ann 2", "1 bo 2", "1 cy 2", "1 di 2", "1 eve 2"]
    expect leaders_for(lea) == five
    expect leaders_for(fay) == five + ["6 fay 1"]
    expect leaders_for(gus) == five + ["7 gus 0"]
  })
}

test "the screens fit a phone" {
  set_time_limit(2m)
  play(() => {
    studio = Studio()
    studio.play_season()
    (pinned, revealed) = (studio.pinned_round(), studio.played_round("Moss", [3, 2, 1, 2]))
    _ = (studio.ann.hand_in(pinned), studio.di.hand_in(pinned))
    tab = studio.cleo.client.open_tab("/")
    tab.resize(390, 800)
    addresses: List<Text> = [
      "/",
      "/rounds/{pinned}",
      "/rounds/{revealed}",
      "/characters",
      "/people",
      "/standings",
    ]
    for address in addresses {
      tab.visit(address)
      expect not tab.overflows_horizontally(css("html"))
    }

    expect tab.bounding_boxes(css(".points")).all(box => 0.0 < box.x < 390.0 - box.width)
  })
}
