import calls { Edit, Seen }
import test_tabs { css }
import server/scenarios
import ./main { play }
import ./studio { Studio, hired, waving }
import ./roles { Role }
import ./rounds
import ./contest
import ./artists

with scenarios

test "the standings add up the revealed rounds, and equal points share a place" with test_tabs {
  play(() => {
    studio = Studio()
    studio.play_season()
    tab = studio.bo.client.open_tab("/standings")
    expect tab.texts(css(".standings .name")) == ["ann", "bo", "cy", "di"]
    expect tab.texts(css(".place")) == ["1", "2", "2", "4"]
    expect tab.texts(css(".points")) == ["4", "2", "2", "1"]
    expect tab.texts(css(".spotted")) == ["2 of 3", "1 of 3", "0 of 1", "1 of 2"]
    expect tab.texts(css(".fooled")) == ["2", "1", "2", "0"]
    expect tab.texts(css(".best")) == ["pip", "pip", "Moss", "–"]
    expect tab.texts(css(".is-me .name")) == ["bo"]
    expect tab.texts(css(".stats dd")) == ["ann", "3", "4 of 9"]
    expect tab.count(css(`[aria-label="Week 1: 3 points, Week 2: 0 points, Week 3: 1 point"]`)) == 1
    expect tab.count(css(`[aria-label="Week 1: 0 points, Week 2: sat out, Week 3: 1 point"]`)) == 1
    expect tab.attribute(css(`[data-tip="Week 1: 1 point"]`), "style")?.contains("33%") == true

    tab.click(css("th button", text: "Fooled"))
    expect tab.texts(css(".fooled")) == ["0", "1", "2", "2"]
    tab.click(css("th button", text: "Spotted"))
    expect tab.texts(css(".standings .name")) == ["cy", "bo", "di", "ann"]
  })
}

test "a season whose only round had no votes has nobody in first place" with test_tabs {
  play(() => {
    studio = Studio()
    _ = studio.played_round("Pip", [0, 0, 0, 0])
    tab = studio.ann.client.open_tab("/")
    expect tab.texts(css(".tile .result")) == ["No votes"]
    tab.click("Standings")
    expect tab.texts(css(".stats dt"))
      == ["In first place", "Rounds revealed", "Votes that spotted the lead"]
    expect tab.texts(css(".stats dd")) == ["Nobody", "1", "0 of 0"]
  })
}

test "someone who has left keeps their points" {
  play(() => {
    studio = Studio()
    studio.play_season()
    before = studio.bo.client.send(Server.standings.get(none))
    studio.disable(studio.ann)
    studio.give_role(studio.cy, :designer)
    expect studio.bo.client.send(Server.standings.get(none)) == before
  })
}

test "a new season starts from nothing, and the last one can still be read" with test_tabs {
  play(() => {
    studio = Studio()
    _ = studio.played_round("Pip", [3, 3, 0, 0])
    expect not studio.ann.client.open_tab("/standings").is_visible("End the season")
    office = studio.cleo.client.open_tab("/standings")
    office.click("End the season")
    office.click("Start season 2")
    expect office.is_visible("The standings start with the season's first reveal.")

    id = studio.played_round("Pip", [0, 0, 3, 0])
    expect studio.ann.page(id).heading.week == 1
    office.reload()
    expect office.texts(css(".stats dd")) == ["cy", "1", "1 of 1"]
    office.type("Season", "Season 1")
    expect office.is_visible("Won by")
      and office.texts(css(".stats dd")) == ["ann and bo", "1", "2 of 2"]
    office.visit("/standings?season=3")
    expect office.is_visible("There's no such season.")
  })
}

test "a coordinator ends a season once, and not while it's empty or a round is under way" {
  play(() => {
    studio = Studio()
    (cleo, ending) = (copy studio.cleo.client, Server.seasons.start_next(Seen.of(1)))
    expect cleo.send(ending) fails e and e.message == "No round has been played this season."
    id = studio.voting_round()
    expect cleo.send(ending) fails e and e.message.starts_with("Week 1 is still under way.")
    studio.show_results(id)
    expect studio.ann.client.send(ending) fails e and e.kind is :forbidden
    cleo.send(ending)
    expect cleo.send(ending) fails e and e.message == "The next season has already been started."
  })
}

test "a newcomer's vote counts whatever their later role, and an ended season can be reworded" {
  later_role: Role = each(:designer, :coordinator)
  play(() => {
    studio = Studio()
    (id, cleo) = (studio.voting_round(), copy studio.cleo)
    ed = hired("ed")
    ed.pick(id, 3)
    studio.give_role(ed, later_role)
    studio.show_results(id)
    cleo.client.send(Server.seasons.start_next(Seen.of(1)))
    _ = cleo.client.send(Server.rounds.reword(id, Edit.of(waving, contest.Brief {
      ..waving,
      character: "Moss",
    })))

    scorers = cleo.client.send(Server.standings.get(1)).rows.filter(it => it.points > 0)
    expect scorers.map(it => "{it.person.name} {it.points}") == ["ed 1"]
    portfolio = cleo.client.send(Server.artists.portfolio(studio.ann.id, 1))
    expect portfolio.repertoire.map(it => Text(it.character)) == ["Moss"]
  })
}
