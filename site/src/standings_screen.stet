// A season's standings.
import calls
import icons { Icon }
import locale
import widgets/dialog
import ../../src/account
import ../../src/seasons
import ../../src/standings { Standings }
import ./layout { Shell }
import ./season_picker { SeasonPicker }
import ./standings_table { StandingsTable }

view StandingsScreen(edit season: Int? = none) at "/standings" in Shell {
  live me = await Server.account.me()
  live shown = await Server.standings.get(@season)
  live is_current = @shown.season.number == @shown.season.current

  <title>"Standings"</title>
  <header>
    <hgroup>
      <h1>"Season {@shown.season.number} standings"</h1>
      <p>
        "A point for spotting the lead's sketch, and a point for each colleague that yours fools."
      </p>
    </hgroup>
    <SeasonPicker season={@shown.season} on.choose={@season = value}/>
    if @me.role is :coordinator and @is_current and @shown.round_count > 0 {
      <EndSeasonButton number={@shown.season.number}/>
    }
  </header>
  if @shown.rows.is_empty() {
    <div class="card empty">
      <Icon name={icons.trophy}/>
      <p>"The standings start with the season's first reveal."</p>
    </div>
  } else {
    <Highlights shown={@shown} is_current={@is_current}/>
    <StandingsTable shown={@shown}/>
  }
}

view Highlights(shown: Standings, is_current: Bool) {
  live leaders =
    shown.rows.filter(row => row.place == 1 and row.points > 0).map(row => copy row.person.name)

  <dl class="stats">
    <div>
      <dt>
        if is_current { "In first place" } else { "Won by" }
      </dt>
      <dd>
        if @leaders.is_empty() { "Nobody" } else { {locale.list(@leaders)} }
      </dd>
    </div>
    <div><dt>"Rounds revealed"</dt><dd>{shown.round_count}</dd></div>
    <div>
      <dt>"Votes that spotted the lead"</dt><dd>"{shown.right_count} of {shown.vote_count}"</dd>
    </div>
  </dl>
}

view EndSeasonButton(number: Int) {
  live decision = calls.deciding_on(number)

  action end_season() {
    skip if running

    detail = "Its standings become final, and everyone starts season {number + 1} on no points."
    if await dialog.confirm(
      "End season {number}?",
      detail: detail,
      accept: "Start season {number + 1}",
    ) {
      await Server.seasons.start_next(@decision.seen)
    }
  }

  <button on.click={end_season()}>"End the season"</button>
}
