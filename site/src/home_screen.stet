// The first screen, which has a season's rounds and its leaders.
import icons { Icon }
import ../../src/account
import ../../src/home { Overview, PastRound }
import ./artist_link { ArtistLink }
import ./layout { Shell }
import ./round_card { RoundCard }
import ./round_tile { RoundTile }
import ./season_picker { SeasonPicker }
import ./standings_table { Place }

view HomeScreen(edit season: Int? = none) at "/" in Shell {
  live me = await Server.account.me()
  live overview = await Server.home.overview(@season)
  live is_current = @overview.season.number == @overview.season.current

  <header>
    <h1>"Season {@overview.season.number}"</h1>
    <SeasonPicker season={@overview.season} on.choose={@season = value}/>
    if @me.role is :coordinator and @is_current {
      <a class="button" class.primary={@overview.under_way.is_empty()} href="/new-round">
        <Icon name={icons.plus}/>"Start a round"
      </a>
    }
  </header>
  <div class="with-aside">
    <div class="stack">
      for page in @overview.under_way key page.heading.id { <RoundCard page={page}/> }
      if @overview.under_way.is_empty() and @is_current {
        <div class="card empty">
          <Icon name={icons.pin}/>
          <h2>"The wall is bare"</h2>
          <p>
            if @me.role is :coordinator {
              "Start a round to set this week's character and pose."
            } else {
              "The next pose will be here as soon as the coordinator sets it."
            }
          </p>
        </div>
      }
      if not @overview.past.is_empty() { <PastRounds past={@overview.past}/> }
    </div>
    <div class="stack">
      if not @overview.leaders.is_empty() { <Leaders overview={@overview}/> }
      <HowToPlay/>
    </div>
  </div>
}

view PastRounds(past: List<PastRound>) {
  <h2 class="part-title">"Revealed"</h2>
  <ul class="tiles">
    for round in past key round.heading.id {
      <RoundTile heading={round.heading} picture_id={round.lead_picture_id}>
        <small class="muted result">
          if round.vote_count == 0 {
            "No votes"
          } else {
            "{round.right_count} of {round.vote_count} spotted it"
          }
        </small>
        if round.my_points is some(points) and points > 0 {
          <span class="badge lead end">"You +{points}"</span>
        }
      </RoundTile>
    }
  </ul>
}

view Leaders(overview: Overview) {
  <aside class="card stack">
    <h2>"Leaders"</h2>
    <ol class="list leaders">
      for row in overview.leaders key row.person.id {
        <li class.is-me={row.is_me}>
          <Place row={row}/>
          <div class="name"><ArtistLink artist={row.person} season={overview.season.number}/></div>
          <strong class="points number">{row.points}</strong>
        </li>
      }
    </ol>
    <a href="/standings?season={overview.season.number}">"Full standings"</a>
  </aside>
}

view HowToPlay() {
  <aside class="card stack">
    <h2>"How to play"</h2>
    <ol class="how-to-play">
      <li>"The artists and the lead designer all draw the same pose."</li>
      <li>
        "The sketches go up unsigned, and each artist picks the one that looks like the lead's."
      </li>
      <li>
        "A right pick scores a point for you. A wrong one scores for the artist who fooled you."
      </li>
    </ol>
  </aside>
}
