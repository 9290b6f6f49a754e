// One artist's season: their points, their best characters and their sketches.
import ../../src/artists { Portfolio }
import ../../src/standings { Standing }
import ./layout { Shell }
import ./round_tile { RoundTile }
import ./season_picker { SeasonPicker }
import ./share_bar { ShareBar }

view ArtistScreen(id: Text, edit season: Int? = none) at "/artists/{id}" in Shell {
  live portfolio = await Server.artists.portfolio(id, @season)

  <title>{@portfolio.name}</title>
  <header>
    <hgroup>
      <p class="eyebrow">"Season {@portfolio.season.number}"</p>
      <h1>{@portfolio.name}</h1>
    </hgroup>
    <SeasonPicker season={@portfolio.season} on.choose={@season = value}/>
  </header>
  if @portfolio.standing is some(standing) { <Figures standing={standing}/> }
  if @portfolio.drawings.is_empty() {
    <p class="empty">"No sketch of theirs has been revealed this season."</p>
  } else {
    <Work portfolio={@portfolio}/>
  }
}

view Figures(standing: Standing) {
  <dl class="stats">
    <div><dt>"Place"</dt><dd>{standing.place}</dd></div>
    <div><dt>"Points"</dt><dd>{standing.points}</dd></div>
    <div><dt>"Spotted the lead"</dt><dd>"{standing.spotted} of {standing.vote_count}"</dd></div>
    <div><dt>"Colleagues fooled"</dt><dd>{standing.fooled}</dd></div>
  </dl>
}

view Work(portfolio: Portfolio) {
  <div class="with-aside">
    <ul class="tiles" aria-label="Sketches">
      for drawing in portfolio.drawings key drawing.heading.id {
        <RoundTile heading={drawing.heading} picture_id={drawing.picture_id}>
          if drawing.fooled == 0 {
            <small class="muted">"Fooled nobody"</small>
          } else {
            <span class="badge lead">"Fooled {drawing.fooled}"</span>
          }
        </RoundTile>
      }
    </ul>
    <aside class="card stack">
      <h2>"Best characters"</h2>
      <ol class="shares">
        for part in portfolio.repertoire {
          <ShareBar share={part.share}>{part.character}</ShareBar>
        }
      </ol>
    </aside>
  </div>
}
