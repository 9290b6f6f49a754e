// Each of a season's characters, with the artists who imitate it best.
import icons { Icon }
import ../../src/characters { CharacterSheet }
import ./artist_link { ArtistLink }
import ./layout { Shell }
import ./round_tile { Portrait }
import ./season_picker { SeasonPicker }
import ./share_bar { ShareBar }

view CharactersScreen(edit season: Int? = none) at "/characters" in Shell {
  live cast = await Server.characters.cast(@season)

  <title>"Characters"</title>
  <header>
    <hgroup>
      <h1>"Who draws whom best"</h1>
      <p>"The share of colleagues' votes that took an artist's sketch for the lead's."</p>
    </hgroup>
    <SeasonPicker season={@cast.season} on.choose={@season = value}/>
  </header>
  if @cast.characters.is_empty() {
    <div class="card empty">
      <Icon name={icons.rabbit}/>
      <p>"A character is shown here once one of its rounds has been revealed."</p>
    </div>
  }
  <div class="cast">
    for character in @cast.characters {
      <CharacterCard character={character} season={@cast.season.number}/>
    }
  </div>
}

view CharacterCard(character: CharacterSheet, season: Int) {
  <article class="card character">
    <Portrait
      round_id={character.portrait?.round_id else ""}
      picture_id={character.portrait?.picture_id}
    />
    <hgroup>
      <h2>{character.name}</h2>
      <p>{character.round_count.with_noun("round", "rounds")}</p>
    </hgroup>
    <ol class="shares">
      for imitator in character.imitators key imitator.artist.id {
        <ShareBar share={imitator.share}>
          <ArtistLink artist={imitator.artist} season={season}/>
        </ShareBar>
      }
    </ol>
    if character.imitators.is_empty() {
      <p class="muted">"Nobody has passed for the lead yet."</p>
    }
  </article>
}
