// One artist's season.
import calls
import server/backend { User }
import ./characters
import ./characters { Share }
import ./imitation
import ./outcomes { Outcome }
import ./rounds
import ./rounds { Heading }
import ./seasons
import ./seasons { Season }
import ./standings
import ./standings { Standing }
import ./state { State }

pub data Repertoire { key character: Text, share: Share }
pub data Drawing { heading: Heading, picture_id: Text?, fooled: Int }

pub data Portfolio {
  name: Text,
  season: Season,
  standing: Standing?,           // none if they haven't played this season
  repertoire: List<Repertoire>,  // best first
  drawings: List<Drawing>,       // newest first
}

export query portfolio(user: User, db: State, id: Text, season: Int?) -> Portfolio {
  claim if succeeds and result.standing is some(row) {
    row.person.id == id and row.agrees_with(db.season_votes(season else db.season))
  }

  // Their place is the one in the standings, which have no row for them if this has none.
  claim if succeeds and standings.get(user, db, season) returns table {
    result.standing == table.rows.first_where(row => row.person.id == id)
  }

  // Each sketch is from a revealed round that they didn't lead, and has a point for each pick.
  claim if succeeds {
    every drawing in result.drawings {
      db.rounds.row(drawing.heading.id)?.stage == :revealed
        and drawing.fooled == db.saved_votes(drawing.heading.id).count(vote => vote.artist_id == id)
        and db.rounds.row(drawing.heading.id)?.lead_id != id
    }
  }

  name = db.names.get(id) else fail calls.not_found("There's no such artist.")
  chosen = seasons.chosen(db, season)
  played = seasons.outcomes_of(db, chosen)
  prove every outcome in played { db.rounds.row(outcome.round_id)?.stage == :revealed }
  records = imitation.imitations(played).filter(it => it.artist_id == id)
  Portfolio {
    name,
    season: chosen,
    standing: copy standings.rows_of(db, user.id, played).first_where(row => row.person.id == id),
    repertoire: imitation.ranked(records)
      .map(it => Repertoire { character: it.character, share: characters.share_of(it, records) }),
    drawings: played.filter_map(outcome => drawing_in(db, outcome, id)).reversed(),
  }
}

fn drawing_in(db: State, outcome: Outcome, artist_id: Text) -> Drawing? {
  claim if result is some(drawing) {
    outcome.artist_ids.has(artist_id)
      and drawing.heading.id == outcome.round_id
      and drawing.fooled == outcome.votes.count(vote => vote.artist_id == artist_id)
  }

  if not outcome.artist_ids.has(artist_id) { return none }
  Drawing {
    heading: rounds.heading(db, outcome.round_id, outcome.round),
    picture_id: outcome.picture_ids.get(artist_id),
    fooled: outcome.votes.count(vote => vote.artist_id == artist_id),
  }
}
