// A season at a glance.
import server/backend { User }
import ./outcomes { Outcome }
import ./round_page
import ./round_page { RoundPage }
import ./rounds
import ./rounds { Heading }
import ./scoring { points_for }
import ./seasons
import ./seasons { Season }
import ./standings
import ./standings { Standing }
import ./state { State }

// `my_points` is none if the viewer didn't play.
pub data PastRound {
  heading: Heading,
  lead_picture_id: Text?,
  right_count: Int,
  vote_count: Int,
  my_points: Int?,
}

pub data Overview {
  season: Season,
  under_way: List<RoundPage>,  // Those that are open for voting come first.
  past: List<PastRound>,       // newest first
  leaders: List<Standing>,     // the first few places, and the viewer's
}

const places_shown = 5

export query overview(user: User, db: State, season: Int?) -> Overview {
  // The points here are counted from the saved votes, as those of the standings are.
  spec number = season else db.season
  claim if succeeds {
    every row in result.leaders { row.agrees_with(db.season_votes(number)) }
  }

  // Their places are those in the standings.
  claim if succeeds and standings.get(user, db, season) returns table {
    every row in result.leaders { table.rows.has(row) }
  }

  claim if succeeds {
    every past in result.past {
      db.rounds.row(past.heading.id)?.stage == :revealed
        and (past.my_points else 0) == points_for(user.id, db.saved_votes(past.heading.id))
    }
  }

  // A round that's under way is shown just as this viewer's own page of it is.
  claim if succeeds {
    every page in result.under_way { page == round_page.get(user, db, page.heading.id) }
  }

  chosen = seasons.chosen(db, season)
  played = seasons.outcomes_of(db, chosen)
  prove every outcome in played { db.rounds.row(outcome.round_id)?.stage == :revealed }
  under_way = db.rounds_of(chosen.number)
    .filter(((_, round)) => round.stage != :revealed)
    .map(((id, _)) => round_page.get(user, db, id))
  Overview {
    season: chosen,
    under_way: under_way.sorted_by(page => page.heading.stage != :voting),
    past: played.map(outcome => past_round(db, user.id, outcome)).reversed(),
    leaders: standings.rows_of(db, user.id, played)
      .filter(row => row.is_me or (row.place <= places_shown and row.points > 0)),
  }
}

fn past_round(db: State, user_id: Str, outcome: Outcome) -> PastRound {
  claim result.heading.id == outcome.round_id
  claim (result.my_points else 0) == points_for(user_id, outcome.votes)

  PastRound {
    heading: rounds.heading(db, outcome.round_id, outcome.round),
    lead_picture_id: outcome.picture_ids.get(outcome.round.lead_id),
    right_count: outcome.right_count(),
    vote_count: outcome.votes.size,
    my_points: outcome.scores().get(user_id)?.points(),
  }
}
