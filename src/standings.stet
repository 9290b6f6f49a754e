// A season's table of points. Only revealed rounds count.
import server/backend { User }
import ./account
import ./account { Named }
import ./imitation
import ./outcomes { Outcome }
import ./scoring
import ./seasons
import ./seasons { Season }
import ./state { State }

// `points` is none for a week that they sat out.
pub data WeekPoints { key week: Int, points: Int? }

pub data Standing {
  person: Named,
  place: Int,
  points: Int,
  spotted: Int,
  fooled: Int,
  vote_count: Int,
  weeks: List<WeekPoints>,
  best_characters: List<Text>,
  is_me: Bool,
}

// `rows` has first place first.
pub data Standings {
  season: Season,
  round_count: Int,
  vote_count: Int,
  right_count: Int,
  rows: List<Standing>,
}

export query get(user: User, db: State, season: Int?) -> Standings {
  chosen = seasons.chosen(db, season)
  played = seasons.outcomes_of(db, chosen)
  Standings {
    season: chosen,
    round_count: played.size,
    vote_count: played.sum(outcome => outcome.votes.size),
    right_count: played.sum(outcome => outcome.right_count()),
    rows: rows_of(db, user.id, played),
  }
}

pub fn rows_of(db: State, user_id: Str, played: [Outcome]) -> List<Standing> {
  votes = played.flat_map(outcome => copy outcome.votes)
  scores = scoring.tally(played.flat_map(outcome => outcome.player_ids()), votes)
  everyones_points = scores.map((_, score) => score.points())
  weeks = played.map(outcome => (outcome.round.week, outcome.scores()))
  records = imitation.imitations(played)
  rows = scores.map((id, score) => Standing {
    person: account.named(db, id),
    place: scoring.place_of(score.points(), everyones_points),
    points: score.points(),
    spotted: score.spotted,
    fooled: score.fooled,
    vote_count: votes.count(vote => vote.voter_id == id),
    weeks: weeks.map(((week, earned)) => WeekPoints { week, points: earned.get(id)?.points() }),
    best_characters: imitation.best_characters(records, id),
    is_me: id == user_id,
  })

  rows.sorted_by(row => (row.place, row.person.sort_key()))
}
