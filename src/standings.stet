// A season's table of points. Only revealed rounds count.
import server/backend { User }
import ./account
import ./account { Named }
import ./imitation
import ./outcomes { Outcome }
import ./scoring
import ./scoring { points_for, right_votes_by, Vote, wrong_votes_for }
import ./seasons
import ./seasons { Season }
import ./state { State }

// `points` is none for a week that they sat out.
pub data WeekPoints { key week: Int, points: Int? }

pub data Standing {
  person: Named,
  place: Int,
  points: Int,
  spotted: Int,
  fooled: Int,
  vote_count: Int,
  weeks: List<WeekPoints>,
  best_characters: List<Text>,
  is_me: Bool,
}

// `rows` has first place first.
pub data Standings {
  season: Season,
  round_count: Int,
  vote_count: Int,
  right_count: Int,
  rows: List<Standing>,
}

// It shows just what these votes earn its person.
pub spec fn Standing.agrees_with(self, votes: [Vote]) -> Bool {
  @spotted == right_votes_by(@person.id, votes)
    and @fooled == wrong_votes_for(@person.id, votes)
    and @points == points_for(@person.id, votes)
    and @vote_count == votes.count(vote => vote.voter_id == @person.id)
}

// Each person is listed once, with their own points, and no point is left out.
spec fn awards(rows: [Standing], votes: [Vote]) -> Bool {
  rows.all_distinct(row => row.person.id)
    and rows.sum(row => row.points) == votes.size
    and every row in rows { row.agrees_with(votes) }
}

// The most points come first, and a place is one more than the number of people who have more.
spec fn are_ranked(rows: [Standing]) -> Bool {
  (every row in rows {
    row.place == 1 + rows.count(other => other.points > row.points)
  }) and every i in 1..rows.size { rows[i - 1].place <= rows[i].place }
}

export query get(user: User, db: State, season: Int?) -> Standings {
  spec number = season else db.season
  claim succeeds == (1 <= number <= db.season)
  claim if succeeds {
    awards(result.rows, db.season_votes(number)) and are_ranked(result.rows)
  }

  // A row's weeks are the revealed rounds, each with the points from its own votes.
  claim if succeeds {
    every row in result.rows {
      row.weeks.map(it => (some(it.week), it.points else 0)) == db.revealed_ids(number)
        .map(id => (db.rounds.row(id)?.week, points_for(row.person.id, db.saved_votes(id))))
    }
  }

  chosen = seasons.chosen(db, season)
  played = seasons.outcomes_of(db, chosen)
  Standings {
    season: chosen,
    round_count: played.size,
    vote_count: played.sum(outcome => outcome.votes.size),
    right_count: played.sum(outcome => outcome.right_count()),
    rows: rows_of(db, user.id, played),
  }
}

pub fn rows_of(db: State, user_id: Str, played: [Outcome]) -> List<Standing> {
  claim awards(result, played.flat_map(outcome => outcome.votes))
  claim are_ranked(result)
  claim every row in result {
    row.weeks.map(it => (it.week, it.points else 0))
      == played.map(outcome => (outcome.round.week, points_for(row.person.id, outcome.votes)))
  }

  votes = played.flat_map(outcome => copy outcome.votes)
  scores = scoring.tally(played.flat_map(outcome => outcome.player_ids()), votes)
  everyones_points = scores.map((_, score) => score.points())
  weeks = played.map(outcome => (outcome.round.week, outcome.scores()))
  records = imitation.imitations(played)
  rows = scores.map((id, score) => Standing {
    person: account.named(db, id),
    place: scoring.place_of(score.points(), everyones_points),
    points: score.points(),
    spotted: score.spotted,
    fooled: score.fooled,
    vote_count: votes.count(vote => vote.voter_id == id),
    weeks: weeks.map(((week, earned)) => WeekPoints { week, points: earned.get(id)?.points() }),
    best_characters: imitation.best_characters(records, id),
    is_me: id == user_id,
  })

  prove every row in rows { row.agrees_with(votes) }
  prove rows.all_distinct(row => row.person.id)
  prove rows.sum(row => row.points) == votes.size
  prove rows.map(row => row.points) == everyones_points
  prove every row in rows {
    row.place == 1 + rows.count(other => other.points > row.points)
  }

  prove every row in rows {
    row.weeks.map(it => (it.week, it.points else 0))
      == played.map(outcome => (outcome.round.week, points_for(row.person.id, outcome.votes)))
  }

  spec unsorted = rows
  ranked = by_place(rows)
  prove every row in ranked { row.agrees_with(votes) }
  prove every row in ranked {
    row.place == 1 + ranked.count(other => other.points > row.points)
  } by {
    prove row.place == 1 + unsorted.count(other => other.points > row.points)
  }

  ranked
}

fn by_place(take rows: List<Standing>) -> List<Standing> {
  claim is_permutation(result, old rows)
  claim every i in 1..result.size { result[i - 1].place <= result[i].place }

  rows.sorted_by(row => (row.place, row.person.sort_key()))
}
