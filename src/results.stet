// A revealed round's results, with names.
import ./account
import ./account { Named }
import ./outcomes { Outcome }
import ./scoring { points_for, right_votes_by, Vote, wrong_votes_for }
import ./state { State }

// `artist_id` is whoever drew the sketch that they picked.
pub data Pick { voter: Named, artist_id: Text }

pub data Earned { person: Named, spotted: Int, fooled: Int, points: Int, is_me: Bool }

// `earned` has everyone who played, with the most points first.
pub data Results { picks: List<Pick>, right_count: Int, earned: List<Earned> }

// Each person is listed once, with just what these votes earn them, and no point is left out.
pub spec fn Results.awards(self, votes: [Vote]) -> Bool {
  @earned.all_distinct(row => row.person.id)
    and @earned.sum(row => row.points) == votes.size
    and every row in @earned {
      row.spotted == right_votes_by(row.person.id, votes)
        and row.fooled == wrong_votes_for(row.person.id, votes)
        and row.points == points_for(row.person.id, votes)
    }
}

pub spec fn Results.lists(self, votes: [Vote]) -> Bool {
  is_permutation(
    @picks.map(pick => (pick.voter.id, pick.artist_id)),
    votes.map(vote => (vote.voter_id, vote.artist_id)),
  ) and @right_count == votes.count(vote => vote.artist_id == vote.lead_id)
}

pub fn results_of(db: State, user_id: Str, outcome: Outcome) -> Results {
  claim result.awards(outcome.votes)
  claim result.lists(outcome.votes)
  claim every row in result.earned { row.is_me == (row.person.id == user_id) }

  picks = outcome.votes.map(vote => Pick {
    voter: account.named(db, vote.voter_id),
    artist_id: vote.artist_id,
  })

  earned = outcome.scores().map((id, score) => Earned {
    person: account.named(db, id),
    spotted: score.spotted,
    fooled: score.fooled,
    points: score.points(),
    is_me: id == user_id,
  })

  Results {
    picks: picks.sorted_by(pick => pick.voter.sort_key()),
    right_count: outcome.right_count(),
    earned: earned.sorted_by(it => (-it.points, it.person.sort_key())),
  }
}
