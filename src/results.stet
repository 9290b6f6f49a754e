// A revealed round's results, with names.
import ./account
import ./account { Named }
import ./outcomes { Outcome }
import ./state { State }

// `artist_id` is whoever drew the sketch that they picked.
pub data Pick { voter: Named, artist_id: Text }

pub data Earned { person: Named, spotted: Int, fooled: Int, points: Int, is_me: Bool }

// `earned` has everyone who played, with the most points first.
pub data Results { picks: List<Pick>, right_count: Int, earned: List<Earned> }

pub fn results_of(db: State, user_id: Str, outcome: Outcome) -> Results {
  picks = outcome.votes.map(vote => Pick {
    voter: account.named(db, vote.voter_id),
    artist_id: vote.artist_id,
  })

  earned = outcome.scores().map((id, score) => Earned {
    person: account.named(db, id),
    spotted: score.spotted,
    fooled: score.fooled,
    points: score.points(),
    is_me: id == user_id,
  })

  Results {
    picks: picks.sorted_by(pick => pick.voter.sort_key()),
    right_count: outcome.right_count(),
    earned: earned.sorted_by(it => (-it.points, it.person.sort_key())),
  }
}
