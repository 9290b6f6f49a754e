// How votes become points and places. Points are never saved, but counted from the votes each time.

// `artist_id` is whoever drew the sketch that was picked.
pub data Vote { voter_id: Text, artist_id: Text, lead_id: Text }

pub fn Vote.is_right(self) -> Bool { @artist_id == @lead_id }

// A point for each time that they spotted the lead, and one for each colleague whom they fooled.
pub data Score { spotted: Int = 0, fooled: Int = 0 }

pub fn Score.points(self) -> Int { @spotted + @fooled }

// Gives a score, by id, to each of the players and to anyone else whom a vote earns a point.
pub fn tally(player_ids: [Text], votes: [Vote]) -> Map<Text, Score> {
  // Each vote awards exactly one point.
  claim result.values().sum(score => score.points()) == votes.size

  // It goes to the voter if they're right, and otherwise to the artist whose sketch they picked.
  claim every id: Text {
    (result.get(id)?.spotted else 0) == right_votes_by(id, votes)
  }

  claim every id: Text {
    (result.get(id)?.fooled else 0) == wrong_votes_for(id, votes)
  }

  var scores = Map<Text, Score>()
  for id in player_ids {
    invariant scores.values().sum(score => score.points()) == 0
    invariant every _, score in scores { score == Score {} }

    scores[id] = Score {}
  }

  for done, vote in votes {
    invariant scores.values().sum(score => score.points()) == done
    invariant every id: Text {
      (scores.get(id)?.spotted else 0) == right_votes_by(id, votes[..done])
    }

    invariant every id: Text {
      (scores.get(id)?.fooled else 0) == wrong_votes_for(id, votes[..done])
    }

    if vote.is_right() {
      scores.get_or_insert(vote.voter_id, Score {}).spotted += 1
    } else {
      scores.get_or_insert(vote.artist_id, Score {}).fooled += 1
    }
  }

  scores
}

pub spec fn right_votes_by(id: Str, votes: [Vote]) -> Int {
  votes.count(vote => vote.voter_id == id and vote.artist_id == vote.lead_id)
}

pub spec fn wrong_votes_for(id: Str, votes: [Vote]) -> Int {
  votes.count(vote => vote.artist_id == id and vote.artist_id != vote.lead_id)
}

pub spec fn points_for(id: Str, votes: [Vote]) -> Int {
  right_votes_by(id, votes) + wrong_votes_for(id, votes)
}

// People with equal points share a place, and the next is skipped, as in 1, 2, 2, 4.
pub fn place_of(points: Int, everyones_points: [Int]) -> Int {
  1 + everyones_points.count(other => other > points)
}
