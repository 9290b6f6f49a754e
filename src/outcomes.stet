// What happened in a round that has been revealed.
import ./contest { Round }
import ./scoring
import ./scoring { Score, Vote }

pub data Outcome {
  round_id: Text,
  round: Round,
  artist_ids: List<Text>,        // everyone who drew, apart from the lead
  picture_ids: Map<Text, Text>,  // by artist id, including the lead's
  votes: List<Vote>,
}

// Everyone who drew or voted, apart from the lead.
pub fn Outcome.player_ids(self) -> List<Text> {
  voter_ids = @votes.map(vote => copy vote.voter_id)
  @artist_ids + voter_ids.filter(id => not @artist_ids.has(id))
}

pub fn Outcome.scores(self) -> Map<Text, Score> { scoring.tally(@player_ids(), @votes) }
pub fn Outcome.right_count(self) -> Int { @votes.count(vote => vote.is_right()) }
