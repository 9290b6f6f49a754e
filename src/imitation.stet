// How well each artist imitates each character.
import unicode
import ./outcomes { Outcome }

// One artist's record with one character. `chances` counts the votes that their sketches of it
// could have drawn, which is everyone's but their own.
pub data Imitation { artist_id: Text, character: Text, fooled: Size = 0, chances: Size = 0 }

// Has an item for each artist and each character that they drew in these rounds.
pub fn imitations(played: [Outcome]) -> List<Imitation> {
  names = character_names(played)
  var found = Map<(Text, Text), Imitation>()
  for outcome in played {
    character = names.get(outcome.round.brief.character_key()) else panic("each round's is named")
    for artist_id in outcome.artist_ids {
      edit record = found.get_or_insert((artist_id, character), Imitation { artist_id, character })
      record.fooled += outcome.votes.count(vote => vote.artist_id == artist_id)
      record.chances += outcome.votes.count(vote => vote.voter_id != artist_id)
    }
  }

  found.values()
}

// Gives each character's latest spelling, by its key.
pub fn character_names(played: [Outcome]) -> Map<Text, Text> {
  var names = Map<Text, Text>()
  for outcome in played {
    brief = outcome.round.brief
    names[brief.character_key()] = unicode.trim(brief.character)
  }

  names
}

// Compares the shares of colleagues who were fooled, with no rounding.
fn Imitation.beats(self, other: Imitation) -> Bool {
  i128(@fooled) * i128(other.chances) > i128(other.fooled) * i128(@chances)
}

// Gives those with the highest share, and all of them if there's a tie.
pub fn best(candidates: [Imitation]) -> List<Imitation> {
  // Nobody is said to be good at a character that they've never fooled anyone with.
  claim every winner in result { winner.fooled > 0 }
  claim every winner in result {
    every other in candidates {
      winner.fooled * other.chances >= other.fooled * winner.chances
    }
  }

  // One that has fooled anyone is left out only if another does better.
  claim every candidate in candidates {
    candidate.fooled == 0 or result.has(candidate) or any other in candidates {
      other.fooled * candidate.chances > candidate.fooled * other.chances
    }
  }

  candidates.filter(it => it.fooled > 0 and not candidates.any(other => other.beats(it)))
}

pub fn best_characters(all: [Imitation], artist_id: Str) -> List<Text> {
  best(all.filter(it => it.artist_id == artist_id)).map(it => copy it.character).sorted()
}

// Puts the highest share first, and of equal shares, the one that fooled more people.
pub fn ranked(candidates: [Imitation]) -> List<Imitation> {
  candidates.sorted_by(
    it => (it.fooled == 0, candidates.count(other => other.beats(it)), -it.fooled)
  )
}

// This is rounded to the nearest.
pub fn Imitation.percent(self) -> Int {
  if @chances == 0 { 0 } else { (100 * @fooled + @chances / 2) / @chances }
}
