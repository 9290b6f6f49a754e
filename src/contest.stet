// The things that the contest is made of, as they're saved. A form shows the message that follows
// each `where`.
import server/backend_uploads { SavedFile }
import ../share/limits { highest_number }
import ./names

pub type Character = Text
  where not it.is_blank() and it.char_count() <= 40, "Name the character, in up to 40 letters."

pub type Pose = Text
  where not it.is_blank() and it.char_count() <= 200, "Describe the pose, in up to 200 letters."

// What everyone is asked to draw.
pub data Brief { character: Character, pose: Pose }

// Two briefs are of the same character if this is equal.
pub fn Brief.character_key(self) -> Text { names.key(@character) }

pub type Stage = drawing | voting | revealed

// One week's contest. All of this is public within the studio.
pub data Round {
  season: Int,
  week: Int,
  brief: Brief,
  lead_id: Text,
  // Everyone who has been able to see who drew which. Nobody is ever taken off this list.
  coordinator_ids: List<Text>,
  started_at: Moment,
  stage: Stage = :drawing,
  // This goes up whenever the stage changes, so that a late decision can be refused. It doesn't
  // count the changes to the wall, which would show how and when the sketches went up.
  revision: Int = 0,
}

// Whether they know which sketch is the lead's without having to guess.
pub fn Round.is_insider(self, user_id: Str) -> Bool {
  // The rules and the mutations both call this, so only this claim would notice a mistake in it.
  claim result == (user_id == @lead_id or any id in @coordinator_ids { id == user_id })

  user_id == @lead_id or @coordinator_ids.has(user_id)
}

pub type SketchNumber = Int where 1 <= it <= highest_number, "Choose a number from 1 to 99."

// `chosen_at` and `is_handed_in` could give away whose it is, so they're never sent to anyone.
pub data Picture {
  id: Text,
  file: SavedFile,
  chosen_at: Moment = Moment.epoch(),
  is_handed_in: Bool = false,
}

// Enough of a picture to tell whether another was chosen before it, without keeping its file.
pub data Stamp { picture_id: Text, chosen_at: Moment }

pub fn Picture.stamp(self) -> Stamp { Stamp { picture_id: @id, chosen_at: @chosen_at } }

pub type Reason = Text
  where not it.is_blank() and it.char_count() <= 200, "Give a reason, in up to 200 characters."

// What one person has handed in for one round.
pub data HandIn {
  waiting: Picture? = none,  // It's off the wall. During the vote, it counts as left out.
  reason: Reason? = none,    // why their last was sent back
  last: Stamp? = none,       // the latest that they handed in, whatever has become of it
}

// A sketch with no picture is on a real wall.
pub data Sketch { artist_id: Text, picture: Picture? = none }

// A round's sketches, by number.
pub type Wall = Map<Int, Sketch>

// With fewer, an artist who ruled out their own sketch would be left with the lead's.
pub const fewest_sketches = 3
