// What the server saves. Rows are held in memory, and each change is synced to a log on disk before
// the reply is sent. rules.stet has the rules for every change, and access.stet says who may see
// and do what.
part access
part invariants
part rules
part terms

import calls
import server/backend { User }
import server/backend_uploads { SavedFile }
import server/members
import server/saved_state
import server/store
import ../share/entrants
import ./contest { fewest_sketches, HandIn, Picture, Round, Sketch, SketchNumber, Stage, Wall }
import ./names
import ./outcomes { Outcome }
import ./roles
import ./roles { Role }
import ./scoring
import ./scoring { Vote }

pub type UserName = Text
  where not it.is_blank() and it.char_count() <= 40, "Enter a name of up to 40 letters."

// Until it's accepted, an invitation belongs to whoever sent it last.
pub type InvitationStatus = sent_by(Text) | ended

pub data RoundIndexes { season: store.Index<Int> }

pub RoundIndexes is store.Indexes<Text, Round> {
  fn add_keys(edit self, _id: Text, round: Round) { @season.add(round.season) }
}

// A round's id, and a number on its wall.
pub type Spot = (Text, Int)

pub data SketchIndexes { artist: store.Index<(Text, Text)> }  // by round id and artist id

pub SketchIndexes is store.Indexes<Spot, Sketch> {
  fn add_keys(edit self, spot: Spot, sketch: Sketch) {
    @artist.add_unique((spot.0, sketch.artist_id))
  }
}

pub type State {
  // By user id. Show these to others, and not email addresses.
  pub names: store.Table<Text, UserName> = store.Table(),
  // By the invitee's id. One that was sent before senders were recorded has no row.
  pub invitations: store.Table<Text, InvitationStatus> = store.Table(),
  pub season: Int = 1,  // the one that new rounds belong to
  // By id, which is the order that they were started in.
  pub rounds: store.Table<Text, Round, store.InMemory, RoundIndexes> = store.Table(),

  // These hold the secrets, so they're private. Other modules read them through access.stet.
  sketches: store.Table<Spot, Sketch, store.InMemory, SketchIndexes> = store.Table(),
  votes: store.Table<(Text, Text), SketchNumber> = store.Table(),  // by round id and voter id
  hand_ins: store.Table<(Text, Text), HandIn> = store.Table(),     // by round id and owner id
  // When each vote was pressed, by its voter's clock. It's only kept while voting is open.
  press_times: store.Table<(Text, Text), Moment> = store.Table(),  // by round id and voter id
}

pub State is store.Tables

pub const database = saved_state.Database<State>.new()

// Users sign in with an email address that they've shown is theirs. Their session is in a cookie.
pub const store_options: saved_state.Options = saved_state.Options {
  members: members.Options {
    token_transport: :cookie,
    names: :confirmed_emails,
    top_role: Role.coordinator.rank(),  // so that one who leaves can be removed by another
  },
}

pub fn State.name_of(self, user_id: Str) -> Text { @names.get(user_id) else "" }

// Gives a season's rounds with their ids, earliest first.
pub fn State.rounds_of(self, season: Int) -> List<(Text, Round)> {
  claim result == @rounds.entries().filter(((_, round)) => round.season == season)

  found = @rounds.all_with_key(it => it.season, season).to_list()
  spec saved = @rounds.entries().filter(((_, round)) => round.season == season)
  prove every entry in found { saved.has(entry) }
  prove every entry in saved { found.has(entry) }
  prove found.strictly_sorted((a, b) => a.0 < b.0)
  prove saved.strictly_sorted((a, b) => a.0 < b.0)
  proof same_members_sorted(found, saved, (a, b) => a.0 < b.0)
  found
}

fn State.stage_of(self, round_id: Str) -> Stage? { @rounds.get(round_id)?.stage }

// The number of someone's sketch in a round, if they have one.
fn State.number_of(self, round_id: Str, artist_id: Str) -> Int? {
  (spot, _) = try @sketches.find(it => it.artist, (round_id, artist_id))
  spot.1
}

// Whether they have a sketch or a vote in it now. One that was unpinned or discarded doesn't count.
fn State.has_played(self, round_id: Str, user_id: Str) -> Bool {
  claim result == (@saved_pick(round_id, user_id) is not none or @has_drawn(round_id, user_id))

  @votes.has((round_id, user_id)) or @number_of(round_id, user_id) is not none
}

// Whether they've handed in a picture that's waiting, or that has been left out of the vote.
fn State.is_waiting(self, round_id: Str, user_id: Str) -> Bool {
  @hand_ins.get((round_id, user_id))?.waiting is not none
}

// Whether a round needs this person's name.
pub fn State.is_in_a_round(self, user_id: Str) -> Bool {
  @rounds.all()
    .to_list()
    .any(((id, round)) => round.is_insider(user_id) or @has_played(id, user_id))
}

// ## Changing the private tables
// These test nothing themselves. The mutations refuse in their own words, and the rules come last.

pub fn State.clear_wall(edit self, round_id: Str) {
  claim every spot: Spot {
    identical(
      @sketches.row(spot),
      if spot.0 == round_id { none } else { (old @sketches).row(spot) },
    )
  }

  for gone in @sketches.keys_in(:under(round_id)) {
    invariant every spot: Spot {
      identical(@sketches.row(spot), (old @sketches).row(spot))
        or (spot.0 == round_id and @sketches.row(spot) is none)
    }

    @sketches.remove(gone)
  }
}

pub fn State.put_wall(edit self, round_id: Str, wall: Wall) {
  claim every spot: Spot {
    identical(
      @sketches.row(spot),
      if spot.0 == round_id { wall.get(spot.1) } else { (old @sketches).row(spot) },
    )
  }

  @clear_wall(round_id)
  for number, sketch in wall {
    invariant every spot: Spot {
      identical(
        @sketches.row(spot),
        if spot.0 != round_id {
          (old @sketches).row(spot)
        } else if _rest.has(spot.1) {
          none
        } else {
          wall.get(spot.1)
        },
      )
    }

    @sketches.put((round_id, number), sketch)
  }
}

pub fn State.put_vote(
  edit self,
  round_id: Str,
  voter_id: Str,
  number: SketchNumber,
  pressed_at: Moment,
) {
  @votes.put((round_id, voter_id), number)
  @press_times.put((round_id, voter_id), pressed_at)
}

pub fn State.clear_votes(edit self, round_id: Str) {
  _ = @votes.remove_range(:under(round_id))
  @clear_press_times(round_id)
}

// A reveal keeps the votes, which can no longer change, and so need no times.
pub fn State.clear_press_times(edit self, round_id: Str) {
  _ = @press_times.remove_range(:under(round_id))
}

pub fn State.put_hand_in(edit self, round_id: Str, owner_id: Str, hand_in: HandIn) {
  @hand_ins.put((round_id, owner_id), hand_in)
}

pub fn State.clear_reasons(edit self, round_id: Str) {
  for key in @hand_ins.keys_in(:under(round_id)) {
    _ = @hand_ins.update(key, hand_in => hand_in.reason = none)
  }
}

pub fn State.clear_hand_ins(edit self, round_id: Str) {
  _ = @hand_ins.remove_range(:under(round_id))
}
