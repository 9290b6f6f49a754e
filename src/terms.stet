// The words that claims use, taken from NOTES.md. They read the saved rows directly, and call none
// of the code that they judge. None of this is built, so no query can get at a secret through it.
part of state

pub spec fn State.saved_sketch(self, round_id: Str, number: Int) -> Sketch? {
  @sketches.row((round_id, number))
}

pub spec fn State.has_drawn(self, round_id: Str, artist_id: Str) -> Bool {
  any number: Int { @saved_sketch(round_id, number)?.artist_id == artist_id }
}

// Whether this very picture is on the wall under their name.
pub spec fn State.has_pinned(self, round_id: Str, artist_id: Str, picture: Picture) -> Bool {
  any number: Int {
    @saved_sketch(round_id, number) is some(sketch)
      and sketch.artist_id == artist_id
      and sketch.picture is some(shown)
      and shown.id == picture.id
      and identical(shown.file, picture.file)
  }
}

// Whether each hand-in that's waiting, or on the wall, was already so in `before`, or is one that
// has gone up from waiting under the same name.
pub spec fn State.has_only_pinned_since(self, before: State) -> Bool {
  (every key: (Text, Text) {
    if @hand_ins.row(key)?.waiting is some(picture) {
      identical(before.hand_ins.row(key)?.waiting, some(picture))
    }
  })
    and every spot: Spot {
      if @sketches.row(spot) is some(sketch) {
        identical(before.sketches.row(spot), some(sketch))
          or (before.saved_waiting(spot.0, sketch.artist_id) is some(waiting)
            and sketch.picture is some(picture)
            and picture.id == waiting.id
            and identical(picture.file, waiting.file))
      }
    }
}

pub spec fn State.saved_hand_in(self, round_id: Str, owner_id: Str) -> HandIn? {
  @hand_ins.row((round_id, owner_id))
}

// Their picture that's off the wall, whether it's waiting or has been left out of the vote.
pub spec fn State.saved_waiting(self, round_id: Str, owner_id: Str) -> Picture? {
  @saved_hand_in(round_id, owner_id)?.waiting
}

pub spec fn State.saved_pick(self, round_id: Str, voter_id: Str) -> Int? {
  @votes.row((round_id, voter_id))
}

pub spec fn State.saved_press_time(self, round_id: Str, voter_id: Str) -> Moment? {
  @press_times.row((round_id, voter_id))
}

pub spec fn State.saved_vote_count(self, round_id: Str) -> Int { @votes.count_in(:under(round_id)) }

pub spec fn State.saved_voter_ids(self, round_id: Str) -> [Text] {
  @votes.entries().filter(((key, _)) => key.0 == round_id).map(((key, _)) => key.1)
}

pub spec fn State.has_same_sketches(self, other: State) -> Bool {
  identical(@sketches, other.sketches)
}

pub spec fn State.has_same_hand_ins(self, other: State) -> Bool {
  identical(@hand_ins, other.hand_ins)
}

pub spec fn State.is_run_by(self, round_id: Str, user: User) -> Bool {
  user.role == Role.coordinator.rank()
    and @rounds.row(round_id) is some(round)
    and round.coordinator_ids.has(user.id)
}

// Whether they may know who drew every sketch.
pub spec fn State.may_know_artists(self, user: User, round_id: Str) -> Bool {
  @rounds.row(round_id)?.stage == :revealed or @is_run_by(round_id, user)
}

pub spec fn State.may_see_wall(self, user: User, round_id: Str) -> Bool {
  @rounds.row(round_id)?.stage == :voting or @may_know_artists(user, round_id)
}

// Whether the round's lead has a sketch on its wall, and this is its picture.
pub spec fn State.is_leads_picture(self, round_id: Str, picture_id: Str) -> Bool {
  @rounds.row(round_id) is some(round)
    and @has_drawn(round_id, round.lead_id)
    and every number: Int {
      if @saved_sketch(round_id, number) is some(sketch) and sketch.artist_id == round.lead_id {
        sketch.picture?.id == picture_id
      }
    }
}

// Whether `earlier_id` is a revealed round of the same character that was started before this one,
// and has a picture of its lead's sketch.
pub spec fn State.could_be_last_time(self, round_id: Str, earlier_id: Str) -> Bool {
  earlier_id < round_id
    and @rounds.row(round_id) is some(round)
    and @rounds.row(earlier_id) is some(earlier)
    and earlier.stage is :revealed
    and names.key(earlier.brief.character) == names.key(round.brief.character)
    and any number: Int {
      @saved_sketch(earlier_id, number) is some(sketch)
        and sketch.artist_id == earlier.lead_id
        and sketch.picture is not none
    }
}

// Each vote that's saved in a round, with the artist whose sketch has its number.
pub spec fn State.saved_votes(self, round_id: Str) -> [Vote] {
  @votes.entries().filter(((key, _)) => key.0 == round_id).map(((key, number)) => Vote {
    voter_id: key.1,
    artist_id: @saved_sketch(round_id, number)?.artist_id else "",
    lead_id: @rounds.row(round_id)?.lead_id else "",
  })
}

// The ids of a season's revealed rounds, earliest first.
pub spec fn State.revealed_ids(self, season: Int) -> [Text] {
  @rounds.entries()
    .filter(((_, round)) => round.season == season)
    .filter(((_, round)) => round.stage is :revealed)
    .map(((id, _)) => id)
}

pub spec fn State.season_votes(self, season: Int) -> [Vote] {
  @revealed_ids(season).flat_map(id => @saved_votes(id))
}

// Whether all of this sender's invitations have ended since `before`, and no other has changed.
pub spec fn State.has_ended_invitations_of(self, sender_id: Str, before: State) -> Bool {
  every id: Text {
    if before.invitations.row(id) == :sent_by(sender_id) {
      @invitations.row(id) == :ended
    } else {
      @invitations.row(id) == before.invitations.row(id)
    }
  }
}
