// What's true of all the saved rows, at all times. rules.stet proves that no mutation makes it
// false. The guards here test it at each change too, and test the rows that an earlier release
// saved, before the server starts on them.
part of state

pub spec fn State.is_valid(self) -> Bool {
  @no_lead_runs_their_round()
    and @sketches_are_valid()
    and @votes_are_valid()
    and @hand_ins_are_valid()
}

spec fn State.no_lead_runs_their_round(self) -> Bool {
  every round_id: Text {
    if @rounds.row(round_id) is some(round) { not round.coordinator_ids.has(round.lead_id) }
  }
}

// Each sketch is in a round, and isn't by one of that round's coordinators.
spec fn State.sketches_are_valid(self) -> Bool {
  every spot: Spot {
    if @sketches.row(spot) is some(sketch) {
      @rounds.row(spot.0) is some(round) and not round.coordinator_ids.has(sketch.artist_id)
    }
  }
}

// Each vote is in a round whose wall is up, isn't its lead's or a coordinator's, and is for someone
// else's sketch on that wall.
spec fn State.votes_are_valid(self) -> Bool {
  every key: (Text, Text) {
    if @votes.row(key) is some(number) {
      @rounds.row(key.0) is some(round)
        and round.stage != :drawing
        and key.1 != round.lead_id
        and not round.coordinator_ids.has(key.1)
        and @sketches.row((key.0, number)) is some(sketch)
        and sketch.artist_id != key.1
    }
  }
}

// Each hand-in is in a round that hasn't been revealed, and none that's waiting is by one of that
// round's coordinators.
spec fn State.hand_ins_are_valid(self) -> Bool {
  every key: (Text, Text) {
    if @hand_ins.row(key) is some(hand_in) {
      @rounds.row(key.0) is some(round)
        and round.stage != :revealed
        and (hand_in.waiting is none or not round.coordinator_ids.has(key.1))
    }
  }
}

// No two sketches in a round have the same artist. This needs no guard here, since the index on
// `sketches` is unique, and the store won't save or start on rows that break it. Nor can two have
// the same number, which is their key.
spec fn State.each_drew_once(self) -> Bool {
  every round_id: Text {
    every number: Int {
      every other: Int {
        if number != other and @sketches.row((round_id, number)) is some(sketch) {
          @sketches.row((round_id, other))?.artist_id != sketch.artist_id
        }
      }
    }
  }
}

pub proof fn new_state_is_valid() { claim State {}.is_valid() and State {}.each_drew_once() }

// Nobody gets a point from a round whose answer they know.
pub proof fn insiders_earn_nothing(db: State, round_id: Text, id: Text) {
  require db.is_valid()
  require db.rounds.row(round_id) is some(round)
    and (id == round.lead_id or round.coordinator_ids.has(id))
  claim scoring.points_for(id, db.saved_votes(round_id)) == 0
}

// ## The guards
// Each reads only the rows that have changed. At a start, `before` is empty, so that's all of them.

fn leads_run_no_round(before: State, after: State) -> Bool {
  after.rounds.all_new_values(
    before.rounds,
    round => round.coordinator_ids.has(round.lead_id),
    does => not does,
  )
}

fn insiders_sit_out(before: State, after: State) -> Bool {
  after.rounds.all_changes(before.rounds, (round_id, _, now) => match now {
    none => true
    some(round) => not after.votes.has((round_id, round.lead_id))
      and not round.coordinator_ids.any(id => after.has_played(round_id, id))
  })
}

fn nothing_is_left_behind(before: State, after: State) -> Bool {
  after.rounds.all_changes(before.rounds, (round_id, _, now) => match now?.stage {
    none => after.sketches.count_under(round_id) == 0 and after.votes.count_under(round_id) == 0
    some(:drawing) => after.votes.count_under(round_id) == 0
    else => true
  })
}

fn new_sketches_are_fair(before: State, after: State) -> Bool {
  after.sketches.all_changes(before.sketches, (spot, _, now) => match now {
    none => true
    some(sketch) =>
      after.rounds.get(spot.0) is some(round) and not round.coordinator_ids.has(sketch.artist_id)
  })
}

fn picked_sketches_stay(before: State, after: State) -> Bool {
  after.sketches.all_changes(before.sketches, (spot, was, _) => {
    was is none or after.votes.count_under(spot.0) == 0
  })
}

fn new_votes_are_fair(before: State, after: State) -> Bool {
  after.votes.all_changes(before.votes, ((round_id, voter_id), _, pick) => match pick {
    none => true
    some(number) => after.rounds.get(round_id) is some(round)
      and round.stage != :drawing
      and not round.is_insider(voter_id)
      and after.sketches.get((round_id, number)) is some(sketch)
      and sketch.artist_id != voter_id
  })
}

fn new_hand_ins_are_fair(before: State, after: State) -> Bool {
  after.hand_ins.all_changes(before.hand_ins, ((round_id, owner_id), _, now) => match now {
    none => true
    some(hand_in) => after.rounds.get(round_id) is some(round)
      and round.stage != :revealed
      and (hand_in.waiting is none or not round.coordinator_ids.has(owner_id))
  })
}

fn rounds_suit_their_hand_ins(before: State, after: State) -> Bool {
  after.rounds.all_changes(before.rounds, (round_id, _, now) => match now {
    some(round) if round.stage != :revealed =>
      not round.coordinator_ids.any(id => after.is_waiting(round_id, id))
    else => after.hand_ins.count_under(round_id) == 0
  })
}
