// The rules that every change has to follow, whichever mutation made it. If one is broken, nothing
// is saved. `stet prove` shows that no mutation breaks one, and rules.tests that each refuses a bad
// change.
part of state

pub State is saved_state.Stored {
  keeps_members = true
  keeps_jobs = true
  keeps_files = true
  staff_role = Role.coordinator.rank()

  fn rules(before: State, after: State, edit tx: saved_state.Tx) {
    // A new table won't compile until it's listed here.
    State {
      names,
      invitations: _,
      season,
      rounds,
      sketches: _,
      votes: _,
      hand_ins: _,
      press_times: _,
    } = after

    is_by_coordinator = tx.role >= Role.coordinator.rank()

    only_own_name = names.all_changes(before.names, (id, _, _) => id == tx.user_id)
    kept_names =
      tx.keeps_rule("only a coordinator names someone else", is_by_coordinator or only_own_name)
    proved require kept_names

    leaves_rounds =
      season == before.season and rounds.all_changes(before.rounds, (_, _, _) => false)
    kept_rounds = tx.keeps_rule(
      "only a coordinator changes a round or the season",
      is_by_coordinator or leaves_rounds,
    )
    proved require kept_rounds

    keep_invitation_rules(before, after, edit tx)
    keep_stage_rules(before, after, edit tx)
    keep_insider_rules(before, after, edit tx)
    keep_wall_rules(before, after, edit tx)
    keep_vote_rules(before, after, edit tx)
    keep_hand_in_rules(before, after, edit tx)

    // No change breaks what invariants.stet says of all the rows.
    if not tx.skips_proof {
      proved require if before.is_valid() { after.is_valid() }
      proved require if before.each_drew_once() { after.each_drew_once() }
    }
  }

  fn invariants(before: State, after: State, edit checks: saved_state.Checks) {
    leads = leads_run_no_round(before, after)
    insiders = insiders_sit_out(before, after)
    leftovers = nothing_is_left_behind(before, after)
    sketches = new_sketches_are_fair(before, after)
    picked = picked_sketches_stay(before, after)
    votes = new_votes_are_fair(before, after)
    hand_ins = new_hand_ins_are_fair(before, after)
    rounds = rounds_suit_their_hand_ins(before, after)
    checks.guard_rule("a round's lead doesn't run it", leads)
    checks.guard_rule(
      "a round's coordinators don't play in it, and its lead doesn't vote",
      insiders,
    )
    checks.guard_rule("no sketch outlasts its round, and no vote its wall", leftovers)
    checks.guard_rule("a sketch is in a round that its artist doesn't run", sketches)
    checks.guard_rule("a sketch stays as it is while its round has votes", picked)
    checks.guard_rule("a vote is an outsider's, for another's sketch on a wall that's up", votes)
    checks.guard_rule(
      "a hand-in is in an unrevealed round that its owner doesn't run",
      hand_ins and rounds,
    )

    // These guards are enough to show that the rows are valid, even those that a start finds.
    proved require if before.is_valid()
        and checks.have_passed()
        and leads
        and insiders
        and leftovers
        and sketches
        and picked
        and votes
        and hand_ins
        and rounds {
      after.is_valid()
    }
  }
}

fn keep_invitation_rules(before: State, after: State, edit tx: saved_state.Tx) {
  ends_none = after.invitations.all_changes(before.invitations, (_, _, now) => now != :ended)
  leaves_contest = after.rounds.all_changes(before.rounds, (_, _, _) => false)
    and after.sketches.all_changes(before.sketches, (_, _, _) => false)
    and after.votes.all_changes(before.votes, (_, _, _) => false)
  kept_contest = tx.keeps_rule(
    "ending an invitation changes no round, wall or vote",
    ends_none or leaves_contest,
  )
  proved require kept_contest

  // The other two depend on the accounts, which aren't part of State, and are only guarded.
  // Removing a sender needn't change any row, so this reads them all. They go as they're accepted.
  senders_remain = after.invitations.all().values().all(invitation => match invitation {
    :sent_by(id) => tx.members.get(id) is some(sender)
      and sender.role == Role.coordinator.rank()
      and not sender.disabled
    :ended => true
  })

  tx.guard_rule("an invitation ends when its sender stops being a coordinator", senders_remain)

  // Choosing a password by a link counts as a change by the account's owner.
  is_shut_out = before.invitations.get(tx.user_id) == :ended
  tx.guard_rule("nobody gets in on an invitation that has ended", not is_shut_out)
}

fn keep_stage_rules(before: State, after: State, edit tx: saved_state.Tx) {
  in_order =
    after.rounds.all_changes(before.rounds, (_, was, now) => may_move(was?.stage, now?.stage))
  kept_in_order =
    tx.keeps_rule("a round goes through its stages in order, and a reveal is final", in_order)
  proved require kept_in_order

  // Otherwise a coordinator who has a sketch or a vote in a round could choose when it ends.
  moved_by_its_own = after.rounds.all_changes(before.rounds, (_, was, now) => {
    earlier = was else return true
    now?.stage == earlier.stage or earlier.coordinator_ids.has(tx.user_id)
  })

  kept_moved_by_its_own =
    tx.keeps_rule("only a round's coordinator moves it on or deletes it", moved_by_its_own)
  proved require kept_moved_by_its_own

  // A wall only changes between votes, so with this, a revision stands for one wall in one vote.
  counts_moves = after.rounds.all_changes(before.rounds, (_, was, now) => {
    (some(earlier), some(later)) = (was, now) else return true
    later.revision > earlier.revision
      or (later.revision == earlier.revision and later.stage == earlier.stage)
  })

  kept_counts_moves = tx.keeps_rule("each stage of a round has a higher revision", counts_moves)
  proved require kept_counts_moves

  // A vote that outlived its wall might be for the voter's own sketch on the next one.
  no_votes_left = after.rounds.all_changes(before.rounds, (id, was, now) => {
    (was?.stage, now?.stage) != (some(:voting), some(:drawing)) or after.votes.count_under(id) == 0
  })

  kept_no_votes_left = tx.keeps_rule("taking a wall down discards its votes", no_votes_left)
  proved require kept_no_votes_left
}

// A round has no stage before it's started, or after it's deleted.
table may_move(from: Stage?, to: Stage?) -> Bool {
  none            | some(:drawing)  => true
  some(:drawing)  | some(:revealed) => false
  some(:drawing)  | _               => true
  some(:voting)   | some(_)         => true
  some(:revealed) | some(:revealed) => true
  _               | _               => false
}

fn keep_insider_rules(before: State, after: State, edit tx: saved_state.Tx) {
  insiders_stay = after.rounds.all_changes(before.rounds, (_, was, now) => {
    (some(earlier), some(later)) = (was, now) else return true
    (later.season, later.lead_id) == (earlier.season, earlier.lead_id)
      and earlier.coordinator_ids.all(id => later.coordinator_ids.has(id))
  })

  kept_insiders_stay =
    tx.keeps_rule("a round keeps its season, its lead and its coordinators", insiders_stay)
  proved require kept_insiders_stay

  no_peeking = after.rounds.all_changes(before.rounds, (round_id, was, now) => {
    (some(earlier), some(later)) = (was, now) else return true
    later.coordinator_ids.all(id => {
      earlier.coordinator_ids.has(id)
        or (id != later.lead_id and not after.has_played(round_id, id))
    })
  })

  kept_no_peeking =
    tx.keeps_rule("nobody with a sketch or a vote in a round gets to run it", no_peeking)
  proved require kept_no_peeking
}

fn keep_wall_rules(before: State, after: State, edit tx: saved_state.Tx) {
  // This doesn't use `fewest_sketches`, or a mistake in that would change the rule too.
  is_real_choice = after.rounds.all_changes(before.rounds, (id, was, now) => {
    if was?.stage == :drawing and now is some(round) and round.stage is :voting {
      after.number_of(id, round.lead_id) is not none and after.sketches.count_under(id) >= 3
    } else {
      true
    }
  })

  kept_is_real_choice =
    tx.keeps_rule("voting opens only with the lead's sketch and two others", is_real_choice)
  proved require kept_is_real_choice

  pinned_in_time = after.sketches.all_changes(before.sketches, (spot, _, _) => {
    round = before.rounds.get(spot.0) else return false
    round.stage is :drawing
      and tx.role >= Role.coordinator.rank()
      and round.coordinator_ids.has(tx.user_id)
  })

  kept_pinned_in_time =
    tx.keeps_rule("only a round's coordinator changes its wall, before the vote", pinned_in_time)
  proved require kept_pinned_in_time
}

fn keep_vote_rules(before: State, after: State, edit tx: saved_state.Tx) {
  only_own_vote = after.votes.all_changes(before.votes, ((round_id, voter_id), _, pick) => {
    match (before.stage_of(round_id), after.stage_of(round_id)) {
      (some(:voting), some(:voting)) => voter_id == tx.user_id
      (_, some(:drawing)) => pick is none
      else => false
    }
  })

  kept_only_own_vote =
    tx.keeps_rule("only its voter casts or changes a vote, while voting is open", only_own_vote)
  proved require kept_only_own_vote

  only_artists = after.votes.all_changes(before.votes, ((round_id, voter_id), _, pick) => {
    if pick is none { return true }
    round = after.rounds.get(round_id) else return false
    tx.role == Role.artist.rank() and not round.is_insider(voter_id)
  })

  kept_only_artists = tx.keeps_rule("coordinators and designers never vote", only_artists)
  proved require kept_only_artists

  not_own_sketch = after.votes.all_changes(before.votes, ((round_id, voter_id), _, pick) => {
    number = pick else return true
    after.sketches.get((round_id, number)) is some(sketch) and sketch.artist_id != voter_id
  })

  kept_not_own_sketch = tx.keeps_rule("a vote is for someone else's sketch", not_own_sketch)
  proved require kept_not_own_sketch
}

fn keep_hand_in_rules(before: State, after: State, edit tx: saved_state.Tx) {
  by_its_own = after.hand_ins.all_changes(before.hand_ins, ((round_id, owner_id), _, _) => {
    round = before.rounds.get(round_id) else return false
    owner_id == tx.user_id
      or (tx.role >= Role.coordinator.rank() and round.coordinator_ids.has(tx.user_id))
  })

  kept_by_its_own =
    tx.keeps_rule("only its owner or its round's coordinator changes a hand-in", by_its_own)
  proved require kept_by_its_own

  in_time = after.hand_ins.all_changes(before.hand_ins, ((round_id, _), _, now) => {
    before.stage_of(round_id) == :drawing or (after.stage_of(round_id) == :revealed and now is none)
  })

  kept_in_time = tx.keeps_rule("hand-ins don't change between the opening and the reveal", in_time)
  proved require kept_in_time

  from_its_owner = after.hand_ins.all_changes(before.hand_ins, ((round_id, owner_id), _, now) => {
    picture = now?.waiting else return true
    owner_id == tx.user_id or before.has_handed_in(round_id, owner_id, picture)
  })

  kept_from_its_owner = tx.keeps_rule("nobody hands in for someone else", from_its_owner)
  proved require kept_from_its_owner

  under_its_owner = after.sketches.all_changes(before.sketches, (spot, _, now) => {
    sketch = now else return true
    picture = sketch.picture else return true
    not picture.is_handed_in or before.has_handed_in(spot.0, sketch.artist_id, picture)
  })

  kept_under_its_owner =
    tx.keeps_rule("a hand-in goes on the wall only under its owner's name", under_its_owner)
  proved require kept_under_its_owner
}

// Whether this picture is theirs, and is waiting or on the wall.
fn State.has_handed_in(self, round_id: Str, owner_id: Str, picture: Picture) -> Bool {
  is_same(@hand_ins.get((round_id, owner_id))?.waiting, picture)
    or is_same(@pinned_hand_in(round_id, owner_id), picture)
}

fn is_same(saved: Picture?, picture: Picture) -> Bool {
  saved is some(it) and it.id == picture.id and it.file == picture.file
}
