// These tests break each rule on purpose. The mutations never do, so nothing else would notice if a
// rule were weakened or removed.
import server/attachments
import ./contest { Brief }

// Cleo runs round "r", whose lead is Lea. Sketches 1 to 3 are Ann's, Lea's and Bo's. Once voting
// has opened, Cy has picked number 1.
fn sample(stage: Stage) -> State {
  var sample = State {}
  round = Round {
    season: 1,
    week: 1,
    brief: Brief { character: "Pip", pose: "Waving" },
    lead_id: "lea",
    coordinator_ids: ["cleo"],
    started_at: Moment.epoch(),
    stage,
  }

  sample.rounds.insert("r", round)
  for i, artist_id in ["ann", "lea", "bo"] {
    sample.sketches.insert(("r", i + 1), Sketch { artist_id })
  }

  if stage != :drawing { sample.votes.insert(("r", "cy"), 1) }
  sample
}

fn change_round(edit db: State, change: fn(edit Round)) { _ = db.rounds.update("r", change) }

fn move_to(edit db: State, stage: Stage) {
  change_round(edit db, round => round = Round { ..round, stage, revision: round.revision + 1 })
}

fn broken_by_cleo(stage: Stage, make_edit: fn(edit State)) -> Text {
  broken_by("cleo", :coordinator, stage, make_edit)
}

// Returns the name of the rule that this edit of the sample breaks, or "" if it's allowed.
fn broken_by(user_id: Str, role: Role, stage: Stage, make_edit: fn(edit State)) -> Text {
  broken_from(sample(stage), user_id, role, make_edit)
}

fn broken_from(before: State, user_id: Str, role: Role, make_edit: fn(edit State)) -> Text {
  var after = copy before, tx = saved_state.fake_tx(user_id, Moment.epoch(), role.rank())
  make_edit(edit after)
  saved_state.run_rules(before, after, edit tx)
  "{tx.broken_rule?.text() else ""}"
}

test "only a coordinator names someone else" {
  expect broken_by("ann", :artist, :drawing, db => db.names.put("ann", "Ann")) == ""
  expect broken_by("cleo", :coordinator, :drawing, db => db.names.put("ann", "Ann")) == ""
  expect broken_by("bo", each(:artist, :designer), :drawing, db => db.names.put("ann", "Ann"))
    == "only a coordinator names someone else"
}

test "only a coordinator changes a round or the season" {
  rule = "only a coordinator changes a round or the season"
  role: Role = each(:artist, :designer)
  expect broken_by("ann", role, :drawing, db => db.season = 2) == rule
  expect broken_by("ann", role, :drawing, db => db.rounds.remove("r")) == rule
  expect broken_by("cleo", :coordinator, :drawing, db => db.season = 2) == ""
}

// The sample has no accounts, so Cy is no longer a coordinator.
test "an invitation ends when its sender stops being a coordinator" {
  expect broken_by_cleo(:drawing, db => db.invitations.put("dee", :ended)) == ""
  expect broken_by_cleo(:drawing, db => db.invitations.put("dee", :sent_by("cy")))
    == "an invitation ends when its sender stops being a coordinator"
}

test "ending an invitation changes no round, wall or vote" {
  broken = broken_by_cleo(:voting, db => {
    db.invitations.put("ann", :ended)
    match each("round", "wall", "vote") {
      "round" => move_to(edit db, :revealed)
      "wall" => db.sketches.remove(("r", 1))
      else => db.votes.remove(("r", "cy"))
    }
  })

  expect broken == "ending an invitation changes no round, wall or vote"
}

test "nobody gets in on an invitation that has ended" {
  var before = State {}, tx = saved_state.fake_tx("dee", Moment.epoch())
  before.invitations.put("dee", :ended)
  saved_state.run_rules(before, State {}, edit tx)
  expect "{tx.broken_rule?.text() else ""}" == "nobody gets in on an invitation that has ended"
}

test "a round goes through its stages in order, and a reveal is final" {
  rule = "a round goes through its stages in order, and a reveal is final"
  expect broken_by_cleo(:drawing, db => move_to(edit db, :voting)) == ""
  expect broken_by_cleo(:voting, db => move_to(edit db, :revealed)) == ""
  expect broken_by_cleo(:drawing, db => move_to(edit db, :revealed)) == rule
  expect broken_by_cleo(:revealed, db => move_to(edit db, each(:drawing, :voting))) == rule
  expect broken_by_cleo(each(:voting, :revealed), db => db.rounds.remove("r")) == rule
}

test "only a round's coordinator moves it on or deletes it" {
  rule = "only a round's coordinator moves it on or deletes it"
  expect broken_by("cora", :coordinator, :drawing, db => move_to(edit db, :voting)) == rule
  expect broken_by("cora", :coordinator, :voting, db => move_to(edit db, each(:drawing, :revealed)))
    == rule
  expect broken_by("cora", :coordinator, :drawing, db => db.rounds.remove("r")) == rule
}

test "each stage of a round has a higher revision" {
  rule = "each stage of a round has a higher revision"
  expect broken_by_cleo(:drawing, db => change_round(edit db, it => it.stage = :voting)) == rule
  expect broken_by_cleo(:drawing, db => change_round(edit db, it => it.revision -= 1)) == rule
}

test "a round keeps its season, its lead and its coordinators" {
  rule = "a round keeps its season, its lead and its coordinators"
  expect broken_by_cleo(:revealed, db => change_round(edit db, it => it.season = 2)) == rule
  expect broken_by_cleo(:revealed, db => change_round(edit db, it => it.lead_id = "ann")) == rule
  expect broken_by_cleo(:voting, db => change_round(edit db, it => it.coordinator_ids.clear()))
    == rule
}

test "nobody with a sketch or a vote in a round gets to run it" {
  for id in ["ann", "lea", "cy", "di"] {
    broken = broken_by(
      id,
      :coordinator,
      :voting,
      db => change_round(edit db, it => it.coordinator_ids.push(id)),
    )
    expect broken
      == if id == "di" { "" } else { "nobody with a sketch or a vote in a round gets to run it" }
  }
}

test "voting opens only with the lead's sketch and two others" {
  broken = broken_by_cleo(:drawing, db => {
    if each(true, false) {
      db.sketches.remove(("r", 1))
    } else {
      db.sketches.put(("r", 2), Sketch { artist_id: "di" })
    }

    move_to(edit db, :voting)
  })

  expect broken == "voting opens only with the lead's sketch and two others"
}

test "only a round's coordinator changes its wall, before the vote" {
  rule = "only a round's coordinator changes its wall, before the vote"
  expect broken_by_cleo(:drawing, db => db.sketches.remove(("r", 1))) == ""
  expect broken_by_cleo(each(:voting, :revealed), db => db.sketches.remove(("r", 1))) == rule
  expect broken_by("cora", :coordinator, :drawing, db => db.sketches.remove(("r", 1))) == rule
  expect broken_by("cleo", :artist, :drawing, db => db.sketches.remove(("r", 1))) == rule
}

test "only its voter casts or changes a vote, while voting is open" {
  rule = "only its voter casts or changes a vote, while voting is open"
  expect broken_by("cy", :artist, :voting, db => db.votes.put(("r", "cy"), 2)) == ""
  expect broken_by("bo", :artist, :voting, db => db.votes.put(("r", "cy"), 2)) == rule
  expect broken_by("cy", :artist, each(:drawing, :revealed), db => db.votes.put(("r", "cy"), 2))
    == rule
  expect broken_by_cleo(each(:voting, :revealed), db => db.votes.remove(("r", "cy"))) == rule
}

test "coordinators and designers never vote" {
  rule = "coordinators and designers never vote"
  expect broken_by("di", each(:designer, :coordinator), :voting, db => db.votes.put(("r", "di"), 1))
    == rule
  for id in ["cleo", "lea"] {
    expect broken_by(id, :artist, :voting, db => db.votes.put(("r", id), 1)) == rule
  }
}

test "a vote is for someone else's sketch" {
  expect broken_by("ann", :artist, :voting, db => db.votes.put(("r", "ann"), 3)) == ""
  expect broken_by("ann", :artist, :voting, db => db.votes.put(("r", "ann"), each(1, 4)))
    == "a vote is for someone else's sketch"
}

test "taking a wall down discards its votes" {
  expect broken_by_cleo(:voting, db => move_to(edit db, :drawing))
    == "taking a wall down discards its votes"
  broken = broken_by_cleo(:voting, db => {
    move_to(edit db, :drawing)
    db.votes.remove(("r", "cy"))
  })

  expect broken == ""
}

// ## Invariants

test "nobody who runs a round has a sketch in it" {
  expect broken_by_cleo(:drawing, db => db.sketches.put(("r", 4), Sketch { artist_id: "di" })) == ""
  expect broken_by_cleo(:drawing, db => db.sketches.put(("r", each(1, 4)), Sketch {
    artist_id: "cleo",
  })) == "a sketch is in a round that its artist doesn't run"
}

test "the store refuses a second sketch by one artist, but only in the same round" {
  (db, by_ann) = (sample(:drawing), Sketch { artist_id: "ann" })
  expect db.sketches.has_conflict(("r", each(3, 4)), by_ann)
  expect not db.sketches.has_conflict(("r", 1), by_ann)
  expect not db.sketches.has_conflict(("s", 4), by_ann)
}

test "a round can't be started with its coordinator as its lead" {
  broken = broken_by_cleo(:drawing, db => {
    round = db.rounds.get("r") else panic("the sample has it")
    db.rounds.insert("s", Round { ..round, lead_id: "cleo" })
  })

  expect broken == "a round's lead doesn't run it"
}

test "a deleted round leaves no sketches behind" {
  expect broken_by_cleo(:drawing, db => db.rounds.remove("r"))
    == "no sketch outlasts its round, and no vote its wall"
  broken = broken_by_cleo(:drawing, db => {
    db.clear_wall("r")
    db.rounds.remove("r")
  })

  expect broken == ""
}

// ## Hand-ins

fn handed_in(id: Str, contents: Str = "pixels") -> Picture {
  file = SavedFile {
    file: attachments.fake_file(contents),
    name: "sketch",
    media_type: "image/png",
  }

  Picture { id, file, is_handed_in: true }
}

fn put_waiting(edit db: State, owner_id: Str, picture: Picture?) {
  db.put_hand_in("r", owner_id, HandIn { waiting: picture })
}

// Like `broken_by`, where Ann's sketch is her hand-in "a", and Di's "d" is waiting.
fn broken_with_hand_ins(user_id: Str, role: Role, stage: Stage, make_edit: fn(edit State)) -> Text {
  var before = sample(stage)
  before.sketches.put(("r", 1), Sketch { artist_id: "ann", picture: handed_in("a") })
  put_waiting(edit before, "di", handed_in("d"))
  broken_from(before, user_id, role, make_edit)
}

test "only its owner or its round's coordinator changes a hand-in" {
  for (id, role) in [("di", Role.designer), ("cleo", :coordinator)] {
    expect broken_with_hand_ins(id, role, :drawing, db => put_waiting(edit db, "di", none)) == ""
  }

  for (id, role) in [("bo", Role.artist), ("cora", :coordinator), ("cleo", :artist)] {
    expect broken_with_hand_ins(id, role, :drawing, db => put_waiting(edit db, "di", none))
      == "only its owner or its round's coordinator changes a hand-in"
  }
}

test "hand-ins don't change between the opening and the reveal" {
  rule = "hand-ins don't change between the opening and the reveal"
  picture = each(none, some(handed_in("e")))
  expect broken_with_hand_ins("di", :artist, :voting, db => put_waiting(edit db, "di", picture))
    == rule
  expect broken_with_hand_ins("cleo", :coordinator, :voting, db => db.clear_hand_ins("r")) == rule
}

test "nobody hands in for someone else" {
  rule = "nobody hands in for someone else"
  for (owner_id, id) in [("ann", "a"), ("ann", "d"), ("bo", "a"), ("di", "new")] {
    broken = broken_with_hand_ins(
      "cleo",
      :coordinator,
      :drawing,
      db => put_waiting(edit db, owner_id, handed_in(id)),
    )
    expect broken == if (owner_id, id) == ("ann", "a") { "" } else { rule }
  }
}

fn broken_by_pinning(artist_id: Str, picture: Picture) -> Text {
  broken_with_hand_ins("cleo", :coordinator, :drawing, db => db.sketches.put(("r", 4), Sketch {
    artist_id,
    picture,
  }))
}

test "a hand-in goes on the wall only under its owner's name" {
  rule = "a hand-in goes on the wall only under its owner's name"
  expect broken_by_pinning("di", handed_in("d")) == ""
  expect broken_by_pinning("cy", handed_in(each("a", "d"))) == rule
  expect broken_by_pinning("di", handed_in("d", "other pixels")) == rule
}

test "a hand-in is in an unrevealed round that its owner doesn't run" {
  rule = "a hand-in is in an unrevealed round that its owner doesn't run"
  expect broken_by_cleo(:drawing, db => put_waiting(edit db, "cleo", handed_in("c"))) == rule
  expect broken_with_hand_ins(
    "di",
    :coordinator,
    :voting,
    db => change_round(edit db, it => it.coordinator_ids.push("di")),
  ) == rule
  expect broken_with_hand_ins("cleo", :coordinator, :voting, db => move_to(edit db, :revealed))
    == rule
  broken = broken_with_hand_ins("cleo", :coordinator, :drawing, db => {
    db.clear_wall("r")
    db.rounds.remove("r")
  })

  expect broken == rule
}
