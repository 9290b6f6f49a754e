// These tests break each rule on purpose. The mutations never do, so nothing else would notice if a
// rule were weakened or removed.
import ./contest { Brief, Stage }

// Cleo runs round "r", whose lead is Lea.
fn sample(stage: Stage) -> State {
  var sample = State {}
  round = Round {
    season: 1,
    week: 1,
    brief: Brief { character: "Pip", pose: "Waving" },
    lead_id: "lea",
    coordinator_ids: ["cleo"],
    started_at: Moment.epoch(),
    stage,
  }

  sample.rounds.insert("r", round)
  sample
}

// Returns the name of the rule that this edit of the sample breaks, or "" if it's allowed.
fn broken_by(user_id: Str, role: Role, stage: Stage, make_edit: fn(edit State)) -> Text {
  before = sample(stage)
  var after = copy before, tx = saved_state.fake_tx(user_id, Moment.epoch(), role.rank())
  make_edit(edit after)
  saved_state.run_rules(before, after, edit tx)
  "{tx.broken_rule?.text() else ""}"
}

test "only a coordinator names someone else" {
  expect broken_by("ann", :artist, :drawing, db => db.names.put("ann", "Ann")) == ""
  expect broken_by("cleo", :coordinator, :drawing, db => db.names.put("ann", "Ann")) == ""
  expect broken_by("bo", each(:artist, :designer), :drawing, db => db.names.put("ann", "Ann"))
    == "only a coordinator names someone else"
}

test "only a coordinator changes a round or the season" {
  rule = "only a coordinator changes a round or the season"
  role: Role = each(:artist, :designer)
  expect broken_by("ann", role, :drawing, db => db.season = 2) == rule
  expect broken_by("ann", role, :drawing, db => db.rounds.remove("r")) == rule
  expect broken_by("cleo", :coordinator, :drawing, db => db.season = 2) == ""
}
