// Starting a week's round, and looking after it.
import calls { Edit, Seen }
import unicode
import server/backend { Tx, User }
import ./account
import ./account { Named }
import ./contest { Brief, Round, Stage }
import ./names
import ./people
import ./state { ShownSketch, State }

// What anyone in the studio may know of a round.
pub data Heading {
  key id: Text,
  season: Int,
  week: Int,
  brief: Brief,
  lead: Named,
  started_at: Moment,
  stage: Stage,
}

pub fn heading(db: State, id: Str, round: Round) -> Heading {
  Round { season, week, brief, started_at, stage, .. } = round
  Heading { id, season, week, brief, lead: account.named(db, round.lead_id), started_at, stage }
}

// A round as someone saw it when they decided something. Their screen may be out of date, so the
// page passes this back in place of an id, and the mutation refuses if the round has moved on.
// `draft` is the wall while it can still change, and is empty for anyone who mayn't see it then.
pub data Version { round_id: Text, revision: Int, draft: List<ShownSketch> = [] }

pub fn version(db: State, user: User, id: Str, round: Round) -> Version {
  draft = if round.stage is :drawing { db.wall(user, id) } else { [] }
  Version { round_id: id, revision: round.revision, draft }
}

pub fn check_current(db: State, user: User, seen: Seen<Version>, round: Round) {
  seen.check_unchanged(
    version(db, user, seen.value.round_id, round),
    message: "The wall has changed since you saw it. Have another look.",
  )
}

// Gives each character that has been drawn, as it was last spelled, with the most recent first.
export query characters(_user: User, db: State) -> List<Text> {
  var spellings = Map<Text, Text>()
  for round in db.rounds.all().reversed().values() {
    _ = spellings.get_or_insert(round.brief.character_key(), unicode.trim(round.brief.character))
  }

  spellings.values()
}

// A character that has been drawn can be again, as it was saved or as `characters` offers it.
fn check_character(db: State, character: Str) {
  is_known = db.rounds.all().values().any(round => {
    round.brief.character == character or unicode.trim(round.brief.character) == character
  })

  if not is_known { names.check_readable(character, "character") }
}

// Returns the new round's id.
export mutation start(
  user: User,
  edit db: State,
  edit tx: Tx,
  brief: Brief,
  lead_id: Text,
) -> Text {
  state.check_is_coordinator(user)

  // A coordinator isn't a designer, but a proof doesn't know that the two roles come from one row.
  if people.active_role(tx, lead_id) != :designer or lead_id == user.id {
    fail calls.invalid("Choose one of the studio's lead designers.", field: "lead_id")
  }

  check_character(db, brief.character)
  last_week = db.rounds_of(db.season).last()?.1.week else 0
  round = Round {
    season: db.season,
    week: last_week + 1,
    brief,
    lead_id,
    coordinator_ids: [user.id],
    started_at: tx.now,
  }

  id = tx.new_id()
  db.rounds.insert(id, round)
  id
}

export mutation reword(user: User, edit db: State, id: Text, change: Edit<Brief>) -> Brief {
  round = db.round_to_run(user, id)
  brief = change.over(round.brief)
  check_character(db, brief.character)
  db.rounds.put(id, Round { ..round, brief })
  brief
}

// Makes the caller one of the round's coordinators.
export mutation help_run(user: User, edit db: State, id: Text) {
  var round = db.round(id)
  if db.help_refusal(user, id, round) is some(reason) { fail calls.forbidden(reason) }
  if not round.coordinator_ids.has(user.id) { round.coordinator_ids.push(user.id) }
  db.rounds.put(id, round)
}

export mutation delete(user: User, edit db: State, seen: Seen<Version>) {
  id = seen.value.round_id
  round = db.round_to_run(user, id)
  state.check_stage(round, :drawing)
  check_current(db, user, seen, round)
  db.clear_wall(id)
  db.clear_hand_ins(id)
  db.rounds.remove(id)
}
