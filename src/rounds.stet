// Starting a week's round, and listing a season's.
import calls
import server/backend { Tx, User }
import ./contest { Brief, Round, Stage }
import ./people
import ./state { State }

// What anyone in the studio may know of a round.
pub data Heading {
  key id: Text,
  season: Int,
  week: Int,
  brief: Brief,
  lead_name: Text,
  started_at: Moment,
  stage: Stage,
}

pub fn heading(db: State, id: Str, round: Round) -> Heading {
  Round { season, week, brief, started_at, stage, .. } = round
  Heading { id, season, week, brief, lead_name: db.name_of(round.lead_id), started_at, stage }
}

// Gives this season's rounds, newest first.
export query list(_user: User, db: State) -> List<Heading> {
  db.rounds_of(db.season).reversed().map(((id, round)) => heading(db, id, round))
}

// Returns the new round's id.
export mutation start(
  user: User,
  edit db: State,
  edit tx: Tx,
  brief: Brief,
  lead_id: Text,
) -> Text {
  state.check_is_coordinator(user)
  if people.active_role(tx, lead_id) != :designer {
    fail calls.invalid("Choose one of the studio's lead designers.", field: "lead_id")
  }

  last_week = db.rounds_of(db.season).last()?.1.week else 0
  round = Round {
    season: db.season,
    week: last_week + 1,
    brief,
    lead_id,
    coordinator_ids: [user.id],
    started_at: tx.now,
  }

  id = tx.new_id()
  db.rounds.insert(id, round)
  id
}
