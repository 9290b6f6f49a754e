// Seasons are numbered from 1, and each has its own standings.
import calls { Seen }
import server/backend { User }
import ./outcomes { Outcome }
import ./state { State }

// The season that's being looked at, and the one that's being played.
pub data Season { number: Int, current: Int }

// With no `number`, it's the one that's being played.
pub fn chosen(db: State, number: Int?) -> Season {
  season = Season { number: number else db.season, current: db.season }
  if not (1 <= season.number <= season.current) { fail calls.not_found("There's no such season.") }
  season
}

// Gives the season's revealed rounds, earliest first.
pub fn outcomes_of(db: State, season: Season) -> List<Outcome> {
  claim result.map(outcome => outcome.round_id) == db.revealed_ids(season.number)
  claim every outcome in result {
    outcome.votes == db.saved_votes(outcome.round_id)
      and db.rounds.row(outcome.round_id) == outcome.round
      and not outcome.artist_ids.has(outcome.round.lead_id)
  }

  claim result.flat_map(outcome => outcome.votes) == db.season_votes(season.number)

  revealed = db.rounds_of(season.number).filter(((_, round)) => round.stage is :revealed)
  prove revealed.map(((id, _)) => id) == db.revealed_ids(season.number)
  revealed.map(((id, _)) => db.outcome(id) else panic("a revealed round has an outcome"))
}

// `seen` is the season that the coordinator means to end.
export mutation start_next(user: User, edit db: State, seen: Seen<Int>) {
  state.check_is_coordinator(user)
  seen.check_unchanged(db.season, message: "The next season has already been started.")
  played = db.rounds_of(db.season)
  if played.is_empty() { fail calls.invalid("No round has been played this season.") }
  if played.first_where(((_, round)) => round.stage != :revealed) is some((_, round)) {
    fail calls.invalid("Week {round.week} is still under way. Reveal it or delete it first.")
  }

  db.season += 1
}
