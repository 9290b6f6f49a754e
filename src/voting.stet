// A round's vote, from its opening to the reveal.
import calls { Seen }
import server/backend { Tx, User }
import ./contest { Round, SketchNumber, Stage }
import ./rounds
import ./rounds { Version }
import ./state { State }

// `left_out` has the ids of the waiting pictures that the coordinator has agreed to go on without.
export mutation open(user: User, edit db: State, seen: Seen<Version>, left_out: List<Text> = []) {
  // Nobody's picture is left out of the vote unless the coordinator has agreed to that.
  claim if succeeds {
    every owner_id: Text {
      if (old db).saved_waiting(seen.value.round_id, owner_id) is some(picture) {
        left_out.has(picture.id)
      }
    }
  }

  id = seen.value.round_id
  round = db.round_to_run(user, id)
  if round.stage is :voting { fail calls.invalid("Voting is already open.") }
  state.check_stage(round, :drawing)
  rounds.check_current(db, user, seen, round)
  if db.opening_refusal(user, id) is some(reason) { fail calls.invalid(reason) }
  if not db.waiting_hand_ins(user, id).all(it => left_out.has(it.picture_id)) {
    fail calls.invalid("A hand-in has arrived. Have another look.").with_code("hand_in_arrived")
  }

  db.clear_reasons(id)
  move_to(edit db, id, round, :voting)
}

// Casts the caller's vote, or changes it. `seen` keeps a late one from landing on another sketch,
// if the wall has been taken down and renumbered meanwhile. `pressed_at` keeps it from undoing one
// that was pressed later on another screen. With none, it counts as the latest when it arrives.
export mutation pick(
  user: User,
  edit db: State,
  edit tx: Tx,
  seen: Seen<Version>,
  number: SketchNumber,
  pressed_at: Moment? = none,
) {
  claim if succeeds { db.saved_pick(seen.value.round_id, user.id) == number }
  claim if succeeds {
    db.rounds.row(seen.value.round_id)?.revision == seen.value.revision
  }

  // Its time is saved with it, and it never replaces a vote that was pressed later.
  claim if succeeds {
    db.saved_press_time(seen.value.round_id, user.id) is some(saved)
      and (pressed_at is none or pressed_at == saved)
      and if (old db).saved_press_time(seen.value.round_id, user.id) is some(earlier) {
        earlier <= saved
      }
  }

  id = seen.value.round_id
  db.check_vote(user, id, number)
  rounds.check_current(db, user, seen, db.round(id))
  latest = db.own_press_time(user, id)
  at = pressed_at else max(tx.now, latest else tx.now)
  if latest is some(other) and at < other {
    fail calls.invalid(
      "Your pick of No. {number} wasn't saved, since you've picked again on another screen."
    )
  }

  db.put_vote(id, user.id, number, at)
}

// Goes back to pinning, to mend a mistake.
export mutation take_down(user: User, edit db: State, seen: Seen<Version>) {
  id = seen.value.round_id
  round = round_being_voted_on(db, user, seen)
  db.clear_votes(id)
  move_to(edit db, id, round, :drawing)
}

// Closes the vote, and shows everyone the names and the picks.
export mutation show_results(user: User, edit db: State, seen: Seen<Version>) {
  round = round_being_voted_on(db, user, seen)
  db.clear_hand_ins(seen.value.round_id)
  db.clear_press_times(seen.value.round_id)
  move_to(edit db, seen.value.round_id, round, :revealed)
}

fn round_being_voted_on(db: State, user: User, seen: Seen<Version>) -> Round {
  round = db.round_to_run(user, seen.value.round_id)
  state.check_stage(round, :voting)
  rounds.check_current(db, user, seen, round)
  round
}

fn move_to(edit db: State, id: Str, round: Round, stage: Stage) {
  db.rounds.put(id, Round { ..round, stage, revision: round.revision + 1 })
}
