// Who may see and do what. Queries and mutations ask these functions, and don't test the user
// themselves.
part of state

pub fn is_coordinator(user: User) -> Bool { roles.with_rank(user.role) is :coordinator }

pub fn check_is_coordinator(user: User) {
  if not is_coordinator(user) { fail calls.forbidden("Only a coordinator can do that.") }
}

// ## Rounds

// Everyone who is signed in may read a round.
pub fn State.round(self, id: Str) -> Round {
  @rounds.get(id) else fail calls.not_found("There's no such round. It may have been deleted.")
}

pub fn runs(user: User, round: Round) -> Bool {
  is_coordinator(user) and round.coordinator_ids.has(user.id)
}

pub fn State.round_to_run(self, user: User, id: Str) -> Round {
  check_is_coordinator(user)
  round = @round(id)
  if not runs(user, round) {
    fail calls.forbidden("You aren't one of this round's coordinators.")
  }

  round
}

// Returns why `user` may not become one of this round's coordinators, or none if they may.
pub fn State.help_refusal(self, user: User, id: Str, round: Round) -> Str? {
  if not is_coordinator(user) { return "Only a coordinator can do that." }
  if user.id == round.lead_id or @has_played(id, user.id) {
    return "You've drawn or voted in this round, so you can't run it."
  }

  none
}

// ## Sketches

// A sketch as one person may see it. `artist_id` is none if they mayn't know who drew it.
pub data ShownSketch { number: Int, artist_id: Text? }

// Gives a round's sketches in the order of their numbers. Until voting opens, only the round's
// coordinators get any, since the order that they're pinned in would give them away.
pub fn State.wall(self, user: User, round_id: Str) -> List<ShownSketch> {
  // Before the reveal, nobody who isn't running the round is told of any sketch but their own.
  claim if succeeds and @rounds.row(round_id) is some(saved) and saved.stage != :revealed {
    (user.role == Role.coordinator.rank() and saved.coordinator_ids.has(user.id))
      or every shown in result { shown.artist_id is none or shown.artist_id == user.id }
  }

  round = @round(round_id)
  sees_all = round.stage is :revealed or runs(user, round)
  if round.stage is :drawing and not sees_all { return [] }
  @sketches.all().under(round_id).to_list().map(((spot, sketch)) => ShownSketch {
    number: spot.1,
    artist_id: if sees_all or sketch.artist_id == user.id { sketch.artist_id } else { none },
  })
}

// Gives the whole wall to a coordinator of its round.
pub fn State.signed_wall(self, user: User, round_id: Str) -> Wall {
  _ = @round_to_run(user, round_id)
  Map.of(@sketches.all().under(round_id).to_list(), ((spot, sketch)) => (spot.1, copy sketch))
}
