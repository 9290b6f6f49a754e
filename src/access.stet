// Who may see and do what. Queries and mutations ask these functions, and don't test the user
// themselves.
part of state

pub fn is_coordinator(user: User) -> Bool { roles.with_rank(user.role) is :coordinator }

pub fn check_is_coordinator(user: User) {
  if not is_coordinator(user) { fail calls.forbidden("Only a coordinator can do that.") }
}

// ## Rounds

// Everyone who is signed in may read a round.
pub fn State.round(self, id: Str) -> Round {
  @rounds.get(id) else fail calls.not_found("There's no such round. It may have been deleted.")
}

pub fn runs(user: User, round: Round) -> Bool {
  is_coordinator(user) and round.coordinator_ids.has(user.id)
}

pub fn State.round_to_run(self, user: User, id: Str) -> Round {
  check_is_coordinator(user)
  round = @round(id)
  if not runs(user, round) {
    fail calls.forbidden("You aren't one of this round's coordinators.")
  }

  round
}

// Returns why `user` may not become one of this round's coordinators, or none if they may.
pub fn State.help_refusal(self, user: User, id: Str, round: Round) -> Str? {
  if not is_coordinator(user) { return "Only a coordinator can do that." }
  if user.id == round.lead_id or @has_played(id, user.id) {
    return "You've drawn or voted in this round, so you can't run it."
  }

  none
}
