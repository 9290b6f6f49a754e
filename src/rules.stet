// The rules that every change has to follow, whichever mutation made it. If one is broken, nothing
// is saved. `stet prove` shows that no mutation breaks one, and rules.tests that each refuses a bad
// change.
part of state

pub State is saved_state.Stored {
  keeps_members = true
  keeps_jobs = true
  staff_role = Role.coordinator.rank()

  fn rules(before: State, after: State, edit tx: saved_state.Tx) {
    // A new table won't compile until it's listed here.
    State { names, season, rounds } = after
    is_by_coordinator = tx.role >= Role.coordinator.rank()

    only_own_name = names.all_changes(before.names, (id, _, _) => id == tx.user_id)
    tx.guard_rule("only a coordinator names someone else", is_by_coordinator or only_own_name)

    leaves_rounds =
      season == before.season and rounds.all_changes(before.rounds, (_, _, _) => false)
    tx.guard_rule(
      "only a coordinator changes a round or the season",
      is_by_coordinator or leaves_rounds,
    )
  }
}
