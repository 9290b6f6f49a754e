// Who may see and do what. Queries and mutations ask these functions, and don't test the user
// themselves.
part of state

pub fn is_coordinator(user: User) -> Bool { roles.with_rank(user.role) is :coordinator }

pub fn check_is_coordinator(user: User) {
  if not is_coordinator(user) { fail calls.forbidden("Only a coordinator can do that.") }
}
