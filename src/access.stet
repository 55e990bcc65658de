// Who may see and do what. Queries and mutations ask these functions, and don't test the user
// themselves. An export that's only for stewards takes `Staff` instead.
import calls
import server/backend { User }
import ./roles
import ./roles { Role }

pub fn is_let_in(user: User) -> Bool { user.role >= Role.captain.rank() }
pub fn is_captain(user: User) -> Bool { roles.with_rank(user.role) is :captain }
pub fn is_steward(user: User) -> Bool { user.role >= Role.steward.rank() }

pub fn check_let_in(user: User) {
  if not is_let_in(user) { fail calls.forbidden("Ask a steward to let you in first.") }
}
