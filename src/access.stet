// Who may see and do what. Queries and mutations get their rows from these functions, and don't
// test the user themselves.
import calls
import server/backend { User }
import ../share/profile { Business }
import ./state { State }

pub fn own_business(db: State, user: User) -> Business {
  if db.profiles.get(user.id) is some(:tradesperson(business)) { return business }
  fail calls.forbidden("That's only for tradespeople.")
}
