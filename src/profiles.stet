// Choosing a side after joining, and a tradesperson's details.
import calls { Edit }
import server/backend { User }
import ../share/profile { Business, Profile }
import ./access
import ./state { State }

// Returns none until the user has chosen a side.
export query mine(user: User, db: State) -> Profile? { db.profiles.get(user.id) }

// allow(mass-assignment): its owner may set all of a profile.
export mutation choose(user: User, edit db: State, chosen: Profile) {
  if db.side_of(user.id) is some(side) {
    fail calls.invalid("This is already a {side.name}'s account, and that can't be changed.")
  }

  db.profiles.insert(user.id, chosen)
}

// allow(mass-assignment): its owner may set all of a profile.
export mutation edit_business(user: User, edit db: State, change: Edit<Business>) -> Business {
  business = change.over(access.own_business(db, user))
  db.profiles.put(user.id, :tradesperson(business))
  business
}
