// Choosing a side after joining, and a tradesperson's details.
import calls { Edit }
import server/backend { User }
import ../share/profile { Business, Profile }
import ./access
import ./business_names { business_key }
import ./state { State }

// Returns none until the user has chosen a side.
export query mine(user: User, db: State) -> Profile? { db.profiles.get(user.id) }

// allow(mass-assignment): its owner may set all of a profile.
export mutation choose(user: User, edit db: State, chosen: Profile) {
  if db.side_of(user.id) is some(side) {
    fail calls.invalid("This is already a {side.name}'s account, and that can't be changed.")
  }

  if chosen is :tradesperson(business) { check_name_is_free(db, user, business.name) }
  db.profiles.insert(user.id, chosen)
}

// allow(mass-assignment): its owner may set all of a profile.
export mutation edit_business(user: User, edit db: State, change: Edit<Business>) -> Business {
  saved = access.own_business(db, user)
  business = change.over(saved)
  if business.name != saved.name { check_name_is_free(db, user, business.name) }
  db.profiles.put(user.id, :tradesperson(business))
  business
}

fn check_name_is_free(db: State, user: User, name: Str) {
  key = business_key(name)
  own_count = if db.business_of(user.id) is some(own) and business_key(own.name) == key {
    1
  } else {
    0
  }

  if db.profiles.count_by(it => it.business, key) > own_count {
    fail calls.invalid("Another business already has that name.", field: "name")
  }
}
