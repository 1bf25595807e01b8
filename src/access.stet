// Who may see and do what. Queries and mutations get their rows from these functions, and don't
// test the user themselves.
import calls
import server/backend { User }
import ../share/profile { Business }
import ./state { Job, State }

pub fn own_business(db: State, user: User) -> Business {
  if db.profiles.get(user.id) is some(:tradesperson(business)) { return business }
  fail calls.forbidden("That's only for tradespeople.")
}

pub fn check_is_homeowner(db: State, user: User) {
  if db.side_of(user.id) != :homeowner { fail calls.forbidden("That's only for homeowners.") }
}

// ## Jobs

const no_such_job = "We can't find that job."

pub fn own_job(db: State, user: User, id: Str) -> Job {
  claim if succeeds { result.owner_id == user.id }

  if db.jobs.get(id) is some(job) and job.owner_id == user.id { return job }
  fail calls.not_found(no_such_job)
}

pub fn job_to_change(db: State, user: User, id: Str) -> Job {
  job = own_job(db, user, id)
  if job.stage is :accepted {
    fail calls.invalid("You've accepted a quote for this job, so it can't be changed.")
  }

  if job.stage is :closed {
    fail calls.invalid("You've closed this job, so it can't be changed.")
  }

  job
}
