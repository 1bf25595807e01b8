// Who may see and do what. Queries and mutations get their rows from these functions, and don't
// test the user themselves.
import calls
import server/backend { User }
import server/private_rows { Private }
import ../share/agreement { Agreement }
import ../share/order { Order, Work }
import ../share/pricing { Price }
import ../share/profile { Business, Side }
import ./state { Job, Quote, State, Thread }

pub fn own_business(db: State, user: User) -> Business {
  db.business_of(user.id) else fail calls.forbidden("That's only for tradespeople.")
}

pub fn check_is_tradesperson(db: State, user: User) { _ = own_business(db, user) }

pub fn check_is_homeowner(db: State, user: User) {
  if db.side_of(user.id) != :homeowner { fail calls.forbidden("That's only for homeowners.") }
}

// ## Jobs

const no_such_job = "We can't find that job."

pub fn own_job(db: State, user: User, id: Str) -> Job {
  claim if succeeds { result.owner_id == user.id }

  if db.jobs.get(id) is some(job) and job.owner_id == user.id { return job }
  fail calls.not_found(no_such_job)
}

pub fn job_to_change(db: State, user: User, id: Str) -> Job {
  job = own_job(db, user, id)
  if job.stage is :accepted {
    fail calls.invalid("You've accepted a quote for this job, so it can't be changed.")
  }

  if job.stage is :closed {
    fail calls.invalid("This job has been closed, so it can't be changed.")
  }

  job
}

// A job as a tradesperson may see it. They can't tell a draft from a job that doesn't exist.
pub fn posted_job(db: State, user: User, id: Str) -> Job {
  claim if succeeds { result.stage is not :draft }
  claim if succeeds { db.profiles.row(user.id) is some(:tradesperson(_)) }

  check_is_tradesperson(db, user)
  if db.jobs.get(id) is some(job) and job.stage is not :draft { return job }
  fail calls.not_found(no_such_job)
}

pub fn job_to_quote(db: State, user: User, id: Str) -> Job {
  job = posted_job(db, user, id)
  if job.stage is :accepted {
    fail calls.invalid("A quote has been accepted for this job, so prices can't be changed.")
  }

  if job.stage is :closed { fail calls.invalid("This job has been taken off the board.") }
  job
}

// ## Private rows

// This is the only way into a job's quote, conversation, agreement or order. It lets in the
// tradesperson who owns the row, and the job's homeowner.
pub fn opened<T>(db: State, user: User, job_id: Str, stored: Private<T>) -> read T? {
  from stored

  claim if result is not none {
    stored.owner == user.id or db.jobs.row(job_id)?.owner_id == user.id
  }

  if not is_party(db, user, job_id, stored.owner) { return none }
  stored.read(private_rows.read_as(stored.owner))
}

fn is_party(db: State, user: User, job_id: Str, tradesperson_id: Str) -> Bool {
  user.id == tradesperson_id or db.jobs.read(job_id, job => job.owner_id == user.id) == true
}

// ## Quotes and conversations

// The store's rules save no such row. If one were taken for missing, a save would replace it.
const misfiled = "a row's owner isn't the tradesperson in its key"

// Returns none if there's no such quote, or if the user may not see it.
pub fn quote(db: State, user: User, job_id: Str, tradesperson_id: Str) -> Quote? {
  claim if result is not none {
    user.id == tradesperson_id or db.jobs.row(job_id)?.owner_id == user.id
  }

  stored = try db.quotes.get((job_id, tradesperson_id))
  if stored.owner != tradesperson_id { panic(misfiled) }
  opened(db, user, job_id, stored)
}

// Returns none if nothing has been written, or if the user may not see it.
pub fn thread(db: State, user: User, job_id: Str, tradesperson_id: Str) -> Thread? {
  claim if result is not none {
    user.id == tradesperson_id or db.jobs.row(job_id)?.owner_id == user.id
  }

  stored = try db.threads.get((job_id, tradesperson_id))
  if stored.owner != tradesperson_id { panic(misfiled) }
  opened(db, user, job_id, stored)
}

// The tradesperson's id for each of the user's conversations about a job.
pub fn correspondents(db: State, user: User, job_id: Str) -> List<Text> {
  if db.side_of(user.id) == :tradesperson { return [user.id] }

  _ = own_job(db, user, job_id)
  keys = db.threads.all().under(job_id).keys() + db.quotes.all().under(job_id).keys()
  Set.of(keys.map(key => copy key.1)).into_list().sorted()
}

// Returns the job that a conversation is about, and the user's side in it.
pub fn seat(db: State, user: User, job_id: Str, tradesperson_id: Str) -> (Job, Side) {
  if user.id == tradesperson_id { return (posted_job(db, user, job_id), :tradesperson) }

  job = own_job(db, user, job_id)
  if not db.threads.has((job_id, tradesperson_id))
      and not db.quotes.has((job_id, tradesperson_id)) {
    fail calls.not_found("You can only write to someone who has quoted or asked about this job.")
  }

  (job, :homeowner)
}

// ## Agreements

const no_such_agreement = "We can't find that agreement."

// Returns none if the job has no agreement, or if the user may not see it.
pub fn agreement_for(db: State, user: User, job_id: Str) -> Agreement? {
  claim if result is not none {
    db.agreements.row(job_id)?.owner == user.id or db.jobs.row(job_id)?.owner_id == user.id
  }

  stored = try db.agreements.get(job_id)
  opened(db, user, job_id, stored)
}

pub fn own_agreement(db: State, user: User, job_id: Str) -> Agreement {
  agreement_for(db, user, job_id) else fail calls.not_found(no_such_agreement)
}

// The two people whom an agreement is between. `side` is the user's.
pub data Parties { homeowner_id: Text, tradesperson_id: Text, side: Side }

pub fn Parties.other_id(self) -> Str {
  if @side is :homeowner { @tradesperson_id } else { @homeowner_id }
}

// Anyone else is refused just as if there were no agreement.
pub fn parties(db: State, user: User, job_id: Str) -> Parties {
  if db.agreements.read(job_id, row => copy row.owner) is some(tradesperson_id)
      and db.jobs.read(job_id, job => copy job.owner_id) is some(homeowner_id)
      and (user.id == tradesperson_id or user.id == homeowner_id) {
    side: Side = if user.id == tradesperson_id { :tradesperson } else { :homeowner }
    return Parties { homeowner_id, tradesperson_id, side }
  }

  fail calls.not_found(no_such_agreement)
}

pub fn parties_as(db: State, user: User, job_id: Str, side: Side) -> Parties {
  found = parties(db, user, job_id)
  if found.side != side { fail calls.forbidden("Only the {side.name} can do that.") }
  found
}

// ## Change orders

// Returns none if the job has never had an order, or if the user may not see it.
pub fn saved_order(db: State, user: User, job_id: Str) -> Order? {
  stored = try db.orders.get(job_id)
  if not db.is_hired(job_id, stored.owner) { panic("an order's owner is its agreement's") }
  opened(db, user, job_id, stored)
}

// The current work with every approved order. It refuses anyone but the two parties.
pub fn full_work_or_fail(db: State, user: User, job_id: Str) -> Work {
  stored = db.work.get(job_id) else return Work { prices: own_agreement(db, user, job_id).prices }
  opened(db, user, job_id, stored) else fail calls.not_found(no_such_agreement)
}

// The current work without a copy of its orders, which can be large.
pub data WorkSummary { prices: List<Price>, order_count: Int }

// Returns none if the job has no agreement, or if the user may not see it.
pub fn work_summary(db: State, user: User, job_id: Str) -> WorkSummary? {
  found = db.work.read(job_id, stored => {
    opened(db, user, job_id, stored)
      .map(it => WorkSummary { prices: it.prices, order_count: it.orders.size })
  })

  if found is some(changed) { return changed }
  agreement_for(db, user, job_id).map(it => WorkSummary { prices: it.prices, order_count: 0 })
}

pub fn work_summary_or_fail(db: State, user: User, job_id: Str) -> WorkSummary {
  work_summary(db, user, job_id) else fail calls.not_found(no_such_agreement)
}
