// When something last happened to a job. Each row has the time of its own last change, and this
// finds the latest, so a withdrawn quote takes its time with it. Rows are read where they lie,
// since a copy of one can be large.
import server/backend { User }
import ./access { opened }
import ./state { Job, State }

// A job's homeowner sees all of its activity.
pub fn with_anyone(db: State, user: User, id: Str, job: Job) -> Moment {
  keys = db.quotes.all().under(id).keys() + db.threads.all().under(id).keys()
  later(of_job(job), keys.map(key => with_one(db, user, id, job, key.1)).max())
}

// A tradesperson sees only this much, or a time would give a rival away.
pub fn with_one(db: State, user: User, id: Str, job: Job, tradesperson_id: Str) -> Moment {
  quoted = db.quotes.read((id, tradesperson_id), row => opened(db, user, id, row)?.active_at())
  written = db.threads.read((id, tradesperson_id), row => opened(db, user, id, row)?.active_at())
  ordered = if db.is_hired(id, tradesperson_id) { of_orders(db, user, id) } else { none }
  later(later(later(of_job(job), quoted else none), written else none), ordered)
}

fn of_job(job: Job) -> Moment { later(job.since, job.edited_at) }

// An older order has no time of its own, but its approval does.
fn of_orders(db: State, user: User, id: Str) -> Moment? {
  changed = db.orders.read(id, row => opened(db, user, id, row)?.changed_at) else none
  approved = db.work.read(id, row => opened(db, user, id, row)?.active_at()) else none
  later(changed else return approved, approved)
}

fn later(at: Moment, other: Moment?) -> Moment { max(at, other else at) }
