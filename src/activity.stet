// When something last happened to a job. Each row has the time of its own last change, and this
// finds the latest, so a withdrawn quote takes its time with it. Rows are read where they lie,
// since a copy of one can be large.
import server/backend { User }
import ./access { opened }
import ./state { Job, State }

// A job's homeowner sees all of its activity.
pub fn with_anyone(db: State, user: User, id: Str, job: Job) -> Moment {
  claim result >= job.since and result >= (job.edited_at else job.since)
  claim every other: Text {
    (db.quotes.row((id, other)) is none and db.threads.row((id, other)) is none)
      or result >= with_one(db, user, id, job, other)
  }

  claim result == job.since
    or result == job.edited_at
    or any other: Text { result == with_one(db, user, id, job, other) }

  keys = db.quotes.all().under(id).keys() + db.threads.all().under(id).keys()
  later(of_job(job), keys.map(key => with_one(db, user, id, job, key.1)).max())
}

// A tradesperson sees only this much, or a time would give a rival away.
pub fn with_one(db: State, user: User, id: Str, job: Job, tradesperson_id: Str) -> Moment {
  claim if may_see(user, db, id, job, tradesperson_id) {
    has_time(db, id, tradesperson_id, result)
      and every at: Moment { at <= result or not has_time(db, id, tradesperson_id, at) }
  }

  key = (id, tradesperson_id)
  quoted = db.quotes.read(key, row => opened(db, user, id, row)?.active_at()) else none
  written = db.threads.read(key, row => opened(db, user, id, row)?.active_at()) else none
  latest = later(later(of_job(job), quoted), written)
  if not db.is_hired(id, tradesperson_id) { return latest }

  // An older order has no time of its own, but its approval does.
  ordered = db.orders.read(id, row => opened(db, user, id, row)?.changed_at) else none
  approved = db.work.read(id, row => opened(db, user, id, row)?.active_at()) else none
  later(later(latest, ordered), approved)
}

fn of_job(job: Job) -> Moment { later(job.since, job.edited_at) }

fn later(at: Moment, other: Moment?) -> Moment { max(at, other else at) }

// ## For claims

// The store's rules give each of these rows that owner.
spec fn may_see(user: User, db: State, id: Str, job: Job, tradesperson_id: Str) -> Bool {
  identical(db.jobs.row(id), some(job))
    and (user.id == tradesperson_id or user.id == job.owner_id)
    and (db.quotes.row((id, tradesperson_id)) is none
      or db.quotes.row((id, tradesperson_id))?.owner == tradesperson_id)
    and (db.threads.row((id, tradesperson_id)) is none
      or db.threads.row((id, tradesperson_id))?.owner == tradesperson_id)
    and (db.orders.row(id) is none or db.orders.row(id)?.owner == db.agreements.row(id)?.owner)
    and (db.work.row(id) is none or db.work.row(id)?.owner == db.agreements.row(id)?.owner)
}

// Whether a job, or something between its homeowner and this tradesperson, has this saved time.
spec fn has_time(db: State, id: Str, tradesperson_id: Str, at: Moment) -> Bool {
  is_of_order = db.saved_order(id)?.changed_at == at
    or (db.saved_work(id) is some(work) and any it in work.orders { it.approved_at == at })

  db.jobs.row(id)?.since == at
    or db.jobs.row(id)?.edited_at == at
    or (db.saved_quote(id, tradesperson_id) is some(it)
      and (it.changed_at else it.updated_at) == at)
    or (any it in db.saved_messages(id, tradesperson_id) { it.sent_at == at })
    or (db.agreements.row(id)?.owner == tradesperson_id and is_of_order)
}
