// A homeowner's job, from its first draft until it's taken off the board.
import calls { Edit, Seen }
import server/backend { Now, Tx, User }
import ../share/job { Heading, Stage }
import ../share/pricing { Line }
import ./access
import ./state { Job, State, max_jobs, max_open_jobs }

pub data OwnJob { id: Text, heading: Heading, lines: List<Line>, stage: Stage, since: Moment }

fn OwnJob.new(id: Str, job: Job) -> OwnJob {
  OwnJob { id, heading: job.heading, lines: job.lines, stage: job.stage, since: job.since }
}

export query one(user: User, db: State, id: Text) -> OwnJob {
  claim succeeds == (db.jobs.row(id)?.owner_id == user.id)

  OwnJob(id, access.own_job(db, user, id))
}

// allow(mass-assignment): its homeowner may set all of a heading.
export mutation start(user: User, edit db: State, edit tx: Tx, heading: Heading) -> Text {
  access.check_is_homeowner(db, user)
  if db.jobs.count_by(it => it.owner, user.id) >= max_jobs {
    fail calls.invalid("An account can hold up to {max_jobs.with_commas()} jobs, counting drafts.")
  }

  id = tx.new_id()
  db.jobs.insert(id, Job { owner_id: user.id, heading, since: tx.now })
  id
}

// allow(mass-assignment): its homeowner may set all of a heading.
export mutation edit_heading(
  user: User,
  edit db: State,
  now: Now,
  id: Text,
  change: Edit<Heading>,
) -> Heading {
  var job = access.job_to_change(db, user, id)
  if job.stage is not :draft {
    fail calls.invalid("This job has been posted, so only its lines can be changed.")
  }

  heading = change.over(job.heading)
  if heading != job.heading { job.edited_at = now }
  job.heading = heading
  db.jobs.put(id, job)
  job.heading
}

// Returns the job that the user has decided on, unless it has changed since they saw it.
fn job_as_seen(db: State, user: User, seen: Seen<OwnJob>) -> Job {
  job = access.job_to_change(db, user, seen.value.id)
  seen.check_unchanged(OwnJob(seen.value.id, job))
  job
}

// allow(mass-assignment): what was seen is only compared.
export mutation post(user: User, edit db: State, now: Now, seen: Seen<OwnJob>) {
  job = job_as_seen(db, user, seen)
  if job.stage is not :draft { fail calls.invalid("This job is already on the board.") }
  if job.lines.is_empty() {
    fail calls.invalid("Add at least one line before you post the job.")
  }

  if db.jobs.count_by(it => it.open_owner, user.id) >= max_open_jobs {
    fail calls.invalid("You can have up to {max_open_jobs} jobs open at once.")
  }

  db.jobs.put(seen.value.id, Job { ..job, stage: :open, since: now })
}

// allow(mass-assignment): what was seen is only compared.
export mutation discard(user: User, edit db: State, seen: Seen<OwnJob>) {
  if job_as_seen(db, user, seen).stage is not :draft {
    fail calls.invalid("This job has been posted, so it can be closed but not deleted.")
  }

  db.jobs.remove(seen.value.id)
}

// allow(mass-assignment): what was seen is only compared.
export mutation close(user: User, edit db: State, now: Now, seen: Seen<OwnJob>) {
  job = job_as_seen(db, user, seen)
  if job.stage is :draft { fail calls.invalid("This job isn't on the board yet.") }
  db.jobs.put(seen.value.id, Job { ..job, stage: :closed, since: now })
}
