// When something last happened to a job. Each row has the time of its own last change, and this
// finds the latest, so nothing has to be put back when a row goes.
import ./state { Job }

pub fn latest(job: Job) -> Moment { later(job.since, job.edited_at) }

fn later(at: Moment, other: Moment?) -> Moment { max(at, other else at) }
