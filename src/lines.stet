// Editing a job's lines. None of this touches a price, since a price is outdated just by having
// other wording than its line.
import calls { Edit, Seen }
import unicode
import server/backend { Tx, User }
import ../share/job { max_lines }
import ../share/pricing { Line, Wording }
import ./access
import ./state { Job, State }

// Returns the new line's id.
export mutation add(user: User, edit db: State, edit tx: Tx, id: Text, wording: Wording) -> Text {
  var job = access.job_to_change(db, user, id)
  if job.lines.size >= max_lines {
    fail calls.invalid("A job can have up to {max_lines} lines.")
  }

  line_id = tx.new_id()
  job.lines.push(Line { id: line_id, wording: trimmed(wording) })
  db.jobs.put(id, job)
  line_id
}

export mutation reword(
  user: User,
  edit db: State,
  id: Text,
  line_id: Text,
  change: Edit<Wording>,
) -> Wording {
  var job = access.job_to_change(db, user, id)
  at = position_of(job, line_id)
  wording = trimmed(change.over(job.lines[at].wording))
  job.lines[at].wording = wording
  db.jobs.put(id, job)
  wording
}

// allow(mass-assignment): what was seen is only compared.
export mutation remove(user: User, edit db: State, id: Text, seen: Seen<Line>) {
  var job = access.job_to_change(db, user, id)
  seen.check_unchanged(job.lines.remove(position_of(job, seen.value.id)))
  if job.stage is :open and job.lines.is_empty() {
    fail calls.invalid("A posted job needs at least one line. You can close the job instead.")
  }

  db.jobs.put(id, job)
}

// Puts a line just before another, or last if `before_id` is none.
export mutation move(user: User, edit db: State, id: Text, line_id: Text, before_id: Text?) {
  var job = access.job_to_change(db, user, id)
  line = job.lines.remove(position_of(job, line_id))
  at = if before_id is some(next_id) { position_of(job, next_id) } else { job.lines.size }
  job.lines.insert(at, line)
  db.jobs.put(id, job)
}

pub fn position_of(job: Job, line_id: Str) -> Size {
  job.lines.find_where(line => line.id == line_id)
    else fail calls.invalid("That line has been removed from the job.")
}

// A space at either end can't be seen, so it mustn't reopen anyone's price.
fn trimmed(wording: Str) -> Wording {
  Wording.of(Text(unicode.trim(wording))) else fail calls.invalid("Describe the work in words.")
}
