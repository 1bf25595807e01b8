// Editing a job's lines. None of this touches a price, since a price is outdated just by having
// other wording than its line.
import calls { Edit, Seen }
import unicode
import server/backend { Tx, User }
import ../share/job { max_lines }
import ../share/pricing { Line, Wording }
import ./access
import ./news { News }
import ./plain_text
import ./state { Job, Readiness, State, max_prices }

// Everything but one job's lines, its count of removals and the time of its last edit is as it was,
// including every price.
pub spec fn changes_only_lines(before: State, after: State, id: Str) -> Bool {
  identical(after, State { ..before, jobs: after.jobs })
    and after.jobs.differs_only_at(before.jobs, id)
    and before.jobs.row(id) is some(was)
    and after.jobs.row(id) is some(job)
    and job == Job { ..was, lines: job.lines, removals: job.removals, edited_at: job.edited_at }
    and (job.removals == was.removals or job.lines.size < was.lines.size)
}

// Returns the new line's id.
export mutation add(user: User, edit db: State, edit tx: Tx, id: Text, wording: Wording) -> Text {
  claim if succeeds { changes_only_lines(old db, db, id) }
  claim if succeeds {
    db.saved_lines(id).last() is some(added)
      and added.id == result
      and added.wording == unicode.trim(wording)
      and db.saved_lines(id) == (old db).saved_lines(id) + [added]
  }

  var job = access.job_to_change(db, user, id)
  if job.lines.size >= max_lines {
    fail calls.invalid("A job can have up to {max_lines} lines.")
  }

  if has_full_quote(db, user, id, job) {
    fail calls.invalid("Too many priced lines have been removed. Post the rest as a new job.")
  }

  line_id = tx.new_id()
  if job.lines.any(line => line.id == line_id) { panic("the store never gives an id twice") }
  job.lines.push(Line { id: line_id, wording: to_save(wording) })
  save_and_tell(edit db, edit tx, user, id, job)
  line_id
}

export mutation reword(
  user: User,
  edit db: State,
  edit tx: Tx,
  id: Text,
  line_id: Text,
  change: Edit<Wording>,
) -> Wording {
  spec was = (old db).saved_lines(id)
  claim if succeeds { changes_only_lines(old db, db, id) }
  claim if succeeds {
    any i in 0..was.size {
      was[i].id == line_id
        and db.saved_lines(id) == was.with_item_at(i, Line { id: line_id, wording: result })
    }
  }

  claim if db.saved_lines(id) == was { identical(db, old db) }

  var job = access.job_to_change(db, user, id)
  at = position_of(job, line_id)
  wording = to_save(change.over(job.lines[at].wording), job.lines[at].wording)
  job.lines[at].wording = wording
  save_and_tell(edit db, edit tx, user, id, job)
  wording
}

// allow(mass-assignment): what was seen is only compared.
export mutation remove(user: User, edit db: State, edit tx: Tx, id: Text, seen: Seen<Line>) {
  spec was = (old db).saved_lines(id)
  claim if succeeds { changes_only_lines(old db, db, id) }
  claim if succeeds {
    any i in 0..was.size {
      was[i] == seen.value and db.saved_lines(id) == was.without(i)
    }
  }

  var job = access.job_to_change(db, user, id)
  seen.check_unchanged(job.lines.remove(position_of(job, seen.value.id)))
  if job.stage is :open and job.lines.is_empty() {
    fail calls.invalid("A posted job needs at least one line. You can close the job instead.")
  }

  if job.stage is :open { job.removals += 1 }
  save_and_tell(edit db, edit tx, user, id, job)
}

// Puts a line just before another, or last if `before_id` is none.
export mutation move(user: User, edit db: State, id: Text, line_id: Text, before_id: Text?) {
  claim if succeeds { changes_only_lines(old db, db, id) }
  claim if succeeds { is_permutation(db.saved_lines(id), (old db).saved_lines(id)) }
  claim db.jobs.row(id)?.edited_at == (old db).jobs.row(id)?.edited_at

  var job = access.job_to_change(db, user, id)
  line = job.lines.remove(position_of(job, line_id))
  at = if before_id is some(next_id) { position_of(job, next_id) } else { job.lines.size }
  job.lines.insert(at, line)
  db.jobs.put(id, job)
}

// Whether some quote would have no room to price one more line.
fn has_full_quote(db: State, user: User, id: Str, job: Job) -> Bool {
  quotes = db.quotes.all().under(id).keys().filter_map(key => access.quote(db, user, id, key.1))
  quotes.any(quote => {
    job.lines.size + pricing.removed_prices(job.lines, quote.prices).size >= max_prices
  })
}

// What a tradesperson is told of an edit. It goes by their quote, so a run of edits sends one
// email.
table news_of_edit(before: Readiness, after: Readiness) -> News? {
  :lost_line or :put_back or :ready | :incomplete => :line_reopened
  :incomplete or :ready             | :lost_line  => :job_shortened
  :incomplete                       | :put_back   => :wording_restored
  :incomplete                       | :ready      => :quote_revived
  _                                 | _           => none
}

fn save_and_tell(edit db: State, edit tx: Tx, user: User, id: Str, edited: Job) {
  saved = access.own_job(db, user, id)
  if edited.lines == saved.lines { return }
  for key in db.quotes.all().under(id).keys() {
    quote = access.quote(db, user, id, key.1) else continue
    if news_of_edit(quote.readiness(saved), quote.readiness(edited)) is some(told) {
      news.tell(edit tx, key.1, told, id)
    }
  }

  db.jobs.put(id, Job { ..edited, edited_at: tx.now })
}

pub fn position_of(job: Job, line_id: Str) -> Size {
  job.lines.find_where(line => line.id == line_id)
    else fail calls.invalid("That line has been removed from the job.")
}

// A space at either end can't be seen, so it mustn't reopen anyone's price. A line can keep the
// wording that it has, even if that's from before wordings had to be plain.
pub fn to_save(typed: Str, current: Str? = none) -> Wording {
  wording =
    Wording.of(Text(unicode.trim(typed))) else fail calls.invalid("Describe the work in words.")
  if current != wording { plain_text.check(wording, "wording") }
  wording
}
