// A tradesperson's side of a job: reading its lines and pricing them.
import calls { Seen }
import server/backend { Tx, User }
import server/private_rows { Private }
import ../share/job { Heading, Stage }
import ../share/money { Amount }
import ../share/pricing { Line, Note, Price, QuotedLine }
import ./access
import ./account
import ./lines
import ./news
import ./state { Quote, State }

// A job with the user's own answers. `removed` has their prices for lines that are no longer in it.
pub data Sheet {
  id: Text,
  heading: Heading,
  homeowner: Text,
  stage: Stage,
  since: Moment,
  lines: List<QuotedLine>,
  removed: List<Price>,
  is_hired: Bool,
}

pub fn own_prices(db: State, user: User, id: Str) -> Map<Text, Price> {
  access.quote(db, user, id, user.id)?.prices else Map()
}

export query sheet(user: User, db: State, id: Text) -> Sheet {
  claim if succeeds { db.is_sheet(result.lines, id, user.id) }
  claim if db.jobs.row(id)?.stage == :draft { fails }

  job = access.posted_job(db, user, id)
  prices = own_prices(db, user, id)
  Sheet {
    id,
    heading: job.heading,
    homeowner: account.name_of(db, job.owner_id),
    stage: job.stage,
    since: job.since,
    lines: pricing.quoted_lines(job.lines, prices),
    removed: pricing.removed_prices(job.lines, prices),
    is_hired: db.is_hired(id, user.id),
  }
}

// `seen` is the line as the user was shown it, so they can't price wording that they haven't read.
// allow(mass-assignment): what was seen is only compared.
export mutation set_price(
  user: User,
  edit db: State,
  edit tx: Tx,
  id: Text,
  seen: Seen<QuotedLine>,
  amount: Amount,
  note: Note,
) {
  spec shown = seen.value

  // Nobody prices wording that they haven't been shown, and what's saved is what they sent.
  claim if succeeds {
    db.saved_lines(id).has(Line { id: shown.id, wording: shown.wording })
  }

  claim if succeeds {
    db.saved_price(id, user.id, shown.id) == Price { wording: shown.wording, amount, note }
  }

  // No other price changes, and nor does anything else.
  claim every other: Text {
    other == shown.id
      or db.saved_price(id, user.id, other) == (old db).saved_price(id, user.id, other)
  }

  claim if succeeds { db.quotes.differs_only_at(old db.quotes, (id, user.id)) }
  claim identical(db, State { ..old db, quotes: db.quotes })

  claim if may_price(user, old db, id, shown) { succeeds }

  job = access.job_to_quote(db, user, id)
  line = job.lines[lines.position_of(job, seen.value.id)]
  var prices = own_prices(db, user, id)
  why: Str = if seen.value.wording == line.wording {
    "Your price for this line was changed somewhere else. Check it, and try again."
  } else {
    "The homeowner has just reworded this line. Read it again before you price it."
  }

  seen.check_unchanged(QuotedLine(line, prices), message: why)

  was_complete = pricing.covers(job.lines, prices)
  prices[line.id] = Price { wording: line.wording, amount, note }
  if not was_complete and pricing.covers(job.lines, prices) {
    news.tell(edit tx, job.owner_id, :quote_complete, id)
  }

  db.quotes.put((id, user.id), Private(user.id, Quote { prices, updated_at: tx.now }))
}

// Whether a tradesperson has an up-to-date line of an open job. `State.invariants` sees to the ids.
spec fn may_price(user: User, db: State, id: Str, shown: QuotedLine) -> Bool {
  line = Line { id: shown.id, wording: shown.wording }
  db.profiles.row(user.id) is some(:tradesperson(_))
    and db.jobs.row(id) is some(job)
    and job.stage is :open
    and job.lines.has(line)
    and job.lines.all_distinct(it => it.id)
    and shown.answer == db.saved_answer(id, user.id, line)
}

// Takes back all of the user's prices for a job. They can start again while it's open.
// allow(mass-assignment): what was seen is only compared.
export mutation withdraw(user: User, edit db: State, id: Text, seen: Seen<List<QuotedLine>>) {
  claim if succeeds { db.quotes.row((id, user.id)) is none }
  claim if succeeds { db.quotes.differs_only_at(old db.quotes, (id, user.id)) }

  job = access.job_to_quote(db, user, id)
  seen.check_unchanged(pricing.quoted_lines(job.lines, own_prices(db, user, id)))
  db.quotes.remove((id, user.id))
}
