// A tradesperson's side of a job: reading its lines and pricing them.
import calls { Seen }
import json { Json }
import server/backend { Tx, User }
import server/private_rows { Private }
import ../share/job { Heading, Stage }
import ../share/money { Amount }
import ../share/pricing { Line, Note, Price, QuotedLine }
import ./access
import ./account
import ./lines
import ./news
import ./plain_text
import ./state { Job, Quote, State }

// A job with the user's own answers. `removed` has their prices for lines that are no longer in it.
// It `needs_confirming` if it `has_lost_line`, or if any line's id is in `put_back`, as
// confirming.stet explains.
pub data Sheet {
  id: Text,
  heading: Heading,
  homeowner: Text,
  stage: Stage,
  since: Moment,
  lines: List<QuotedLine>,
  removed: List<Price>,
  removals: Int,
  needs_confirming: Bool,
  has_lost_line: Bool,
  put_back: List<Text>,
  is_hired: Bool,
}

// A page that was loaded before the field was renamed can still read it.
pub Sheet is Json { put_back as "restored" }

pub fn own_prices(db: State, user: User, id: Str) -> Map<Text, Price> {
  access.quote(db, user, id, user.id)?.prices else Map()
}

pub fn must_confirm(db: State, user: User, id: Str, job: Job) -> Bool {
  access.quote(db, user, id, user.id)?.needs_confirming(job) == true
}

export query sheet(user: User, db: State, id: Text) -> Sheet {
  claim if succeeds { db.is_sheet(result.lines, id, user.id) }
  claim if succeeds { result.needs_confirming == db.is_unconfirmed(id, user.id) }
  claim if succeeds { db.jobs.row(id)?.removals == result.removals }
  claim if db.jobs.row(id)?.stage == :draft { fails }

  job = access.posted_job(db, user, id)
  quote = access.quote(db, user, id, user.id)
  prices = quote?.prices else Map()
  Sheet {
    id,
    heading: job.heading,
    homeowner: account.name_of(db, job.owner_id),
    stage: job.stage,
    since: job.since,
    lines: pricing.quoted_lines(job.lines, prices),
    removed: pricing.removed_prices(job.lines, prices),
    removals: job.removals,
    needs_confirming: quote?.needs_confirming(job) == true,
    has_lost_line: quote?.has_lost_line(job) == true,
    put_back: quote?.put_back_ids(job) else [],
    is_hired: db.is_hired(id, user.id),
  }
}

// `seen` is the line as the user was shown it, so they can't price wording that they haven't read.
// `seen_removals` is from the sheet that they began on, which may have had a line that has gone
// since.
// allow(mass-assignment): what was seen is only compared.
export mutation set_price(
  user: User,
  edit db: State,
  edit tx: Tx,
  id: Text,
  seen: Seen<QuotedLine>,
  seen_removals: Int = 0,  // A page that sends none has agreed to none.
  amount: Amount,
  note: Note,
) {
  spec shown = seen.value
  spec sent = Price { wording: shown.wording, amount, note }

  // Nobody prices wording that they haven't been shown, and what's saved is what they sent.
  claim if succeeds {
    db.saved_lines(id).has(Line { id: shown.id, wording: shown.wording })
  }

  claim if succeeds { db.saved_price(id, user.id, shown.id) == sent }

  // No other price changes, and nor does anything else.
  claim every other: Text {
    other == shown.id
      or db.saved_price(id, user.id, other) == (old db).saved_price(id, user.id, other)
  }

  claim if succeeds { db.quotes.differs_only_at(old db.quotes, (id, user.id)) }
  claim identical(db, State { ..old db, quotes: db.quotes })

  // Saving a price confirms nothing.
  claim if succeeds {
    db.saved_quote(id, user.id) is some(saved)
      and if (old db).saved_quote(id, user.id) is some(was) {
        saved.agreed_removals == was.agreed_removals
      } else {
        saved.agreed_removals == seen_removals
      }
  }

  // That goes for a wording that's put back, too.
  claim if succeeds and (old db).saved_quote(id, user.id) is some(was) {
    every it in db.saved_lines(id) {
      not was.is_put_back(it) or db.saved_quote(id, user.id)?.set_aside.has(it.id) == true
    }
  }

  // Giving or changing one sets aside each price that's outdated. Saving it as it is sets none.
  claim if succeeds and shown.answer != :current(sent) {
    db.is_set_aside_where_outdated(id, user.id)
  }

  claim if succeeds and shown.answer == :current(sent) {
    (old db).saved_quote(id, user.id) is some(was)
      and db.saved_quote(id, user.id) is some(saved)
      and was.differs_only_in_times(saved)
  }

  // It's activity just when the price isn't as it already was.
  claim if succeeds {
    was = (old db).saved_quote(id, user.id)
    is_same = was?.prices.get(shown.id) == sent
    db.saved_quote(id, user.id)?.active_at()
      == if is_same { was?.active_at() } else { some(tx.now) }
  }

  spec is_fit_note = plain_text.is_plain(note) or shown.answer.latest()?.note == note
  claim if may_price(user, old db, id, shown, seen_removals) { succeeds == is_fit_note }

  job = access.job_to_quote(db, user, id)
  if seen_removals > job.removals { fail calls.invalid("Reload this job before you price it.") }

  var quote = access.quote(db, user, id, user.id)
    else Quote { prices: Map(), updated_at: tx.now, agreed_removals: seen_removals }
  line = line_as_seen(job, quote, seen)
  if quote.prices.get(line.id)?.note != note { plain_text.check(note, "note") }

  price = Price { wording: line.wording, amount, note }
  if quote.prices.get(line.id) == price {
    quote.renew(tx.now)
  } else {
    was_complete = pricing.covers(job.lines, quote.prices)
    quote.give_price(job, line.id, price, tx.now)
    if not was_complete { tell_if_ready(edit tx, id, job, quote) }
  }

  db.quotes.put((id, user.id), Private(user.id, quote))
}

// Returns the line that the user is pricing, unless it or their price for it has changed.
// allow(mass-assignment): what was seen is only compared.
fn line_as_seen(job: Job, quote: Quote, seen: Seen<QuotedLine>) -> Line {
  line = job.lines[lines.position_of(job, seen.value.id)]
  why: Str = if seen.value.wording == line.wording {
    "Your price for this line was changed somewhere else. Check it, and try again."
  } else {
    "The homeowner has just reworded this line. Read it again before you price it."
  }

  seen.check_unchanged(QuotedLine(line, quote.prices), message: why)
  line
}

fn tell_if_ready(edit tx: Tx, id: Str, job: Job, quote: Quote) {
  if quote.readiness(job) is :ready { news.tell(edit tx, job.owner_id, :quote_complete, id) }
}

// Whether a tradesperson has an up-to-date line of an open job. `State.invariants` sees to the ids.
spec fn may_price(user: User, db: State, id: Str, shown: QuotedLine, seen_removals: Int) -> Bool {
  line = Line { id: shown.id, wording: shown.wording }
  db.profiles.row(user.id) is some(:tradesperson(_))
    and db.jobs.row(id) is some(job)
    and job.stage is :open
    and seen_removals <= job.removals
    and job.lines.has(line)
    and job.lines.all_distinct(it => it.id)
    and shown.answer == db.saved_answer(id, user.id, line)
}

// What a tradesperson confirms, which is the job as it stands, with their prices. The count keeps a
// late confirmation from covering a line that has been added and removed since.
pub data Confirmation { lines: List<QuotedLine>, removals: Int }

// The quote may still have lines to answer.
// allow(mass-assignment): what was seen is only compared.
export mutation confirm(
  user: User,
  edit db: State,
  edit tx: Tx,
  id: Text,
  seen: Seen<Confirmation>,
) {
  spec shown = seen.value
  spec is_up_to_date = (old db).is_sheet(shown.lines, id, user.id)
    and (old db).jobs.row(id)?.removals == shown.removals
  claim succeeds == (has_open_quote(user, old db, id) and is_up_to_date)

  // Confirming sets aside each price that's outdated.
  claim if succeeds and (old db).is_unconfirmed(id, user.id) {
    db.is_set_aside_where_outdated(id, user.id)
  }

  // `State.invariants` sees to the ids.
  claim if succeeds and db.saved_lines(id).all_distinct(line => line.id) {
    not db.is_unconfirmed(id, user.id)
  }

  // No price changes, and nor does anything else.
  claim every line_id: Text {
    db.saved_price(id, user.id, line_id) == (old db).saved_price(id, user.id, line_id)
  }

  claim db.quotes.differs_only_at(old db.quotes, (id, user.id))
  claim identical(db, State { ..old db, quotes: db.quotes })

  job = access.job_to_quote(db, user, id)
  var quote =
    access.quote(db, user, id, user.id) else fail calls.invalid("You have no quote for this job.")
  seen.check_unchanged(
    Confirmation { lines: pricing.quoted_lines(job.lines, quote.prices), removals: job.removals },
    message: "The job or your prices have just changed. Check them before you confirm.",
  )

  if not quote.needs_confirming(job) { return }
  quote.confirm(job, tx.now)
  tell_if_ready(edit tx, id, job, quote)
  db.quotes.put((id, user.id), Private(user.id, quote))
}

spec fn has_open_quote(user: User, db: State, id: Str) -> Bool {
  db.profiles.row(user.id) is some(:tradesperson(_))
    and db.jobs.row(id)?.stage == :open
    and db.quotes.row((id, user.id)) is not none
}

// Takes back all of the user's prices for a job. They can start again while it's open.
// allow(mass-assignment): what was seen is only compared.
export mutation withdraw(user: User, edit db: State, id: Text, seen: Seen<List<QuotedLine>>) {
  claim if succeeds { db.quotes.row((id, user.id)) is none }
  claim if succeeds { db.quotes.differs_only_at(old db.quotes, (id, user.id)) }

  job = access.job_to_quote(db, user, id)
  seen.check_unchanged(pricing.quoted_lines(job.lines, own_prices(db, user, id)))
  db.quotes.remove((id, user.id))
}
