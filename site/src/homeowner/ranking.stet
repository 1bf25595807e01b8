// Which quotes count in each figure on a homeowner's screens.
import /share/money { Usd }
import /share/offer { Offer }
import /share/pricing
import /src/offers { Received }
import /src/overview { JobSummary }

pub type Purpose =
  | ranking      // the lowest total, and a line's lowest price
  | summarizing  // a line's range of prices, and a job's row in the list
  | editing      // how many prices a rewording reopens, and how many answers a line is waiting for

// A disabled tradesperson can't be hired, and an unconfirmed price was given for another job. But
// an edit reaches every quote.
table counts(purpose: Purpose, is_disabled: Bool, needs_confirming: Bool) -> Bool {
  :editing     | _    | _     => true
  _            | true | _     => false
  :summarizing | _    | _     => true
  :ranking     | _    | true  => false
  :ranking     | _    | false => true
}

// ## A job's screen

pub data ShownQuote { offer: Offer, updated_at: Moment, is_accepted: Bool, is_disabled: Bool }

pub fn shown_quotes(received: [Received], disabled_ids: [Text]) -> List<ShownQuote> {
  received.map(it => ShownQuote {
    offer: it.offer,
    updated_at: it.updated_at,
    is_accepted: it.is_accepted,
    is_disabled: disabled_ids.has(it.offer.tradesperson_id),
  })
}

pub fn ShownQuote.counts_in(self, purpose: Purpose) -> Bool {
  counts(purpose, @is_disabled, @offer.needs_confirming)
}

// The amounts that were given for a line as it's now worded.
pub fn amounts_for(quotes: [ShownQuote], line_id: Str, purpose: Purpose) -> List<Usd> {
  quotes.filter_map(it => {
    if not it.counts_in(purpose) { return none }
    it.offer.answer_to(line_id).counted().map(price => Usd(price.amount))
  })
}

// Returns none unless the line's prices differ.
pub fn lowest_price(quotes: [ShownQuote], line_id: Str) -> Usd? {
  amounts = amounts_for(quotes, line_id, :ranking)
  if amounts.min() == amounts.max() { none } else { amounts.min() }
}

// Returns none unless two quotes are ready, since there's nothing to compare.
pub fn lowest_total(quotes: [ShownQuote]) -> Usd? {
  tallies = quotes.filter_map(it => if it.counts_in(:ranking) { it.offer.tally() } else { none })
  totals = pricing.ready_totals(tallies)
  if totals.size > 1 { totals.min() } else { none }
}

// ## The list of jobs

pub fn with_counted_quotes(jobs: [JobSummary], disabled_ids: [Text]) -> List<JobSummary> {
  jobs.map(job => JobSummary {
    ..job,
    quotes: job.quotes.filter(it => {
      counts(:summarizing, disabled_ids.has(it.tradesperson_id), it.tally.needs_confirming)
    }),
  })
}
