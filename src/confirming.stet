// Why a quote waits to be confirmed.
//
// A line's price can depend on the rest of the job, as when hauling is thrown in with the tiling.
// So a quote *needs confirming* when the job becomes a whole that its tradesperson never offered.
// That happens in two ways:
//
// - The job has *lost a line*. It counts its removals, and the quote has the count that its
//   tradesperson has agreed to.
// - A wording is *put back* whose price was *set aside*. Pricing or confirming sets aside each
//   price that's outdated, since the tradesperson has then gone on without it. Any other wording
//   that's put back needs no confirming.
//
// No edit of a job marks a quote, so none can forget to. Both are found by comparing the two.
part of state

// ## Whether a quote is waiting

pub fn Quote.needs_confirming(self, job: Job) -> Bool {
  claim result == (@has_lost_line(job) or any line in job.lines { @is_put_back(line) })

  @has_lost_line(job) or job.lines.any(line => @is_put_back(line))
}

pub fn Quote.has_lost_line(self, job: Job) -> Bool {
  claim if @agreed_removals is some(count) { result == (count < job.removals) }

  @removals_covered(job) < job.removals
}

// How many of the job's removals its tradesperson has agreed to. A quote with no count has agreed
// to the one that `Job.upgrade` gives, unless it has a price for a removed line.
fn Quote.removals_covered(self, job: Job) -> Int {
  @agreed_removals else if pricing.removed_prices(job.lines, @prices).is_empty() { 1 } else { 0 }
}

// Whether the line's price is set aside, and counts again.
pub fn Quote.is_put_back(self, line: Line) -> Bool {
  @set_aside.has(line.id) and @prices.get(line.id)?.wording == line.wording
}

pub fn Quote.put_back_ids(self, job: Job) -> List<Text> {
  claim every id: Text {
    result.has(id) == any line in job.lines { line.id == id and @is_put_back(line) }
  }

  job.lines.filter(line => @is_put_back(line)).map(line => copy line.id)
}

// What a quote lacks first, which decides the emails.
pub type Readiness = incomplete | lost_line | put_back | ready

pub fn Quote.readiness(self, job: Job) -> Readiness {
  if not pricing.covers(job.lines, @prices) { return :incomplete }
  if @has_lost_line(job) { return :lost_line }
  if @needs_confirming(job) { :put_back } else { :ready }
}

// ## What a tradesperson's steps do

// Gives a line a new price. That confirms nothing, so a wording that's put back stays set aside.
pub fn Quote.give_price(edit self, job: Job, line_id: Str, price: Price, now: Moment) {
  claim @has_set_aside_outdated(job)

  put_back = @put_back_ids(job)
  @prices[line_id] = price
  @set_aside = put_back + @outdated_ids(job)
  @updated_at = now
  @changed_at = now
}

// Saves a price just as it already is, which sets none aside and isn't activity.
pub fn Quote.renew(edit self, now: Moment) {
  claim (old self).differs_only_in_times(self)
  claim @updated_at == now and @active_at() == (old self).active_at()

  @changed_at = @active_at()  // An older quote goes by `updated_at`, which is about to move.
  @updated_at = now
}

// Agrees to every removal so far, and to every price that counts.
pub fn Quote.confirm(edit self, job: Job, now: Moment) {
  claim @has_set_aside_outdated(job)

  @agreed_removals = job.removals
  @set_aside = @outdated_ids(job)
  @changed_at = now
}

fn Quote.outdated_ids(self, job: Job) -> List<Text> {
  claim every id: Text {
    result.has(id) == any line in job.lines { line.id == id and @is_outdated(line) }
  }

  job.lines.filter(line => @is_outdated(line)).map(line => copy line.id)
}

fn Quote.is_outdated(self, line: Line) -> Bool {
  @prices.get(line.id) is some(price) and price.wording != line.wording
}

// ## For the store's rules and for claims
// These check the code above, so only its claims use them.

pub fn Quote.has_set_aside_outdated(self, job: Job) -> Bool {
  claim result == every line in job.lines { not @is_outdated(line) or @set_aside.has(line.id) }

  job.lines.all(line => not @is_outdated(line) or @set_aside.has(line.id))
}

// A save that leaves a quote like this says nothing new, so it needn't set any price aside.
pub fn Quote.differs_only_in_times(self, other: Quote) -> Bool {
  claim if identical(other, Quote {
    ..self,
    updated_at: other.updated_at,
    changed_at: other.changed_at,
  }) {
    result
  }

  @prices == other.prices
    and @agreed_removals == other.agreed_removals
    and @set_aside == other.set_aside
}

pub spec fn State.is_unconfirmed(self, job_id: Str, tradesperson_id: Str) -> Bool {
  @jobs.row(job_id) is some(job)
    and @saved_quote(job_id, tradesperson_id) is some(quote)
    and quote.needs_confirming(job)
}

pub spec fn State.is_set_aside_where_outdated(self, job_id: Str, tradesperson_id: Str) -> Bool {
  @jobs.row(job_id) is some(job)
    and @saved_quote(job_id, tradesperson_id) is some(quote)
    and quote.has_set_aside_outdated(job)
}
