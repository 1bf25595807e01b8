// The quotes that a homeowner has received for a job.
import server/backend { User }
import ../share/pricing { QuotedLine, Tally }
import ../share/profile { Business }
import ./access
import ./state { Job, Quote, State }

// All that a homeowner goes by when they accept a quote.
pub data Offer { key tradesperson_id: Text, business: Business, lines: List<QuotedLine> }

pub fn Offer.new(db: State, job: Job, tradesperson_id: Str, quote: Quote) -> Offer {
  lines = pricing.quoted_lines(job.lines, quote.prices)
  business = db.business_of(tradesperson_id) else panic("only a tradesperson can write a quote")
  Offer { tradesperson_id, business, lines }
}

pub data Received { offer: Offer, updated_at: Moment, is_accepted: Bool }

// An accepted quote comes first. The rest go by how many lines are left to answer, and then by
// total.
export query received(user: User, db: State, id: Text) -> List<Received> {
  job = access.own_job(db, user, id)
  found = db.quotes.all().under(id).keys().filter_map(((_, tradesperson_id)) => {
    quote = try access.quote(db, user, id, tradesperson_id)
    Received {
      offer: Offer(db, job, tradesperson_id, quote),
      updated_at: quote.updated_at,
      is_accepted: db.is_hired(id, tradesperson_id),
    }
  })

  found.sorted_by(it => {
    tally = Tally(it.offer.lines)
    (not it.is_accepted, tally.unanswered(), tally.total)
  })
}
