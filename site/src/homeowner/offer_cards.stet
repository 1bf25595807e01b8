// Each quote's total, and whether it can be accepted.
import avatar { Avatar }
import widgets/relative_time { RelativeTime }
import /share/money { Usd, dollars }
import /share/pricing { Tally }
import /src/jobs { OwnJob }
import ../progress { Progress, UnconfirmedBadge }
import ./accept_dialog { AcceptDialog }
import ./ranking { ShownQuote }

pub view OfferCards(job: OwnJob, quotes: [ShownQuote]) {
  live lowest = ranking.lowest_total(quotes)

  if quotes.is_empty() { return }
  <ul class="offers" aria-label="Quotes">
    for quote in quotes key quote.offer.tradesperson_id {
      <OfferCard job={job} quote={quote} lowest={@lowest}/>
    }
  </ul>
}

view OfferCard(job: OwnJob, quote: ShownQuote, lowest: Usd?) {
  live business = quote.offer.business
  live tally = quote.offer.tally()
  live is_ready = @tally.is_ready() and not quote.is_disabled
  var is_accepting = false

  <li class="card" class.accepted={quote.is_accepted}>
    <div class="business">
      <Avatar name={@business.name}/>
      <div>
        <h2>{@business.name}</h2>
        <small class="muted">
          {@business.trade.label}
          if not @business.phone.is_blank() { " · {@business.phone}" }
        </small>
      </div>
    </div>
    <div class="figure">
      <span class="total" class.muted={not @tally.is_ready()}>{dollars(@tally.total)}</span>
      <Verdict
        tally={@tally}
        lowest={lowest}
        is_open={job.stage is :open}
        is_accepted={quote.is_accepted}
        is_disabled={quote.is_disabled}
      />
    </div>
    <Progress lines={quote.offer.lines} tally={@tally}/>
    <p class="about">{@business.about}</p>
    <footer>
      <small class="muted">"Priced " <RelativeTime at={quote.updated_at} is_past={true}/></small>
      if quote.is_accepted {
        <a class="button primary" href="/agreements/{job.id}">"See the agreement"</a>
      } else if job.stage is :open {
        <button
          class.primary={@is_ready}
          aria-label="Accept {@business.name}"
          disabled={not @is_ready}
          on.click={@is_accepting = true}
        >
          "Accept…"
        </button>
      }
    </footer>
    if @is_accepting {
      <AcceptDialog
        key={quote.offer.tradesperson_id}
        job_id={job.id}
        offer={quote.offer}
        on.close={@is_accepting = false}
      />
    }
  </li>
}

view Verdict(tally: Tally, lowest: Usd?, is_open: Bool, is_accepted: Bool, is_disabled: Bool) {
  if is_accepted { <span class="badge success">"Accepted"</span> }
  if is_disabled { <span class="badge">"Account disabled"</span> }
  if is_accepted or is_disabled { return }
  if tally.needs_confirming {
    <UnconfirmedBadge is_open={is_open}/>
  } else if not tally.is_complete() {
    <span class="badge warning">"Incomplete"</span>
  } else if lowest == tally.total {
    <span class="badge success">"Lowest"</span>
  } else if lowest is some(least) {
    <span class="badge">"{dollars(tally.total - least)} more"</span>
  }
}
