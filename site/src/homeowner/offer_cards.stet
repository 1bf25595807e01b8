// Each quote's total, and whether it can be accepted.
import avatar { Avatar }
import widgets/relative_time { RelativeTime }
import /share/money { Usd, dollars }
import /share/pricing { Tally }
import /src/jobs { OwnJob }
import /src/offers { Received }
import ../progress { Progress, UnconfirmedBadge }
import ./accept_dialog { AcceptDialog }

pub view OfferCards(job: OwnJob, received: [Received], disabled_ids: [Text]) {
  live enabled = received.filter(it => not disabled_ids.has(it.offer.tradesperson_id))
  live totals = pricing.ready_totals(@enabled.map(it => it.offer.tally()))

  // With only one quote ready, there's nothing to compare.
  live lowest = if @totals.size > 1 { @totals.min() } else { none }

  if received.is_empty() { return }
  <ul class="offers" aria-label="Quotes">
    for it in received key it.offer.tradesperson_id {
      <OfferCard
        job={job}
        received={it}
        lowest={@lowest}
        is_disabled={disabled_ids.has(it.offer.tradesperson_id)}
      />
    }
  </ul>
}

view OfferCard(job: OwnJob, received: Received, lowest: Usd?, is_disabled: Bool) {
  live business = received.offer.business
  live tally = received.offer.tally()
  live is_ready = @tally.is_ready() and not is_disabled
  var is_accepting = false

  <li class="card" class.accepted={received.is_accepted}>
    <div class="business">
      <Avatar name={@business.name}/>
      <div>
        <h2>{@business.name}</h2>
        <small class="muted">
          {@business.trade.label}
          if not @business.phone.is_blank() { " · {@business.phone}" }
        </small>
      </div>
    </div>
    <div class="figure">
      <span class="total" class.muted={not @tally.is_ready()}>{dollars(@tally.total)}</span>
      <Verdict
        tally={@tally}
        lowest={lowest}
        is_open={job.stage is :open}
        is_accepted={received.is_accepted}
        is_disabled={is_disabled}
      />
    </div>
    <Progress lines={received.offer.lines} tally={@tally}/>
    <p class="about">{@business.about}</p>
    <footer>
      <small class="muted">"Priced " <RelativeTime at={received.updated_at} is_past={true}/></small>
      if received.is_accepted {
        <a class="button primary" href="/agreements/{job.id}">"See the agreement"</a>
      } else if job.stage is :open {
        <button
          class.primary={@is_ready}
          aria-label="Accept {@business.name}"
          disabled={not @is_ready}
          on.click={@is_accepting = true}
        >
          "Accept…"
        </button>
      }
    </footer>
    if @is_accepting {
      <AcceptDialog
        key={received.offer.tradesperson_id}
        job_id={job.id}
        offer={received.offer}
        on.close={@is_accepting = false}
      />
    }
  </li>
}

view Verdict(tally: Tally, lowest: Usd?, is_open: Bool, is_accepted: Bool, is_disabled: Bool) {
  if is_accepted { <span class="badge success">"Accepted"</span> }
  if is_disabled { <span class="badge">"Account disabled"</span> }
  if is_accepted or is_disabled { return }
  if tally.needs_confirming {
    <UnconfirmedBadge is_open={is_open}/>
  } else if not tally.is_complete() {
    <span class="badge warning">"Incomplete"</span>
  } else if lowest == tally.total {
    <span class="badge success">"Lowest"</span>
  } else if lowest is some(least) {
    <span class="badge">"{dollars(tally.total - least)} more"</span>
  }
}
