// Jobs in a list, each with where the tradesperson's own quote stands.
import /share/money { dollars }
import /src/board { Listing }
import ../conversation { UnreadBadge }
import ../job_parts { JobRow }
import ../orders/standing { TurnBadge }
import ../progress { UnconfirmedBadge }

pub view Listings(listings: [Listing], shows_activity: Bool = false) {
  <ul class="panel">
    for it in listings {
      <JobRow
        heading={it.heading}
        stage={it.stage}
        since={it.since}
        active_at={if shows_activity { it.active_at } else { none }}
        preview={it.preview}
        href="/board/{it.id}"
      >
        <UnreadBadge count={it.unread}/>
        <Standing listing={it}/>
      </JobRow>
    }
  </ul>
}

view Standing(listing: Listing) {
  tally = listing.tally

  if tally.needs_confirming and listing.stage is :open { <UnconfirmedBadge is_open={true}/> }
  if listing.hire is some(hire) {
    <TurnBadge turn={hire.waiting_for} side={:tradesperson}/>
    <span class="badge success">"You were hired"</span>
    <span class="amount">{dollars(hire.total)}</span>
  } else if listing.stage is :accepted {
    <span class="badge">"Went to someone else"</span>
  } else if listing.stage is :closed {
    <span class="badge">"Nobody hired"</span>
  } else if tally.is_complete() {
    if tally.is_ready() { <span class="badge primary">"Quote complete"</span> }
    <span class="amount">{dollars(tally.total)}</span>
  } else if tally.is_started() {
    <span class="badge warning">"{tally.unanswered().with_noun("line", "lines")} to answer"</span>
  } else {
    <span class="badge">"{tally.missing.with_noun("line", "lines")} to price"</span>
  }
}
