// Where a job's work stands once someone has been hired.
import /share/money { dollars }
import /share/order { Turn }
import /share/profile { Side }
import /src/orders { Standing }

table describe(turn: Turn, reader: Side) -> Str {
  :either       | _             => "Empty change order waiting for either of you"
  :homeowner    | :tradesperson => "Change order waiting for the homeowner"
  :tradesperson | :homeowner    => "Change order waiting for the tradesperson"
  _             | _             => "Change order waiting for you"
}

// `side` is the user's.
pub view TurnBadge(turn: Turn?, side: Side) {
  if turn is some(whose) {
    <span class="badge" class.warning={whose.name == side.name}>{describe(whose, side)}</span>
  }
}

// Gives the current total, and leads to the order.
pub view StandingCard(job_id: Text, standing: Standing) {
  <div class="card standing-card">
    <div class="figure">
      <small class="muted">
        "Current total"
        if standing.order_count > 0 {
          ", after {standing.order_count.with_noun("change order", "change orders")}"
        }
      </small>
      <strong>{dollars(standing.total)}</strong>
      <TurnBadge turn={standing.waiting_for} side={standing.side}/>
    </div>
    <a class="button" href="/agreements/{job_id}/change">
      if standing.waiting_for is none { "Change the work" } else { "See the change order" }
    </a>
  </div>
}
