// A job's change order, for both of its parties to write.
import calls
import widgets/dialog
import /share/money { dollars }
import /share/order { Order, max_orders }
import /share/pricing
import /share/profile { Side }
import /src/agreements
import /src/orders
import ../layout { Shell }
import ../line_forms { NewLineForm }
import ./change_list { Figures }
import ./decision { DecisionButton }
import ./order_row { OrderRow }
import ./standing { TurnBadge }

view OrderScreen(id: Text) at "/agreements/{id}/change" in Shell {
  live agreed = await Server.agreements.one(id)
  live next = await Server.orders.next(id)

  <title>"Change order: {@agreed.heading.title}"</title>
  <header>
    <hgroup>
      <h1>
        if @next.order.status is :unstarted {
          "Change the work"
        } else {
          "Change order {@next.number}"
        }
      </h1>
      <p>"{@agreed.heading.title} · {@agreed.homeowner} and {@agreed.business.name}"</p>
    </hgroup>
    <a class="button" href="/agreements/{id}">"See the agreement"</a>
  </header>
  if @next.number > max_orders {
    <p class="alert primary">
      "A job can have up to {max_orders} approved change orders, so no more can be started."
    </p>
  } else {
    <p class="print-only">"A change order is printed with the agreement, once it's approved."</p>
    <div class="order">
      <div class="panel">
        <ol>
          for i, line in @next.order.lines {
            // allow(old-index): the number is only drawn, and no handler uses it.
            <OrderRow job_id={id} line={line} number={i + 1} side={@next.side}/>
          }
        </ol>
        <NewLineForm placeholder="More work to add" on.add={await Server.orders.add(id, value)}/>
      </div>
      <aside class="card stack">
        <h2>"Current total"</h2>
        <p class="total">{dollars(pricing.total_of(@next.order.old_prices()))}</p>
        if @next.order.status is :unstarted {
          <p>
            "Add, reword or drop a line to start a change order. The work only changes once the tradesperson signs it and the homeowner approves."
          </p>
        } else {
          <OpenOrder job_id={id} order={@next.order} side={@next.side}/>
        }
      </aside>
    </div>
  }
}

fn what_is_left(order: Order) -> Text {
  if order.status is :signed {
    return "It's signed. Any change to it removes the signature."
  }

  if not order.changes_something() { return "It changes nothing, so there's nothing to sign." }
  if order.is_priced() { return "It's ready to be signed." }

  lines = order.lines.count(line => line.needs_price()).with_noun("line needs", "lines need")
  "{lines} a price before it can be signed."
}

view OpenOrder(job_id: Text, order: Order, side: Side) {
  live terms = order.terms()
  live decision = calls.deciding_on(order.revision)

  fn cancel() {
    is_sure = await dialog.confirm(
      "Cancel this change order?",
      detail: "Its edits and prices will be discarded, for both of you.",
      accept: "Discard it",
      decline: "Keep it",
      is_destructive: true,
    )
    if is_sure { await Server.orders.cancel(job_id, @decision.seen) }
  }

  if order.is_ready() {
    <Figures difference={@terms.difference} total={@terms.total}/>
  }
  <div><TurnBadge turn={order.turn()} side={side}/></div>
  <p role="status">{what_is_left(order)}</p>
  <DecisionButton job_id={job_id} order={order} side={side}/>
  <button class="small" on.click={await cancel()}>"Cancel the order"</button>
}
