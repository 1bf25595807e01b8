// A last look at a change order, before it's signed or approved.
import router
import widgets/dialog
import /share/order { Order }
import /share/profile { Side }
import /src/approvals
import ../noticing { ChangeAlert, last_look }
import ./change_list { ChangeList }

table verb(side: Side) -> Str {
  :tradesperson => "Sign"
  :homeowner    => "Approve"
}

fn may_decide(order: Order, side: Side) -> Bool {
  if side is :homeowner {
    order.status is :signed
  } else {
    order.status is :unsigned and order.is_ready()
  }
}

// The tradesperson signs, and the homeowner approves.
pub view DecisionButton(job_id: Text, order: Order, side: Side) {
  var is_deciding = false

  <button class="primary" disabled={not may_decide(order, side)} on.click={@is_deciding = true}>
    "{verb(side)}…"
  </button>
  if @is_deciding {
    <DecisionDialog job_id={job_id} order={order} side={side} on.close={@is_deciding = false}/>
  }
}

view DecisionDialog(job_id: Text, order: Order, side: Side, on.close) {
  live look = last_look(order.terms())

  fn decide() {
    if side is :homeowner {
      await Server.approvals.approve(job_id, @look.seen)
      router.push("/agreements/{job_id}")
    } else {
      await Server.approvals.sign(job_id, @look.seen)
      await on.close()
    }
  }

  <dialog.AlertDialog
    aria-label="{verb(side)} this order"
    style.width="36rem"
    on.close={on.close()}
  >
    <form on.submit={await decide()}>
      <hgroup>
        // If a button took the focus, a long order would open at its end.
        <h2 tabindex="-1" autofocus style.outline="none">"{verb(side)} this change order?"</h2>
        <p>
          if side is :homeowner {
            "Approving changes the work and the total, and can't be undone."
          } else {
            "Once you sign, the homeowner can approve it at any time."
          }
        </p>
      </hgroup>
      <ChangeList
        changes={@look.shown.changes}
        difference={@look.shown.difference}
        total={@look.shown.total}
      />
      if @look.is_behind {
        <ChangeAlert
          message="This order has changed since you opened it."
          button={if may_decide(order, side) { "Show the new order" } else { none }}
          on.catch_up={@look.catch_up()}
        />
      }
      <footer>
        <button type="button" on.click={on.close()}>"Not yet"</button>
        <button class="primary" disabled={not may_decide(order, side)}>
          "{verb(side)} the order"
        </button>
      </footer>
    </form>
  </dialog.AlertDialog>
}
