// Signing a change order and approving it.
import calls { Seen }
import server/backend { Tx, User }
import server/private_rows { Private }
import ../share/order { ApprovedOrder, Order, Terms, Work }
import ./access { Parties }
import ./news
import ./orders
import ./state { State }

export query work(user: User, db: State, id: Text) -> Work { access.work(db, user, id) }

// `seen` is the order as the user was shown it.
// allow(mass-assignment): what was seen is only compared.
export mutation sign(user: User, edit db: State, edit tx: Tx, id: Text, seen: Seen<Terms>) {
  parties = access.parties_as(db, user, id, :tradesperson)
  check_both_enabled(tx, parties)
  order = orders.open_order(db, user, id)
  seen.check_unchanged(
    order.terms(),
    message: "The order has just changed. Check it before you sign.",
  )
  if not order.changes_something() {
    fail calls.invalid("This order changes nothing, so there's nothing to sign.")
  }

  if not order.is_priced() {
    fail calls.invalid("Every added or reworded line needs a fresh price before you sign.")
  }

  if order.status is :signed { return }
  db.orders.put(id, Private(parties.tradesperson_id, Order { ..order, status: :signed }))
  news.tell(edit tx, parties.homeowner_id, :order_signed, id)
}

// What's approved comes from the saved order.
// allow(mass-assignment): what was seen is only compared.
export mutation approve(user: User, edit db: State, edit tx: Tx, id: Text, seen: Seen<Terms>) {
  parties = access.parties_as(db, user, id, :homeowner)
  check_both_enabled(tx, parties)
  order = orders.open_order(db, user, id)
  seen.check_unchanged(
    order.terms(),
    message: "The order has just changed. Check it before you approve.",
  )
  if order.status is not :signed {
    fail calls.invalid("This order can't be approved until the tradesperson has signed it.")
  }

  var saved = access.work(db, user, id)
  if not order.is_ready() or order.old_prices() != saved.prices {
    panic("a signed order is ready, and was written against the current work")
  }

  saved.orders.push(ApprovedOrder(order.terms(), tx.now))
  saved.prices = order.new_prices()
  db.work.put(id, Private(parties.tradesperson_id, saved))
  db.orders.put(id, Private(parties.tradesperson_id, order.closed()))
  news.tell(edit tx, parties.tradesperson_id, :order_approved, id)
}

fn check_both_enabled(tx: Tx, parties: Parties) {
  if tx.members.get(parties.homeowner_id)?.disabled == true
      or tx.members.get(parties.tradesperson_id)?.disabled == true {
    fail calls.invalid("An order can't be signed or approved while either account is disabled.")
  }
}
