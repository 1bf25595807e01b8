// Signing a change order and approving it.
import calls { Seen }
import server/backend { Tx, User }
import server/private_rows { Private }
import ../share/order { ApprovedOrder, Order, Terms, Work, terms_leave_nothing_out }
import ./access { Parties }
import ./news
import ./orders
import ./state { State }

export query work(user: User, db: State, id: Text) -> Work {
  claim if succeeds { db.saved_prices(id) == result.prices }
  claim if succeeds { result.orders == (db.saved_work(id)?.orders else []) }

  access.full_work_or_fail(db, user, id)
}

// `seen` is the order as the user was shown it.
// allow(mass-assignment): what was seen is only compared.
export mutation sign(user: User, edit db: State, edit tx: Tx, id: Text, seen: Seen<Terms>) {
  spec may_sign = (old db).agreements.row(id)?.owner == user.id
    and may_decide(old db, old tx, id, seen.value)
    and (old db).saved_order(id)?.is_ready() == true
  claim succeeds == may_sign
  claim if succeeds {
    db.saved_order(id) is some(it) and it.status is :signed and it.terms() == seen.value
  }

  // Signing does nothing else, but for dating the order if it wasn't signed already.
  claim identical(db, State { ..old db, orders: db.orders })
  claim db.orders.differs_only_at(old db.orders, id)
  claim if succeeds {
    (old db).saved_order(id) is some(was)
      and was.is_ready()
      and db.orders.row(id)?.owner == user.id
      and identical(
        db.saved_order(id),
        some(Order {
          ..was,
          status: :signed,
          changed_at: if was.status is :signed { was.changed_at } else { some(tx.now) },
        }),
      )
  }

  parties = access.parties_as(db, user, id, :tradesperson)
  order = order_as_seen(db, tx, user, parties, id, seen)
  if not order.changes_something() {
    fail calls.invalid("This order changes nothing, so there's nothing to sign.")
  }

  if not order.is_priced() {
    fail calls.invalid("Every added or reworded line needs a fresh price before you sign.")
  }

  if order.status is :signed { return }
  signed = Order { ..order, status: :signed, changed_at: tx.now }
  db.orders.put(id, Private(parties.tradesperson_id, signed))
  news.tell(edit tx, parties.homeowner_id, :order_signed, id)
}

// What's approved comes from the saved order.
// allow(mass-assignment): what was seen is only compared.
export mutation approve(user: User, edit db: State, edit tx: Tx, id: Text, seen: Seen<Terms>) {
  spec shown = seen.value
  spec may_approve = (old db).jobs.row(id)?.owner_id == user.id
    and (old db).agreements.row(id)?.owner != user.id
    and may_decide(old db, old tx, id, shown)
    and (old db).saved_order(id)?.status == :signed
  claim succeeds == may_approve
  claim if succeeds {
    db.saved_work(id) is some(it)
      and it.orders.last() is some(last)
      and (last.changes, last.difference, last.total)
        == (shown.changes, shown.difference, shown.total)
      and it.prices.sum(price => price.amount.units) == shown.total.units
  }

  // The total moves by the difference that was shown, and so does the sum of all the differences.
  claim if succeeds {
    (old db).saved_prices(id) is some(prices)
      and shown.total.units == prices.sum(price => price.amount.units) + shown.difference.units
      and db.saved_differences(id) == (old db).saved_differences(id) + shown.difference.units
  }

  // The order is closed, and nothing else changes.
  claim identical(db, State { ..old db, orders: db.orders, work: db.work })
  claim db.orders.differs_only_at(old db.orders, id) and db.work.differs_only_at(old db.work, id)
  claim if succeeds {
    (old db).saved_order(id) is some(was)
      and db.saved_order(id) is some(left)
      and left.status is :unstarted
      and left.lines.is_empty()
      and left.revision > was.revision
  }

  parties = access.parties_as(db, user, id, :homeowner)
  order = order_as_seen(db, tx, user, parties, id, seen)
  if order.status is not :signed {
    fail calls.invalid("This order can't be approved until the tradesperson has signed it.")
  }

  var saved = access.full_work_or_fail(db, user, id)
  if not order.is_ready() or order.old_prices() != saved.prices {
    panic("a signed order is ready, and was written against the current work")
  }

  proof terms_leave_nothing_out(order)
  saved.orders.push(ApprovedOrder(order.terms(), tx.now))
  saved.prices = order.new_prices()
  db.work.put(id, Private(parties.tradesperson_id, saved))
  db.orders.put(id, Private(parties.tradesperson_id, order.closed(tx.now)))
  news.tell(edit tx, parties.tradesperson_id, :order_approved, id)
}

// Returns the order that the user is deciding on, if it can be decided.
// allow(mass-assignment): what was seen is only compared.
fn order_as_seen(
  db: State,
  tx: Tx,
  user: User,
  parties: Parties,
  id: Str,
  seen: Seen<Terms>,
) -> Order {
  claim if succeeds { identical(db.saved_order(id), some(result)) }

  if tx.members.get(parties.homeowner_id)?.disabled == true
      or tx.members.get(parties.tradesperson_id)?.disabled == true {
    fail calls.invalid("An order can't be signed or approved while either account is disabled.")
  }

  order = orders.open_order(db, user, id)
  seen.check_unchanged(order.terms(), message: "The order has just changed. Check it again.")
  order
}

// Whether the job's open order is as it was shown, and neither party is disabled.
spec fn may_decide(db: State, tx: Tx, id: Str, shown: Terms) -> Bool {
  db.jobs.row(id) is some(job)
    and db.agreements.row(id) is some(agreed)
    and tx.members.get(job.owner_id)?.disabled != true
    and tx.members.get(agreed.owner)?.disabled != true
    and db.saved_order(id) is some(saved)
    and saved.status is not :unstarted
    and saved.terms() == shown
}
