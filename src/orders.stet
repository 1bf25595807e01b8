// Writing a change order, which either party to an agreement can do, and pricing it.
import calls { Edit, Seen }
import server/backend { Tx, User }
import server/private_rows { Private }
import ../share/money { Amount, Usd }
import ../share/order { Order, OrderLine, Turn, max_orders, max_work_lines }
import ../share/pricing { Note, Price, Wording }
import ../share/profile { Side }
import ./access { WorkSummary }
import ./lines { to_save }
import ./news { News }
import ./plain_text
import ./state { State }

// `side` is the user's, and `number` is the one that the order will have if it's approved.
pub data NextOrder { side: Side, number: Int, order: Order }

// Gives the open order, or else the current work as an order that hasn't been started.
export query next(user: User, db: State, id: Text) -> NextOrder {
  side = access.parties(db, user, id).side
  number = access.work_summary_or_fail(db, user, id).order_count + 1
  NextOrder { side, number, order: next_order(db, user, id) }
}

// Refuses anyone but the two parties.
fn next_order(db: State, user: User, id: Str) -> Order {
  saved = access.saved_order(db, user, id) else Order {}
  if saved.status is not :unstarted { return saved }

  // An approval can move the lines, so their ids change with it.
  WorkSummary { prices, order_count } = access.work_summary_or_fail(db, user, id)
  Order {
    ..saved,
    lines: List.filled_by(prices.size, i => {
      OrderLine { id: "{order_count}.{i}", agreed: prices[i], wording: prices[i].wording }
    }),
  }
}

// Where a job's work stands, for the lists and the job's screens. `side` is the user's.
pub data Standing { side: Side, total: Usd, order_count: Int, waiting_for: Turn? }

export query standing(user: User, db: State, id: Text) -> Standing? { standing_of(db, user, id) }

// Returns none unless the user is a party to an agreement for the job.
pub fn standing_of(db: State, user: User, id: Str) -> Standing? {
  claim if result is some(it) {
    db.saved_prices(id) is some(prices)
      and it.total.units == prices.sum(price => price.amount.units)
  }

  current = try access.work_summary(db, user, id)
  Standing {
    side: try db.side_of(user.id),
    total: pricing.total_of(current.prices),
    order_count: current.order_count,
    waiting_for: access.saved_order(db, user, id)?.turn(),
  }
}

export mutation add(user: User, edit db: State, edit tx: Tx, id: Text, wording: Wording) {
  was = next_order(db, user, id)

  // The store's ids come from a counter, whose gaps could tell an outsider of an order.
  added = OrderLine { id: "+{was.revision}", agreed: none, wording: to_save(wording) }
  save_lines(edit db, edit tx, user, id, was, was.lines + [added])
}

export mutation reword(
  user: User,
  edit db: State,
  edit tx: Tx,
  id: Text,
  line_id: Text,
  change: Edit<Wording>,
) -> Wording {
  // In an open order, every other line is left as it was, and so is every price.
  claim if succeeds
      and (old db).saved_order(id) is some(before)
      and before.status is not :unstarted {
    db.saved_order(id) is some(after) and any i in 0..before.lines.size {
      before.lines[i].id == line_id
        and after.lines
          == before.lines.with_item_at(i, OrderLine { ..before.lines[i], wording: result })
    }
  }

  was = next_order(db, user, id)
  at = position_of(was, line_id)
  if was.lines[at].is_dropped { fail calls.invalid("That line has been dropped.") }

  wording = to_save(change.over(was.lines[at].wording), was.lines[at].wording)
  var edited = copy was.lines
  edited[at].wording = wording
  prove edited == was.lines.with_item_at(at, OrderLine { ..was.lines[at], wording })
  save_lines(edit db, edit tx, user, id, was, edited)
  wording
}

// A dropped line stays in the order, so that it can be put back as it was. One that the order
// added has no agreed price to take off, so it just goes.
// allow(mass-assignment): what was seen is only compared.
export mutation drop(user: User, edit db: State, edit tx: Tx, id: Text, seen: Seen<OrderLine>) {
  was = next_order(db, user, id)
  at = position_as_seen(was, seen)
  var edited = copy was.lines
  if edited[at].agreed is none { _ = edited.remove(at) } else { edited[at].is_dropped = true }
  save_lines(edit db, edit tx, user, id, was, edited)
}

// Takes back a line's drop, or else its rewording or its addition.
// allow(mass-assignment): what was seen is only compared.
export mutation undo(user: User, edit db: State, edit tx: Tx, id: Text, seen: Seen<OrderLine>) {
  was = next_order(db, user, id)
  at = position_as_seen(was, seen)
  var edited = copy was.lines
  if was.lines[at].is_dropped {
    edited[at].is_dropped = false
  } else if was.lines[at].agreed is some(agreed) {
    edited[at].wording = agreed.wording
  } else {
    _ = edited.remove(at)
  }

  save_lines(edit db, edit tx, user, id, was, edited)
}

// `seen` is the line as the user was shown it, so they can't price wording that they haven't read.
// allow(mass-assignment): what was seen is only compared.
export mutation set_price(
  user: User,
  edit db: State,
  edit tx: Tx,
  id: Text,
  seen: Seen<OrderLine>,
  amount: Amount,
  note: Note,
) {
  // What's saved is what they sent, for an added or reworded line that's worded as they saw it.
  spec shown = seen.value
  claim if succeeds {
    not shown.is_dropped and shown.agreed?.wording != shown.wording
  }

  claim if succeeds {
    (old db).saved_order(id) is some(before)
      and db.saved_order(id) is some(after)
      and any i in 0..before.lines.size {
        before.lines[i] == shown
          and after.lines == before.lines.with_item_at(i, OrderLine {
            ..shown,
            price: Price { wording: shown.wording, amount, note },
          })
      }
  }

  _ = access.parties_as(db, user, id, :tradesperson)
  was = next_order(db, user, id)
  at = position_as_seen(was, seen)
  if not was.lines[at].is_new_work() {
    fail calls.invalid("Only a line that this order adds or rewords can be priced.")
  }

  is_new_note = was.lines[at].price?.note != note and was.lines[at].agreed?.note != note
  if is_new_note { plain_text.check(note, "note") }

  var edited = copy was.lines
  edited[at].price = Price { wording: was.lines[at].wording, amount, note }
  save_lines(edit db, edit tx, user, id, was, edited)
}

// `seen` is the revision that the user was shown.
export mutation cancel(user: User, edit db: State, edit tx: Tx, id: Text, seen: Seen<Int>) {
  parties = access.parties(db, user, id)
  was = open_order(db, user, id)
  seen.check_unchanged(
    was.revision,
    message: "The order has just changed. Check it before you cancel.",
  )
  db.orders.put(id, Private(parties.tradesperson_id, was.closed(tx.now)))
  news.tell(edit tx, parties.other_id(), :order_canceled, id)
}

pub fn open_order(db: State, user: User, id: Str) -> Order {
  if access.saved_order(db, user, id) is some(saved) and saved.status is not :unstarted {
    return saved
  }

  fail calls.invalid("This job has no open change order.")
}

fn position_of(order: Order, line_id: Str) -> Size {
  order.lines.find_where(line => line.id == line_id)
    else fail calls.invalid("The work has just changed. Check it, and try again.")
}

// allow(mass-assignment): what was seen is only compared.
fn position_as_seen(order: Order, seen: Seen<OrderLine>) -> Size {
  at = position_of(order, seen.value.id)
  seen.check_unchanged(order.lines[at], message: "That line has just changed. Read it again.")
  at
}

// What the tradesperson is told of the homeowner's edit, by whom the order was waiting for. A run
// of edits sends one email. Any edit to an empty order makes it change something again.
table news_of_edit(before: Turn?) -> News? {
  none or some(:either) => :order_started
  some(:homeowner)      => :order_unsigned
  some(:tradesperson)   => none
}

// Every edit ends here. It starts an order if there's none, and removes any signature.
fn save_lines(
  edit db: State,
  edit tx: Tx,
  user: User,
  id: Str,
  was: Order,
  edited: List<OrderLine>,
) {
  claim if edited == was.lines { identical(db, old db) }
  claim if succeeds and edited != was.lines {
    db.saved_order(id) is some(saved) and identical(saved.lines, edited)
  }

  parties = access.parties(db, user, id)
  if edited == was.lines { return }
  if was.status is :unstarted
      and access.work_summary_or_fail(db, user, id).order_count >= max_orders {
    fail calls.invalid("A job can have up to {max_orders} approved change orders.")
  }

  changed = Order {
    revision: was.revision + 1,
    status: :unsigned,
    lines: edited,
    changed_at: tx.now,
  }

  if changed.line_count() < 1 { fail calls.invalid("The work needs at least 1 line.") }
  if changed.line_count() > max_work_lines {
    fail calls.invalid("The work can have up to {max_work_lines} lines.")
  }

  db.orders.put(id, Private(parties.tradesperson_id, changed))
  if parties.side is :homeowner and news_of_edit(was.turn()) is some(told) {
    news.tell(edit tx, parties.tradesperson_id, told, id)
  }
}
