// A change order: what it does to the agreed work, and what that comes to.
//
// As in a quote, nothing marks a line as changed or a price as outdated. Both are found by
// comparing wordings, so putting a wording back needs no code of its own.
import json { Json }
import ./money { Usd }
import ./pricing { Answer, Price, Wording, total_of }

pub const max_work_lines = 60
pub const max_orders = 25

// A line of the work, as an order would leave it.
pub data OrderLine {
  key id: Text,
  agreed: Price?,  // as it is in the current work, or none if this order adds it
  wording: Wording,
  price: Price? = none,  // the latest that the tradesperson has given in this order
  is_dropped: Bool = false,
}

// Whether the line is added or reworded, and so needs a price of its own.
pub fn OrderLine.is_new_work(self) -> Bool { not @is_dropped and @agreed?.wording != @wording }

pub fn OrderLine.answer(self) -> Answer {
  if @agreed is some(agreed) and agreed.wording == @wording { return :current(agreed) }
  if @price is some(price) and price.wording == @wording { return :current(price) }
  if @price is some(price) { return :outdated(price) }
  if @agreed is some(agreed) { :outdated(agreed) } else { :missing }
}

// Returns none if the line is dropped, or has no price that counts.
pub fn OrderLine.new_price(self) -> Price? {
  claim if result is some(it) { it.wording == @wording and (@agreed == it or @price == it) }
  claim if not @is_dropped and @agreed?.wording == @wording { result == @agreed }
  claim (result is none)
    == (@is_dropped or (@agreed?.wording != @wording and @price?.wording != @wording))

  if @is_dropped { none } else { @answer().counted() }
}

pub fn OrderLine.needs_price(self) -> Bool { not @is_dropped and @new_price() is none }

pub type Change = added(Price) | reworded(before: Price, after: Price) | dropped(Price)

// Returns none if the line is unchanged, or still needs a price.
pub fn OrderLine.change(self) -> Change? {
  claim match result {
    none => @needs_price() or @new_price() == @agreed
    some(:added(after)) => @agreed is none and @new_price() == after
    some(:reworded(before, after)) => @agreed == before and @new_price() == after
    some(:dropped(before)) => @agreed == before and @is_dropped
  }

  if @is_dropped { return :dropped(try @agreed) }
  after = try @new_price()
  before = @agreed else return :added(after)
  if before.wording == after.wording { none } else { :reworded(before, after) }
}

pub fn Change.difference(self) -> Usd {
  match self {
    :added(price) => Usd(price.amount)
    :reworded(before, after) => Usd(after.amount) - Usd(before.amount)
    :dropped(price) => 0 - Usd(price.amount)
  }
}

pub type Status = unstarted | unsigned | signed

// A job's next order. It has every line of the current work, and then those that it adds.
pub data Order {
  // This rises with each change, and carries on from one order to the next. So a signature or an
  // approval that arrives late can't pass for a new one, even if the lines are the same again.
  revision: Int = 0,
  status: Status = :unstarted,
  lines: List<OrderLine> = [],

  // When it was last edited, priced, signed, approved or canceled. It's none for an older order.
  changed_at: Moment? = none,
}

// These are saved as they are, and both parties may see all of them.
pub OrderLine is Json
pub Change is Json
pub Status is Json
pub Order is Json

// What's left once an order is approved or canceled.
pub fn Order.closed(self, now: Moment) -> Order {
  Order { revision: @revision + 1, changed_at: now }
}

pub fn Order.line_count(self) -> Int { @lines.count(line => not line.is_dropped) }
pub fn Order.old_prices(self) -> List<Price> { @lines.filter_map(line => copy line.agreed) }
pub fn Order.new_prices(self) -> List<Price> { @lines.filter_map(line => line.new_price()) }
pub fn Order.is_priced(self) -> Bool { not @lines.any(line => line.needs_price()) }

pub fn Order.changes_something(self) -> Bool {
  @lines.any(line => line.is_new_work() or line.is_dropped)
}

pub fn Order.is_ready(self) -> Bool { @changes_something() and @is_priced() }

// An order whose edits have all been undone waits for `either` to edit or cancel it.
pub type Turn = tradesperson | homeowner | either

// Whom the order is waiting for. It's none if the order hasn't been started.
pub fn Order.turn(self) -> Turn? {
  match @status {
    :unstarted => none
    :unsigned => if @changes_something() { :tradesperson } else { :either }
    :signed => :homeowner
  }
}

// All that each party goes by when they sign or approve. It's only whole if the order is ready.
pub data Terms { revision: Int, changes: List<Change>, difference: Usd, total: Usd }

pub fn Order.terms(self) -> Terms {
  changes = @lines.filter_map(line => line.change())
  Terms {
    revision: @revision,
    difference: changes.sum(change => change.difference()),
    total: total_of(@new_prices()),
    changes,
  }
}

// Nothing about a line changes without being listed, and the difference is all that the total moves
// by.
pub proof fn terms_leave_nothing_out(order: Order) {
  require order.is_priced()

  spec terms = order.terms()
  claim every line in order.lines {
    line.new_price() == line.agreed or any it in terms.changes { line.change() == it }
  }

  claim terms.total.units == order.new_prices().sum(price => price.amount.units)
  claim terms.total.units
    == order.old_prices().sum(price => price.amount.units) + terms.difference.units

  changes_add_up(order.lines)
}

proof fn changes_add_up(lines: [OrderLine]) {
  require every line in lines { not line.needs_price() }
  claim lines.filter_map(line => line.new_price()).sum(price => price.amount.units)
    == lines.filter_map(line => copy line.agreed).sum(price => price.amount.units)
      + lines.filter_map(line => line.change()).sum(change => change.difference().units)

  if lines.size > 0 { changes_add_up(lines[1..]) }
}

pub data ApprovedOrder { changes: List<Change>, difference: Usd, total: Usd, approved_at: Moment }

pub fn ApprovedOrder.new(terms: Terms, approved_at: Moment) -> ApprovedOrder {
  ApprovedOrder {
    changes: terms.changes,
    difference: terms.difference,
    total: terms.total,
    approved_at,
  }
}

// A job's approved orders, from number 1, and the current work that they leave.
pub data Work { orders: List<ApprovedOrder> = [], prices: List<Price> }

pub fn Work.active_at(self) -> Moment? { @orders.map(approved => approved.approved_at).max() }

pub ApprovedOrder is Json
pub Work is Json
