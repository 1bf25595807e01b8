const tile = Price { wording: "Lay new tile", amount: 1400 }
const slate = Price { wording: "Lay slate", amount: 2000 }
const niche = Price { wording: "Fit a niche", amount: 300.5 }

fn agreed_line(price: Price) -> OrderLine {
  OrderLine { id: price.wording, agreed: price, wording: price.wording }
}

test "a reworded line needs a price for those very words" {
  var line = OrderLine { ..agreed_line(tile), wording: "Lay slate" }
  expect line.answer() == :outdated(tile) and line.needs_price()
  line.price = slate
  expect line.change() == :reworded(tile, slate) and not line.needs_price()
  line.wording = "Lay marble"
  expect line.answer() == :outdated(slate) and line.needs_price()
}

test "a line that's put back is unchanged, at its agreed price" {
  order = Order { lines: [OrderLine { ..agreed_line(tile), price: slate }] }
  expect order.new_prices() == [tile] and order.terms().changes.is_empty()
  expect order.is_priced() and not order.is_ready()
}

test "a dropped line takes off its agreed price, even if it was reworded" {
  line = OrderLine { ..agreed_line(tile), wording: "Lay slate", price: slate, is_dropped: true }
  expect line.change() == :dropped(tile) and not line.needs_price()
}

test "an order's terms have each change, their difference and the new total" {
  drain = Price { wording: "Move the drain", amount: 480 }
  var order = Order {
    lines: [
      agreed_line(Price { wording: "Remove the old tile", amount: 640 }),
      OrderLine { ..agreed_line(drain), is_dropped: true },
      OrderLine { ..agreed_line(tile), wording: "Lay slate", price: slate },
      OrderLine { id: "niche", agreed: none, wording: "Fit a niche" },
    ],
  }

  expect not order.is_ready() and order.line_count() == 3

  order.lines[3].price = niche
  terms = order.terms()
  expect order.is_ready()
  expect terms.changes == [:dropped(drain), :reworded(tile, slate), :added(niche)]
  expect terms.difference == 420.5 and terms.total == 2940.5
}
