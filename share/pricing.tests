const tile = Line { id: "1", wording: "Remove the tile" }
const drain = Line { id: "2", wording: "Move the drain" }

fn sample_prices() -> Map<Text, Price> {
  var prices = Map<Text, Price>()
  prices["2"] = Price { wording: "Move the drain", amount: 650.25 }
  prices["1"] = Price { wording: "Remove the tile", amount: 400 }
  prices
}

fn tally_of(lines: [Line]) -> Tally { Tally(quoted_lines(lines, sample_prices()), false) }

test "a quote with a price for every line is complete, in the job's order" {
  expect tally_of([tile, drain]) == Tally { current: 2, outdated: 0, missing: 0, total: 1050.25 }
  expect tally_of([tile, drain]).is_complete()
  prices = full_prices([tile, drain], sample_prices()) else panic("it's complete")
  expect prices.map(price => "{price.amount}") == ["400.00", "650.25"]
}

test "the smallest change of wording takes that price out of the total" {
  reworded = Line { id: "2", wording: each("move the drain", "Move the drain.", "Move  the drain") }
  expect tally_of([tile, reworded]) == Tally { current: 1, outdated: 1, missing: 0, total: 400 }
  expect not tally_of([tile, reworded]).is_complete()
  expect full_prices([tile, reworded], sample_prices()) is none
}

test "a new line needs its own price, even if it's worded like another" {
  lines = [tile, drain, Line { id: "3", wording: "Remove the tile" }]
  expect tally_of(lines) == Tally { current: 2, outdated: 0, missing: 1, total: 1050.25 }
  expect not tally_of(lines).is_complete() and full_prices(lines, sample_prices()) is none
}

test "the price of a removed line isn't counted" {
  expect tally_of([drain]) == Tally { current: 1, outdated: 0, missing: 0, total: 650.25 }
  expect not tally_of([]).is_complete()
}
