// When a price counts, and what a quote comes to.
//
// A price keeps a copy of the wording that it was given against. Nothing ever marks it as outdated.
// It's compared with its line each time that it's used, so no edit can forget to reopen one.
import json { Json }
import ./money { Amount, Usd }

pub type Wording = Text
  where not it.is_blank() and it.char_count() <= 400, "Describe the work in up to 400 characters."

pub type Note = Text where it.char_count() <= 200, "Keep the note to 200 characters."

// One piece of a job, such as removing tile.
pub data Line { key id: Text, wording: Wording }

pub data Price { wording: Wording, amount: Amount, note: Note = "" }

// Whoever may see a saved line or price may see all of it.
pub Line is Json
pub Price is Json

// What a tradesperson has said about a line.
pub type Answer = missing | outdated(Price) | current(Price)

pub data QuotedLine { key id: Text, wording: Wording, answer: Answer }

// `prices` has one tradesperson's latest price for each line, by the line's id.
pub fn answer_to(line: Line, prices: Map<Text, Price>) -> Answer {
  claim (result is :missing) == (not prices.has(line.id))
  claim if result is :current(it) { prices.get(line.id) == it and it.wording == line.wording }
  claim if result is :outdated(it) { prices.get(line.id) == it and it.wording != line.wording }

  price = prices.get(line.id) else return :missing
  if price.wording == line.wording { :current(price) } else { :outdated(price) }
}

pub fn QuotedLine.new(line: Line, prices: Map<Text, Price>) -> QuotedLine {
  QuotedLine { id: line.id, wording: line.wording, answer: answer_to(line, prices) }
}

pub fn quoted_lines(lines: [Line], prices: Map<Text, Price>) -> List<QuotedLine> {
  lines.map(line => QuotedLine(line, prices))
}

// The prices whose lines are no longer in the job.
pub fn removed_prices(lines: [Line], prices: Map<Text, Price>) -> List<Price> {
  prices.filter((line_id, _) => not lines.any(line => line.id == line_id)).values()
}

// Returns the price, if it counts.
pub fn Answer.counted(self) -> Price? {
  if self is :current(price) { price } else { none }
}

// Returns the price, even if it's outdated.
pub fn Answer.latest(self) -> Price? {
  if self is :current(price) | :outdated(price) { price } else { none }
}

// Returns the price of each line, or none if any is missing or outdated.
pub fn full_prices(lines: [Line], prices: Map<Text, Price>) -> List<Price>? {
  claim (result is not none)
    == (every line in lines { prices.get(line.id)?.wording == line.wording })
  claim if result is some(found) { are_prices_for(found, lines, prices) }

  var counted = List<Price>()
  for line in lines { counted.push(try answer_to(line, prices).counted()) }
  counted
}

pub fn covers(lines: [Line], prices: Map<Text, Price>) -> Bool {
  full_prices(lines, prices) is not none
}

// Whether `agreed` has, for each line in turn, the price that was given for its exact wording. The
// store checks every agreement with this, so it shares no code with `full_prices`.
pub fn are_prices_for(agreed: [Price], lines: [Line], prices: Map<Text, Price>) -> Bool {
  claim result
    == (agreed.size == lines.size and every i in 0..lines.size {
      agreed[i].wording == lines[i].wording and prices.get(lines[i].id) == agreed[i]
    })

  if agreed.size != lines.size { return false }
  for i, line in lines {
    if agreed[i].wording != line.wording or prices.get(line.id) != agreed[i] { return false }
  }

  true
}

pub fn total_of(prices: [Price]) -> Usd { prices.sum(price => Usd(price.amount)) }

// How far along a quote is. Its `total` covers only the prices that count. It `needs_confirming`
// if the job has lost a line that its tradesperson hasn't agreed to do without, or if a price that
// they had gone on without counts again.
pub data Tally {
  current: Int,
  outdated: Int,
  missing: Int,
  total: Usd,
  needs_confirming: Bool = false,
}

spec fn counted_cents(line: QuotedLine) -> Int {
  if line.answer is :current(price) { price.amount.units } else { 0 }
}

pub fn Tally.new(lines: [QuotedLine], needs_confirming: Bool) -> Tally {
  claim result.total.units == lines.sum(counted_cents)
  claim result.is_complete()
    == (lines.size > 0 and every line in lines { line.answer is :current(_) })
  claim result.is_ready() == (result.is_complete() and not needs_confirming)
  claim result.unanswered() == lines.count(line => line.answer is not :current(_))

  Tally {
    current: lines.count(line => line.answer is :current(_)),
    outdated: lines.count(line => line.answer is :outdated(_)),
    missing: lines.count(line => line.answer is :missing),
    total: total_of(lines.filter_map(line => line.answer.counted())),
    needs_confirming,
  }
}

pub fn Tally.unanswered(self) -> Int { @outdated + @missing }
pub fn Tally.is_started(self) -> Bool { @current > 0 or @outdated > 0 }
pub fn Tally.is_complete(self) -> Bool { @current > 0 and @unanswered() == 0 }
pub fn Tally.is_ready(self) -> Bool { @is_complete() and not @needs_confirming }

// Only these can be compared, since nobody has offered to do the job for any other total.
pub fn ready_totals(tallies: [Tally]) -> List<Usd> {
  claim every total: Usd {
    result.has(total) == (any tally in tallies { tally.is_ready() and tally.total == total })
  }

  tallies.filter(tally => tally.is_ready()).map(tally => tally.total)
}

// Whether `agreed` has, for each line in turn, the wording and the counted price that were shown.
pub spec fn are_as_shown(agreed: [Price], shown: [QuotedLine]) -> Bool {
  agreed.size == shown.size and every i in 0..shown.size {
    shown[i].wording == agreed[i].wording and shown[i].answer == :current(agreed[i])
  }
}

pub proof fn same_prices_have_same_total(agreed: [Price], shown: [QuotedLine]) {
  require are_as_shown(agreed, shown)
  claim shown.sum(counted_cents) == agreed.sum(price => price.amount.units)

  if shown.size > 0 { same_prices_have_same_total(agreed[1..], shown[1..]) }
}

// However a job is edited, a line that keeps its wording keeps its answer, wherever it now stands.
// One that had a price and is reworded still has that price, but as an outdated one.
pub proof fn an_edit_reopens_only_its_line(
  before: [Line],
  after: [Line],
  prices: Map<Text, Price>,
  i: Size,
  j: Size,
) {
  require i < before.size and j < after.size and before[i].id == after[j].id

  spec was = quoted_lines(before, prices)[i].answer
  spec now = quoted_lines(after, prices)[j].answer
  claim if before[i].wording == after[j].wording { now == was }
  claim if before[i].wording != after[j].wording and was is :current(price) {
    now == :outdated(price)
  }
}
