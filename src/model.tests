// Plays generated histories against the real server, and compares it with a plain model that shares
// none of its code.
import server/scenarios { TestClient, checkpoint, wait }
import ../share/money { Amount, Usd }
import ../share/pricing { Tally }
import ./activity { server_time, was_active_at }
import ./agreements { accept_quote }
import ./jobs { posted }
import ./lines { line_at, remove_line, reword_line }
import ./main { play }
import ./news { mail_to }
import ./profiles { homeowner, tradesperson }
import ./quotes { confirm_quote, price_line, withdraw_quote }

// With so few wordings, lines often share one or go back to an earlier one.
type Words = tile | drain | paint
type Pick = Int where 0 <= it <= 5
type Cents = Int where 0 <= it <= 100_000_000

type Step =
  | add(Words)
  | reword(Pick, Words)
  | remove(Pick)
  | move_last(Pick)
  | price(Pick, Cents)
  | price_the_rest(Cents)
  | confirm
  | withdraw

data ModelLine {
  words: Words,
  priced_for: Words? = none,
  cents: Int = 0,
  was_passed_over: Bool = false,  // Bo priced or confirmed while its price was outdated.
}

fn ModelLine.counts(self) -> Bool { @priced_for == @words }

type History {
  ann: TestClient,
  bo: TestClient,
  id: Text,
  model: List<ModelLine>,
  has_quote: Bool = false,
  has_lost_line: Bool = false,  // since Bo began the quote
  edited_at: Moment,
  quoted_at: Moment = Moment.epoch(),
}

fn History.new() -> History {
  (ann, bo) = (homeowner("Ann"), tradesperson("Bo"))
  id = posted(ann, wordings: ["tile"])
  History { ann, bo, id, model: [ModelLine { words: :tile }], edited_at: server_time() }
}

fn History.is_complete(self) -> Bool { @model.all(line => line.counts()) }
fn History.is_ready(self) -> Bool { @is_complete() and not @is_waiting() }

fn History.is_waiting(self) -> Bool {
  @has_lost_line or @model.any(line => line.counts() and line.was_passed_over)
}

// Bo has given or changed a price, or confirmed.
fn History.note_answer(edit self) {
  @quoted_at = server_time()
  for edit line in @model {
    if line.priced_for is not none and not line.counts() { line.was_passed_over = true }
  }
}

fn History.price(edit self, at: Int, cents: Cents) {
  price_line(@bo, @id, at + 1, Amount(Usd.units(cents)))
  if not @model[at].counts() or @model[at].cents != cents { @note_answer() }
  if not @model[at].counts() { @model[at].was_passed_over = false }
  @model[at].priced_for = @model[at].words
  @model[at].cents = cents
  @has_quote = true
}

// Takes the step on the server, and in the model.
fn History.take_step(edit self, step: Step) {
  size = @model.size
  match step {
    :add(words) if size < 6 => {
      _ = @ann.send(Server.lines.add(@id, words.name))
      @model.push(ModelLine { words })
      @edited_at = server_time()
    }
    :remove(pick) if size > 1 => {
      remove_line(@ann, @id, pick % size + 1)
      _ = @model.remove(pick % size)
      @has_lost_line = @has_quote
      @edited_at = server_time()
    }
    :add(_) | :remove(_) => {}
    :reword(pick, words) => {
      reword_line(@ann, @id, pick % size + 1, words.name)
      if @model[pick % size].words != words { @edited_at = server_time() }
      @model[pick % size].words = words
    }
    :move_last(pick) => {
      @ann.send(Server.lines.move(@id, line_at(@ann, @id, pick % size + 1).id, none))
      moved = @model.remove(pick % size)
      @model.push(moved)
    }
    :price(pick, cents) => @price(pick % size, cents)
    :price_the_rest(cents) => {
      for at in 0..size {
        if not @model[at].counts() { @price(at, cents) }
      }
    }
    :confirm => {
      expect @has_quote != (confirm_quote(@bo, @id) fails _)
      if @is_waiting() { @note_answer() }
      @has_lost_line = false
      for edit line in @model {
        if line.counts() { line.was_passed_over = false }
      }
    }
    :withdraw => {
      withdraw_quote(@bo, @id)
      for edit line in @model { line = ModelLine { words: line.words } }
      @has_quote = false
      @quoted_at = Moment.epoch()
      @has_lost_line = false
    }
  }
}

fn History.expected(self) -> Tally {
  Tally {
    current: @model.count(line => line.counts()),
    outdated: @model.count(line => line.priced_for is not none and not line.counts()),
    missing: @model.count(line => line.priced_for is none),
    total: Usd.units(@model.filter(line => line.counts()).sum(line => line.cents)),
    needs_confirming: @is_waiting(),
  }
}

fn History.check_sheet(self) {
  sheet = @bo.send(Server.quotes.sheet(@id))
  expect Tally(sheet.lines, sheet.needs_confirming) == @expected()
}

test "after any history, a quote adds up, and is accepted just if it's ready" (steps: List<Step>)
    with scenarios {
  set_time_limit(5m)
  play(() => {
    var history = History()
    (ann, bo, id) = (copy history.ann, copy history.bo, copy history.id)
    for step in steps {
      wait(1m)
      history.take_step(step)
      active_at = max(history.edited_at, history.quoted_at)
      expect was_active_at(ann, active_at) and was_active_at(bo, active_at) == history.has_quote
      history.check_sheet()
    }

    history.price(0, 100)  // so that there's a quote to try
    is_ready = history.is_ready()
    expect is_ready != (accept_quote(ann, id, "Bo") fails _)
    if not is_ready { return }

    agreed = bo.send(Server.agreements.one(id))
    expect agreed.total == history.expected().total
    expect agreed.prices.map(it => "{it.wording}") == history.model.map(it => "{it.words.name}")
  })
}

// A generated history seldom puts a wording back, so this tries each two steps around that.
test "whatever comes before and after a wording is put back, the quote waits just if it should"
    with scenarios {
  set_time_limit(5m)
  play(() => {
    var history = History()
    start = [Step.add(:drain), :add(:paint), :price_the_rest(100), :reword(0, :paint)]
    for step in start { history.take_step(step) }
    if each(false, true) { history.take_step(:remove(2)) }

    steps = [Step.price(0, 5), :price(1, 5), :price(1, 100), :reword(0, :drain), :confirm]
    for step in [steps[each(0..5)], Step.reword(0, :tile), steps[each(0..5)], :reword(0, :tile)] {
      history.take_step(step)
      history.check_sheet()
    }

    expect history.is_ready() != (accept_quote(history.ann, history.id, "Bo") fails _)
  })
}

// This tries each kind of step on a quote with each mix of what it can lack.
test "Bo hears of each edit that changes where he stands, and Ann when he makes it ready"
    with scenarios {
  set_time_limit(5m)
  play(() => {
    var history = History()
    for step in [Step.add(:drain), :add(:paint), :price_the_rest(100)] { history.take_step(step) }
    for step in [Step.remove(2), :reword(0, :paint), :price(1, 7), :add(:paint)] {
      if each(false, true) { history.take_step(step) }
    }

    wait(1m)
    (was_complete, was_ready, since) = (history.is_complete(), history.is_ready(), checkpoint())
    last = Pick(history.model.size - 1)
    is_by_ann = each(true, false)
    history.take_step(
      if is_by_ann {
        each(
          Step.add(:tile),
          Step.reword(0, :tile),
          Step.reword(0, :drain),
          Step.remove(0),
          Step.remove(last),
          Step.move_last(0),
        )
      } else {
        each(Step.price(0, 5), Step.price_the_rest(5), Step.confirm, Step.withdraw)
      }
    )

    has_changed = (history.is_complete(), history.is_ready()) != (was_complete, was_ready)
    expect mail_to("Bo", since).is_empty() != (has_changed and is_by_ann)
    expect mail_to("Ann", since).is_empty()
      != (has_changed and history.is_ready() and not is_by_ann)
  })
}
