// Plays generated histories of change orders against the real server, and compares it with a plain
// model that shares none of its code.
import server/scenarios { TestClient, wait }
import ../share/money { Amount, Usd }
import ./activity { server_time, was_active_at }
import ./agreements { accept_quote }
import ./approvals { approve_order, sign_order, work_of }
import ./jobs { posted }
import ./main { play }
import ./orders { add_work, cancel_order, drop_work, price_work, reword_work, undo_edit }
import ./profiles { homeowner, tradesperson }
import ./quotes { price_lines }

// With so few wordings, lines often share one or go back to an earlier one.
type Words = tile | drain | paint
type Pick = Int where 0 <= it <= 5
type Cents = Int where 0 <= it <= 100_000_000

type Edit = add(Words) | reword(Pick, Words) | drop(Pick) | undo(Pick) | cancel

type Step =
  | by_ann(Edit)
  | by_bo(Edit)
  | price(Pick, Cents)
  | sign
  | approve
  | price_the_rest_and_sign(Cents)

data Priced { words: Words, cents: Int }
data ModelLine { words: Words, agreed: Priced?, offered: Priced? = none, is_kept: Bool = true }

fn ModelLine.is_as_agreed(self) -> Bool { @agreed?.words == @words }

fn ModelLine.is_waiting(self) -> Bool {
  @is_kept and not @is_as_agreed() and @offered?.words != @words
}

type History {
  ann: TestClient,
  bo: TestClient,
  id: Text,
  work: List<Priced>,
  differences: List<Int> = [],
  open: List<ModelLine>? = none,
  is_signed: Bool = false,
  active_at: Moment,
}

fn History.lines(self) -> List<ModelLine> {
  @open else @work.map(it => ModelLine { words: it.words, agreed: it })
}

// `is_refused` is what the server made of the edit.
fn History.record(edit self, edited: List<ModelLine>, is_refused: Bool) {
  expect is_refused == edited.all(line => not line.is_kept)
  if is_refused or edited == @lines() { return }
  @active_at = server_time()
  @open = edited
  @is_signed = false
}

fn History.make_edit(edit self, party: TestClient, made: Edit) {
  var lines = @lines()
  match made {
    :add(words) => {
      lines.push(ModelLine { words, agreed: none })
      if lines.size <= 6 { @record(lines, add_work(party, @id, words.name) fails _) }
    }
    :reword(pick, words) => {
      at = pick % lines.size
      is_refused = reword_work(party, @id, at + 1, words.name) fails _
      lines[at].words = words
      if lines[at].is_kept { @record(lines, is_refused) } else { expect is_refused }
    }
    :drop(pick) => {
      at = pick % lines.size
      if lines[at].agreed is none { _ = lines.remove(at) } else { lines[at].is_kept = false }
      @record(lines, drop_work(party, @id, at + 1) fails _)
    }
    :undo(pick) => {
      at = pick % lines.size
      match (lines[at].is_kept, lines[at].agreed?.words) {
        (false, _) => lines[at].is_kept = true
        (true, some(words)) => lines[at].words = words
        (true, none) => _ = lines.remove(at)
      }

      @record(lines, undo_edit(party, @id, at + 1) fails _)
    }
    :cancel => {
      expect (@open is none) == (cancel_order(party, @id) fails _)
      if @open is not none { @active_at = server_time() }
      @open = none
      @is_signed = false
    }
  }
}

fn History.price(edit self, at: Int, cents: Cents) {
  var lines = @lines()
  is_refused = price_work(@bo, @id, at + 1, Amount(Usd.units(cents))) fails _
  lines[at].offered = Priced { words: lines[at].words, cents }
  if lines[at].is_kept and not lines[at].is_as_agreed() {
    @record(lines, is_refused)
  } else {
    expect is_refused
  }
}

fn History.sign(edit self) {
  was_signed = @is_signed
  is_changed = @lines().any(line => not line.is_kept or not line.is_as_agreed())
  @is_signed = is_changed and not @lines().any(line => line.is_waiting())
  expect @is_signed != (sign_order(@bo, @id) fails _)
  if @is_signed and not was_signed { @active_at = server_time() }
}

fn History.approve(edit self) {
  expect @is_signed != (approve_order(@ann, @id) fails _)
  if not @is_signed { return }

  kept = @lines().filter(line => line.is_kept)
  work = kept.filter_map(line => if line.is_as_agreed() { line.agreed } else { line.offered })
  @differences.push(work.sum(it => it.cents) - @work.sum(it => it.cents))
  @active_at = server_time()
  @work = work
  @open = none
  @is_signed = false
}

fn History.take_step(edit self, step: Step) {
  wait(1m)
  match step {
    :by_ann(made) => @make_edit(copy @ann, made)
    :by_bo(made) => @make_edit(copy @bo, made)
    :price(pick, cents) => @price(pick % @lines().size, cents)
    :sign => @sign()
    :approve => @approve()
    :price_the_rest_and_sign(cents) => {
      for at, line in @lines() {
        if line.is_waiting() { @price(at, cents) }
      }

      @sign()
    }
  }

  saved = work_of(@bo, @id)
  expect saved.prices.map(it => "{it.wording} {it.amount.units}")
    == @work.map(it => "{it.words.name} {it.cents}")
  expect saved.orders.map(it => it.difference.units) == @differences

  standing = @ann.send(Server.orders.standing(@id)) else panic("Ann has hired Bo")
  expect standing.total.units == 112_000 + @differences.sum()
  expect (standing.waiting_for is none) == (@open is none)
  expect (standing.waiting_for == :homeowner) == @is_signed
  expect was_active_at(@ann, @active_at) and was_active_at(@bo, @active_at)
}

// Each round ends by trying to settle the order, or few histories would get past their first.
test "after any history, the work is the agreement with its approved orders" (
  rounds: [(Step, Step, Step, Step); 4],
) with scenarios {
  set_time_limit(5m)
  play(() => {
    (ann, bo) = (homeowner("Ann"), tradesperson("Bo"))
    id = posted(ann, wordings: ["tile", "drain"])
    price_lines(bo, id, [640, 480])
    accept_quote(ann, id, "Bo")
    work: List<Priced> = [
      Priced { words: :tile, cents: 64_000 },
      Priced { words: :drain, cents: 48_000 },
    ]
    var history = History { ann, bo, id, work, active_at: server_time() }
    for (a, b, c, d) in rounds {
      for step in [a, b, c, :price_the_rest_and_sign(1_050), d, :approve] {
        history.take_step(step)
      }
    }
  })
}
