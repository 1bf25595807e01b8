// These tests break each rule in `State.rules` on purpose. The mutations never do, so nothing else
// would notice if a rule were weakened or removed.
import ../share/money { Usd }
import ../share/order { OrderLine, Status }
import ./samples {
  bos_business, drain_price, sample_agreement, sample_job, sample_people, sample_quote, tile_price,
  trading_as,
}

fn edit_job(edit db: State, make_edit: fn(edit Job)) { _ = db.jobs.update("job", make_edit) }

fn remove_drain(edit db: State) {
  edit_job(edit db, job => {
    job.lines.truncate(1)
    job.removals += 1
  })
}

fn put_quote(
  edit db: State,
  id: Str,
  drain: Price? = drain_price,
  owner: Str? = none,
  agreed_removals: Int? = 0,
) {
  quote = Quote { ..sample_quote(drain: drain), agreed_removals }
  db.quotes.put(("job", id), Private(owner else id, quote))
}

// Bo has priced all of Ann's job.
fn sample_state(stage: Stage = :open) -> State {
  var db = sample_people()
  db.jobs.insert("job", sample_job(stage))
  put_quote(edit db, "bo")
  db
}

// Returns the name of the rule that stops `user_id` from making this edit, or none if they may.
fn broken_rule(
  user_id: Str,
  role: Role = :member,
  before: State = sample_state(),
  make_edit: fn(edit State),
) -> Text? {
  var after = copy before, tx = saved_state.fake_tx(user_id, Moment.epoch(), role.rank())
  make_edit(edit after)
  saved_state.run_rules(before, after, edit tx)
  tx.broken_rule.map(broken => "{broken.text()}")
}

// ## Accounts

test "only staff can set someone else's name" {
  rule = "only staff can set someone else's name"
  expect broken_rule("ann", db => db.names.put("ann", "Ann")) is none
  expect broken_rule("bo", db => db.names.put("ann", "Ann")) == rule
  expect broken_rule("bo", role: :staff, db => db.names.put("ann", "Ann")) is none
}

test "each person chooses their own side, once" {
  rule = "each person chooses their own side, once"
  expect broken_rule("ed", db => db.profiles.put("ed", :homeowner)) is none
  expect broken_rule("bo", db => db.profiles.put("bo", trading_as("Bo & Sons"))) is none
  expect broken_rule("ann", db => db.profiles.put("ed", :homeowner)) == rule
  expect broken_rule("bo", db => db.profiles.put("bo", :homeowner)) == rule
  expect broken_rule("bo", db => db.profiles.remove("bo")) == rule
}

test "nobody takes another business's name, but older duplicates stay" {
  rule = "nobody takes another business's name"
  id = each("cy", "ed")
  expect broken_rule(id, db => db.profiles.put(id, trading_as("B.O."))) == rule

  var before = sample_state()
  before.profiles.put(id, trading_as("B.O."))
  edited = Business { name: "B.O.", phone: "555-0100", about: "" }
  expect broken_rule(id, before: before, db => db.profiles.put(id, :tradesperson(edited))) is none
  expect broken_rule(id, before: before, db => db.profiles.put(id, trading_as("bo"))) == rule
}

// ## Jobs

test "only its homeowner can write or change a job" {
  rule = "only its homeowner can write or change a job"
  expect broken_rule("di", db => db.jobs.put("new", sample_job(:draft, "di"))) is none
  expect broken_rule("bo", db => db.jobs.put("new", sample_job(:draft, "bo"))) == rule
  expect broken_rule("di", db => db.jobs.put("new", sample_job(:draft, "ann"))) == rule
  expect broken_rule("di", db => db.jobs.put("job", sample_job(:open, "di"))) == rule
  expect broken_rule("di", db => db.jobs.put("job", sample_job(:closed))) == rule
}

test "staff can close someone's job, and do nothing else to it" {
  rule = "only its homeowner can write or change a job"
  expect broken_rule("ed", role: :staff, db => db.jobs.put("job", sample_job(:closed))) is none
  emptied = Job { ..sample_job(each(Stage.open, Stage.closed)), lines: [] }
  expect broken_rule("ed", role: :admin, db => db.jobs.put("job", emptied)) == rule
  expect broken_rule("ed", role: :admin, db => force_agreement(edit db)) == rule

  // Tradespeople can read a closed job, so this would give a draft away.
  expect broken_rule(
    "ed",
    :admin,
    sample_state(:draft),
    db => db.jobs.put("job", sample_job(:closed)),
  ) == rule
}

test "no account gains a job past its limits, but one that's over keeps its jobs" {
  rule = "no account gains a job past its limits"
  var before = sample_state()
  for i in 0..1000 {
    before.jobs.put("{i}", sample_job(if i < 100 { :open } else { :draft }))
  }

  expect broken_rule("ann", before: before, db => db.jobs.put("new", sample_job(:draft))) == rule
  expect broken_rule("ann", before: before, db => db.jobs.put("999", sample_job(:open))) == rule
  expect broken_rule("ann", before: before, db => remove_drain(edit db)) is none
  expect broken_rule("ann", before: before, db => force_agreement(edit db)) is none
}

test "a draft is only posted or deleted" {
  (rule, before) = ("a draft is only posted or deleted", sample_state(:draft))
  expect broken_rule("ann", before: before, db => db.jobs.put("job", sample_job(:open))) is none
  expect broken_rule("ann", before: before, db => db.jobs.remove("job")) is none
  id = each("job", "new")
  expect broken_rule("ann", before: before, db => db.jobs.put(id, sample_job(:closed))) == rule
}

test "a posted job keeps its heading" {
  rule = "a posted job keeps its heading"
  expect broken_rule("ann", db => edit_job(edit db, job => job.lines[0].wording = "Other")) is none
  expect broken_rule("ann", db => edit_job(edit db, job => job.heading.area = "Far away")) == rule
  expect broken_rule("ann", db => db.jobs.put("job", sample_job(:draft))) == rule
  expect broken_rule("ann", db => db.jobs.remove("job")) == rule
}

test "an open job has at least one line" {
  rule = "an open job has at least one line"
  expect broken_rule("ann", db => edit_job(edit db, job => job.lines.clear())) == rule
}

test "an open job counts each removal" {
  rule = "an open job counts each removal"
  expect broken_rule("ann", db => remove_drain(edit db)) is none
  expect broken_rule("ann", db => edit_job(edit db, job => job.lines.truncate(1))) == rule
  expect broken_rule("ann", db => edit_job(edit db, job => job.lines[1].id = "other")) == rule
  expect broken_rule("ann", db => edit_job(edit db, job => job.removals -= 1)) == rule
}

test "an accepted or closed job never changes" {
  rule = "an accepted or closed job never changes"
  before = sample_state(each(Stage.accepted, Stage.closed))
  expect broken_rule("ann", before: before, db => db.jobs.put("job", sample_job(:open))) == rule
  expect rule == broken_rule("ann", before: before, db => {
    edit_job(edit db, job => job.lines[0].wording = "Other")
  })
}

test "each of a job's lines has its own id" {
  rule = "each of a job's lines has its own id"
  expect broken_rule("ann", db => edit_job(edit db, job => job.lines.reverse())) is none
  paint = Line { id: "tile", wording: "Paint" }
  expect broken_rule("ann", db => edit_job(edit db, job => job.lines.push(paint))) == rule
  twice = Job { ..sample_job(:draft), lines: sample_job(:draft).lines + sample_job(:draft).lines }
  expect broken_rule("ann", db => db.jobs.put("new", twice)) == rule
}

// ## Quotes

const outdated_price = Price { wording: "Move drain a little", amount: 650 }

test "only its tradesperson can write or change a quote" {
  rule = "only its tradesperson can write or change a quote"
  expect broken_rule("cy", db => put_quote(edit db, "cy")) is none
  expect broken_rule("ann", db => put_quote(edit db, "ann")) == rule
  expect broken_rule("cy", db => put_quote(edit db, "cy", owner: "bo")) == rule
  expect broken_rule(each("ann", "cy"), db => put_quote(edit db, "bo", drain: none)) == rule
  expect broken_rule("cy", db => db.quotes.remove(("job", "bo"))) == rule
}

test "a quote only changes while its job is open" {
  rule = "a quote only changes while its job is open"
  before = sample_state(each(Stage.draft, Stage.accepted, Stage.closed))
  expect broken_rule("cy", before: before, db => put_quote(edit db, "cy")) == rule
  expect broken_rule("bo", before: before, db => db.quotes.remove(("job", "bo"))) == rule
}

test "a price is given against its line's wording" {
  rule = "a price is given against its line's wording"
  (id, price) = (each("bo", "cy"), each(outdated_price, tile_price))
  expect broken_rule(id, db => put_quote(edit db, id, drain: price)) == rule
}

test "a quote never loses a price, though it can be withdrawn whole" {
  expect broken_rule("bo", db => put_quote(edit db, "bo", drain: none))
    == "a quote never loses a price"
  expect broken_rule("bo", db => put_quote(edit db, "bo", Price { ..drain_price, amount: 1 }))
    is none
  expect broken_rule("bo", db => db.quotes.remove(("job", "bo"))) is none
}

test "a quote doesn't grow past its limit" {
  (count, rule) = (each(199, 200), "a quote doesn't grow past its limit")
  var before = sample_state(), quote = Quote { prices: Map(), updated_at: Moment.epoch() }
  for i in 0..count { quote.prices["removed {i}"] = tile_price }
  before.quotes.put(("job", "bo"), Private("bo", quote))
  quote.prices["tile"] = tile_price
  broken =
    broken_rule("bo", before: before, db => db.quotes.put(("job", "bo"), Private("bo", quote)))
  expect if count == 199 { broken is none } else { broken == rule }
}

// ## Confirming

test "nobody agrees to a removal in advance, or for someone else" {
  rule = "nobody agrees to a removal in advance"
  expect broken_rule("cy", db => put_quote(edit db, "cy", agreed_removals: each(some(1), none)))
    == rule

  var before = sample_state()
  remove_drain(edit before)
  expect broken_rule("bo", before: before, db => put_quote(edit db, "bo", agreed_removals: 1))
    is none
  expect broken_rule("bo", before: before, db => put_quote(edit db, "bo", agreed_removals: 2))
    == rule
  expect broken_rule("ann", before: before, db => put_quote(edit db, "bo", agreed_removals: 1))
    == "only its tradesperson can write or change a quote"
}

fn set_drain_aside(edit db: State) {
  quote = contents(db.quotes.get(("job", "bo"))) else panic("Bo has a quote")
  db.quotes.put(("job", "bo"), Private("bo", Quote { ..quote, set_aside: ["drain"] }))
}

test "pricing or confirming sets aside each outdated price, and it stays that way" {
  rule = "pricing or confirming sets aside each outdated price"
  var before = sample_state()
  edit_job(edit before, job => {
    job.lines[0].wording = "Remove the wall"
    job.removals = 1
  })

  cheaper = Price { ..drain_price, amount: 1 }
  expect broken_rule("bo", before: before, db => put_quote(edit db, "bo", cheaper)) == rule
  expect broken_rule("bo", before: before, db => put_quote(edit db, "bo", agreed_removals: 1))
    == rule

  var reworded = sample_state()
  edit_job(edit reworded, job => job.lines[1].wording = "Cap drain")
  expect broken_rule("bo", before: reworded, db => set_drain_aside(edit db)) is none
  set_drain_aside(edit reworded)
  expect broken_rule("bo", before: reworded, db => put_quote(edit db, "bo")) == rule
}

test "an older quote needs confirming if its job was open, and had lost a line that it priced" {
  (stage, line_count) = (each(Stage.open, Stage.accepted, Stage.closed), each(1, 2))
  Job { owner_id, heading, lines, since, .. } = sample_job(stage)
  job = Job.upgrade(JobV1 { owner_id, heading, lines: lines[..line_count], stage, since })
  quote = sample_quote(drain: none)
  expect not quote.needs_confirming(job)
  expect if stage is :open {
    quote.needs_confirming(Job { ..job, removals: job.removals + 1 })
  }

  expect sample_quote().needs_confirming(job) == (stage is :open and line_count == 1)
}

// ## Agreements

// Accepts a quote without any of the mutation's checks.
fn force_agreement(
  edit db: State,
  hired_id: Str = "bo",
  prices: List<Price> = [tile_price, drain_price],
  total: Usd = 1050,
  business: Business = bos_business,
) {
  agreed = Agreement { ..sample_agreement(), business, prices, total }
  db.agreements.put("job", Private(hired_id, agreed))
  edit_job(edit db, job => job.stage = :accepted)
}

const matches_quote = "an agreement is a complete quote for the job as it's worded"

test "an agreement has the hired tradesperson's prices, all of them, and their sum" {
  cheaper = Price { ..drain_price, amount: 1 }
  expect broken_rule("ann", db => force_agreement(edit db)) is none
  expect broken_rule("ann", db => force_agreement(edit db, total: 1049.99)) == matches_quote
  expect broken_rule("ann", db => force_agreement(edit db, "cy")) == matches_quote
  expect broken_rule("ann", db => force_agreement(edit db, "bo", [tile_price], 400))
    == matches_quote
  expect broken_rule("ann", db => force_agreement(edit db, "bo", [tile_price, cheaper], 401))
    == matches_quote
}

test "an agreement has the hired tradesperson's business" {
  other =
    each(Business { ..bos_business, name: "cy" }, Business { ..bos_business, phone: "555-0199" })
  expect broken_rule("ann", db => force_agreement(edit db, business: other))
    == "an agreement has the hired tradesperson's business"
}

test "a quote with an outdated or missing price can't become an agreement" {
  var before = sample_state()
  put_quote(edit before, "bo", drain: each(some(outdated_price), none))
  prices: List<Price> = [tile_price, each(outdated_price, drain_price)]
  expect broken_rule("ann", before: before, db => force_agreement(edit db, "bo", prices))
    == matches_quote
}

test "an acceptance can't get past an outdated price by removing or rewording its line" {
  var before = sample_state()
  put_quote(edit before, "bo", drain: outdated_price)
  expect matches_quote == broken_rule("ann", before: before, db => {
    remove_drain(edit db)
    force_agreement(edit db, "bo", [tile_price], 400)
  })

  expect matches_quote == broken_rule("ann", before: before, db => {
    edit_job(edit db, job => job.lines[1].wording = outdated_price.wording)
    force_agreement(edit db, "bo", [tile_price, outdated_price])
  })
}

test "nobody is hired for a shorter job until they confirm it" {
  var before = sample_state()
  remove_drain(edit before)
  expect broken_rule("ann", before: before, db => force_agreement(edit db, "bo", [tile_price], 400))
    == "nobody is hired while their quote needs confirming"
  put_quote(edit before, "bo", agreed_removals: 1)
  expect broken_rule("ann", before: before, db => force_agreement(edit db, "bo", [tile_price], 400))
    is none
}

test "nobody is hired at a price that they had set aside" {
  var before = sample_state()
  set_drain_aside(edit before)
  expect broken_rule("ann", before: before, db => force_agreement(edit db))
    == "nobody is hired while their quote needs confirming"
}

test "an accepted job has the same lines and heading as its agreement" {
  expect matches_quote == broken_rule("ann", db => {
    force_agreement(edit db)
    edit_job(edit db, job => job.lines[0].wording = "Other")
  })

  var retitled = sample_state()
  edit_job(edit retitled, job => job.heading.title = "Kitchen")
  expect broken_rule("ann", before: retitled, db => force_agreement(edit db)) == matches_quote
}

test "a job is accepted by its homeowner, together with its agreement" {
  expect broken_rule("bo", db => force_agreement(edit db))
    == "only its homeowner can write or change a job"
  expect broken_rule("ann", db => db.jobs.put("job", sample_job(:accepted)))
    == "an accepted job has an agreement"
  expect matches_quote == broken_rule("ann", db => {
    force_agreement(edit db)
    edit_job(edit db, job => job.stage = :open)
  })
}

test "an agreement never changes" {
  rule = "an agreement never changes"
  var before = sample_state()
  force_agreement(edit before)
  id = each("ann", "bo")
  expect broken_rule(id, before: before, db => force_agreement(edit db, total: 1)) == rule
  expect broken_rule(id, :admin, before, db => db.agreements.remove("job")) == rule
}

// ## Change orders

// Ann has hired Bo.
fn hired_state() -> State {
  var db = sample_state()
  force_agreement(edit db)
  db
}

const niche_price = Price { wording: "Fit a niche", amount: 300 }

// An order that adds a niche to the sample agreement.
fn niche_order(revision: Int = 1, status: Status = :unsigned, price: Price? = none) -> Order {
  lines: List<OrderLine> = [
    OrderLine { id: "tile", agreed: tile_price, wording: tile_price.wording },
    OrderLine { id: "drain", agreed: drain_price, wording: drain_price.wording },
    OrderLine { id: "niche", agreed: none, wording: niche_price.wording, price },
  ]
  Order { revision, status, lines, changed_at: Moment.epoch() }
}

fn put_order(edit db: State, saved: Order, owner: Str = "bo") {
  db.orders.put("job", Private(owner, saved))
}

test "only an agreement's two parties can change its order" {
  rule = "only an agreement's two parties can change its order"
  (party, outsider) = (each("ann", "bo"), each("cy", "di"))
  var before = hired_state()
  expect broken_rule(party, before: before, db => put_order(edit db, niche_order())) is none
  expect broken_rule(outsider, :admin, before, db => put_order(edit db, niche_order())) == rule
  expect broken_rule(party, before: before, db => put_order(edit db, niche_order(), "cy")) == rule
  expect broken_rule(party, db => put_order(edit db, niche_order())) == rule

  put_order(edit before, niche_order())
  expect broken_rule(party, before: before, db => db.orders.remove("job")) == rule
}

// Returns the rule that stops `user_id` from replacing one order with another.
fn broken_by_order(user_id: Str, was: Order, saved: Order) -> Text? {
  var before = hired_state()
  put_order(edit before, was)
  broken_rule(user_id, before: before, db => put_order(edit db, saved))
}

test "only its tradesperson prices an order, and against its line's wording" {
  rule = "only its tradesperson prices an order, and against its line's wording"
  priced = niche_order(2, price: niche_price)
  expect broken_by_order("bo", niche_order(), priced) is none
  expect broken_by_order("ann", niche_order(), priced) == rule
  expect broken_by_order("bo", niche_order(), niche_order(2, price: tile_price)) == rule

  var reworded = niche_order(3, price: niche_price)
  reworded.lines[2].wording = "Fit two niches"
  expect broken_by_order("ann", priced, reworded) is none
  reworded.lines[2].price = Price { ..niche_price, wording: "Fit two niches" }
  expect broken_by_order("ann", priced, reworded) == rule
}

test "its tradesperson signs an order that's ready, and any change removes that" {
  rule = "its tradesperson signs an order that's ready, and any change removes that"
  (priced, signed) = (niche_order(price: niche_price), niche_order(1, :signed, niche_price))
  expect broken_by_order("bo", priced, signed) is none
  expect broken_by_order("ann", priced, signed) == rule
  expect broken_by_order("bo", niche_order(), niche_order(1, :signed)) == rule
  expect broken_by_order("bo", niche_order(), signed) == rule
  expect broken_by_order("bo", priced, Order { ..signed, changed_at: Moment.epoch() + 1s }) == rule

  var dropped = copy signed
  dropped.lines[0].is_dropped = true
  id = each("ann", "bo")
  expect broken_by_order(id, signed, Order { ..dropped, revision: 2, status: :unsigned }) is none
  expect broken_by_order(id, signed, Order { ..dropped, revision: each(1, 2) }) == rule
  expect broken_by_order(id, signed, Order { ..dropped, status: :unsigned }) == rule
}

// Bo has signed for the niche.
fn signed_state() -> State {
  var db = hired_state()
  put_order(edit db, niche_order(1, :signed, niche_price))
  db
}

const niche_approved = ApprovedOrder {
  changes: [:added(niche_price)],
  difference: 300,
  total: 1350,
  approved_at: Moment.epoch(),
}

const work_with_niche = Work {
  orders: [niche_approved],
  prices: [tile_price, drain_price, niche_price],
}

// Approves an order without any of the mutation's checks.
fn force_approval(edit db: State, saved: Work = work_with_niche, owner: Str = "bo") {
  db.work.put("job", Private(owner, saved))
  put_order(edit db, Order { revision: 9 })
}

const only_approvals = "the work only changes as its homeowner approves a signed order"

test "the work only changes as its homeowner approves a signed order" {
  var before = signed_state()
  expect broken_rule("ann", before: before, db => force_approval(edit db)) is none
  expect broken_rule("bo", before: before, db => force_approval(edit db)) == only_approvals
  expect broken_rule("ann", before: before, db => force_approval(edit db, owner: "cy"))
    == only_approvals

  // This would leave the order to be approved again.
  expect only_approvals
    == broken_rule("ann", before: before, db => db.work.put("job", Private("bo", work_with_niche)))

  put_order(edit before, niche_order(price: niche_price))
  expect broken_rule("ann", before: before, db => force_approval(edit db)) == only_approvals
}

test "what's approved is exactly what was signed" {
  forged = each(
    Work { ..work_with_niche, prices: [tile_price, niche_price, drain_price] },
    Work { ..work_with_niche, orders: [] },
    Work { ..work_with_niche, orders: [ApprovedOrder { ..niche_approved, difference: 3 }] },
    Work { ..work_with_niche, orders: [ApprovedOrder { ..niche_approved, changes: [] }] },
  )
  expect broken_rule("ann", before: signed_state(), db => force_approval(edit db, forged))
    == only_approvals
}

test "an approved order never changes, and the next follows on from it" {
  var before = signed_state()
  force_approval(edit before)
  expect broken_rule("ann", :admin, before, db => db.work.remove("job")) == only_approvals

  var second = niche_order(1, :signed)
  second.lines[2] = OrderLine { ..second.lines[2], agreed: niche_price, is_dropped: true }
  put_order(edit before, second)
  var saved = Work {
    orders: [niche_approved, ApprovedOrder(second.terms(), Moment.epoch())],
    prices: [tile_price, drain_price],
  }

  expect broken_rule("ann", before: before, db => force_approval(edit db, saved)) is none
  saved.orders[0].approved_at = Moment.epoch() + 1s
  expect broken_rule("ann", before: before, db => force_approval(edit db, saved)) == only_approvals

  // This one was written against the agreement.
  put_order(edit before, niche_order(1, :signed, niche_price))
  twice = Work { ..work_with_niche, orders: [niche_approved, niche_approved] }
  expect broken_rule("ann", before: before, db => force_approval(edit db, twice)) == only_approvals
}

test "the current total is the original plus every approved difference" {
  // An unpriced line would leave the work, and be in no change.
  var before = hired_state(), unready = niche_order(1, :signed, niche_price)
  unready.lines[0].wording = "Remove the wall"
  put_order(edit before, unready)
  saved = Work {
    orders: [ApprovedOrder(unready.terms(), Moment.epoch())],
    prices: unready.new_prices(),
  }

  expect broken_rule("ann", before: before, db => force_approval(edit db, saved))
    == "the current total is the original plus every approved difference"
}

test "a job has up to 25 approved orders" {
  var before = signed_state()
  earlier = List.filled(25, ApprovedOrder { ..niche_approved, difference: 0 })
  before.work.put("job", Private("bo", Work { orders: earlier, prices: [tile_price, drain_price] }))
  saved = Work { ..work_with_niche, orders: earlier + [niche_approved] }
  expect broken_rule("ann", before: before, db => force_approval(edit db, saved))
    == "an order leaves the work within its limits"
}

test "an order leaves the work with 1 to 60 lines" {
  count = each(0, 1, 60, 61)
  lines = List.filled_by(count, i => OrderLine { id: "{i}", agreed: none, wording: "Paint" })
  broken = broken_rule("ann", before: hired_state(), db => {
    put_order(edit db, Order { ..niche_order(), lines })
  })

  expect if count is 1 | 60 {
    broken is none
  } else {
    broken == "an order leaves the work within its limits"
  }
}

// ## Wordings and notes

const misleading = "Lay \u{202e}21 tiles"

test "a job's new wordings and notes are drawn as they're saved" {
  rule = "a job's new wordings and notes are drawn as they're saved"
  expect broken_rule("ann", db => edit_job(edit db, job => job.lines[0].wording = misleading))
    == rule
  noted = Price { ..drain_price, note: misleading }
  expect broken_rule("bo", db => put_quote(edit db, "bo", noted)) == rule
}

test "an order's new wordings and notes are drawn as they're saved" {
  rule = "an order's new wordings and notes are drawn as they're saved"
  var reworded = niche_order(2)
  reworded.lines[each(0, 2)].wording = misleading
  expect broken_by_order("ann", niche_order(), reworded) == rule
  noted = niche_order(2, price: Price { ..niche_price, note: misleading })
  expect broken_by_order("bo", niche_order(), noted) == rule
}

// ## Conversations

test "only its two parties can write in a conversation" {
  rule = "only its two parties can write in a conversation"
  (bos, cys) = (Private("bo", Thread {}), Private("cy", Thread {}))
  expect broken_rule(each("ann", "bo"), db => db.threads.put(("job", "bo"), bos)) is none
  expect broken_rule(each("cy", "di"), db => db.threads.put(("job", "bo"), bos)) == rule
  expect broken_rule("bo", db => db.threads.put(("job", "bo"), cys)) == rule
  expect broken_rule("di", db => db.threads.put(("job", "di"), Private("di", Thread {}))) == rule
}

const keeps_messages = "a message is never rewritten, removed or forged"
const question = Message { author: :tradesperson, text: "Which floor?", sent_at: Moment.epoch() }
const reply = Message { author: :homeowner, text: "The second.", sent_at: Moment.epoch() }

// Bo has asked his question and Ann has replied. Then `user_id` saves `messages` in their place.
fn broken_by_saving(user_id: Str, messages: List<Message>) -> Text? {
  var before = sample_state()
  before.threads.put(("job", "bo"), Private("bo", Thread { messages: [question, reply] }))
  broken_rule(user_id, before: before, db => {
    db.threads.put(("job", "bo"), Private("bo", Thread { messages }))
  })
}

test "neither party can rewrite, reorder or remove a message" {
  id = each("ann", "bo")
  expect broken_by_saving(id, [Message { ..question, text: "It's free." }, reply]) == keeps_messages
  expect broken_by_saving(id, [question, Message { ..reply, author: :tradesperson }])
    == keeps_messages
  expect broken_by_saving(id, [reply, question]) == keeps_messages
  expect broken_by_saving(id, [each(question, reply)]) == keeps_messages
}

test "a new message is from whoever saves it, and is sent now and unread" {
  expect broken_by_saving("ann", [question, reply, reply]) is none
  expect broken_by_saving("bo", [question, reply, question]) is none
  expect broken_by_saving("ann", [question, reply, question]) == keeps_messages
  forged = each(
    reply,
    Message { ..question, sent_at: Moment.epoch() + 1s },
    Message { ..question, is_read: true },
  )
  expect broken_by_saving("bo", [question, reply, forged]) == keeps_messages
}

test "only its reader marks a message as read" {
  marked: List<Message> = [Message { ..question, is_read: true }, reply]
  expect broken_by_saving("ann", marked) is none
  expect broken_by_saving("bo", marked) == keeps_messages
}

fn put_thread(edit db: State, id: Str, messages: List<Message>) {
  db.threads.put(("job", id), Private(id, Thread { messages }))
}

test "nobody writes in an ended conversation, though it can be marked as read" {
  (rule, is_awarded) = ("nobody writes in an ended conversation", each(true, false))
  var before = sample_state()
  put_thread(edit before, "cy", [reply])
  if is_awarded {
    force_agreement(edit before)
  } else {
    before.jobs.put("job", sample_job(:closed))
  }

  expect broken_rule("cy", before: before, db => put_thread(edit db, "cy", [reply, question]))
    == rule
  expect broken_rule("ann", before: before, db => put_thread(edit db, "cy", [reply, reply])) == rule

  marked = Message { ..reply, is_read: true }
  expect broken_rule("cy", before: before, db => put_thread(edit db, "cy", [marked])) is none
  by_bo = broken_rule("bo", before: before, db => put_thread(edit db, "bo", [question]))
  expect if is_awarded { by_bo is none } else { by_bo == rule }
}
