import calls { Edit, Seen }
import test_tabs { css }
import time
import server/backend { fake_user }
import server/private_rows { Private }
import server/saved_state { fake_tx }
import server/scenarios { TestClient, checkpoint, kill, start, wait }
import ../share/job { Heading }
import ./agreements { accept_quote }
import ./approvals { approve_order, sign_order }
import ./jobs { drafted, posted, seen_job }
import ./lines { line_at, remove_line, reword_line }
import ./main { play }
import ./messages { first_conversation, read_all, say }
import ./people { disable }
import ./profiles { business_of, homeowner, tradesperson }
import ./quotes { confirm_quote, price_line, price_lines, seen_line, withdraw_quote }
import ./samples { sample_agreement, sample_job, sample_people, sample_quote, tile_price }
import ./scenes { priced_niche, race }
import ./state { Message, Quote, Thread }
import ./orders { add_work, cancel_order, drop_work, price_work, reword_work, undo_edit }
import ./overview { Overview }
import ../share/agreement { Agreement }
import ../share/order { ApprovedOrder, Order, Work }
import ../share/pricing { Line, Price, QuotedLine }
import ../share/profile { Business }
import ./offers

// A time of day, such as "09:10", on the day that a scene starts.
fn today_at(clock: Str) -> Moment {
  time.parse("2027-03-01T{clock}:00Z") else panic("not a time")
}

pub fn server_time() -> Moment { Moment.from_ms(checkpoint().at) }

fn wait_until(clock: Str) { wait(today_at(clock) - server_time()) }

// Ann posts the fence at 9:00, the shower at 9:10 and the roof at 9:20. Bo is a tradesperson.
data Morning { ann: TestClient, bo: TestClient, fence: Text, shower: Text, roof: Text }

fn Morning.new() -> Morning {
  (ann, bo) = (homeowner("Ann"), tradesperson("Bo"))
  fence = posted(ann, "Fence")
  wait_until("09:10")
  shower = posted(ann, "Shower")
  wait_until("09:20")
  Morning { ann, bo, fence, shower, roof: posted(ann, "Roof") }
}

// Each row's title and latest activity, in order.
fn rows_of(shown: Overview) -> List<(Text, Moment)> {
  match shown {
    :newcomer => []
    :homeowner(jobs) => jobs.map(it => ("{it.heading.title}", it.active_at))
    :tradesperson(listings) => listings.map(it => ("{it.heading.title}", it.active_at))
  }
}

fn describe(rows: [(Text, Moment)]) -> Text {
  rows.map(((title, at)) => "{title} {"{at}"[11..16]}").join(", ")
}

// Such as "Roof 09:20, Fence 09:00", with every group together.
fn list_of(person: TestClient) -> Text { describe(rows_of(person.send(Server.overview.mine()))) }

// Whether someone's list has one row, whose activity was in the half minute up to `at`.
pub fn was_active_at(person: TestClient, at: Moment) -> Bool {
  rows_of(person.send(Server.overview.mine())) is [(_, shown)] and at - 30s < shown <= at
}

// The groups and titles that someone's first screen shows.
fn groups_of(person: TestClient) -> Text {
  tab = person.open_tab("/")
  shown = tab.texts(css("main h2, .job-name a")).join(", ")
  tab.close()
  shown
}

// ## The job itself

test "starting, editing, posting and closing a job are activity" with scenarios {
  play(() => {
    ann = homeowner("Ann")
    fence = drafted(ann, "Fence", [])
    wait_until("09:10")
    _ = drafted(ann, "Shower", [])
    expect list_of(ann) == "Shower 09:10, Fence 09:00"

    wait_until("09:20")
    was = seen_job(ann, fence).value.heading
    _ = ann.send(Server.jobs.edit_heading(fence, Edit.of(was, was)))
    expect list_of(ann) == "Shower 09:10, Fence 09:00"
    edited = each(
      Heading { ..was, title: "Gate" },
      Heading { ..was, area: "Oakdale" },
      Heading { ..was, trade: :outdoors },
    )
    _ = ann.send(Server.jobs.edit_heading(fence, Edit.of(was, edited)))
    expect list_of(ann) == "{edited.title} 09:20, Shower 09:10"

    wait_until("09:30")
    _ = ann.send(Server.lines.add(fence, "Paint"))
    expect list_of(ann) == "{edited.title} 09:30, Shower 09:10"
    wait_until("09:40")
    ann.send(Server.jobs.post(seen_job(ann, fence)))
    expect list_of(ann) == "{edited.title} 09:40, Shower 09:10"
    wait_until("09:50")
    ann.send(Server.jobs.close(seen_job(ann, fence)))
    expect list_of(ann) == "{edited.title} 09:50, Shower 09:10"
  })
}

test "adding, rewording or removing a line puts its job first in both lists" with scenarios {
  play(() => {
    Morning { ann, bo, fence, roof, .. } = Morning()
    for id in [fence, roof] { price_line(bo, id, 1, 100) }
    wait_until("10:00")
    match each(1, 2, 3) {
      1 => _ = ann.send(Server.lines.add(fence, "Paint"))
      2 => reword_line(ann, fence, 2, "Cap the drain")
      else => remove_line(ann, fence, 2)
    }

    expect list_of(ann) == "Fence 10:00, Roof 09:20, Shower 09:10"
    expect list_of(bo) == "Fence 10:00, Roof 09:20"
  })
}

test "jobs that close together keep the newest first" with scenarios, test_tabs {
  play(() => {
    Morning { bo, fence, shower, roof, .. } = Morning()
    for id in [shower, roof, fence] { price_line(bo, id, 1, 100) }
    wait_until("10:00")
    disable("Ann")
    expect list_of(bo) == "Roof 10:00, Shower 10:00, Fence 10:00"
    expect groups_of(bo) == "No longer open, Roof, Shower, Fence"
  })
}

test "each list's rows give their activity, which keeps up with the clock and with others"
    with scenarios, test_tabs {
  play(() => {
    Morning { ann, bo, fence, roof, .. } = Morning()
    for id in [fence, roof] { price_line(bo, id, 1, 100) }
    tabs = [ann.open_tab("/"), bo.open_tab("/")]
    wait_until("09:30")
    reword_line(ann, fence, 2, "Cap the drain")
    wait(5m + 30s)
    expect tabs.map(tab => tab.texts(css(".job-name a, .activity")).join(", ")) == [
      "Fence, Active 5 minutes ago, Roof, Active 15 minutes ago, Shower, Active 25 minutes ago",
      "Fence, Active 5 minutes ago, Roof, Active 15 minutes ago",
    ]
  })
}

test "as minutes pass, no row reads as older than the one below it" with scenarios, test_tabs {
  play(() => {
    Morning { ann, fence, shower, roof, .. } = Morning()
    tab = ann.open_tab("/")
    for id in [roof, fence, shower] {
      wait(7s)
      reword_line(ann, id, 2, "Cap the drain")
    }

    wait(15s)
    expect tab.texts(css(".job-name a")) == ["Shower", "Fence", "Roof"]
    for _ in 0..90 {
      wait(2s)
      minutes = tab.texts(css(".activity time")).map(text => {
        if text == "now" { 0 } else { text.cut(' ').0.to_int() else panic("not minutes") }
      })

      expect minutes.size == 3 and minutes == minutes.sorted()
    }
  })
}

// ## Quotes and conversations

test "a price puts its job first, but not on the board" with scenarios, test_tabs {
  play(() => {
    Morning { ann, bo, fence, .. } = Morning()
    expect groups_of(ann) == "Getting quotes, Roof, Shower, Fence"
    wait_until("10:00")
    price_line(bo, fence, 1, 100)
    wait_until("12:01")
    expect groups_of(ann) == "Getting quotes, Fence, Roof, Shower"
    for person in [ann, bo] {
      expect person.open_tab("/").texts(css("li:first-child .job-name small"))
        == ["Plumbing · Maplewood · Posted 3 hours ago", "Active 2 hours ago"]
    }

    board = bo.open_tab("/board")
    expect board.texts(css(".job-name a")) == ["Roof", "Shower", "Fence"]
    expect not board.screen().contains("Active")
  })
}

test "prices, messages, edits and confirmations order each group, after a restart too"
    with scenarios, test_tabs {
  play(() => {
    Morning { ann, bo, fence, shower, roof } = Morning()
    for (clock, id) in [("10:00", roof), ("10:10", shower), ("10:20", fence)] {
      wait_until(clock)
      price_lines(bo, id, [1, 2, 3])
    }

    expect both_lists(ann, bo) == "Fence 10:20, Shower 10:10, Roof 10:00"
    wait_until("11:00")
    say(ann, roof, "When could you start?")
    expect both_lists(ann, bo) == "Roof 11:00, Fence 10:20, Shower 10:10"

    wait_until("11:10")
    reword_line(ann, shower, 2, "Cap the drain")
    wait_until("11:20")
    remove_line(ann, fence, 3)
    expect groups_of(ann) == "Getting quotes, Fence, Shower, Roof"
    expect groups_of(bo) == "Needs your answer, Fence, Shower, With the homeowner, Roof"

    wait_until("11:30")
    price_line(bo, shower, 2, 2)  // the same amount, for new wording
    wait_until("11:40")
    confirm_quote(bo, fence)
    expect both_lists(ann, bo) == "Fence 11:40, Shower 11:30, Roof 11:00"

    before = [ann, bo].map(person => person.send(Server.overview.mine()))
    wait_until("12:00")
    kill()
    start([])
    expect [ann, bo].map(person => person.send(Server.overview.mine())) == before
    expect groups_of(ann) == "Getting quotes, Fence, Shower, Roof"
    expect groups_of(bo) == "With the homeowner, Fence, Shower, Roof"
  })
}

// What the two lists have, which has to be the same.
fn both_lists(ann: TestClient, bo: TestClient) -> Text {
  expect list_of(bo) == list_of(ann)
  list_of(ann)
}

test "reading, reordering, refusals and saving things as they are aren't activity"
    with scenarios, test_tabs {
  play(() => {
    Morning { ann, bo, fence, .. } = Morning()
    wait_until("10:00")
    price_lines(bo, fence, [1, 2, 3])
    wait_until("10:05")
    say(ann, fence, "When could you start?")

    wait_until("11:00")
    _ = (ann.open_tab("/jobs/{fence}"), bo.open_tab("/board/{fence}"))
    read_all(bo, fence)
    expect first_conversation(bo, fence).unread == 0
    price_line(bo, fence, 1, 1)
    confirm_quote(bo, fence)
    expect status_of_pricing(bo, fence, "1") == 200
    expect status_of_pricing(bo, fence, "1000001") == 400
    business = business_of("Bo")
    _ = bo.send(Server.profiles.edit_business(Edit.of(business, Business {
      ..business,
      phone: "555-0199",
    })))

    ann.send(Server.lines.move(fence, line_at(ann, fence, 1).id, none))
    reword_line(ann, fence, 1, each("Move the drain", " Move the drain "))
    expect ann.send(Server.jobs.post(seen_job(ann, fence))) fails e and e.kind is :invalid
    expect list_of(ann) == "Fence 10:05, Roof 09:20, Shower 09:10"
    expect list_of(bo) == "Fence 10:05"

    // The quote's card still says when a price was last saved.
    expect ann.send(Server.offers.received(fence))[0].updated_at >= today_at("11:00")

    price_line(bo, fence, 3, 1, "A new note")
    expect list_of(bo) == "Fence 11:00"
  })
}

// Prices the first line with an amount that the page's type may not allow.
fn status_of_pricing(trade: TestClient, id: Str, amount: Str) -> Int {
  call = trade.new_call(Server.quotes.set_price(id, seen_line(trade, id, 1), 0, 777, ""))
  trade.post("/_calls/quotes/set_price", call.body.replace("777.00", amount)).status()
}

test "a withdrawn quote stops being activity, though its messages don't" with scenarios {
  play(() => {
    Morning { ann, bo, fence, shower, .. } = Morning()
    wait_until("10:00")
    price_line(bo, fence, 1, 100)
    wait_until("11:00")
    withdraw_quote(bo, fence)
    expect list_of(ann) == "Roof 09:20, Shower 09:10, Fence 09:00"
    expect list_of(bo) == ""

    price_line(bo, shower, 1, 100)
    remove_line(ann, shower, 3)
    wait_until("11:10")
    say(bo, shower, "Why was that taken out?")
    wait_until("11:20")
    confirm_quote(bo, shower)
    wait_until("11:30")
    withdraw_quote(bo, shower)
    expect list_of(ann) == "Shower 11:10, Roof 09:20, Fence 09:00"
    expect list_of(bo) == "Shower 11:10"
  })
}

test "what passes between the homeowner and a rival doesn't move a tradesperson's row"
    with scenarios {
  play(() => {
    (Morning { ann, bo, fence, roof, .. }, cy) = (Morning(), tradesperson("Cy"))
    wait_until("09:30")
    for id in [fence, roof] { price_line(cy, id, 1, 100) }
    wait_until("10:00")
    price_line(bo, fence, 1, 90)
    expect list_of(ann) == "Fence 10:00, Roof 09:30, Shower 09:10"
    wait_until("10:10")
    bo_id = first_conversation(bo, fence).tradesperson_id
    ann.send(Server.messages.send(fence, bo_id, "When could you start?"))
    expect list_of(ann) == "Fence 10:10, Roof 09:30, Shower 09:10"
    expect list_of(cy) == "Roof 09:30, Fence 09:30"
  })
}

test "a withdrawal takes away no activity that comes at the same time" with scenarios {
  play(() => {
    (Morning { ann, bo, fence, .. }, cy) = (Morning(), tradesperson("Cy"))
    price_line(cy, fence, 1, 100)
    pricing_call = Server.quotes.set_price(fence, seen_line(bo, fence, 1), 0, 90, "")
    withdrawal = Server.quotes.withdraw(fence, Seen.of(cy.send(Server.quotes.sheet(fence)).lines))
    moving = Server.lines.move(fence, line_at(ann, fence, 3).id, none)
    wait_until("10:00")
    replies = race([bo.new_call(pricing_call), cy.new_call(withdrawal), ann.new_call(moving)])
    expect replies.all(reply => reply.status() == 200)
    expect list_of(ann) == "Fence 10:00, Roof 09:20, Shower 09:10"
    expect (list_of(bo), list_of(cy)) == ("Fence 10:00", "")
  })
}

// ## Change orders

test "each step of a change order is activity for both parties, and for nobody else"
    with scenarios, test_tabs {
  play(() => {
    (Morning { ann, bo, fence, shower, roof }, cy) = (Morning(), tradesperson("Cy"))
    ann.send(Server.jobs.close(seen_job(ann, roof)))
    for id in [fence, shower] {
      price_lines(bo, id, [1, 2, 3])
      price_line(cy, id, 1, 5)
    }

    for (clock, id) in [("10:00", fence), ("10:10", shower)] {
      wait_until(clock)
      accept_quote(ann, id, "Bo")
    }

    expect (groups_of(ann), groups_of(bo)) == ("Settled, Shower, Fence, Roof", "Won, Shower, Fence")
    for clock in ["11:00", "11:10", "11:20", "11:30"] {
      wait_until(clock)
      match clock {
        "11:00" => add_work(bo, fence, "Fit a gate")
        "11:10" => price_work(bo, fence, 4, 300)
        "11:20" => sign_order(bo, fence)
        else => approve_order(ann, fence)
      }

      expect list_of(ann) == "Fence {clock}, Shower 10:10, Roof 09:20"
      expect list_of(bo) == "Fence {clock}, Shower 10:10"
    }

    expect (groups_of(ann), groups_of(bo)) == ("Settled, Fence, Shower, Roof", "Won, Fence, Shower")
    wait_until("12:00")
    drop_work(ann, shower, 1)
    expect list_of(bo) == "Shower 12:00, Fence 11:30"
    wait_until("12:10")
    cancel_order(bo, shower)
    expect list_of(ann) == "Shower 12:10, Fence 11:30, Roof 09:20"
    expect list_of(bo) == "Shower 12:10, Fence 11:30"

    say(bo, fence, "I'll be there on Friday.")
    expect list_of(cy) == "Shower 10:10, Fence 10:00"
  })
}

test "saving or signing an order as it already is isn't activity, but undoing an edit is"
    with scenarios {
  play(() => {
    (ann, bo, id) = priced_niche()
    wait_until("10:00")
    sign_order(bo, id)
    wait_until("11:00")
    sign_order(bo, id)
    price_work(bo, id, 4, 300)
    reword_work(ann, id, 4, "Fit a niche")
    undo_edit(ann, id, 1)
    expect price_work(bo, id, 1, 5) fails e and e.message.contains("can be priced")
    expect both_lists(ann, bo) == "Bathroom 10:00"

    undo_edit(ann, id, 4)
    expect both_lists(ann, bo) == "Bathroom 11:00"
  })
}

// ## What was saved before there was activity

// Bo priced the fence at 10:00, and wrote about the shower at 10:30. No row has a newer field.
fn older_morning() -> State {
  var db = sample_people()
  for (title, clock) in [("Fence", "09:00"), ("Shower", "09:10"), ("Roof", "09:20")] {
    var job = Job { ..sample_job(:open), since: today_at(clock) }
    job.heading.title = title
    db.jobs.insert(title, job)
  }

  quote = Quote { ..sample_quote(), updated_at: today_at("10:00") }
  db.quotes.insert(("Fence", "bo"), Private("bo", quote))
  asked = Message { author: :tradesperson, text: "Which floor?", sent_at: today_at("10:30") }
  db.threads.insert(("Shower", "bo"), Private("bo", Thread { messages: [asked] }))
  db
}

fn list_in(db: State, user_id: Str) -> Text {
  describe(rows_of(overview.mine(fake_user(user_id), db)))
}

test "older rows go by the times that they have, even once a price is saved again as it was" {
  var db = older_morning(), tx = fake_tx("bo", today_at("15:00"))
  if each(false, true) {
    seen = Seen.of(QuotedLine { id: "tile", wording: "Remove tile", answer: :current(tile_price) })
    quotes.set_price(fake_user("bo"), edit db, edit tx, "Fence", seen, 0, 400, "")
  }

  expect list_in(db, "ann") == "Shower 10:30, Fence 10:00, Roof 09:20"
  expect list_in(db, "bo") == "Shower 10:30, Fence 10:00"
}

test "an older change order goes by its approval" {
  var db = older_morning()
  _ = db.jobs.update("Fence", job => {
    job.stage = :accepted
    job.since = today_at("10:10")
  })

  agreed = Agreement { ..sample_agreement(), accepted_at: today_at("10:10") }
  db.agreements.insert("Fence", Private("bo", agreed))
  db.orders.insert("Fence", Private("bo", Order { revision: 3 }))
  expect list_in(db, "bo") == "Shower 10:30, Fence 10:10"

  orders = ["11:00", "11:30"].map(clock => {
    ApprovedOrder { changes: [], difference: 0, total: 1050, approved_at: today_at(clock) }
  })

  db.work.insert("Fence", Private("bo", Work { orders, prices: agreed.prices }))
  expect list_in(db, "ann") == "Fence 11:30, Shower 10:30, Roof 09:20"
  expect list_in(db, "bo") == "Fence 11:30, Shower 10:30"
}
