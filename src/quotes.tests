import test_tabs { css }
import server/scenarios { TestClient, becomes_true, wait }
import ./agreements { accept_quote }
import ./jobs { drafted, posted, seen_job }
import ./lines { line_at, remove_line, reword_line }
import ./main { play }
import ./profiles { homeowner, tradesperson }
import ./scenes { quoted_job }

pub fn seen_line(trade: TestClient, id: Str, number: Int) -> Seen<QuotedLine> {
  Seen.of(trade.send(Server.quotes.sheet(id)).lines[number - 1])
}

pub fn price_line(trade: TestClient, id: Str, number: Int, amount: Amount, note: Str = "") {
  shown = trade.send(Server.quotes.sheet(id))
  trade.send(
    Server.quotes.set_price(id, Seen.of(shown.lines[number - 1]), shown.removals, amount, note)
  )
}

// Prices a job's lines in order, from the first.
pub fn price_lines(trade: TestClient, id: Str, amounts: [Amount]) {
  for i, amount in amounts { price_line(trade, id, i + 1, amount) }
}

pub fn withdraw_quote(trade: TestClient, id: Str) {
  trade.send(Server.quotes.withdraw(id, Seen.of(trade.send(Server.quotes.sheet(id)).lines)))
}

pub fn seen_confirmation(trade: TestClient, id: Str) -> Seen<Confirmation> {
  shown = trade.send(Server.quotes.sheet(id))
  Seen.of(Confirmation { lines: shown.lines, removals: shown.removals })
}

pub fn confirm_quote(trade: TestClient, id: Str) {
  trade.send(Server.quotes.confirm(id, seen_confirmation(trade, id)))
}

pub fn answers(trade: TestClient, id: Str) -> List<Text> {
  trade.send(Server.quotes.sheet(id)).lines.map(line => match line.answer {
    :missing => "missing"
    :outdated(price) => "{price.amount} for {price.wording}"
    :current(price) => "{price.amount}"
  })
}

test "rewording or adding a line reopens just that line, for each tradesperson" with scenarios {
  play(() => {
    (ann, bo, cy) = (homeowner("Ann"), tradesperson("Bo"), tradesperson("Cy"))
    id = posted(ann)
    price_lines(bo, id, [400, 650, 900])
    price_lines(cy, id, [350, 700])
    reword_line(ann, id, 2, "Move the drain 1 foot")
    reword_line(ann, id, 2, "Move the drain 3 feet")
    _ = ann.send(Server.lines.add(id, "Paint"))
    expect answers(bo, id) == ["400.00", "650.00 for Move the drain", "900.00", "missing"]
    expect answers(cy, id) == ["350.00", "700.00 for Move the drain", "missing", "missing"]
  })
}

test "moving a line, removing another or adding a stray space reopens nothing" with scenarios {
  play(() => {
    (ann, bo) = (homeowner("Ann"), tradesperson("Bo"))
    id = posted(ann)
    price_lines(bo, id, [400, 650, 900])
    reword_line(ann, id, 1, " Remove the tile\n")
    remove_line(ann, id, 2)
    ann.send(Server.lines.move(id, line_at(ann, id, 1).id, none))
    expect answers(bo, id) == ["900.00", "400.00"]
    removed = bo.send(Server.quotes.sheet(id)).removed
    expect removed == [Price { wording: "Move the drain", amount: 650 }]
  })
}

test "a price counts again when its wording is put back, unless it has been replaced"
    with scenarios {
  play(() => {
    (ann, bo, cy) = (homeowner("Ann"), tradesperson("Bo"), tradesperson("Cy"))
    id = posted(ann, wordings: ["Two coats"])
    price_lines(bo, id, [500])
    price_lines(cy, id, [600])
    reword_line(ann, id, 1, "One coat")
    price_lines(cy, id, [300])
    reword_line(ann, id, 1, "Two coats")
    expect answers(bo, id) == ["500.00"] and answers(cy, id) == ["300.00 for One coat"]
  })
}

test "a price from a screen that's behind is refused, with the reason" with scenarios {
  play(() => {
    (ann, bo) = (homeowner("Ann"), tradesperson("Bo"))
    id = posted(ann)
    late = [1, 2, 3].map(number => Server.quotes.set_price(id, seen_line(bo, id, number), 0, 5, ""))
    price_line(bo, id, 1, 400)
    reword_line(ann, id, 2, "Move the drain 3 feet")
    remove_line(ann, id, 3)
    expect bo.send(late[0]) fails e and e.message.contains("changed somewhere else")
    expect bo.send(late[1]) fails e and e.message.contains("has just reworded this line")
    expect bo.send(late[2]) fails e and e.message.contains("has been removed")
    expect answers(bo, id) == ["400.00", "missing"]
  })
}

test "only a tradesperson can quote, and only while the job is on the board" with scenarios {
  play(() => {
    (ann, bo) = (homeowner("Ann"), tradesperson("Bo"))
    id = drafted(ann)
    quoting = Server.quotes.set_price(id, Seen.of(QuotedLine(line_at(ann, id, 1), Map())), 0, 5, "")
    expect bo.send(Server.quotes.sheet(id)) fails e and e.kind is :not_found
    expect bo.send(quoting) fails e and e.kind is :not_found

    ann.send(Server.jobs.post(seen_job(ann, id)))
    expect ann.send(quoting) fails e and e.message == "That's only for tradespeople."
    expect homeowner("Di").send(Server.quotes.sheet(id)) fails e and e.kind is :forbidden
    expect bo.send(Server.lines.add(id, "Tip the plumber")) fails e and e.kind is :not_found

    ann.send(Server.jobs.close(seen_job(ann, id)))
    expect bo.send(quoting) fails e and e.message == "This job has been taken off the board."
  })
}

test "withdrawing takes back all of one tradesperson's prices, and nobody else's" with scenarios {
  play(() => {
    (bo, cy, id) = (tradesperson("Bo"), tradesperson("Cy"), posted(homeowner("Ann")))
    price_lines(bo, id, [400, 650])
    price_lines(cy, id, [350])
    withdraw_quote(bo, id)
    expect answers(bo, id) == ["missing", "missing", "missing"]
    expect answers(cy, id) == ["350.00", "missing", "missing"]
  })
}

test "the prices of removed lines don't pile up for ever" with scenarios {
  set_time_limit(5m)
  play(() => {
    (ann, bo) = (homeowner("Ann"), tradesperson("Bo"))
    id = posted(ann, wordings: ["Tile"])
    for _ in 0..199 {
      price_line(bo, id, 1, 5)
      _ = ann.send(Server.lines.add(id, "Paint"))
      remove_line(ann, id, 1)
    }

    expect ann.send(Server.lines.add(id, "Paint")) fails e and e.message.contains("new job")
    price_line(bo, id, 1, 5)
    confirm_quote(bo, id)
    accept_quote(ann, id, "Bo")
  })
}

// ## Through the page

const summary = ".summary h2, .total, .progress-words"

test "a tradesperson prices a job from the keyboard, and changes a price"
    with scenarios, test_tabs {
  play(() => {
    tab = tradesperson("Bo").open_tab("/board/{posted(homeowner("Ann"))}")
    tab.type("Price 1", "12,50")
    tab.click("Save price 1")
    expect tab.is_visible("Enter a price such as 450 or 1,250.50, up to $1,000,000.")
    tab.type("Price 1", "$1,250.50")
    tab.type("Note 1", "With disposal")
    tab.press_in("Note 1", "enter")
    expect tab.is_focused("Price 2") and tab.is_visible("With disposal")
    expect tab.texts(css(summary)) == ["Your quote so far", "$1,250.50", "1 priced · 2 not priced"]
    expect tab.is_visible("Answer 2 more lines, and it can be accepted.")

    for number in [2, 3] {
      tab.type("Price {number}", "{number}00")
      tab.click("Save price {number}")
    }

    tab.click("Change price 2")
    expect tab.value("Price 2") == "200"
    tab.type("Price 2", "0")
    tab.click("Save price 2")
    expect tab.texts(css(".amount")) == ["$1,250.50", "$0", "$300"]
    expect tab.texts(css(summary)) == ["Your quote", "$1,550.50", "Every line is priced"]

    tab.click("Withdraw quote")
    tab.click("Withdraw it")
    expect tab.texts(css(summary)) == ["Your quote so far", "$0", "3 not priced"]
  })
}

test "a price that's typed where Enter has moved to replaces the old one"
    with scenarios, test_tabs {
  play(() => {
    (ann, bo) = (homeowner("Ann"), tradesperson("Bo"))
    id = posted(ann)
    price_lines(bo, id, [400, 650, 90])
    for number in 1..=3 { reword_line(ann, id, number, "Paint wall {number}") }
    tab = bo.open_tab("/board/{id}")
    tab.press_in("Price 1", "enter")
    for key in ["7", "0", "0", "enter"] { tab.press(key) }
    wait(1s)
    tab.press("enter")
    expect answers(bo, id) == ["400.00", "700.00", "90.00"]
    expect tab.texts(css(".total")) == ["$1,190"]
  })
}

test "however the keyboard gets to a price, what's saved is what was typed, or else the old one"
    with scenarios, test_tabs {
  set_time_limit(5m)
  play(() => {
    (ann, bo) = (homeowner("Ann"), tradesperson("Bo"))
    id = posted(ann)
    price_lines(bo, id, [400, 650, 1250.5])
    next = each(2, 3)
    for number in [1, next] { reword_line(ann, id, number, "Paint wall {number}") }
    tab = bo.open_tab("/board/{id}")
    match each(0..4) {
      0 => tab.press_in("Price 1", "enter")
      1 => tab.press_in("Note 1", "enter")
      2 => {
        tab.set_network(:late_reply(3s))
        tab.click("Save price 1")
      }
      else => {
        tab.focus("Save price 1")
        while not tab.is_focused("Price {next}") { tab.press("tab") }
      }
    }

    wait(5s)
    (old_price, types) = (if next == 2 { "650.00" } else { "1250.50" }, each(true, false))
    if types {
      for key in ["7", "5"] { tab.press(key) }
    }

    tab.press("enter")
    expect answers(bo, id)[next - 1] == if types { "75.00" } else { old_price }
  })
}

test "a save that ends while the next price is being typed doesn't disturb it"
    with scenarios, test_tabs {
  play(() => {
    (ann, bo, id) = quoted_job()
    for number in [1, 2] { reword_line(ann, id, number, "Paint wall {number}") }
    tab = bo.open_tab("/board/{id}")
    tab.set_network(:late_reply(1s))
    tab.click("Save price 1")
    tab.type("Price 2", "7")
    wait(5s)
    for key in ["0", "0", "enter"] { tab.press(key) }
    expect answers(bo, id) == ["400.00", "700.00", "900.00"]
  })
}

test "a reworded line shows its old and new wording together" with scenarios, test_tabs {
  play(() => {
    (ann, bo, id) = quoted_job()
    reword_line(ann, id, 2, "Move the vent")
    remove_line(ann, id, 3)
    tab = bo.open_tab("/board/{id}")
    expect tab.has_text(css(".before"), "You priced this at $650")
    expect tab.texts(css(".before del")) == ["drain"] and tab.texts(css(".after ins")) == ["vent"]
    expect tab.texts(css(".removed p")) == ["Lay new tile · $900"]
    expect tab.texts(css(summary)) == ["Your quote so far", "$400", "1 priced · 1 outdated"]
    expect tab.count(css(".progress > .current + .outdated")) == 1
    expect not tab.is_visible("Price 1")

    tab.click("Save price 2")
    expect tab.texts(css(summary)) == ["Your quote", "$1,050", "Every line is priced"]
  })
}

test "a price whose reply is lost is saved with no complaint" with scenarios, test_tabs {
  play(() => {
    tab = tradesperson("Bo").open_tab("/board/{posted(homeowner("Ann"))}")
    tab.type("Price 1", "80")
    tab.set_network(:lost_reply(1))
    tab.click("Save price 1")
    wait(45s)
    expect tab.texts(css(".amount")) == ["$80"] and not tab.has_text(css("body"), "changed")
  })
}

test "once a job is awarded, each tradesperson sees how it ended" with scenarios, test_tabs {
  play(() => {
    ((ann, bo, id), cy) = (quoted_job(), tradesperson("Cy"))
    price_line(cy, id, 1, 77)
    accept_quote(ann, id, "Bo")
    expect bo.open_tab("/board/{id}").is_visible("See the agreement")
    tab = cy.open_tab("/board/{id}")
    expect tab.is_visible("This job went to someone else.")
    expect tab.texts(css(".amount, .total")) == ["$77", "$77"]
    expect tab.count(css("ol button, .summary button")) == 0
  })
}
