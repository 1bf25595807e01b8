import server/scenarios { TestClient }
import ./jobs { drafted, posted, seen_job }
import ./lines { line_at, remove_line, reword_line }
import ./main { play }
import ./profiles { homeowner, tradesperson }

pub fn seen_line(trade: TestClient, id: Str, number: Int) -> Seen<QuotedLine> {
  Seen.of(trade.send(Server.quotes.sheet(id)).lines[number - 1])
}

pub fn price_line(trade: TestClient, id: Str, number: Int, amount: Amount, note: Str = "") {
  trade.send(Server.quotes.set_price(id, seen_line(trade, id, number), amount, note))
}

// Prices a job's lines in order, from the first.
pub fn price_lines(trade: TestClient, id: Str, amounts: [Amount]) {
  for i, amount in amounts { price_line(trade, id, i + 1, amount) }
}

pub fn withdraw_quote(trade: TestClient, id: Str) {
  trade.send(Server.quotes.withdraw(id, Seen.of(trade.send(Server.quotes.sheet(id)).lines)))
}

fn answers(trade: TestClient, id: Str) -> List<Text> {
  trade.send(Server.quotes.sheet(id)).lines.map(line => match line.answer {
    :missing => "missing"
    :outdated(price) => "{price.amount} for {price.wording}"
    :current(price) => "{price.amount}"
  })
}

test "rewording or adding a line reopens just that line, for each tradesperson" with scenarios {
  play(() => {
    (ann, bo, cy) = (homeowner("Ann"), tradesperson("Bo"), tradesperson("Cy"))
    id = posted(ann)
    price_lines(bo, id, [400, 650, 900])
    price_lines(cy, id, [350, 700])
    reword_line(ann, id, 2, "Move the drain 1 foot")
    reword_line(ann, id, 2, "Move the drain 3 feet")
    _ = ann.send(Server.lines.add(id, "Paint"))
    expect answers(bo, id) == ["400.00", "650.00 for Move the drain", "900.00", "missing"]
    expect answers(cy, id) == ["350.00", "700.00 for Move the drain", "missing", "missing"]
  })
}

test "moving a line, removing another or adding a stray space reopens nothing" with scenarios {
  play(() => {
    (ann, bo) = (homeowner("Ann"), tradesperson("Bo"))
    id = posted(ann)
    price_lines(bo, id, [400, 650, 900])
    reword_line(ann, id, 1, " Remove the tile\n")
    remove_line(ann, id, 2)
    ann.send(Server.lines.move(id, line_at(ann, id, 1).id, none))
    expect answers(bo, id) == ["900.00", "400.00"]
    removed = bo.send(Server.quotes.sheet(id)).removed
    expect removed == [Price { wording: "Move the drain", amount: 650 }]
  })
}

test "wording that's put back revives a price, unless that has been replaced" with scenarios {
  play(() => {
    (ann, bo, cy) = (homeowner("Ann"), tradesperson("Bo"), tradesperson("Cy"))
    id = posted(ann, wordings: ["Two coats"])
    price_lines(bo, id, [500])
    price_lines(cy, id, [600])
    reword_line(ann, id, 1, "One coat")
    price_lines(cy, id, [300])
    reword_line(ann, id, 1, "Two coats")
    expect answers(bo, id) == ["500.00"] and answers(cy, id) == ["300.00 for One coat"]
  })
}

test "a price from a screen that's behind is refused, with the reason" with scenarios {
  play(() => {
    (ann, bo) = (homeowner("Ann"), tradesperson("Bo"))
    id = posted(ann)
    late = [1, 2, 3].map(number => Server.quotes.set_price(id, seen_line(bo, id, number), 5, ""))
    price_line(bo, id, 1, 400)
    reword_line(ann, id, 2, "Move the drain 3 feet")
    remove_line(ann, id, 3)
    expect bo.send(late[0]) fails e and e.message.contains("changed somewhere else")
    expect bo.send(late[1]) fails e and e.message.contains("has just reworded this line")
    expect bo.send(late[2]) fails e and e.message.contains("has been removed")
    expect answers(bo, id) == ["400.00", "missing"]
  })
}

test "only a tradesperson can quote, and only while the job is on the board" with scenarios {
  play(() => {
    (ann, bo) = (homeowner("Ann"), tradesperson("Bo"))
    id = drafted(ann)
    quoting = Server.quotes.set_price(id, Seen.of(QuotedLine(line_at(ann, id, 1), Map())), 5, "")
    expect bo.send(Server.quotes.sheet(id)) fails e and e.kind is :not_found
    expect bo.send(quoting) fails e and e.kind is :not_found

    ann.send(Server.jobs.post(seen_job(ann, id)))
    expect ann.send(quoting) fails e and e.message == "That's only for tradespeople."
    expect homeowner("Di").send(Server.quotes.sheet(id)) fails e and e.kind is :forbidden
    expect bo.send(Server.lines.add(id, "Tip the plumber")) fails e and e.kind is :not_found

    ann.send(Server.jobs.close(seen_job(ann, id)))
    expect bo.send(quoting) fails e and e.message == "This job has been taken off the board."
  })
}

test "withdrawing takes back all of one tradesperson's prices, and nobody else's" with scenarios {
  play(() => {
    (bo, cy, id) = (tradesperson("Bo"), tradesperson("Cy"), posted(homeowner("Ann")))
    price_lines(bo, id, [400, 650])
    price_lines(cy, id, [350])
    withdraw_quote(bo, id)
    expect answers(bo, id) == ["missing", "missing", "missing"]
    expect answers(cy, id) == ["350.00", "missing", "missing"]
  })
}
