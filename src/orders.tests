import test_tabs { css }
import server/scenarios { TestClient, becomes_true, wait }
import ./jobs { posted, seen_job }
import ./main { play }
import ./profiles { homeowner, tradesperson }
import ./quotes { price_lines }
import ./scenes { agreed_job, hire_bo }

pub fn order_of(party: TestClient, id: Str) -> Order { party.send(Server.orders.next(id)).order }

// Lines are numbered from 1, and a dropped one keeps its number, as on the page.
pub fn seen_work(party: TestClient, id: Str, number: Int) -> Seen<OrderLine> {
  Seen.of(order_of(party, id).lines[number - 1])
}

pub fn add_work(party: TestClient, id: Str, wording: Wording) {
  party.send(Server.orders.add(id, wording))
}

pub fn reword_work(party: TestClient, id: Str, number: Int, wording: Wording) {
  line = seen_work(party, id, number).value
  _ = party.send(Server.orders.reword(id, line.id, Edit.of(line.wording, wording)))
}

pub fn drop_work(party: TestClient, id: Str, number: Int) {
  party.send(Server.orders.drop(id, seen_work(party, id, number)))
}

pub fn undo_edit(party: TestClient, id: Str, number: Int) {
  party.send(Server.orders.undo(id, seen_work(party, id, number)))
}

pub fn price_work(trade: TestClient, id: Str, number: Int, amount: Amount, note: Str = "") {
  trade.send(Server.orders.set_price(id, seen_work(trade, id, number), amount, note))
}

pub fn cancel_order(party: TestClient, id: Str) {
  party.send(Server.orders.cancel(id, Seen.of(order_of(party, id).revision)))
}

fn wordings(party: TestClient, id: Str) -> List<Text> {
  order_of(party, id).lines.filter(line => not line.is_dropped).map(line => "{line.wording}")
}

test "both parties edit one order, and either can undo each edit" with scenarios {
  play(() => {
    (ann, bo, id) = agreed_job()
    agreed = order_of(ann, id).lines
    add_work(bo, id, " Fit a niche\n")
    reword_work(ann, id, 2, "Cap the drain ")
    drop_work(ann, id, 2)
    expect wordings(bo, id) == ["Remove the old tile", "Lay new tile", "Fit a niche"]
    expect reword_work(bo, id, 2, "Move it") fails e and e.message.contains("has been dropped")

    undo_edit(bo, id, 2)
    expect wordings(ann, id)
      == ["Remove the old tile", "Cap the drain", "Lay new tile", "Fit a niche"]
    undo_edit(bo, id, 2)
    if each(true, false) { undo_edit(ann, id, 4) } else { drop_work(ann, id, 4) }
    expect order_of(bo, id).lines == agreed and order_of(bo, id).status is :unsigned
  })
}

test "an edit that changes nothing starts no order" with scenarios {
  play(() => {
    (ann, _, id) = agreed_job()
    reword_work(ann, id, 2, " Move the drain ")
    undo_edit(ann, id, 2)
    expect cancel_order(ann, id) fails e and e.message == "This job has no open change order."
  })
}

test "canceling discards the order, and arriving late discards no other" with scenarios {
  play(() => {
    (ann, bo, id) = agreed_job()
    agreed = order_of(ann, id).lines
    add_work(bo, id, "Fit a niche")
    canceling = Server.orders.cancel(id, Seen.of(order_of(ann, id).revision))
    dropping = Server.orders.drop(id, seen_work(ann, id, 4))
    if each(true, false) { ann.send(canceling) } else { bo.send(canceling) }
    expect order_of(bo, id).lines == agreed and order_of(bo, id).status is :unstarted

    add_work(bo, id, "Fit a niche")
    expect ann.send(canceling) fails e and e.message.contains("has just changed")
    expect ann.send(dropping) fails e and e.message.contains("has just changed")
  })
}

test "an order leaves the work with 1 to 60 lines" with scenarios {
  play(() => {
    (ann, bo, id) = agreed_job()
    for number in [1, 2] { drop_work(ann, id, number) }
    expect drop_work(ann, id, 3) fails e and e.message == "The work needs at least 1 line."
    add_work(bo, id, "Paint")
    drop_work(ann, id, 3)
    expect undo_edit(bo, id, 4) fails e and e.message == "The work needs at least 1 line."

    (other, too_many) = (hire_bo(ann, bo), "The work can have up to 60 lines.")
    for i in 0..57 { add_work(ann, other, "Paint wall {i}") }
    expect add_work(ann, other, "Paint") fails e and e.message == too_many
    drop_work(bo, other, 1)
    add_work(bo, other, "Paint")
    expect undo_edit(ann, other, 1) fails e and e.message == too_many
  })
}

test "an open job and a closed job can't have an order" with scenarios {
  play(() => {
    (ann, bo) = (homeowner("Ann"), tradesperson("Bo"))
    id = posted(ann)
    price_lines(bo, id, [1, 2, 3])
    if each(true, false) { ann.send(Server.jobs.close(seen_job(ann, id))) }
    for person in [ann, bo] {
      expect add_work(person, id, "Paint") fails e and e.kind is :not_found
    }
  })
}

test "only the tradesperson prices, and only added and reworded lines" with scenarios {
  play(() => {
    (ann, bo, id) = agreed_job()
    refusal = "Only a line that this order adds or rewords can be priced."
    expect price_work(bo, id, 1, 700) fails e and e.message == refusal
    reword_work(ann, id, 2, "Cap the drain")
    reword_work(ann, id, 3, "Lay slate")
    drop_work(ann, id, 3)
    for number in [1, 3] {
      expect price_work(bo, id, number, 700) fails e and e.message == refusal
    }

    expect price_work(ann, id, 2, 1) fails e and e.kind is :forbidden

    price_work(bo, id, 2, 90, "With a brass cap")
    expect order_of(ann, id).new_prices() == [
      Price { wording: "Remove the old tile", amount: 640 },
      Price { wording: "Cap the drain", amount: 90, note: "With a brass cap" },
    ]
  })
}

// ## Through the page

const rows = "ol :is(.badge, .wording, .change small, .price-now > *)"

test "both parties write an order on its screen, and the tradesperson prices it"
    with scenarios, test_tabs {
  play(() => {
    (ann, bo, id) = agreed_job()
    (home, trade) =
      (ann.open_tab("/agreements/{id}/change"), bo.open_tab("/agreements/{id}/change"))
    home.click("Drop line 1")
    home.click("Reword line 2")
    home.type("Wording", "Cap the drain")
    home.click("Save wording")
    home.type("New line", "Fit a niche")
    home.click("Add line")
    expect home.texts(css(rows)) == [
      "Dropped", "Remove the old tile", "Takes off $640",
      "Reworded", "Agreed at $480", "It now reads", "Needs a fresh price",
      "Lay new tile", "$1,400",
      "Added", "Fit a niche", "Needs a price",
    ]
    expect home.is_visible("2 lines need a price before it can be signed.")
    expect not home.is_visible("Price 2")

    expect becomes_true(15s, () => trade.is_visible("Price 4"))
    expect trade.has_text(css(".before"), "Move the drain")
      and trade.has_text(css(".after"), "Cap the drain")
    expect not trade.is_visible("Change price 3")
    trade.type("Price 4", "1,250.50")
    trade.type("Note 4", "In marble")
    trade.click("Save price 4")
    expect order_of(ann, id).lines[3].price
      == Price { wording: "Fit a niche", amount: 1250.5, note: "In marble" }
    trade.type("Price 2", "90")
    trade.click("Save price 2")
    expect trade.has_text(css("ol"), "This line has changed")  // It was reworded on his screen.
    trade.click("Save price 2")
    expect trade.texts(css("aside :is(.total, dt, dd)"))
      == ["$2,520", "Adds", "$220.50", "New total", "$2,740.50"]

    trade.click("Undo dropping line 1")
    trade.click("Undo rewording line 2")
    trade.click("Undo adding line 4")
    trade.click("Take it out")
    expect trade.texts(css(rows))
      == ["Remove the old tile", "$640", "Move the drain", "$480", "Lay new tile", "$1,400"]
    expect trade.is_visible("It changes nothing, so there's nothing to sign.")
    trade.click("Cancel the order")
    trade.click("Discard it")
    expect order_of(ann, id).status is :unstarted
  })
}

test "a line that's reworded on the screen stops one press of its Drop" with scenarios, test_tabs {
  play(() => {
    (ann, bo, id) = agreed_job()
    tab = ann.open_tab("/agreements/{id}/change")
    reword_work(bo, id, 2, "Cap the drain")
    expect becomes_true(15s, () => tab.has_text(css("ol"), "Cap the drain"))
    tab.click("Drop line 2")
    expect tab.has_text(css("body"), "has changed") and not order_of(bo, id).lines[1].is_dropped
    tab.click("Drop line 2")
    expect tab.texts(css("aside :is(dt, dd)")) == ["Takes off", "$480", "New total", "$2,040"]
  })
}

test "an order's price is read as a quote's is, and Cancel leaves it as it was"
    with scenarios, test_tabs {
  play(() => {
    (_, bo, id) = agreed_job()
    add_work(bo, id, "Fit a niche")
    tab = bo.open_tab("/agreements/{id}/change")
    tab.type("Price 4", "12,50")
    tab.click("Save price 4")
    expect tab.is_visible("Enter a price such as 450 or 1,250.50, up to $1,000,000.")
    expect tab.value("Price 4") == "12,50"
    tab.type("Price 4", "$1,250.5")
    tab.click("Save price 4")
    tab.click("Change price 4")
    expect tab.value("Price 4") == "1,250.50"
    tab.type("Price 4", "9")
    tab.click("Cancel")
    expect tab.texts(css(".price-now")).last() == "$1,250.50"
    expect order_of(bo, id).lines[3].price?.amount == 1250.5
  })
}

test "an open order's own screen doesn't print it" with scenarios, test_tabs {
  play(() => {
    (ann, _, id) = agreed_job()
    add_work(ann, id, "Fit a niche")
    tab = ann.open_tab("/agreements/{id}/change")
    expect tab.is_visible("Fit a niche")
    tab.set_printing(true)
    expect not tab.is_visible("Fit a niche")
  })
}
