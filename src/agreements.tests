import calls { Edit }
import test_tabs { css }
import server/scenarios { TestClient, becomes_true, kill, start, wait }
import ../share/money { dollars }
import ../share/pricing { Price }
import ../share/profile { Business }
import ./jobs { seen_job }
import ./lines { line_at, remove_line, reword_line, wordings_of }
import ./main { play }
import ./messages { say }
import ./profiles { business_of, homeowner, tradesperson }
import ./quotes { confirm_quote, price_line, price_lines, seen_line, withdraw_quote }
import ./scenes { quoted_job, race }

pub fn seen_offer(owner: TestClient, id: Str, name: Str) -> Seen<Offer> {
  received = owner.send(Server.offers.received(id))
  Seen.of(
    received.first_where(it => it.offer.business.name.starts_with(name))?.offer
      else panic("no quote")
  )
}

pub fn accept_quote(owner: TestClient, id: Str, name: Str, contact: Str = "12 Elm Street") {
  owner.send(Server.agreements.accept(id, seen_offer(owner, id, name), contact))
}

test "a quote can't be accepted until each reworded or added line is answered" with scenarios {
  play(() => {
    (ann, bo, id) = quoted_job()
    reword_line(ann, id, 2, "Move the drain 3 feet")
    expect accept_quote(ann, id, "Bo") fails e and e.message.contains("until every line")
    price_line(bo, id, 2, 800)
    _ = ann.send(Server.lines.add(id, "Paint"))
    expect accept_quote(ann, id, "Bo") fails e and e.message.contains("until every line")
    price_line(bo, id, 4, 0)
    remove_line(ann, id, 1)
    confirm_quote(bo, id)

    accept_quote(ann, id, "Bo")
    agreed = bo.send(Server.agreements.one(id))
    expect agreed.prices.map(price => "{price.wording}: {price.amount}")
      == ["Move the drain 3 feet: 800.00", "Lay new tile: 900.00", "Paint: 0.00"]
    expect agreed.total == 1700
  })
}

test "a quote that has changed or been withdrawn isn't accepted unseen" with scenarios {
  play(() => {
    (ann, bo, id) = quoted_job()
    accepting = Server.agreements.accept(id, seen_offer(ann, id, "Bo"), "12 Elm Street")
    price_line(bo, id, 2, 6500)
    expect ann.send(accepting) fails e and e.message.contains("has just changed")
    price_line(bo, id, 2, 650, "Parts are extra")
    expect ann.send(accepting) fails e and e.message.contains("has just changed")
    withdraw_quote(bo, id)
    expect ann.send(accepting) fails e and e.message == "That quote has been withdrawn."
  })
}

test "acceptance freezes the wording and the total, even through a restart" with scenarios {
  play(() => {
    ((ann, bo, id), cy) = (quoted_job(), tradesperson("Cy"))
    price_lines(cy, id, [1, 2, 3])
    accept_quote(ann, id, "Bo")
    agreed = ann.send(Server.agreements.one(id))
    kill()
    start([])

    frozen = "You've accepted a quote for this job, so it can't be changed."
    expect reword_line(ann, id, 1, "Remove the wall") fails e and e.message == frozen
    expect remove_line(ann, id, 1) fails e and e.message == frozen
    expect ann.send(Server.lines.add(id, "Paint")) fails e and e.message == frozen
    expect ann.send(Server.lines.move(id, line_at(ann, id, 1).id, none)) fails e
      and e.message == frozen
    expect ann.send(Server.jobs.close(seen_job(ann, id))) fails e and e.message == frozen
    expect accept_quote(ann, id, "Cy") fails e and e.message == frozen
    expect price_line(bo, id, 1, 4000) fails e and e.message.contains("prices can't be changed")
    expect withdraw_quote(bo, id) fails e and e.message.contains("prices can't be changed")

    renamed = Business { ..business_of("Bo"), name: "Someone else" }
    _ = bo.send(Server.profiles.edit_business(Edit.of(business_of("Bo"), renamed)))
    expect bo.send(Server.agreements.one(id)) == agreed and agreed.total == 1950
  })
}

test "only the homeowner can compare and accept, and only the two parties see the result"
    with scenarios {
  play(() => {
    ((ann, bo, id), cy, di) = (quoted_job(), tradesperson("Cy"), homeowner("Di"))
    accepting = Server.agreements.accept(id, seen_offer(ann, id, "Bo"), "12 Elm Street")
    for person in [bo, cy, di] {
      expect person.send(Server.offers.received(id)) fails e and e.kind is :not_found
      expect person.send(accepting) fails e and e.kind is :not_found
    }

    ann.send(accepting)
    for person in [cy, di] {
      expect person.send(Server.agreements.one(id)) fails e and e.kind is :not_found
    }
  })
}

test "when an acceptance races a new price, exactly one of them wins" with scenarios {
  play(() => {
    (ann, bo, id) = quoted_job()
    accepting = Server.agreements.accept(id, seen_offer(ann, id, "Bo"), "12 Elm Street")
    raising = Server.quotes.set_price(id, seen_line(bo, id, 1), 0, 4000, "")
    replies = race([ann.new_call(accepting), bo.new_call(raising)])
    expect replies.count(reply => reply.status() == 200) == 1
    if replies[0].status() == 200 {
      expect ann.send(Server.agreements.one(id)).total == 1950
    } else {
      expect ann.send(Server.agreements.one(id)) fails e and e.kind is :not_found
    }
  })
}

test "a price that races a rewording never counts for the new words" with scenarios {
  play(() => {
    (ann, bo, id) = quoted_job()
    line = line_at(ann, id, 1)
    rewording = Server.lines.reword(id, line.id, Edit.of(line.wording, "Remove the wall"))
    repricing = Server.quotes.set_price(id, seen_line(bo, id, 1), 0, 450, "")
    _ = race([ann.new_call(rewording), bo.new_call(repricing)])
    expect wordings_of(ann, id)[0] == "Remove the wall"
    expect seen_line(bo, id, 1).value.answer is :outdated(_)
  })
}

test "an acceptance is saved whole and once, even if the server crashes" with scenarios {
  play(() => {
    (ann, bo, id) = quoted_job()
    accepting = Server.agreements.accept(id, seen_offer(ann, id, "Bo"), "12 Elm Street")
    same_call = ann.with_header("idempotency-key", "accept")
    _ = simulate(() => same_call.post_call(accepting))
    same_call.send(accepting)
    expect bo.send(Server.agreements.one(id)).total == 1950
    expect bo.send(Server.quotes.sheet(id)).stage is :accepted
  })
}

// ## Through the page

const price_list =
  ".price-list .wording, .price-list small, .price-list .amount, .price-list .total"

test "a homeowner accepts a quote, and both parties read the same agreement"
    with scenarios, test_tabs {
  play(() => {
    (ann, bo, id) = quoted_job()
    price_line(bo, id, 2, 650.25, "With parts")
    price_lines(tradesperson("Cy"), id, [1, 2, 3])
    expected: List<Text> = [
      "Remove the tile", "$400", "Move the drain", "With parts", "$650.25", "Lay new tile", "$900",
      "$1,950.25",
    ]

    tab = ann.open_tab("/jobs/{id}")
    tab.click("Accept Bo & Co")
    expect tab.texts(css(price_list)) == expected
    tab.type("Your address and phone", "12 Elm Street")
    tab.set_network(each(:ok, :lost_reply(1)))
    tab.click("Accept quote")
    wait(45s)
    expect tab.address() == "/agreements/{id}" and tab.texts(css(price_list)) == expected

    hired = bo.open_tab("/agreements/{id}")
    expect hired.texts(css(price_list)) == expected
    expect hired.texts(css(".parties > div > *"))
      == ["Homeowner", "Ann", "12 Elm Street", "Tradesperson", "Bo & Co", "555-0100"]

    tab.visit("/jobs/{id}")
    expect tab.texts(css(".accepted:first-child h2")) == ["Bo & Co"]
    expect not tab.is_visible("Edit the work") and not tab.is_visible("Accept Cy & Co")
  })
}

test "an outdated quote has no button to press" with scenarios, test_tabs {
  play(() => {
    (ann, _, id) = quoted_job()
    reword_line(ann, id, 1, "Remove the wall")
    expect ann.open_tab("/jobs/{id}").is_disabled("Accept Bo & Co")
  })
}

test "a rewording on another device stops an acceptance that's under way"
    with scenarios, test_tabs {
  play(() => {
    (ann, _, id) = quoted_job()
    tab = ann.open_tab("/jobs/{id}")
    tab.click("Accept Bo & Co")
    reword_line(ann, id, 1, "Remove the wall")
    expect becomes_true(15s, () => tab.is_disabled("Accept quote"))
    expect tab.is_visible("The job has just changed, and this quote is no longer complete.")
  })
}

test "a removal on another device stops an acceptance that's under way" with scenarios, test_tabs {
  play(() => {
    (ann, _, id) = quoted_job()
    tab = ann.open_tab("/jobs/{id}")
    tab.click("Accept Bo & Co")
    remove_line(ann, id, 1)
    expect becomes_true(15s, () => tab.is_disabled("Accept quote"))
    expect tab.has_text(css("dialog"), "this quote is waiting to be confirmed")
  })
}

test "a price that rises while the homeowner is accepting stops them" with scenarios, test_tabs {
  play(() => {
    (ann, bo, id) = quoted_job()
    tab = ann.open_tab("/jobs/{id}")
    tab.click("Accept Bo & Co")
    tab.type("Your address and phone", "12 Elm Street")
    price_line(bo, id, 1, 4000)
    expect becomes_true(15s, () => tab.has_text(css("dialog"), "has changed since"))
    expect tab.texts(css(".price-list .total")) == ["$1,950"]

    tab.click("Accept quote")
    expect ann.send(Server.agreements.one(id)) fails e and e.kind is :not_found
    tab.click("Show the new quote")
    expect tab.texts(css(".price-list .total")) == ["$5,550"]
    tab.click("Accept quote")
    expect ann.send(Server.agreements.one(id)).total == 5550
  })
}

type QuoteChange = nothing | price | note | business | wording | fewer_lines

// Each of these leaves the quote complete.
fn QuoteChange.make(self, ann: TestClient, bo: TestClient, id: Str) {
  match self {
    :nothing => {}
    :price => price_line(bo, id, 1, 4000)
    :note => price_line(bo, id, 1, 400, "Parts are extra")
    :business => {
      changed = Business { ..business_of("Bo"), about: "Parts are extra" }
      _ = bo.send(Server.profiles.edit_business(Edit.of(business_of("Bo"), changed)))
    }
    :wording => {
      reword_line(ann, id, 1, "Remove one tile")
      price_line(bo, id, 1, 400)
    }
    :fewer_lines => {
      remove_line(ann, id, 1)
      confirm_quote(bo, id)
    }
  }
}

test "however often Accept is pressed, it only takes the quote that the dialog opened with"
    with scenarios, test_tabs {
  set_time_limit(5m)
  play(() => {
    (ann, bo, id) = quoted_job()
    tab = ann.open_tab("/jobs/{id}")
    tab.click("Messages")
    tab.click("Accept Bo & Co")
    tab.type("Your address and phone", "12 Elm Street")

    // The page marks a message as read, so the change arrives during a save of its own.
    if each(false, true) {
      tab.set_network(:late_request(3s))
      say(bo, id, "Thanks!")
      wait(1s)
    }

    change = QuoteChange.all[each(0..QuoteChange.all.size)]
    change.make(ann, bo, id)
    wait(15s)
    tab.set_network(:ok)
    tab.click("Accept quote")
    if change is not :nothing {
      expect ann.send(Server.agreements.one(id)) fails e and e.kind is :not_found
      tab.click("Accept quote")
    }

    expect (ann.send(Server.jobs.one(id)).stage is :accepted) == (change is :nothing)
  })
}

test "the Accept dialog shows what a tradesperson says about their business"
    with scenarios, test_tabs {
  play(() => {
    (ann, bo, id) = quoted_job()
    tab = ann.open_tab("/jobs/{id}")
    tab.click("Accept Bo & Co")
    QuoteChange.business.make(ann, bo, id)
    wait(15s)
    tab.click("Show the new quote")
    expect tab.has_text(css("dialog"), "Parts are extra")
  })
}

test "the Accept dialog shows all that the tradesperson puts in the agreement"
    with scenarios, test_tabs {
  play(() => {
    (ann, bo, id) = quoted_job()
    price_line(bo, id, 2, 650, "With a new trap")
    QuoteChange.business.make(ann, bo, id)
    tab = ann.open_tab("/jobs/{id}")
    tab.click("Accept Bo & Co")
    drawn = tab.texts(css("dialog")).join("")
    tab.type("Your address and phone", "12 Elm Street")
    tab.click("Accept quote")

    // A new field won't compile until it's listed here.
    Agreement { business, prices, total, heading: _, homeowner: _, contact: _, accepted_at: _ } =
      ann.send(Server.agreements.one(id))
    Business { name, trade, phone, about } = business
    var frozen: List<Text> = [name, trade.label, phone, about, dollars(total)]
    for price in prices {
      Price { wording, amount, note } = price
      frozen += [wording, dollars(amount), note]
    }

    expect frozen.filter(text => not drawn.contains(text)) == []
  })
}
