// When a quote waits to be confirmed, and what confirming it covers.
import calls { Edit, Seen }
import test_tabs { css }
import server/scenarios { TestClient, becomes_true, checkpoint, kill, start, wait }
import ../share/pricing { Price }
import ./agreements { accept_quote }
import ./jobs { posted, seen_job }
import ./lines { line_at, remove_line, reword_line, wordings_of }
import ./main { play }
import ./messages { say }
import ./news { mail_to }
import ./profiles { homeowner, tradesperson }
import ./quotes {
  answers, confirm_quote, price_line, price_lines, seen_line, seen_confirmation, withdraw_quote,
}
import ./scenes { quoted_job, race }

fn is_waiting(trade: TestClient, id: Str) -> Bool {
  trade.send(Server.quotes.sheet(id)).needs_confirming
}

// ## After a line is removed

test "removing the priced work doesn't hire someone for what they threw in" with scenarios {
  play(() => {
    (ann, bo) = (homeowner("Ann"), tradesperson("Bo"))
    id = posted(ann, wordings: ["Retile the shower", "Haul away the debris"])
    if each(true, false) { price_line(bo, id, 1, 3000) }
    price_line(bo, id, 2, 0)
    remove_line(ann, id, 1)
    expect accept_quote(ann, id, "Bo") fails e and e.message.contains("confirm")
  })
}

test "saving a price doesn't confirm, and confirming changes no price" with scenarios {
  play(() => {
    (ann, bo) = (homeowner("Ann"), tradesperson("Bo"))
    id = posted(ann, wordings: ["Retile the shower", "Haul away the debris"])
    price_lines(bo, id, [3000, 0])
    remove_line(ann, id, 1)
    expect answers(bo, id) == ["0.00"] and is_waiting(bo, id)
    price_line(bo, id, 1, 150)
    expect accept_quote(ann, id, "Bo") fails e and e.message.contains("has been confirmed")

    confirm_quote(bo, id)
    accept_quote(ann, id, "Bo")
    agreed = bo.send(Server.agreements.one(id))
    expect agreed.prices == [Price { wording: "Haul away the debris", amount: 150 }]
    expect agreed.total == 150
  })
}

test "a confirmation covers the removals that were shown, and no later one" with scenarios {
  play(() => {
    (ann, bo, cy) = (homeowner("Ann"), tradesperson("Bo"), tradesperson("Cy"))
    id = posted(ann)
    price_lines(bo, id, [100, 200, 300])
    remove_line(ann, id, 3)
    for_300 = Server.quotes.confirm(id, seen_confirmation(bo, id))
    remove_line(ann, id, 2)
    expect bo.send(for_300) fails e and e.message.contains("have just changed")
    for_100 = Server.quotes.confirm(id, seen_confirmation(bo, id))
    bo.send(for_100)
    expect not is_waiting(bo, id)

    _ = ann.send(Server.lines.add(id, "Paint"))
    remove_line(ann, id, 2)
    expect bo.send(for_100) fails e and e.message.contains("have just changed")
    price_line(cy, id, 1, 120)
    expect is_waiting(bo, id) and not is_waiting(cy, id)
    accept_quote(ann, id, "Cy")
  })
}

test "a confirmation is refused if a price or a line isn't as it was shown" with scenarios {
  play(() => {
    (ann, bo, id) = quoted_job()
    remove_line(ann, id, 3)
    late = Server.quotes.confirm(id, seen_confirmation(bo, id))
    match each(0..3) {
      0 => price_line(bo, id, 1, 5)
      1 => reword_line(ann, id, 1, "Remove the wall")
      else => _ = ann.send(Server.lines.add(id, "Paint"))
    }

    expect bo.send(late) fails e and e.message.contains("have just changed")
    expect is_waiting(bo, id)
  })
}

test "a quote that's begun from a screen that's behind needs confirming" with scenarios {
  play(() => {
    (ann, bo) = (homeowner("Ann"), tradesperson("Bo"))
    id = posted(ann, wordings: ["Retile the shower", "Haul away the debris"])
    hauling = seen_line(bo, id, 2)
    expect bo.send(Server.quotes.set_price(id, hauling, 1, 0, "")) fails e
      and e.message.contains("Reload")
    remove_line(ann, id, 1)
    bo.send(Server.quotes.set_price(id, hauling, 0, 0, ""))
    expect accept_quote(ann, id, "Bo") fails e and e.message.contains("has been confirmed")
  })
}

test "only its tradesperson confirms a quote, and only while the job is open" with scenarios {
  play(() => {
    ((ann, bo, id), cy) = (quoted_job(), tradesperson("Cy"))
    remove_line(ann, id, 3)
    confirming = Server.quotes.confirm(id, seen_confirmation(bo, id))
    expect ann.send(confirming) fails e and e.kind is :forbidden
    expect cy.send(confirming) fails e and e.message == "You have no quote for this job."
    ann.send(Server.jobs.close(seen_job(ann, id)))
    expect bo.send(confirming) fails e and e.message == "This job has been taken off the board."
    expect is_waiting(bo, id)
  })
}

test "a confirmation that races a removal never covers it" with scenarios {
  play(() => {
    (ann, bo, id) = quoted_job()
    remove_line(ann, id, 3)
    removing = Server.lines.remove(id, Seen.of(line_at(ann, id, 2)))
    confirming = Server.quotes.confirm(id, seen_confirmation(bo, id))
    _ = race([ann.new_call(removing), bo.new_call(confirming)])
    expect wordings_of(ann, id) == ["Remove the tile"]
    expect accept_quote(ann, id, "Bo") fails e and e.message.contains("has been confirmed")
  })
}

test "a tradesperson sees what went and what's left, and confirms with one press"
    with scenarios, test_tabs {
  play(() => {
    (ann, bo) = (homeowner("Ann"), tradesperson("Bo"))
    id = posted(ann, wordings: ["Retile the shower", "Haul away the debris"])
    price_lines(bo, id, [3000, 0])
    tab = bo.open_tab("/board/{id}")
    remove_line(ann, id, 1)
    expect becomes_true(15s, () => tab.has_text(css("main"), "is waiting to be confirmed"))
    expect tab.texts(css(".removed p")) == ["Retile the shower · $3,000"]
    expect tab.texts(css("ol .wording, ol .amount, .total")) == ["Haul away the debris", "$0", "$0"]

    tab.click("Change price 1")
    tab.type("Price 1", "150")
    tab.click("Save price 1")
    expect tab.is_visible("Confirm this total for the work that's left, and it can be accepted.")
    tab.click("Confirm the shorter job")
    expect tab.is_visible("Ann can accept this at any time.") and tab.count(css(".alert")) == 0
    expect answers(bo, id) == ["150.00"] and not is_waiting(bo, id)
  })
}

test "a removal that arrives just before the press isn't confirmed by it"
    with scenarios, test_tabs {
  play(() => {
    (ann, bo, id) = quoted_job()
    remove_line(ann, id, 3)
    tab = bo.open_tab("/board/{id}")

    // The page marks a message as read, so the removal arrives during a save of its own.
    if each(false, true) {
      tab.set_network(:late_request(3s))
      say(ann, id, "Please confirm.")
      wait(1s)
    }

    remove_line(ann, id, 2)
    wait(15s)
    tab.set_network(:ok)
    expect tab.is_disabled("Confirm the shorter job") and tab.texts(css(".total")) == ["$400"]
    tab.click("I've read what's left")
    tab.click("Confirm the shorter job")
    expect not is_waiting(bo, id)
  })
}

type Interruption = pause | reload | back

test "a first price needs confirming just if a line went after its typing began"
    with scenarios, test_tabs {
  set_time_limit(5m)
  play(() => {
    (ann, bo) = (homeowner("Ann"), tradesperson("Bo"))
    id = posted(ann, wordings: ["Haul away the debris", "Retile the shower"])
    (tab, types_first) = (bo.open_tab("/board/{id}"), each(true, false))
    if types_first { tab.type("Price 1", "0") }
    remove_line(ann, id, 2)
    expect becomes_true(15s, () => not tab.is_visible("Retile the shower"))

    interruption = each(Interruption.pause, Interruption.reload, Interruption.back)
    if interruption is :reload { tab.reload() }
    if interruption is :back {
      tab.click("Quotes")
      tab.back()
    }

    if not types_first { tab.type("Price 1", "0") }
    tab.click("Save price 1")
    expect answers(bo, id) == ["0.00"] and is_waiting(bo, id) == types_first

    tab.click("Withdraw quote")
    tab.click("Withdraw it")
    tab.type("Price 1", "150")
    tab.click("Save price 1")
    expect answers(bo, id) == ["150.00"] and not is_waiting(bo, id)
  })
}

// ## After a wording is put back

// Bo has thrown in the ceiling with the roof. Returns Ann, Bo and the job's id.
fn roof_job() -> (TestClient, TestClient, Text) {
  (ann, bo) = (homeowner("Ann"), tradesperson("Bo"))
  id = posted(ann, "House", ["Patch the ceiling", "Replace the roof"])
  price_lines(bo, id, [0, 9000])
  (ann, bo, id)
}

fn reword_both(ann: TestClient, id: Str) {
  reword_line(ann, id, 1, "Paint the ceiling")
  reword_line(ann, id, 2, "Clean a gutter")
}

test "putting a wording back doesn't hire someone at a mix that they never offered"
    with scenarios, test_tabs {
  play(() => {
    ((ann, bo, id), cy) = (roof_job(), tradesperson("Cy"))
    price_lines(cy, id, [100, 8000])
    reword_both(ann, id)
    price_line(bo, id, 2, 50)
    wait(1m)
    since = checkpoint()
    reword_line(ann, id, 1, "Patch the ceiling")
    expect accept_quote(ann, id, "Bo") fails e and e.message.contains("has been confirmed")
    expect mail_to("Bo", since) == [
      "Your quote is waiting for you to confirm wording that was put back: House",
      "https://app.example/board/{id}",
    ]

    kill()
    start([])
    expect accept_quote(ann, id, "Bo") fails e and e.message.contains("has been confirmed")
    expect ann.open_tab("/jobs/{id}").texts(css(".figure > span"))
      == ["$50", "Waiting to be confirmed", "$100", "Incomplete"]
    expect cy.open_tab("/board/{id}").is_visible("Answer 1 more line, and it can be accepted.")

    tab = bo.open_tab("/board/{id}")
    expect tab.texts(css("ol .amount, .total")) == ["$0", "$50", "$50"]
    expect tab.has_text(css(".alert"), "Ann has put back the wording that you priced for line 1")
    expect not ["remove", "shorter", "left"].any(word => tab.screen().lower_ascii().contains(word))
    expect mail_to("Ann", since).is_empty()
    tab.click("Confirm your quote")
    expect mail_to("Ann", since).first() == "A quote is ready to accept: House"
    accept_quote(ann, id, "Bo")
    expect bo.send(Server.agreements.one(id)).total == 50
  })
}

test "wordings that are put back before the tradesperson does anything need no confirming"
    with scenarios {
  play(() => {
    (ann, bo, id) = roof_job()
    reword_both(ann, id)
    reword_line(ann, id, 2, "Replace the roof")
    if each(false, true) { price_line(bo, id, 2, 9000) }  // as it already is
    reword_line(ann, id, 1, "Patch the ceiling")
    accept_quote(ann, id, "Bo")
    expect bo.send(Server.agreements.one(id)).total == 9000
  })
}

test "a confirmation doesn't cover a price that was outdated when it was given" with scenarios {
  play(() => {
    (ann, bo, id) = roof_job()
    _ = ann.send(Server.lines.add(id, "Clean a gutter"))
    price_line(bo, id, 3, 50)
    reword_line(ann, id, 1, "Paint the ceiling")
    remove_line(ann, id, 2)
    confirm_quote(bo, id)
    reword_line(ann, id, 1, "Patch the ceiling")
    expect accept_quote(ann, id, "Bo") fails e and e.message.contains("has been confirmed")
    confirm_quote(bo, id)
    accept_quote(ann, id, "Bo")
    expect bo.send(Server.agreements.one(id)).total == 50
  })
}

// Bo's quote is waiting, since he changed the roof to $8,000 while the ceiling was reworded.
fn roof_job_put_back() -> (TestClient, TestClient, Text) {
  (ann, bo, id) = roof_job()
  reword_line(ann, id, 1, "Paint the ceiling")
  price_line(bo, id, 2, 8000)
  reword_line(ann, id, 1, "Patch the ceiling")
  expect is_waiting(bo, id)
  (ann, bo, id)
}

test "a wording that's put back and reworded again needs an answer, and no confirming"
    with scenarios, test_tabs {
  play(() => {
    (ann, bo, id) = roof_job_put_back()
    reword_line(ann, id, 1, "Plaster the ceiling")
    tab = bo.open_tab("/board/{id}")
    expect tab.is_visible("Answer 1 more line, and it can be accepted.")
    expect tab.texts(css(".summary button")) == ["Withdraw quote"]
    price_line(bo, id, 1, 200)
    accept_quote(ann, id, "Bo")
    expect bo.send(Server.agreements.one(id)).total == 8200
  })
}

test "a waiting quote that's withdrawn and priced afresh needs no confirming" with scenarios {
  play(() => {
    (ann, bo, id) = roof_job_put_back()
    withdraw_quote(bo, id)
    price_lines(bo, id, [100, 8000])
    accept_quote(ann, id, "Bo")
    expect bo.send(Server.agreements.one(id)).total == 8100
  })
}

test "a waiting quote stays unconfirmed once its job is closed, and nobody is asked to confirm it"
    with scenarios, test_tabs {
  play(() => {
    (ann, bo, id) = roof_job_put_back()
    ann.send(Server.jobs.close(seen_job(ann, id)))
    expect ann.open_tab("/jobs/{id}").texts(css(".figure > span")) == ["$8,000", "Not confirmed"]
    tab = bo.open_tab("/board/{id}")
    expect not tab.screen().lower_ascii().contains("confirm")
    tab.click("Quotes")
    expect tab.texts(css("main h2, .job-name a")) == ["No longer open", "House"]
  })
}

test "a wording that's put back just before the press isn't confirmed by it"
    with scenarios, test_tabs {
  play(() => {
    (ann, bo, id) = roof_job()
    _ = ann.send(Server.lines.add(id, "Paint"))
    reword_both(ann, id)
    price_line(bo, id, 3, 50)
    reword_line(ann, id, 2, "Replace the roof")
    tab = bo.open_tab("/board/{id}")
    expect tab.is_visible("Answer 1 more line and confirm, and it can be accepted.")

    // He's stopped again if the same wording goes and is put back.
    for _ in 0..2 {
      reword_line(ann, id, 1, "Paint the ceiling")
      wait(15s)
      reword_line(ann, id, 1, "Patch the ceiling")
      wait(15s)
      expect tab.is_disabled("Confirm your quote") and tab.has_text(css("main"), "lines 1, 2")
      tab.click("I've read it")
    }

    tab.click("Confirm your quote")
    accept_quote(ann, id, "Bo")
  })
}

test "a confirmation that races a wording that's put back never covers it" with scenarios {
  play(() => {
    (ann, bo, id) = roof_job()
    reword_line(ann, id, 1, "Paint the ceiling")
    remove_line(ann, id, 2)
    line = line_at(ann, id, 1)
    putting_back = Server.lines.reword(id, line.id, Edit.of(line.wording, "Patch the ceiling"))
    confirming = Server.quotes.confirm(id, seen_confirmation(bo, id))
    _ = race([ann.new_call(putting_back), bo.new_call(confirming)])
    expect seen_line(bo, id, 1).value.answer is :current(_)
    expect accept_quote(ann, id, "Bo") fails e and e.message.contains("has been confirmed")
  })
}

test "a sheet's reply names the lines that were put back as it always has" with scenarios {
  play(() => {
    (ann, bo, id) = roof_job_put_back()
    expect bo.post_call(Server.quotes.sheet(id)).text_at("restored.0") == line_at(ann, id, 1).id
  })
}

// ## After both

test "a removal and a wording that's put back send one email, and one press confirms both"
    with scenarios, test_tabs {
  play(() => {
    (ann, bo) = (homeowner("Ann"), tradesperson("Bo"))
    id = posted(ann, "House", ["Patch the ceiling", "Replace the roof", "Clean a gutter"])
    price_lines(bo, id, [0, 9000, 50])
    reword_line(ann, id, 1, "Paint the ceiling")
    price_line(bo, id, 3, 60)
    wait(1m)
    since = checkpoint()
    remove_line(ann, id, 2)
    reword_line(ann, id, 1, "Patch the ceiling")
    expect mail_to("Bo", since) == [
      "Your quote is waiting for you to confirm a shorter job: House",
      "https://app.example/board/{id}",
    ]

    tab = bo.open_tab("/board/{id}")
    expect tab.has_text(
      css(".alert"),
      "Ann has removed work from this job and put back the wording that you priced for line 1",
    )
    tab.click("Confirm the shorter job")
    accept_quote(ann, id, "Bo")
    expect bo.send(Server.agreements.one(id)).total == 60
  })
}
