import test_tabs { css }
import server/scenarios { TestClient, kill, start, wait }
import ../share/money { Usd }
import ../share/pricing
import ./main { play }
import ./orders {
  add_work, cancel_order, drop_work, order_of, price_work, reword_work, seen_work, undo_edit,
}
import ./people { disable }
import ./scenes { agreed_job, approve_two_orders, priced_niche, race }

pub fn seen_terms(party: TestClient, id: Str) -> Seen<Terms> {
  Seen.of(order_of(party, id).terms())
}

pub fn sign_order(trade: TestClient, id: Str) {
  trade.send(Server.approvals.sign(id, seen_terms(trade, id)))
}

pub fn approve_order(owner: TestClient, id: Str) {
  owner.send(Server.approvals.approve(id, seen_terms(owner, id)))
}

pub fn work_of(party: TestClient, id: Str) -> Work { party.send(Server.approvals.work(id)) }
pub fn total_for(party: TestClient, id: Str) -> Usd { pricing.total_of(work_of(party, id).prices) }

test "the tradesperson signs once an order changes something and is priced" with scenarios {
  play(() => {
    (ann, bo, id) = agreed_job()
    expect sign_order(bo, id) fails e and e.message == "This job has no open change order."
    reword_work(ann, id, 2, "Cap the drain")
    expect sign_order(bo, id) fails e and e.message.contains("needs a fresh price")
    price_work(bo, id, 2, 90)
    expect order_of(ann, id).status is :unsigned
    expect sign_order(ann, id) fails e and e.kind is :forbidden
    sign_order(bo, id)
    expect order_of(ann, id).status is :signed
  })
}

test "a change that's undone still removes the signature, and a late one can't restore it"
    with scenarios {
  play(() => {
    (ann, bo, id) = priced_niche()
    signing = Server.approvals.sign(id, seen_terms(bo, id))
    bo.send(signing)
    price_work(bo, id, 4, 300)
    reword_work(ann, id, 4, "Fit a niche ")
    expect order_of(ann, id).status is :signed

    party = if each(true, false) { copy ann } else { copy bo }
    drop_work(party, id, 1)
    undo_edit(party, id, 1)
    expect bo.send(signing) fails e and e.message.contains("has just changed")
    expect order_of(ann, id).status is :unsigned
  })
}

test "nothing is signed while the homeowner is disabled, but it can be canceled" with scenarios {
  play(() => {
    (_, bo, id) = priced_niche()
    disable("Ann")
    expect sign_order(bo, id) fails e and e.message.contains("account is disabled")
    cancel_order(bo, id)
  })
}

test "nothing is approved while the tradesperson is disabled, but it can be canceled"
    with scenarios {
  play(() => {
    (ann, bo, id) = priced_niche()
    sign_order(bo, id)
    disable("Bo")
    expect approve_order(ann, id) fails e and e.message.contains("account is disabled")
    cancel_order(ann, id)
    expect total_for(ann, id) == 2520
  })
}

test "an order is only signed and approved as it was shown, and only once" with scenarios {
  play(() => {
    (ann, bo, id) = priced_niche()
    signing = Server.approvals.sign(id, seen_terms(bo, id))
    drop_work(ann, id, 3)
    expect bo.send(signing) fails e and e.message.contains("has just changed")
    undo_edit(ann, id, 3)
    sign_order(bo, id)

    approving_300 = Server.approvals.approve(id, seen_terms(ann, id))
    price_work(bo, id, 4, 350)
    sign_order(bo, id)
    expect ann.send(approving_300) fails e and e.message.contains("has just changed")

    approving = Server.approvals.approve(id, seen_terms(ann, id))
    expect bo.send(approving) fails e and e.kind is :forbidden
    same_call = ann.with_header("idempotency-key", "approve")
    for _ in 0..2 { same_call.send(approving) }
    expect ann.send(approving) fails e and e.message == "This job has no open change order."
    expect work_of(bo, id).orders.size == 1 and total_for(bo, id) == 2870
  })
}

test "an edit from before an approval doesn't land on another line" with scenarios {
  play(() => {
    (ann, bo, id) = agreed_job()
    reword_work(ann, id, 3, "Move the drain")
    price_work(bo, id, 3, 480)
    dropping = Server.orders.drop(id, seen_work(ann, id, 2))
    drop_work(ann, id, 1)
    sign_order(bo, id)
    approve_order(ann, id)
    expect ann.send(dropping) fails e and e.message.contains("has just changed")
  })
}

test "after 25 approved orders, no more can be started" with scenarios {
  play(() => {
    (ann, bo, id) = agreed_job()
    for i in 0..25 {
      add_work(bo, id, "Paint wall {i}")
      price_work(bo, id, 4 + i, 10)
      sign_order(bo, id)
      approve_order(ann, id)
    }

    too_many = "A job can have up to 25 approved change orders."
    expect add_work(bo, id, "Paint") fails e and e.message == too_many
    expect reword_work(ann, id, 1, "Paint") fails e and e.message == too_many
    expect drop_work(ann, id, 1) fails e and e.message == too_many
    expect total_for(ann, id) == 2770
  })
}

test "when an approval races a new price or a cancellation, exactly one wins" with scenarios {
  play(() => {
    (ann, bo, id) = priced_niche()
    sign_order(bo, id)
    approving = Server.approvals.approve(id, seen_terms(ann, id))
    rival_call = if each(true, false) {
      Server.orders.set_price(id, seen_work(bo, id, 4), 3000, "")
    } else {
      Server.orders.cancel(id, Seen.of(order_of(bo, id).revision))
    }

    replies = race([ann.new_call(approving), bo.new_call(rival_call)])
    expect replies.count(reply => reply.status() == 200) == 1
    expect total_for(bo, id) == if replies[0].status() == 200 { 2820 } else { 2520 }
  })
}

test "an approval is saved whole and once, even if the server crashes" with scenarios {
  play(() => {
    (ann, bo, id) = priced_niche()
    sign_order(bo, id)
    approving = Server.approvals.approve(id, seen_terms(ann, id))
    same_call = ann.with_header("idempotency-key", "approve")
    _ = simulate(() => same_call.post_call(approving))
    same_call.send(approving)
    expect work_of(bo, id).orders.size == 1 and total_for(bo, id) == 2820
    expect order_of(bo, id).status is :unstarted
  })
}

// ## Through the page

const document = "article :is(h2, .label, .wording, .note, .amount, .total, dt)"

test "the agreement shows the original, each approved order and the current work, after a restart too"
    with scenarios, test_tabs {
  play(() => {
    (ann, bo, id) = agreed_job()
    wait(48h)
    approve_two_orders(ann, bo, id)
    add_work(ann, id, "Paint")
    kill()
    start([])

    tab = if each(true, false) {
      ann.open_tab("/agreements/{id}")
    } else {
      bo.open_tab("/agreements/{id}")
    }

    tab.set_printing(each(false, true))
    expected: [Str] = [
      "As accepted",
      "Remove the old tile; $640; Move the drain; $480; Lay new tile; $1,400; $2,520",
      "Change order 1",
      "Added; Replace the rotten subfloor; $850.50; In plywood",
      "Adds; $850.50; New total; $3,370.50",
      "Change order 2",
      "Dropped; Move the drain; $480",
      "Was; Replace the rotten subfloor; $850.50; In plywood",
      "Reworded; Replace the rotten subfloor and one joist; $1,100",
      "Takes off; $230.50; New total; $3,140",
      "The current work",
      "Remove the old tile; $640; Lay new tile; $1,400",
      "Replace the rotten subfloor and one joist; $1,100; $3,140",
    ]
    expect tab.texts(css(document)).join("; ") == expected.join("; ")
    expect tab.texts(css("h2 + p")).map(it => it.starts_with("Approved Mar 3, 2027"))
      == [true, true]
  })
}

test "an open order makes no difference to the printout" with scenarios, test_tabs {
  play(() => {
    (ann, bo, id) = agreed_job()
    tab = ann.open_tab("/agreements/{id}")
    tab.set_printing(true)
    printed = tab.screen()
    expect not printed.contains("order") and tab.count(css("h2")) == 0

    drop_work(bo, id, 1)
    sign_order(bo, id)
    wait(15s)
    expect tab.screen() == printed
  })
}

test "the printed agreement has none of the app's bars, at any width" with scenarios, test_tabs {
  play(() => {
    (ann, bo, id) = agreed_job()
    tab = (if each(true, false) { ann } else { bo }).open_tab("/agreements/{id}")
    tab.resize(each(1280, 390), 800)
    expect tab.is_visible("Sign out") and tab.is_visible("Account")

    tab.set_printing(true)
    expect not tab.screen().contains("Sign out")
    expect tab.texts(css("a, button")).is_empty()
    expect tab.screen().starts_with("at /agreements/{id}\nAgreement Bathroom")
  })
}

const in_dialog = "dialog :is(.label, .wording, .note, .amount, dt)"

test "each party sees every change, the difference and the new total before they decide"
    with scenarios, test_tabs {
  play(() => {
    (ann, bo, id) = priced_niche()
    drop_work(ann, id, 2)
    reword_work(ann, id, 3, "Lay slate")
    price_work(bo, id, 3, 1450.25, "Sealed")
    expected: [Str] = [
      "Dropped; Move the drain; $480",
      "Was; Lay new tile; $1,400; Reworded; Lay slate; $1,450.25; Sealed",
      "Added; Fit a niche; $300",
      "Takes off; $129.75; New total; $2,390.25",
    ]

    (home, trade) =
      (ann.open_tab("/agreements/{id}/change"), bo.open_tab("/agreements/{id}/change"))
    expect home.is_disabled("Approve…")
    trade.click("Sign…")
    expect trade.texts(css(in_dialog)).join("; ") == expected.join("; ")
    trade.click("Sign the order")
    expect trade.is_disabled("Sign…") and not trade.is_visible("Sign the order")

    wait(15s)
    home.click("Approve…")
    expect home.texts(css(in_dialog)).join("; ") == expected.join("; ")
    home.set_network(each(:ok, :lost_reply(1)))
    home.click("Approve the order")
    wait(45s)
    expect home.address() == "/agreements/{id}"
    expect home.texts(css("article .total")) == ["$2,520", "$2,390.25"]
  })
}

test "an order that changes behind the dialog isn't approved until it's asked for"
    with scenarios, test_tabs {
  play(() => {
    (ann, bo, id) = priced_niche()
    sign_order(bo, id)
    tab = ann.open_tab("/agreements/{id}/change")
    tab.click("Approve…")
    price_work(bo, id, 4, 350)
    wait(15s)
    expect tab.is_disabled("Approve the order")
    sign_order(bo, id)
    wait(15s)
    for _ in 0..2 { tab.click("Approve the order") }
    expect tab.texts(css("dialog dd")) == ["$300", "$2,820"] and total_for(ann, id) == 2520

    tab.click("Show the new order")
    expect tab.texts(css("dialog dd")) == ["$350", "$2,870"]
    tab.click("Approve the order")
    expect total_for(ann, id) == 2870
  })
}

test "an order that changes behind the dialog isn't signed, however often Sign is pressed"
    with scenarios, test_tabs {
  play(() => {
    (ann, bo, id) = priced_niche()
    tab = bo.open_tab("/agreements/{id}/change")
    tab.click("Sign…")
    drop_work(ann, id, 3)
    wait(15s)
    for _ in 0..2 { tab.click("Sign the order") }
    expect tab.has_text(css("dialog"), "has changed since") and order_of(bo, id).status is :unsigned
  })
}

test "rewording reopens one line, and once it's put back the price counts but the signature doesn't"
    with scenarios, test_tabs {
  play(() => {
    (ann, bo, id) = agreed_job()
    for wording in ["Fit a niche", "Fit a grab bar"] { add_work(ann, id, wording) }
    price_work(bo, id, 4, 300)
    price_work(bo, id, 5, 120)
    sign_order(bo, id)
    stale = Server.orders.set_price(id, seen_work(bo, id, 4), 310, "")
    reword_work(ann, id, 4, "Fit two niches")
    expect order_of(bo, id).lines.map(it => it.needs_price()) == [false, false, false, true, false]
    expect bo.send(stale) fails e and e.message.contains("has just changed")
    trade = bo.open_tab("/agreements/{id}/change")
    expect trade.has_text(css(".before"), "Priced at $300")
      and trade.has_text(css(".before"), "Fit a niche")
    expect trade.has_text(css(".after"), "Fit two niches") and trade.is_disabled("Sign…")

    home = ann.open_tab("/agreements/{id}/change")
    home.click("Reword line 4")
    home.click("Use those words")
    home.click("Save wording")
    expect home.texts(css("aside dd")) == ["$420", "$2,940"]
    expect approve_order(ann, id) fails e and e.message.contains("has signed it")
    sign_order(bo, id)
    approve_order(ann, id)
    expect total_for(ann, id) == 2940
  })
}

test "an order that's canceled or undone leaves no trace, and takes no number"
    with scenarios, test_tabs {
  play(() => {
    (ann, bo, id) = agreed_job()
    drop_work(ann, id, 3)
    expect approve_order(ann, id) fails e and e.message.contains("has signed it")
    cancel_order(bo, id)
    expect total_for(ann, id) == 2520

    reword_work(ann, id, 2, "Move the drain 3 feet")
    price_work(bo, id, 2, 900)
    reword_work(ann, id, 2, "Move the drain")
    expect order_of(bo, id).new_prices()[1].amount == 480
    expect sign_order(bo, id) fails e and e.message.contains("nothing to sign")
    expect price_work(bo, id, 1, 700) fails e and e.message.contains("adds or rewords")

    drop_work(ann, id, 1)
    sign_order(bo, id)
    approve_order(ann, id)
    tab = ann.open_tab("/agreements/{id}")
    expect tab.texts(css("h2")) == ["As accepted", "Change order 1", "The current work"]
    expect tab.texts(css("article .total")) == ["$2,520", "$1,880"]
  })
}

test "each party's screens for the job give the current total, and lead to the order"
    with scenarios, test_tabs {
  play(() => {
    (ann, bo, id) = agreed_job()
    approve_two_orders(ann, bo, id)
    tab = match each("job", "sheet", "agreement") {
      "job" => ann.open_tab("/jobs/{id}")
      "sheet" => bo.open_tab("/board/{id}")
      else => bo.open_tab("/agreements/{id}")
    }

    figure = css(".standing-card :is(small, strong)")
    expect tab.texts(figure) == ["Current total, after 2 change orders", "$3,140"]
    expect tab.is_visible("Change the work")
    add_work(ann, id, "Paint")
    wait(15s)
    expect tab.texts(figure)[1] == "$3,140"
    expect tab.has_text(css(".standing-card"), "Change order waiting for")
    tab.click("See the change order")
    expect tab.texts(css("h1")) == ["Change order 3"] and tab.is_visible("Paint")
  })
}

test "an order with long words fits a phone, on every screen" with scenarios, test_tabs {
  set_time_limit(2m)
  play(() => {
    (ann, bo, id) = agreed_job()
    approve_two_orders(ann, bo, id)
    reword_work(ann, id, 1, "W".repeat(400))
    price_work(bo, id, 1, 999_999.99, "N".repeat(200))
    tab = bo.open_tab("/")
    tab.resize(320, 700)
    for address in ["/", "/board/{id}", "/agreements/{id}", "/agreements/{id}/change"] {
      tab.visit(address)
      expect not tab.overflows_horizontally(css("html"))
    }

    tab.click("Sign…")
    expect not tab.overflows_horizontally(css("dialog"))
    tab.click("Sign the order")
    expect order_of(ann, id).status is :signed
  })
}
