import tasks
import test_tabs { css }
import server/scenarios { TestClient, kill, start, wait }
import ../share/money { Usd }
import ../share/pricing
import ./main { play }
import ./orders {
  add_work, agreed_job, cancel_order, drop_work, order_of, price_work, reword_work, seen_work,
  undo_edit,
}
import ./people { disable }

pub fn seen_terms(party: TestClient, id: Str) -> Seen<Terms> {
  Seen.of(order_of(party, id).terms())
}

pub fn sign_order(trade: TestClient, id: Str) {
  trade.send(Server.approvals.sign(id, seen_terms(trade, id)))
}

pub fn approve_order(owner: TestClient, id: Str) {
  owner.send(Server.approvals.approve(id, seen_terms(owner, id)))
}

pub fn work_of(party: TestClient, id: Str) -> Work { party.send(Server.approvals.work(id)) }
pub fn total_for(party: TestClient, id: Str) -> Usd { pricing.total_of(work_of(party, id).prices) }

// Returns Ann, Bo and their job's id, once Bo has added a niche at $300.
pub fn priced_niche() -> (TestClient, TestClient, Text) {
  (ann, bo, id) = agreed_job()
  add_work(bo, id, "Fit a niche")
  price_work(bo, id, 4, 300)
  (ann, bo, id)
}

test "the tradesperson signs once an order changes something and is priced" with scenarios {
  play(() => {
    (ann, bo, id) = agreed_job()
    expect sign_order(bo, id) fails e and e.message == "This job has no open change order."
    reword_work(ann, id, 2, "Cap the drain")
    expect sign_order(bo, id) fails e and e.message.contains("needs a fresh price")
    price_work(bo, id, 2, 90)
    expect order_of(ann, id).status is :unsigned
    expect sign_order(ann, id) fails e and e.kind is :forbidden
    sign_order(bo, id)
    expect order_of(ann, id).status is :signed
  })
}

test "a change that's undone still removes the signature, and a late one can't restore it"
    with scenarios {
  play(() => {
    (ann, bo, id) = priced_niche()
    signing = Server.approvals.sign(id, seen_terms(bo, id))
    bo.send(signing)
    price_work(bo, id, 4, 300)
    reword_work(ann, id, 4, "Fit a niche ")
    expect order_of(ann, id).status is :signed

    party = if each(true, false) { copy ann } else { copy bo }
    drop_work(party, id, 1)
    undo_edit(party, id, 1)
    expect bo.send(signing) fails e and e.message.contains("has just changed")
    expect order_of(ann, id).status is :unsigned
  })
}

test "nothing is signed while the homeowner is disabled, but it can be canceled" with scenarios {
  play(() => {
    (_, bo, id) = priced_niche()
    disable("Ann")
    expect sign_order(bo, id) fails e and e.message.contains("account is disabled")
    cancel_order(bo, id)
  })
}

test "nothing is approved while the tradesperson is disabled, but it can be canceled"
    with scenarios {
  play(() => {
    (ann, bo, id) = priced_niche()
    sign_order(bo, id)
    disable("Bo")
    expect approve_order(ann, id) fails e and e.message.contains("account is disabled")
    cancel_order(ann, id)
    expect total_for(ann, id) == 2520
  })
}

test "an order is only signed and approved as it was shown, and only once" with scenarios {
  play(() => {
    (ann, bo, id) = priced_niche()
    signing = Server.approvals.sign(id, seen_terms(bo, id))
    drop_work(ann, id, 3)
    expect bo.send(signing) fails e and e.message.contains("has just changed")
    undo_edit(ann, id, 3)
    sign_order(bo, id)

    approving_300 = Server.approvals.approve(id, seen_terms(ann, id))
    price_work(bo, id, 4, 350)
    sign_order(bo, id)
    expect ann.send(approving_300) fails e and e.message.contains("has just changed")

    approving = Server.approvals.approve(id, seen_terms(ann, id))
    expect bo.send(approving) fails e and e.kind is :forbidden
    same_call = ann.with_header("idempotency-key", "approve")
    for _ in 0..2 { same_call.send(approving) }
    expect ann.send(approving) fails e and e.message == "This job has no open change order."
    expect work_of(bo, id).orders.size == 1 and total_for(bo, id) == 2870
  })
}

test "an edit from before an approval doesn't land on another line" with scenarios {
  play(() => {
    (ann, bo, id) = agreed_job()
    reword_work(ann, id, 3, "Move the drain")
    price_work(bo, id, 3, 480)
    dropping = Server.orders.drop(id, seen_work(ann, id, 2))
    drop_work(ann, id, 1)
    sign_order(bo, id)
    approve_order(ann, id)
    expect ann.send(dropping) fails e and e.message.contains("has just changed")
  })
}

test "after 25 approved orders, no more can be started" with scenarios {
  play(() => {
    (ann, bo, id) = agreed_job()
    for i in 0..25 {
      add_work(bo, id, "Paint wall {i}")
      price_work(bo, id, 4 + i, 10)
      sign_order(bo, id)
      approve_order(ann, id)
    }

    too_many = "A job can have up to 25 approved change orders."
    expect add_work(bo, id, "Paint") fails e and e.message == too_many
    expect reword_work(ann, id, 1, "Paint") fails e and e.message == too_many
    expect drop_work(ann, id, 1) fails e and e.message == too_many
    expect total_for(ann, id) == 2770
  })
}

test "when an approval races a new price or a cancellation, exactly one wins" with scenarios {
  play(() => {
    (ann, bo, id) = priced_niche()
    sign_order(bo, id)
    approving = Server.approvals.approve(id, seen_terms(ann, id))
    rival_call = if each(true, false) {
      Server.orders.set_price(id, seen_work(bo, id, 4), 3000, "")
    } else {
      Server.orders.cancel(id, Seen.of(order_of(bo, id).revision))
    }

    replies = simulate(only: [], () => {
      tasks.map_index(2, i => if i == 0 {
        ann.post_call(approving)
      } else {
        bo.post_call(rival_call)
      })
    })

    expect replies.count(reply => reply.status() == 200) == 1
    expect total_for(bo, id) == if replies[0].status() == 200 { 2820 } else { 2520 }
  })
}

test "an approval is saved whole and once, even if the server crashes" with scenarios {
  play(() => {
    (ann, bo, id) = priced_niche()
    sign_order(bo, id)
    approving = Server.approvals.approve(id, seen_terms(ann, id))
    same_call = ann.with_header("idempotency-key", "approve")
    _ = simulate(() => same_call.post_call(approving))
    same_call.send(approving)
    expect work_of(bo, id).orders.size == 1 and total_for(bo, id) == 2820
    expect order_of(bo, id).status is :unstarted
  })
}

// ## Through the page

// Order 1 adds a subfloor at $850.50. Order 2 rewords it, at $1,100, and drops the drain.
pub fn approve_two_orders(ann: TestClient, bo: TestClient, id: Str) {
  add_work(bo, id, "Replace the rotten subfloor")
  price_work(bo, id, 4, 850.5, "In plywood")
  expect approve_order(ann, id) fails e and e.message.contains("has signed it")
  sign_order(bo, id)
  approve_order(ann, id)

  reword_work(ann, id, 4, "Replace the rotten subfloor and one joist")
  drop_work(ann, id, 2)
  expect sign_order(bo, id) fails e and e.message.contains("needs a fresh price")
  price_work(bo, id, 4, 1100)
  sign_order(bo, id)
  approve_order(ann, id)
}

const document = "article :is(h2, .label, .wording, .note, .amount, .total, dt)"

test "the agreement shows the original, each approved order and the current work, after a restart too"
    with scenarios, test_tabs {
  play(() => {
    (ann, bo, id) = agreed_job()
    wait(48h)
    approve_two_orders(ann, bo, id)
    add_work(ann, id, "Paint")
    kill()
    start([])

    tab = if each(true, false) {
      ann.open_tab("/agreements/{id}")
    } else {
      bo.open_tab("/agreements/{id}")
    }

    tab.set_printing(each(false, true))
    expected: [Str] = [
      "As accepted",
      "Remove the old tile; $640; Move the drain; $480; Lay new tile; $1,400; $2,520",
      "Change order 1",
      "Added; Replace the rotten subfloor; $850.50; In plywood",
      "Adds; $850.50; New total; $3,370.50",
      "Change order 2",
      "Dropped; Move the drain; $480",
      "Was; Replace the rotten subfloor; $850.50; In plywood",
      "Reworded; Replace the rotten subfloor and one joist; $1,100",
      "Takes off; $230.50; New total; $3,140",
      "The current work",
      "Remove the old tile; $640; Lay new tile; $1,400",
      "Replace the rotten subfloor and one joist; $1,100; $3,140",
    ]
    expect tab.texts(css(document)).join("; ") == expected.join("; ")
    expect tab.texts(css("h2 + p")).map(it => it.starts_with("Approved Mar 3, 2027"))
      == [true, true]
  })
}

test "an open order makes no difference to the printout" with scenarios, test_tabs {
  play(() => {
    (ann, bo, id) = agreed_job()
    tab = ann.open_tab("/agreements/{id}")
    tab.set_printing(true)
    printed = tab.screen()
    expect not printed.contains("order") and tab.count(css("h2")) == 0

    drop_work(bo, id, 1)
    sign_order(bo, id)
    wait(15s)
    expect tab.screen() == printed
  })
}
