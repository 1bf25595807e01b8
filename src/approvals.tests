import server/scenarios { TestClient }
import ./main { play }
import ./orders {
  add_work, agreed_job, cancel_order, drop_work, order_of, price_work, reword_work, undo_edit,
}
import ./people { disable }

pub fn seen_terms(party: TestClient, id: Str) -> Seen<Terms> {
  Seen.of(order_of(party, id).terms())
}

pub fn sign_order(trade: TestClient, id: Str) {
  trade.send(Server.approvals.sign(id, seen_terms(trade, id)))
}

// Returns Ann, Bo and their job's id, once Bo has added a niche at $300.
pub fn priced_niche() -> (TestClient, TestClient, Text) {
  (ann, bo, id) = agreed_job()
  add_work(bo, id, "Fit a niche")
  price_work(bo, id, 4, 300)
  (ann, bo, id)
}

test "the tradesperson signs once an order changes something and is priced" with scenarios {
  play(() => {
    (ann, bo, id) = agreed_job()
    expect sign_order(bo, id) fails e and e.message == "This job has no open change order."
    reword_work(ann, id, 2, "Cap the drain")
    expect sign_order(bo, id) fails e and e.message.contains("needs a fresh price")
    price_work(bo, id, 2, 90)
    expect order_of(ann, id).status is :unsigned
    expect sign_order(ann, id) fails e and e.kind is :forbidden
    sign_order(bo, id)
    expect order_of(ann, id).status is :signed
  })
}

test "a change that's undone still removes the signature, and a late one can't restore it"
    with scenarios {
  play(() => {
    (ann, bo, id) = priced_niche()
    signing = Server.approvals.sign(id, seen_terms(bo, id))
    bo.send(signing)
    price_work(bo, id, 4, 300)
    reword_work(ann, id, 4, "Fit a niche ")
    expect order_of(ann, id).status is :signed

    party = if each(true, false) { copy ann } else { copy bo }
    drop_work(party, id, 1)
    undo_edit(party, id, 1)
    expect bo.send(signing) fails e and e.message.contains("has just changed")
    expect order_of(ann, id).status is :unsigned
  })
}

test "nothing is signed while the homeowner is disabled, but it can be canceled" with scenarios {
  play(() => {
    (_, bo, id) = priced_niche()
    disable("Ann")
    expect sign_order(bo, id) fails e and e.message.contains("account is disabled")
    cancel_order(bo, id)
  })
}
