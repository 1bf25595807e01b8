// Each test plays a scene twice, changing only a secret, and fails if any route then sends an
// outsider something different.
import calls { Edit, Seen }
import server/scenarios { TestClient, anonymous, checkpoint }
import server/two_worlds
import ../share/job { Heading }
import ../share/order { OrderLine, Terms }
import ./account { signed_in }
import ./agreements { accept_quote, seen_offer }
import ./approvals { seen_terms, sign_order }
import ./jobs { drafted, posted }
import ./lines { line_at, remove_line, reword_line }
import ./main { play }
import ./messages { first_conversation, say }
import ./news { mail_to }
import ./orders { add_work, cancel_order, order_of, price_work, seen_work }
import ./people { disable, invited }
import ./profiles { business_of, homeowner, tradesperson }
import ./quotes {
  confirm_quote, price_line, price_lines, seen_line, seen_confirmation, withdraw_quote,
}
import ./offers
import ./scenes { approve_two_orders, quoted_job }

test "only the homeowner can tell that a tradesperson has quoted" with scenarios {
  set_time_limit(5m)
  two_worlds.run(play, worlds => {
    (ann, bo, cy) = (homeowner("Ann"), tradesperson("Bo"), tradesperson("Cy"))
    id = posted(ann, wordings: ["Move the drain"])
    price_line(cy, id, 1, 700)
    seen = seen_line(bo, id, 1)
    _ = worlds.secretly(
      owner: bo,
      outsiders: [cy, homeowner("Di"), signed_in("admin"), anonymous()],
      () => bo.post_call(Server.quotes.set_price(id, seen, 0, 650, "With parts")),
    )

    withdraw_quote(cy, id)
    price_line(cy, id, 1, 650)
    confirm_quote(cy, id)
  })
}

test "only the homeowner can tell that a tradesperson who quoted is disabled" with scenarios {
  play(() => {
    ((ann, _, id), cy) = (quoted_job(), tradesperson("Cy"))
    price_line(cy, id, 1, 700)
    disable("Bo")
    expect ann.send(Server.offers.disabled_ids()).size == 1
    for outsider in [cy, homeowner("Di"), signed_in("admin")] {
      expect outsider.send(Server.offers.disabled_ids()).is_empty()
    }
  })
}

test "a tradesperson who lost can't tell what the winner's price was" with scenarios {
  set_time_limit(5m)
  two_worlds.run(play, worlds => {
    (ann, bo, cy) = (homeowner("Ann"), tradesperson("Bo"), tradesperson("Cy"))
    id = posted(ann, wordings: ["Move the drain"])
    price_line(cy, id, 1, 700)
    seen = seen_line(bo, id, 1)
    _ = worlds.secretly_either(
      owner: bo,
      outsiders: [cy, signed_in("admin")],
      () => bo.post_call(Server.quotes.set_price(id, seen, 0, 650, "")),
      () => bo.post_call(Server.quotes.set_price(id, seen, 0, 900, "")),
    )

    confirm_quote(cy, id)
    accept_quote(ann, id, "Bo")
    expect withdraw_quote(cy, id) fails e and e.message.contains("has been accepted")
  })
}

test "only the homeowner can tell that a tradesperson has written" with scenarios {
  set_time_limit(5m)
  two_worlds.run(play, worlds => {
    (bo, cy) = (tradesperson("Bo"), tradesperson("Cy"))
    id = posted(homeowner("Ann"), wordings: ["Move the drain"])
    bo_id = first_conversation(bo, id).tradesperson_id
    _ = worlds.secretly(
      owner: bo,
      outsiders: [cy, signed_in("admin")],
      () => bo.post_call(Server.messages.send(id, bo_id, "I could do it for 600.")),
    )

    price_line(cy, id, 1, 700)
    confirm_quote(cy, id)
  })
}

// ## Jobs that change

// Leaves a line that's reworded, one that's as it was and a new one, and removes another.
fn edit_every_way(owner: TestClient, id: Str) {
  reword_line(owner, id, 2, "Move the drain 3 feet")
  _ = owner.send(Server.lines.add(id, "Paint"))
  remove_line(owner, id, 3)
  owner.send(Server.lines.move(id, line_at(owner, id, 2).id, line_at(owner, id, 1).id))
}

test "edits that reopen a rival's quote don't give it away" with scenarios {
  set_time_limit(5m)
  two_worlds.run(play, worlds => {
    (ann, bo, cy, ed) =
      (homeowner("Ann"), tradesperson("Bo"), tradesperson("Cy"), tradesperson("Ed"))
    id = posted(ann)
    price_lines(cy, id, [350, 700, 950])
    late = [2, 3].map(number => Server.quotes.set_price(id, seen_line(cy, id, number), 0, 5, ""))
    _ = worlds.secretly(owner: bo, outsiders: [cy, ed], () => {
      price_lines(bo, id, [400, 650])
      bo.post_call(Server.quotes.set_price(id, seen_line(bo, id, 3), 0, 900, "With grout"))
    })

    edit_every_way(ann, id)
    expect cy.send(late[0]) fails e and e.message.contains("has just reworded this line")
    expect cy.send(late[1]) fails e and e.message.contains("has been removed")
    price_line(cy, id, 3, 200)
    confirm_quote(cy, id)
    price_lines(ed, id, [650, 400, 900])
    withdraw_quote(ed, id)
  })
}

test "a tradesperson can't tell that a rival has confirmed" with scenarios {
  set_time_limit(5m)
  two_worlds.run(play, worlds => {
    ((ann, bo, id), cy) = (quoted_job(), tradesperson("Cy"))
    price_line(cy, id, 1, 200)
    for number in [3, 2] { remove_line(ann, id, number) }
    confirming = Server.quotes.confirm(id, seen_confirmation(bo, id))
    _ = worlds.secretly(owner: bo, outsiders: [cy], () => bo.post_call(confirming))
    confirm_quote(cy, id)
    withdraw_quote(cy, id)
  })
}

test "a loser can't tell who won a job that was edited, or for how much" with scenarios {
  set_time_limit(5m)
  two_worlds.run(play, worlds => {
    (ann, bo, cy, ed) =
      (homeowner("Ann"), tradesperson("Bo"), tradesperson("Cy"), tradesperson("Ed"))
    id = posted(ann)
    price_lines(bo, id, [1, 2, 3])
    price_lines(cy, id, [350, 700, 950])
    price_lines(ed, id, [4000, 5000, 6000])
    edit_every_way(ann, id)
    price_lines(bo, id, [4, 5, 6])
    price_lines(ed, id, [7000, 8000, 9000])
    for trade in [bo, ed] { confirm_quote(trade, id) }
    _ = worlds.secretly_either(
      owner: ann,
      outsiders: [cy],
      () => ann.post_call(Server.agreements.accept(id, seen_offer(ann, id, "Bo"), "12 Elm Street")),
      () => ann.post_call(Server.agreements.accept(id, seen_offer(ann, id, "Ed"), "555-0199")),
    )

    expect withdraw_quote(cy, id) fails e and e.message.contains("has been accepted")
    expect price_line(cy, id, 1, 5) fails e and e.message.contains("has been accepted")
    expect say(cy, id, "Who got it?") fails e and e.message.contains("conversation has ended")
  })
}

// ## Change orders

// Ann has hired Bo. Returns them, the job's id and everyone else, beginning with Cy, who lost.
fn agreement_with_outsiders() -> (TestClient, TestClient, Text, List<TestClient>) {
  (ann, bo, cy) = (homeowner("Ann"), tradesperson("Bo"), tradesperson("Cy"))
  id = posted(ann, wordings: ["Remove the old tile", "Move the drain", "Lay new tile"])
  price_lines(bo, id, [640, 480, 1400])
  price_lines(cy, id, [700, 500, 1500])
  accept_quote(ann, id, "Bo")
  (ann, bo, id, [cy, homeowner("Di"), invited("clerk", :staff).0, signed_in("admin"), anonymous()])
}

test "nobody but its parties can tell that a job has change orders" with scenarios {
  set_time_limit(5m)
  two_worlds.run(play, worlds => {
    (ann, bo, id, outsiders) = agreement_with_outsiders()
    (line, terms) = (seen_work(ann, id, 1), seen_terms(ann, id))
    _ = worlds.secretly(owner: ann, outsiders: outsiders, () => {
      approve_two_orders(ann, bo, id)
      ann.post_call(Server.orders.add(id, "Fit a niche"))
    })

    for outsider in outsiders { try_every_step(outsider, id, line, terms) }

    // A new id could give away how many had been made.
    _ = drafted(outsiders[1], wordings: ["Paint"])
  })
}

test "nobody but its parties can change a signed order, or get an email about one" with scenarios {
  play(() => {
    (ann, bo, id, outsiders) = agreement_with_outsiders()
    since = checkpoint()
    approve_two_orders(ann, bo, id)
    add_work(ann, id, "Fit a niche")
    price_work(bo, id, 4, 300)
    sign_order(bo, id)
    signed = order_of(ann, id)
    for outsider in outsiders {
      try_every_step(outsider, id, seen_work(ann, id, 4), seen_terms(ann, id))
    }

    expect order_of(ann, id) == signed
    cancel_order(bo, id)

    expect not mail_to("Ann", since).is_empty()
    expect since.outgoing_calls("MAIL").size
      == since.outgoing_calls("MAIL Ann@example.com").size
        + since.outgoing_calls("MAIL Bo@example.com").size
    expect outsiders[0].send(Server.quotes.sheet(id)).lines.map(line => "{line.wording}")
      == ["Remove the old tile", "Move the drain", "Lay new tile"]
  })
}

fn try_every_step(outsider: TestClient, id: Str, line: Seen<OrderLine>, terms: Seen<Terms>) {
  replies = [
    outsider.post_call(Server.orders.add(id, "Paint")),
    outsider.post_call(
      Server.orders.reword(id, line.value.id, Edit.of(line.value.wording, "Paint"))
    ),
    outsider.post_call(Server.orders.drop(id, line)),
    outsider.post_call(Server.orders.undo(id, line)),
    outsider.post_call(Server.orders.set_price(id, line, 1, "")),
    outsider.post_call(Server.approvals.sign(id, terms)),
    outsider.post_call(Server.approvals.approve(id, terms)),
    outsider.post_call(Server.orders.cancel(id, Seen.of(terms.value.revision))),
  ]
  expect replies.all(reply => reply.status() == 404) or replies.all(reply => reply.status() == 401)
}

// ## Staff

// access.tests can't see a leak in the routes that all tradespeople share, or in those for staff.
test "whichever side they're on, staff can't tell what others have drafted, priced or written"
    with scenarios {
  set_time_limit(5m)
  two_worlds.run(play, worlds => {
    (ann, bo) = (homeowner("Ann"), tradesperson("Bo"))
    ((clerk, _), (cy, _), (di, _)) =
      (invited("clerk", :staff), invited("cy", :admin), invited("di", :admin))
    cy.send(Server.profiles.choose(:tradesperson(business_of("Cy"))))
    _ = cy.send(Server.profiles.edit_business(Edit.of(business_of("Cy"), business_of("Cy"))))
    di.send(Server.profiles.choose(:homeowner))
    id = posted(ann, wordings: ["Move the drain"])
    price_line(cy, id, 1, 700)
    _ = worlds.secretly(owner: ann, outsiders: [clerk, cy, di], () => {
      price_line(bo, id, 1, 650)
      say(bo, id, "I could do it for 600.")
      ann.post_call(Server.jobs.start(Heading { title: "Roof", area: "Maplewood" }))
    })

    withdraw_quote(cy, id)
  })
}
