import server/scenarios { Checkpoint, TestClient, checkpoint, kill, last_as_reply, start, wait }
import ../share/money { Amount }
import ./agreements { accept_quote }
import ./approvals { approve_order, sign_order }
import ./jobs { posted }
import ./lines { remove_line, reword_line }
import ./main { play }
import ./messages { read_all, say }
import ./orders { add_work, cancel_order, drop_work, order_of, price_work, reword_work, undo_edit }
import ./profiles { homeowner, tradesperson }
import ./quotes { confirm_quote, price_line, price_lines, withdraw_quote }
import ./scenes { agreed_job, priced_niche, quoted_job }

// The lines of all the mail that someone has been sent.
pub fn mail_to(name: Str, since: Checkpoint) -> List<Text> {
  wait(1m)
  bodies = since.outgoing_calls("MAIL {name}@example.com").map(it => copy last_as_reply([it]).body)
  bodies.join("\n").lines().filter(line => not line.is_blank()).map(line => Text(line))
}

test "a homeowner is told once, when a quote becomes complete" with scenarios {
  play(() => {
    (bo, id) = (tradesperson("Bo"), posted(homeowner("Ann")))
    since = checkpoint()
    price_lines(bo, id, [400, 650])
    expect mail_to("Ann", since).is_empty()
    price_line(bo, id, 3, 900)
    price_line(bo, id, 3, 950)
    expect mail_to("Ann", since)
      == ["A quote is ready to accept: Bathroom", "https://app.example/jobs/{id}"]
  })
}

test "a run of edits sends one email, to those whose quotes were complete" with scenarios {
  play(() => {
    ((ann, _, id), cy) = (quoted_job(), tradesperson("Cy"))
    price_line(cy, id, 1, 5)
    since = checkpoint()
    adds = each(true, false)
    for wording in ["Paint", "Plaster"] {
      if adds {
        _ = ann.send(Server.lines.add(id, wording))
      } else {
        reword_line(ann, id, 1, wording)
      }
    }

    expect mail_to("Bo", since)
      == ["A line of your quote needs a fresh answer: Bathroom", "https://app.example/board/{id}"]
    expect mail_to("Cy", since).is_empty()
  })
}

const confirm_it = "Your quote is waiting for you to confirm a shorter job: Bathroom"

test "a tradesperson is told once, when confirming becomes all that's left" with scenarios {
  play(() => {
    (ann, bo, cy) = (homeowner("Ann"), tradesperson("Bo"), tradesperson("Cy"))
    id = posted(ann)
    price_lines(bo, id, [200])
    price_lines(cy, id, [300, 400, 500])
    since = checkpoint()
    one_email: List<Text> = [confirm_it, "https://app.example/board/{id}"]
    remove_line(ann, id, 3)
    expect mail_to("Bo", since).is_empty() and mail_to("Cy", since) == one_email
    remove_line(ann, id, 2)
    confirm_quote(cy, id)
    expect mail_to("Bo", since) == one_email and mail_to("Cy", since) == one_email
  })
}

test "a homeowner is told once a shorter job is both priced and confirmed" with scenarios {
  play(() => {
    (ann, bo) = (homeowner("Ann"), tradesperson("Bo"))
    id = posted(ann, wordings: ["Retile the shower", "Haul away the debris"])
    price_line(bo, id, 1, 3000)
    remove_line(ann, id, 1)
    since = checkpoint()
    if each(true, false) { confirm_quote(bo, id) } else { price_line(bo, id, 1, 0) }
    expect mail_to("Ann", since).is_empty()

    price_line(bo, id, 1, 150)
    for _ in 0..2 { confirm_quote(bo, id) }
    expect mail_to("Ann", since)
      == ["A quote is ready to accept: Bathroom", "https://app.example/jobs/{id}"]
    expect mail_to("Bo", since).is_empty()
  })
}

test "a tradesperson is told when wording that's put back makes their quote ready" with scenarios {
  play(() => {
    (ann, bo) = (homeowner("Ann"), tradesperson("Bo"))
    id = posted(ann, "Fence", ["Paint the fence"])
    price_line(bo, id, 1, 500)
    since = checkpoint()
    reword_line(ann, id, 1, "Paint the fence twice")
    wait(1m)
    reword_line(ann, id, 1, "Paint the fence")
    expect mail_to("Bo", since) == [
      "A line of your quote needs a fresh answer: Fence",
      "https://app.example/board/{id}",
      "Your quote can be accepted again: Fence",
      "https://app.example/board/{id}",
    ]

    accept_quote(ann, id, "Bo")
    expect bo.send(Server.agreements.one(id)).total == 500
  })
}

test "the hired tradesperson is told, even if the server is killed at once" with scenarios {
  play(() => {
    (ann, _, id) = quoted_job()
    since = checkpoint()
    accept_quote(ann, id, "Bo")
    kill()
    start([])
    expect mail_to("Bo", since).has("Your quote was accepted: Bathroom")
  })
}

test "nothing that a rival does or wins sends a tradesperson an email" with scenarios {
  play(() => {
    ((ann, _, id), cy) = (quoted_job(), tradesperson("Cy"))
    since = checkpoint()
    price_lines(cy, id, [1, 2, 3])
    withdraw_quote(cy, id)
    price_lines(cy, id, [4000, 5000, 6000])
    say(cy, id, "I can start today.")
    accept_quote(ann, id, "Cy")
    expect mail_to("Bo", since).is_empty() and not mail_to("Cy", since).is_empty()
  })
}

test "only the first unread message sends an email" with scenarios {
  play(() => {
    (ann, bo, id) = quoted_job()
    since = checkpoint()
    for text in ["Hello", "Are you there?"] { say(ann, id, text) }
    read_all(bo, id)
    say(ann, id, "Friday?")
    expect mail_to("Bo", since).count(line => line == "You have a new message: Bathroom") == 2
  })
}

test "withdrawing and quoting again doesn't flood the homeowner" with scenarios {
  play(() => {
    (bo, id) = (tradesperson("Bo"), posted(homeowner("Ann"), wordings: ["Paint"]))
    since = checkpoint()
    for _ in 0..20 {
      price_line(bo, id, 1, 5)
      withdraw_quote(bo, id)
    }

    expect mail_to("Ann", since).count(line => line.ends_with(": Bathroom")) == 3
  })
}

// ## Change orders

test "an order's steps email just the party whom they're waiting for, and never a price"
    with scenarios {
  play(() => {
    (ann, bo, id) = agreed_job()
    wait(1m)
    var since = checkpoint()
    add_work(bo, id, "Replace the rotten subfloor")
    price_work(bo, id, 4, 850.5)
    expect mail_to("Ann", since).is_empty()
    for _ in 0..2 { sign_order(bo, id) }
    expect mail_to("Ann", since)
      == ["A change order is waiting for your approval: Bathroom", "https://app.example/jobs/{id}"]
    expect mail_to("Bo", since).is_empty()

    since = checkpoint()
    approve_order(ann, id)
    expect mail_to("Bo", since)
      == ["Your change order was approved: Bathroom", "https://app.example/board/{id}"]
    expect mail_to("Ann", since).is_empty()
  })
}

test "only the homeowner's edits send an email, when they start an order or remove a signature"
    with scenarios {
  play(() => {
    (ann, bo, id) = agreed_job()
    (is_signed, is_by_ann) = (each(false, true), each(false, true))
    if is_signed {
      drop_work(bo, id, 3)
      sign_order(bo, id)
    }

    wait(1m)
    (editor, since) = (if is_by_ann { copy ann } else { copy bo }, checkpoint())
    reword_work(editor, id, 1, "Remove the wall")
    wait(1m)
    drop_work(editor, id, 2)
    expected: List<Text> = [
      if is_signed {
        "A change order that you signed has been edited: Bathroom"
      } else {
        "The homeowner has started a change order: Bathroom"
      },
      "https://app.example/board/{id}",
    ]
    expect if is_by_ann {
      mail_to("Bo", since) == expected
    } else {
      mail_to("Bo", since).is_empty()
    }

    expect mail_to("Ann", since).is_empty()
  })
}

test "the homeowner's edit to an emptied order is told as a start" with scenarios {
  play(() => {
    (ann, bo, id) = agreed_job()
    wait(1m)
    started: List<Text> = [
      "The homeowner has started a change order: Bathroom",
      "https://app.example/board/{id}",
    ]
    since = checkpoint()
    add_work(ann, id, "Fit a gate")
    expect mail_to("Bo", since) == started

    undo_edit(ann, id, 4)
    reword_work(ann, id, 1, "Remove the old tile")  // as it already is
    expect mail_to("Bo", since) == started
    expect order_of(bo, id).turn() == :either

    add_work(ann, id, "Fit a latch")
    expect mail_to("Bo", since) == started + started
    add_work(ann, id, "Paint the posts")
    expect mail_to("Bo", since) == started + started
    expect mail_to("Ann", since).is_empty()
  })
}

test "whoever emptied an order, only the homeowner's next edit sends an email" with scenarios {
  play(() => {
    (ann, bo, id) = agreed_job()
    drop_work(bo, id, 1)
    undo_edit(bo, id, 1)
    wait(1m)
    (since, is_by_ann) = (checkpoint(), each(false, true))
    editor = if is_by_ann { copy ann } else { copy bo }
    if each(false, true) { drop_work(editor, id, 2) } else { reword_work(editor, id, 2, "Cap it") }
    expect mail_to("Bo", since).first()
      == if is_by_ann { some("The homeowner has started a change order: Bathroom") } else { none }
    expect mail_to("Ann", since).is_empty()
  })
}

test "the other party is told of a cancellation" with scenarios {
  play(() => {
    (ann, bo, id) = priced_niche()
    wait(1m)
    (since, is_by_ann) = (checkpoint(), each(false, true))
    if is_by_ann { cancel_order(ann, id) } else { cancel_order(bo, id) }
    expect mail_to("Bo", since).has("A change order was canceled: Bathroom") == is_by_ann
    expect mail_to("Ann", since).has("A change order was canceled: Bathroom") != is_by_ann
  })
}

// ## Repeats

// Does what sends this news about a job that Bo has quoted for, and returns who is told.
fn News.cause(self, ann: TestClient, bo: TestClient, id: Str) -> Text {
  match self {
    :quote_complete => {
      withdraw_quote(bo, id)
      price_lines(bo, id, [1, 2, 3])
      return "Ann"
    }
    :line_reopened | :quote_revived => {
      reword_line(ann, id, 1, "Remove the wall")
      reword_line(ann, id, 1, "Remove the tile")
    }
    :job_shortened => {
      _ = ann.send(Server.lines.add(id, "Paint"))
      remove_line(ann, id, 4)
    }
    :wording_restored => {
      reword_line(ann, id, 1, "Remove the wall")
      for amount in [Amount(1), Amount(2)] { price_line(bo, id, 2, amount) }
      reword_line(ann, id, 1, "Remove the tile")
    }
    :new_message => {
      say(ann, id, "Hello")
      read_all(bo, id)
    }
    :hired => accept_quote(ann, id, "Bo")
    :order_started | :order_unsigned | :order_signed | :order_approved | :order_canceled => {
      if ann.send(Server.jobs.one(id)).stage is :open { accept_quote(ann, id, "Bo") }
      add_work(ann, id, "Paint")
      price_work(bo, id, order_of(bo, id).lines.size, 10)
      sign_order(bo, id)
      if self is :order_unsigned { drop_work(ann, id, 1) }
      if self is :order_approved { approve_order(ann, id) } else { cancel_order(ann, id) }
      if self is :order_signed { return "Ann" }
    }
  }

  "Bo"
}

test "after three of the same email, the rest wait and go as one" with scenarios {
  play(() => {
    (ann, bo, id) = quoted_job()
    other = posted(ann, "Kitchen")
    price_lines(bo, other, [1, 2, 3])
    wait(1h)

    repeatable = News.all.filter(it => it is not :hired)
    (repeated, since) = (repeatable[each(0..repeatable.size)], checkpoint())
    for _ in 0..10 {
      _ = repeated.cause(ann, bo, id)
      wait(1s)
    }

    // Another job's isn't held up.
    reader = repeated.cause(ann, bo, other)
    expect mail_to(reader, since).count(line => line == "{repeated.subject}: Kitchen") == 1
    expect mail_to(reader, since).count(line => line == "{repeated.subject}: Bathroom") == 3
    for time in [15m, 24h] {
      wait(time)
      expect mail_to(reader, since).count(line => line == "{repeated.subject}: Bathroom") == 4
    }
  })
}
