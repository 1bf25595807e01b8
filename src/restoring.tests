// Putting a wording back, for a quote whose tradesperson had gone on without its price.
import calls { Edit }
import test_tabs { css }
import server/scenarios { TestClient, checkpoint, kill, start, wait }
import ./agreements { accept_quote }
import ./jobs { posted }
import ./lines { line_at, remove_line, reword_line }
import ./main { play }
import ./news { mail_to }
import ./profiles { homeowner, tradesperson }
import ./quotes { confirm_quote, price_line, price_lines, seen_line, seen_shorter_job }
import ./scenes { race }

// Bo has thrown in the ceiling with the roof. Returns Ann, Bo and the job's id.
fn roof_job() -> (TestClient, TestClient, Text) {
  (ann, bo) = (homeowner("Ann"), tradesperson("Bo"))
  id = posted(ann, "House", ["Patch the ceiling", "Replace the roof"])
  price_lines(bo, id, [0, 9000])
  (ann, bo, id)
}

fn reword_both(ann: TestClient, id: Str) {
  reword_line(ann, id, 1, "Paint the ceiling")
  reword_line(ann, id, 2, "Clean a gutter")
}

test "putting a wording back doesn't hire someone at a mix that they never offered"
    with scenarios, test_tabs {
  play(() => {
    ((ann, bo, id), cy) = (roof_job(), tradesperson("Cy"))
    price_lines(cy, id, [100, 8000])
    reword_both(ann, id)
    price_line(bo, id, 2, 50)
    wait(1m)
    since = checkpoint()
    reword_line(ann, id, 1, "Patch the ceiling")
    expect accept_quote(ann, id, "Bo") fails e and e.message.contains("has been confirmed")
    expect mail_to("Bo", since) == [
      "Your quote is waiting for you to confirm wording that was put back: House",
      "https://app.example/board/{id}",
    ]

    kill()
    start([])
    expect accept_quote(ann, id, "Bo") fails e and e.message.contains("has been confirmed")
    expect ann.open_tab("/jobs/{id}").texts(css(".figure > span"))
      == ["$50", "Waiting to be confirmed", "$100", "Incomplete"]
    expect cy.open_tab("/board/{id}").is_visible("Answer 1 more line, and it can be accepted.")

    tab = bo.open_tab("/board/{id}")
    expect tab.texts(css("ol .amount, .total")) == ["$0", "$50", "$50"]
    expect tab.has_text(css(".alert"), "Ann has put back the wording that you priced for line 1")
    expect not ["remove", "shorter", "left"].any(word => tab.screen().lower_ascii().contains(word))
    expect mail_to("Ann", since).is_empty()
    tab.click("Confirm your quote")
    expect mail_to("Ann", since).first() == "A quote is ready to accept: House"
    accept_quote(ann, id, "Bo")
    expect bo.send(Server.agreements.one(id)).total == 50
  })
}

test "wordings that are put back before the tradesperson does anything need no confirming"
    with scenarios {
  play(() => {
    (ann, bo, id) = roof_job()
    reword_both(ann, id)
    reword_line(ann, id, 2, "Replace the roof")
    if each(false, true) { price_line(bo, id, 2, 9000) }  // as it already is
    reword_line(ann, id, 1, "Patch the ceiling")
    accept_quote(ann, id, "Bo")
    expect bo.send(Server.agreements.one(id)).total == 9000
  })
}

test "a confirmation doesn't cover a price that was outdated when it was given" with scenarios {
  play(() => {
    (ann, bo, id) = roof_job()
    _ = ann.send(Server.lines.add(id, "Clean a gutter"))
    price_line(bo, id, 3, 50)
    reword_line(ann, id, 1, "Paint the ceiling")
    remove_line(ann, id, 2)
    confirm_quote(bo, id)
    reword_line(ann, id, 1, "Patch the ceiling")
    expect accept_quote(ann, id, "Bo") fails e and e.message.contains("has been confirmed")
    confirm_quote(bo, id)
    accept_quote(ann, id, "Bo")
    expect bo.send(Server.agreements.one(id)).total == 50
  })
}

test "a wording that's put back just before the press isn't confirmed by it"
    with scenarios, test_tabs {
  play(() => {
    (ann, bo, id) = roof_job()
    _ = ann.send(Server.lines.add(id, "Paint"))
    reword_both(ann, id)
    price_line(bo, id, 3, 50)
    reword_line(ann, id, 2, "Replace the roof")
    tab = bo.open_tab("/board/{id}")
    expect tab.is_visible("Answer 1 more line and confirm, and it can be accepted.")

    // He's stopped again if the same wording goes and comes back.
    for _ in 0..2 {
      reword_line(ann, id, 1, "Paint the ceiling")
      wait(15s)
      reword_line(ann, id, 1, "Patch the ceiling")
      wait(15s)
      expect tab.is_disabled("Confirm your quote") and tab.has_text(css("main"), "lines 1, 2")
      tab.click("I've read it")
    }

    tab.click("Confirm your quote")
    accept_quote(ann, id, "Bo")
  })
}

test "a confirmation that races a wording's return never covers it" with scenarios {
  play(() => {
    (ann, bo, id) = roof_job()
    reword_line(ann, id, 1, "Paint the ceiling")
    remove_line(ann, id, 2)
    line = line_at(ann, id, 1)
    restoring = Server.lines.reword(id, line.id, Edit.of(line.wording, "Patch the ceiling"))
    confirming = Server.quotes.confirm(id, seen_shorter_job(bo, id))
    _ = race([ann.new_call(restoring), bo.new_call(confirming)])
    expect seen_line(bo, id, 1).value.answer is :current(_)
    expect accept_quote(ann, id, "Bo") fails e and e.message.contains("has been confirmed")
  })
}
