import test_tabs { BrowserTab, css }
import server/scenarios { wait }
import ./agreements { accept_quote }
import ./approvals { approve_order, sign_order }
import ./jobs { drafted, posted, seen_job }
import ./lines { remove_line, reword_line }
import ./main { play }
import ./orders { add_work, drop_work, price_work, undo_edit }
import ./profiles { homeowner, tradesperson }
import ./quotes { price_line, price_lines }
import ./scenes { agreed_job }

const summaries = "main h2, .job-name a, .standing > span"

test "a homeowner's list counts quotes, and its lowest total is a complete one"
    with scenarios, test_tabs {
  play(() => {
    (ann, bo, cy, ed) =
      (homeowner("Ann"), tradesperson("Bo"), tradesperson("Cy"), tradesperson("Ed"))
    id = posted(ann)
    price_lines(bo, id, [1, 2, 3])
    reword_line(ann, id, 1, "Remove the wall")
    price_lines(cy, id, [500, 600, 700])
    price_lines(ed, id, [100, 200, 300.5])
    _ = (posted(ann, "Gutters"), drafted(ann, "Fence"), posted(homeowner("Di"), "Not Ann's"))
    ann.send(Server.jobs.close(seen_job(ann, posted(ann, "Porch"))))
    roof = posted(ann, "Roof", ["Patch it"])
    price_line(bo, roof, 1, 950)
    price_line(cy, roof, 1, 800)
    accept_quote(ann, roof, "Bo")

    expect ann.open_tab("/").texts(css(summaries)) == [
      "Getting quotes",
      "Gutters", "No quotes yet",
      "Bathroom", "1 waiting for prices", "2 ready to accept", "from $600.50",
      "Drafts",
      "Fence", "3 lines",
      "Settled",
      "Roof", "Hired Bo & Co", "$950",
      "Porch", "Nobody hired",
    ]
  })
}

test "a tradesperson's list begins with the quotes that need an answer" with scenarios, test_tabs {
  play(() => {
    (ann, bo, cy) = (homeowner("Ann"), tradesperson("Bo"), tradesperson("Cy"))
    tab = bo.open_tab("/")
    expect tab.is_visible("You haven't priced anything yet")

    ids = ["Reworded", "Complete", "Hired", "Lost", "Closed"].map(title => posted(ann, title))
    for id in ids { price_lines(bo, id, [100, 20, 3]) }
    reword_line(ann, ids[0], 1, "Remove the wall")
    _ = ann.send(Server.lines.add(ids[0], "Paint"))
    accept_quote(ann, ids[2], "Bo")
    price_lines(cy, ids[3], [1, 1, 1])
    accept_quote(ann, ids[3], "Cy")
    ann.send(Server.jobs.close(seen_job(ann, ids[4])))
    price_line(cy, posted(ann, "Only Cy's"), 1, 5)

    tab.reload()
    expect tab.texts(css(summaries)) == [
      "Needs your answer", "Reworded", "2 lines to answer",
      "With the homeowner", "Complete", "Quote complete", "$123",
      "Won", "Hired", "You were hired", "$123",
      "No longer open", "Closed", "Nobody hired", "Lost", "Went to someone else",
    ]
  })
}

test "a tradesperson's lists say which quotes are waiting to be confirmed"
    with scenarios, test_tabs {
  play(() => {
    (ann, bo) = (homeowner("Ann"), tradesperson("Bo"))
    for count in 1..=3 {
      id = posted(ann, "Priced {count}")
      for number in 1..=count { price_line(bo, id, number, 100) }
      remove_line(ann, id, 1)
    }

    rows: List<Text> = [
      "Priced 3", "Waiting to be confirmed", "$200",
      "Priced 2", "Waiting to be confirmed", "1 line to answer",
      "Priced 1", "Waiting to be confirmed", "2 lines to price",
    ]
    expect bo.open_tab("/").texts(css(summaries)) == ["Needs your answer"] + rows
    expect bo.open_tab("/board").texts(css(summaries)) == rows
  })
}

test "both lists give the current total, and say whom an open order is waiting for"
    with scenarios, test_tabs {
  play(() => {
    (ann, bo, id) = agreed_job()
    tabs = [ann.open_tab("/"), bo.open_tab("/")]
    add_work(bo, id, "Replace the rotten subfloor")
    expect standings(tabs) == [
      "Change order waiting for the tradesperson; Hired Bo & Co; $2,520",
      "Change order waiting for you; You were hired; $2,520",
    ]

    price_work(bo, id, 4, 850.5)
    sign_order(bo, id)
    expect standings(tabs) == [
      "Change order waiting for you; Hired Bo & Co; $2,520",
      "Change order waiting for the homeowner; You were hired; $2,520",
    ]

    approve_order(ann, id)
    expect standings(tabs) == ["Hired Bo & Co; $3,370.50", "You were hired; $3,370.50"]

    drop_work(ann, id, 1)
    undo_edit(ann, id, 1)
    expect standings(tabs) == [
      "Empty change order waiting for either of you; Hired Bo & Co; $3,370.50",
      "Empty change order waiting for either of you; You were hired; $3,370.50",
    ]
  })
}

fn standings(tabs: [BrowserTab]) -> List<Text> {
  wait(15s)
  tabs.map(tab => tab.texts(css(".standing > span")).join("; "))
}
