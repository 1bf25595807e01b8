import json
import test_tabs { css }
import server/scenarios { TestClient }
import ./jobs { drafted, posted, seen_job }
import ./main { play }
import ./profiles { homeowner, tradesperson }
import ./lines

test "the board has the open jobs, last posted first, and can be searched"
    with scenarios, test_tabs {
  play(() => {
    (ann, tab) = (homeowner("Ann"), tradesperson("Bo").open_tab("/board"))
    expect tab.is_visible("There are no open jobs right now.")
    roof = ann.send(Server.jobs.start(Heading { title: "Roof", area: "Oakdale", trade: :roofing }))
    _ = (ann.send(Server.lines.add(roof, "Replace a tile")), posted(ann), drafted(ann, "Fence"))
    ann.send(Server.jobs.close(seen_job(ann, posted(ann, "Porch"))))
    ann.send(Server.jobs.post(seen_job(ann, roof)))

    tab.reload()
    titles = css(".job-name a")
    expect tab.texts(titles) == ["Roof", "Bathroom"]
    expect tab.texts(css(".standing")) == ["1 line to price", "3 lines to price"]
    expect tab.texts(css(".preview"))
      == ["Replace a tile", "Remove the tile · Move the drain · Lay new tile"]
    tab.type("Search", "TILE maple")
    expect tab.texts(titles) == ["Bathroom"]
    tab.type("Kind of work", "Roofs and gutters")
    expect tab.is_visible("No open job matches that.")
    tab.type("Search", "")
    expect tab.texts(titles) == ["Roof"]
    expect ann.send(Server.board.open_jobs("", none, none)) fails e and e.kind is :forbidden
  })
}

test "older jobs are on the next page, and a search starts from the newest again"
    with scenarios, test_tabs {
  play(() => {
    ann = homeowner("Ann")
    for number in 1..=22 { _ = posted(ann, "Job {number}", ["Paint"]) }
    (tab, titles) = (tradesperson("Bo").open_tab("/board"), css(".job-name a"))
    expect tab.count(titles) == 20
    tab.click("Older jobs")
    expect tab.texts(titles) == ["Job 2", "Job 1"]
    tab.type("Search", "22")
    expect tab.texts(titles) == ["Job 22"]
  })
}

fn status_of_search(trade: TestClient, search: Str) -> Int {
  body = json.fill(`{"search": ?, "trade": null, "before": null}`, search)
  trade.post("/_calls/board/open_jobs", body).status()
}

test "a search of over 100 characters is refused" with scenarios {
  play(() => {
    bo = tradesperson("Bo")
    expect status_of_search(bo, "é ".repeat(50)) == 200
    expect status_of_search(bo, each("z".repeat(101), "z ".repeat(10_000))) == 400
  })
}
