import test_tabs { css }
import server/scenarios
import ./agreements { accept_quote }
import ./jobs { drafted, posted, seen_job }
import ./lines { reword_line }
import ./main { play }
import ./profiles { homeowner, tradesperson }
import ./quotes { price_line, price_lines }

const summaries = "main h2, .job-name a, .standing > span"

test "a homeowner's list counts quotes, and its lowest total is a complete one"
    with scenarios, test_tabs {
  play(() => {
    (ann, bo, cy, ed) =
      (homeowner("Ann"), tradesperson("Bo"), tradesperson("Cy"), tradesperson("Ed"))
    id = posted(ann)
    price_lines(bo, id, [1, 2, 3])
    reword_line(ann, id, 1, "Remove the wall")
    price_lines(cy, id, [500, 600, 700])
    price_lines(ed, id, [100, 200, 300.5])
    _ = (posted(ann, "Gutters"), drafted(ann, "Fence"), posted(homeowner("Di"), "Not Ann's"))
    ann.send(Server.jobs.close(seen_job(ann, posted(ann, "Porch"))))
    roof = posted(ann, "Roof", ["Patch it"])
    price_line(bo, roof, 1, 950)
    price_line(cy, roof, 1, 800)
    accept_quote(ann, roof, "Bo")

    expect ann.open_tab("/").texts(css(summaries)) == [
      "Getting quotes",
      "Gutters", "No quotes yet",
      "Bathroom", "1 waiting for prices", "2 ready to accept", "from $600.50",
      "Drafts",
      "Fence", "3 lines",
      "Settled",
      "Roof", "Hired Bo & Co", "$950",
      "Porch", "Nobody hired",
    ]
  })
}
