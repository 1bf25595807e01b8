import calls { Edit }
import test_tabs { css }
import time
import server/scenarios { TestClient, checkpoint, wait }
import ../share/job { Heading }
import ./jobs { drafted, posted, seen_job }
import ./lines { line_at, remove_line, reword_line }
import ./main { play }
import ./people { disable }
import ./profiles { homeowner, tradesperson }
import ./quotes { price_line }
import ./overview { Overview }

// A time of day, such as "09:10", on the day that a scene starts.
fn today_at(clock: Str) -> Moment {
  time.parse("2027-03-01T{clock}:00Z") else panic("not a time")
}

fn wait_until(clock: Str) { wait(today_at(clock) - Moment.from_ms(checkpoint().at)) }

// Ann posts the fence at 9:00, the shower at 9:10 and the roof at 9:20. Bo is a tradesperson.
data Morning { ann: TestClient, bo: TestClient, fence: Text, shower: Text, roof: Text }

fn Morning.new() -> Morning {
  (ann, bo) = (homeowner("Ann"), tradesperson("Bo"))
  fence = posted(ann, "Fence")
  wait_until("09:10")
  shower = posted(ann, "Shower")
  wait_until("09:20")
  Morning { ann, bo, fence, shower, roof: posted(ann, "Roof") }
}

// Each row's title and latest activity, in order.
fn rows_of(shown: Overview) -> List<(Text, Moment)> {
  match shown {
    :newcomer => []
    :homeowner(jobs) => jobs.map(it => ("{it.heading.title}", it.active_at))
    :tradesperson(listings) => listings.map(it => ("{it.heading.title}", it.active_at))
  }
}

fn describe(rows: [(Text, Moment)]) -> Text {
  rows.map(((title, at)) => "{title} {"{at}"[11..16]}").join(", ")
}

// Such as "Roof 09:20, Fence 09:00", with every group together.
fn list_of(person: TestClient) -> Text { describe(rows_of(person.send(Server.overview.mine()))) }

// The groups and titles that someone's first screen shows.
fn groups_of(person: TestClient) -> Text {
  tab = person.open_tab("/")
  shown = tab.texts(css("main h2, .job-name a")).join(", ")
  tab.close()
  shown
}

// ## The job itself

test "starting, editing, posting and closing a job are activity" with scenarios {
  play(() => {
    ann = homeowner("Ann")
    fence = drafted(ann, "Fence", [])
    wait_until("09:10")
    _ = drafted(ann, "Shower", [])
    expect list_of(ann) == "Shower 09:10, Fence 09:00"

    wait_until("09:20")
    was = seen_job(ann, fence).value.heading
    _ = ann.send(Server.jobs.edit_heading(fence, Edit.of(was, was)))
    expect list_of(ann) == "Shower 09:10, Fence 09:00"
    edited = each(
      Heading { ..was, title: "Gate" },
      Heading { ..was, area: "Oakdale" },
      Heading { ..was, trade: :outdoors },
    )
    _ = ann.send(Server.jobs.edit_heading(fence, Edit.of(was, edited)))
    expect list_of(ann) == "{edited.title} 09:20, Shower 09:10"

    wait_until("09:30")
    _ = ann.send(Server.lines.add(fence, "Paint"))
    expect list_of(ann) == "{edited.title} 09:30, Shower 09:10"
    wait_until("09:40")
    ann.send(Server.jobs.post(seen_job(ann, fence)))
    expect list_of(ann) == "{edited.title} 09:40, Shower 09:10"
    wait_until("09:50")
    ann.send(Server.jobs.close(seen_job(ann, fence)))
    expect list_of(ann) == "{edited.title} 09:50, Shower 09:10"
  })
}

test "adding, rewording or removing a line puts its job first in both lists" with scenarios {
  play(() => {
    Morning { ann, bo, fence, roof, .. } = Morning()
    for id in [fence, roof] { price_line(bo, id, 1, 100) }
    wait_until("10:00")
    match each(1, 2, 3) {
      1 => _ = ann.send(Server.lines.add(fence, "Paint"))
      2 => reword_line(ann, fence, 2, "Cap the drain")
      else => remove_line(ann, fence, 2)
    }

    expect list_of(ann) == "Fence 10:00, Roof 09:20, Shower 09:10"
    expect list_of(bo) == "Fence 10:00, Roof 09:20"
  })
}

test "jobs that close together keep the newest first" with scenarios, test_tabs {
  play(() => {
    Morning { bo, fence, shower, roof, .. } = Morning()
    for id in [shower, roof, fence] { price_line(bo, id, 1, 100) }
    wait_until("10:00")
    disable("Ann")
    expect list_of(bo) == "Roof 10:00, Shower 10:00, Fence 10:00"
    expect groups_of(bo) == "No longer open, Roof, Shower, Fence"
  })
}

test "each list's rows give their activity, which keeps up with the clock and with others"
    with scenarios, test_tabs {
  play(() => {
    Morning { ann, bo, fence, roof, .. } = Morning()
    for id in [fence, roof] { price_line(bo, id, 1, 100) }
    tabs = [ann.open_tab("/"), bo.open_tab("/")]
    wait_until("09:30")
    reword_line(ann, fence, 2, "Cap the drain")
    wait(5m + 30s)
    expect tabs.map(tab => tab.texts(css(".job-name a, .activity")).join(", ")) == [
      "Fence, Active 5 minutes ago, Roof, Active 15 minutes ago, Shower, Active 25 minutes ago",
      "Fence, Active 5 minutes ago, Roof, Active 15 minutes ago",
    ]
  })
}
