import test_tabs { BrowserTab, css }
import server/scenarios { TestClient, becomes_true, wait }
import ./agreements { accept_quote }
import ./jobs { posted, seen_job }
import ../share/job { Stage }
import ../share/money { Amount }
import ./lines { remove_line, reword_line }
import ./main { play }
import ./people { disable, enable }
import ./profiles { homeowner, tradesperson }
import ./quotes { confirm_quote, price_line, price_lines, withdraw_quote }
import ./scenes { quoted_job }

const cards = ".offers h2, .figure > span"

// Cy's is the lowest complete quote, though Ed's unfinished one adds up to less.
fn three_quotes() -> (TestClient, TestClient, Text) {
  (ann, bo, id) = quoted_job()
  price_lines(tradesperson("Ed"), id, [300])
  price_lines(tradesperson("Cy"), id, [450, 500.5, 900])
  price_line(bo, id, 2, 650, "With parts")
  (ann, bo, id)
}

test "a homeowner compares totals, and each line's prices" with scenarios, test_tabs {
  play(() => {
    (ann, _, id) = three_quotes()
    tab = ann.open_tab("/jobs/{id}")
    expect tab.texts(css(cards)) == [
      "Cy & Co", "$1,850.50", "Lowest",
      "Bo & Co", "$1,950", "$99.50 more",
      "Ed & Co", "$300", "Incomplete",
    ]
    expect tab.texts(css("thead th")) == ["The work", "Cy & Co", "Bo & Co", "Ed & Co"]
    expect tab.texts(css(".wording, .sum, .answer > *")) == [
      "Remove the tile", "$450", "$400", "lowest $300",
      "Move the drain", "lowest $500.50", "$650", "With parts", "Not priced",
      "Lay new tile", "$900", "$900", "Not priced",
      "Total", "$1,850.50", "$1,950", "$300", "without 2 lines",
    ]

    tab.click("Messages")
    expect tab.texts(css(".conversation h2"))
      == ["Messages with Cy & Co", "Messages with Bo & Co", "Messages with Ed & Co"]
  })
}

test "rewording takes one line out of each total, until it's answered" with scenarios, test_tabs {
  play(() => {
    (ann, bo, id) = three_quotes()
    tab = ann.open_tab("/jobs/{id}")
    tab.click("Edit the work")
    tab.click("Reword line 2")
    expect tab.has_text(css(".lines"), "New wording reopens 2 prices for this line.")
    tab.type("Wording", "Cap the drain")
    tab.click("Save wording")
    expect tab.texts(css(".price-range > *")) == [
      "3 prices · $300 to $450",
      "Waiting for 3 answers",
      "2 prices · $900",
      "Waiting for 1 answer",
    ]
    expect tab.texts(css(".total")) == ["$1,300", "$1,350", "$300"]

    tab.click("Compare prices")
    expect tab.is_visible("Was $650 for “Move the drain”")
    price_line(bo, id, 2, 100)
    expect becomes_true(
      15s,
      () => tab.texts(css(cards)) == [
        "Bo & Co", "$1,400",
        "Cy & Co", "$1,350", "Incomplete",
        "Ed & Co", "$300", "Incomplete",
      ],
    )
  })
}

test "a homeowner puts back wording that still has a price" with scenarios, test_tabs {
  play(() => {
    (ann, _, id) = three_quotes()
    reword_line(ann, id, 2, "Cap the drain")
    tab = ann.open_tab("/jobs/{id}")
    tab.click("Edit the work")
    tab.click("Reword line 2")
    tab.click("Use those words")
    tab.click("Save wording")
    expect tab.texts(css(".total")) == ["$1,850.50", "$1,950", "$300"]
  })
}

test "the largest job is compared in full" with scenarios, test_tabs {
  play(() => {
    ann = homeowner("Ann")
    id = posted(ann, wordings: ["Gild a wall"; 40])
    price_lines(tradesperson("Bo"), id, [1_000_000; 40])
    tab = ann.open_tab("/jobs/{id}")
    expect tab.count(css(".comparison .wording")) == 40
    expect tab.texts(css(".answer")).last() == "$40,000,000"
  })
}

test "a disabled tradesperson's quote stays listed, but isn't called the lowest"
    with scenarios, test_tabs {
  play(() => {
    (ann, _, id) = three_quotes()
    disable("Cy")
    expect ann.open_tab("/jobs/{id}").texts(css(cards)) == [
      "Cy & Co", "$1,850.50", "Account disabled",
      "Bo & Co", "$1,950",
      "Ed & Co", "$300", "Incomplete",
    ]
  })
}

test "a disabled tradesperson's card still says so once the job is settled"
    with scenarios, test_tabs {
  play(() => {
    ann = homeowner("Ann")
    id = posted(ann, wordings: ["Retile the shower"])
    price_line(tradesperson("Bo"), id, 1, 1950)
    price_line(tradesperson("Cy"), id, 1, 2100)
    price_line(tradesperson("Ed"), id, 1, 300)
    disable("Ed")
    tab = ann.open_tab("/jobs/{id}")
    if each(true, false) {
      if each(true, false) { ann.send(Server.jobs.close(seen_job(ann, id))) }
      tab.reload()
      expect tab.texts(css(cards)) == [
        "Ed & Co", "$300", "Account disabled",
        "Bo & Co", "$1,950", "Lowest",
        "Cy & Co", "$2,100", "$150 more",
      ]
      expect tab.texts(css(".answer:has(.lowest)")) == ["lowest $1,950"]
      return
    }

    accept_quote(ann, id, "Cy")
    tab.reload()
    expect tab.texts(css(".figure > .badge")) == ["Accepted", "Account disabled", "Lowest"]
    disable("Cy")
    expect becomes_true(15s, () => tab.texts(css(".accepted .badge")).size == 2)
    expect tab.texts(css(".accepted .badge")) == ["Accepted", "Account disabled"]
    enable("Cy")
    expect becomes_true(15s, () => tab.texts(css(".accepted .badge")) == ["Accepted"])
  })
}

// All that a job's screen says about how its prices rank.
fn rankings(tab: BrowserTab) -> List<Text> {
  verdicts = tab.texts(css(".figure > .badge")).filter(it => it != "Account disabled")
  marks = tab.texts(css(".answer:has(.lowest)"))
  if not tab.is_visible("Edit the work") { return verdicts + marks }
  tab.click("Edit the work")
  verdicts + marks + tab.texts(css(".price-range > small"))
}

test "at every stage, the quotes rank just as if a disabled tradesperson had never quoted"
    with scenarios, test_tabs {
  set_time_limit(5m)
  play(() => {
    (ann, bo, cy, ed) =
      (homeowner("Ann"), tradesperson("Bo"), tradesperson("Cy"), tradesperson("Ed"))
    (with_ed, without_ed) = (posted(ann), posted(ann))
    amount: Amount = each(1, 400, 5000)  // the lowest, a tie, and the highest
    price_lines(ed, with_ed, [amount; 3])
    disable("Ed")

    stage = each(Stage.open, Stage.accepted, Stage.closed)
    for id in [with_ed, without_ed] {
      price_lines(bo, id, [400, 650, 900])
      price_lines(cy, id, [450, 400, 900])
      if stage is :accepted { accept_quote(ann, id, "Bo") }
      if stage is :closed { ann.send(Server.jobs.close(seen_job(ann, id))) }
    }

    tab = ann.open_tab("/jobs/{with_ed}")
    expect tab.count(css(".badge", text: "Account disabled")) == 1
    expected = rankings(ann.open_tab("/jobs/{without_ed}"))
    expect expected.has("Lowest") and rankings(tab) == expected
  })
}

test "an unconfirmed quote says so, and neither it nor its price is called the lowest"
    with scenarios, test_tabs {
  play(() => {
    (ann, bo, cy) = (homeowner("Ann"), tradesperson("Bo"), tradesperson("Cy"))
    id = posted(ann)
    price_lines(bo, id, [200])
    price_lines(cy, id, [300, 400, 500])
    for number in [3, 2] { remove_line(ann, id, number) }
    (tab, standing) = (ann.open_tab("/"), css(".standing > span"))
    expect tab.texts(standing) == ["2 waiting to be confirmed"]
    confirm_quote(cy, id)
    tab.reload()
    expect tab.texts(standing) == ["1 waiting to be confirmed", "1 ready to accept", "from $300"]

    price_lines(tradesperson("Ed"), id, [350])
    tab.visit("/jobs/{id}")
    expect tab.texts(css(cards)) == [
      "Cy & Co", "$300", "Lowest",
      "Ed & Co", "$350", "$50 more",
      "Bo & Co", "$200", "Waiting to be confirmed",
    ]
    expect tab.texts(css(".answer > *"))
      == ["lowest $300", "$350", "$200", "$300", "$350", "$200", "Waiting to be confirmed"]

    // Nor is it if it ties, or once the job is over.
    price_lines(bo, id, [300])
    accept_quote(ann, id, "Ed")
    tab.reload()
    expect tab.texts(css(".figure > .badge")) == ["Accepted", "Lowest", "Not confirmed"]
    expect tab.count(css(".lowest")) == 1
  })
}

test "a disabled tradesperson is out of the list and the range, but a rewording reopens their price"
    with scenarios, test_tabs {
  play(() => {
    ann = homeowner("Ann")
    id = posted(ann, wordings: ["Retile the shower"])
    price_line(tradesperson("Bo"), id, 1, 400)
    price_line(tradesperson("Cy"), id, 1, 450)
    price_line(tradesperson("Ed"), id, 1, 300)
    disable("Ed")
    (list, tab) = (ann.open_tab("/"), ann.open_tab("/jobs/{id}"))
    expect list.texts(css(".standing > span")) == ["2 ready to accept", "from $400"]
    tab.click("Edit the work")
    expect tab.texts(css(".price-range > *")) == ["2 prices · $400 to $450"]
    tab.click("Reword line 1")
    expect tab.has_text(css(".lines"), "New wording reopens 3 prices for this line.")
    tab.click("Cancel")

    enable("Ed")
    wait(15s)
    expect tab.texts(css(".price-range > *")) == ["3 prices · $300 to $450"]
    expect list.texts(css(".standing > span")) == ["3 ready to accept", "from $300"]
  })
}

test "an unconfirmed quote's price is in its line's range, though it isn't marked as the lowest"
    with scenarios, test_tabs {
  play(() => {
    (ann, bo, cy) = (homeowner("Ann"), tradesperson("Bo"), tradesperson("Cy"))
    id = posted(ann, wordings: ["Retile the shower", "Haul away the debris"])
    price_lines(bo, id, [400, 10])
    price_lines(cy, id, [450, 10])
    price_lines(tradesperson("Ed"), id, [300, 10])
    remove_line(ann, id, 2)
    for trade in [bo, cy] { confirm_quote(trade, id) }
    tab = ann.open_tab("/jobs/{id}")
    expect tab.texts(css(".figure > .badge")) == ["Lowest", "$50 more", "Waiting to be confirmed"]
    expect tab.texts(css(".answer:has(.lowest)")) == ["lowest $400"]
    tab.click("Edit the work")
    expect tab.texts(css(".price-range > *")) == ["3 prices · $300 to $450"]
  })
}

type Mishap = nothing | outdated | unpriced | unconfirmed | disabled

test "both screens call a quote ready and lowest just if the server would accept it"
    with scenarios, test_tabs {
  play(() => {
    ((ann, bo, id), cy) = (quoted_job(), tradesperson("Cy"))
    price_lines(cy, id, [1, 2, 3])
    match Mishap.all[each(0..Mishap.all.size)] {
      :nothing => {}
      :disabled => disable("Cy")
      :outdated => {
        reword_line(ann, id, 1, "Remove the wall")
        price_line(bo, id, 1, 400)
      }
      :unpriced => {
        withdraw_quote(cy, id)
        price_line(cy, id, 1, 6)
      }
      :unconfirmed => {
        _ = ann.send(Server.lines.add(id, "Paint"))
        remove_line(ann, id, 4)
        confirm_quote(bo, id)
      }
    }

    standing = ann.open_tab("/").texts(css(".standing > .success, .standing > .amount")).join(", ")
    tab = ann.open_tab("/jobs/{id}")
    (is_offered, is_lowest) = (not tab.is_disabled("Accept Cy & Co"), tab.is_visible("Lowest"))
    if accept_quote(ann, id, "Cy") fails _ {
      expect standing == "1 ready to accept, from $1,950"
      expect not is_offered and not is_lowest
    } else {
      expect standing == "2 ready to accept, from $6" and is_offered and is_lowest
    }
  })
}

test "a half-written message survives a look at the prices" with scenarios, test_tabs {
  play(() => {
    (ann, _, id) = quoted_job()
    tab = ann.open_tab("/jobs/{id}")
    tab.click("Messages")
    tab.type("Message to Bo & Co", "Why is the drain")
    tab.click("Compare prices")
    tab.click("Messages")
    expect tab.value("Message to Bo & Co") == "Why is the drain"
  })
}

test "every field of a job's screen keeps its typing through every section"
    with scenarios, test_tabs {
  play(() => {
    (ann, _, id) = quoted_job()
    tab = ann.open_tab("/jobs/{id}")
    tab.click("Edit the work")
    tab.click("Reword line 2")
    fields: [(Str, Str)] = [
      ("Edit the work", "Wording"), ("Edit the work", "New line"),
      ("Messages", "Message to Bo & Co"),
    ]
    for (section, field) in fields {
      tab.click(section)
      tab.type(field, "Half a {field}")
    }

    for section in tab.texts(css("[role=tab]")) { tab.click(section) }
    for (section, field) in fields {
      tab.click(section)
      expect tab.value(field) == "Half a {field}"
    }
  })
}

test "on a phone, each business is in the same place under every line" with scenarios, test_tabs {
  play(() => {
    (ann, bo, id) = three_quotes()
    reword_line(ann, id, 2, "Move the drain 3 feet to the back wall, and fit a linear grate")
    price_line(bo, id, 3, 900, "Includes the grout, the sealer and hauling away what's left over")
    tab = ann.open_tab("/jobs/{id}")
    tab.resize(each(320, 390, 600), 800)

    // Three lines and the total each have three answers, one below another.
    answers = tab.bounding_boxes(css(".answer"))
    expect answers.size == 12 and not tab.overflows_horizontally(css("html"))
    for i in 1..answers.size {
      expect answers[i].x == answers[0].x and answers[i].y > answers[i - 1].y
    }
  })
}
