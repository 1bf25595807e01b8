// README.md's example, step by step. If one changes, change the other.
import test_tabs { css, open_tab }
import server/scenarios { becomes_true }
import ./account { join_by_form }
import ./main { play }

test "the README's example goes from joining to an accepted quote" with scenarios, test_tabs {
  play(() => {
    ann = open_tab("/")
    join_by_form(ann, "Ann")
    ann.click("I'm a homeowner")
    ann.click("Continue as a homeowner")

    ann.click("Describe a job")
    ann.type("Title", "Bathroom")
    ann.type("Neighborhood or town", "Maplewood")
    ann.click("Next: list the work")
    for wording in ["Remove the tile", "Move the drain"] {
      ann.type("New line", wording)
      ann.click("Add line")
    }

    ann.click("Post to the board")

    bo = open_tab("/", browser: "private window")
    join_by_form(bo, "Bo")
    bo.click("I'm a tradesperson")
    bo.type("Business name", "Bo's Drains")
    bo.click("Continue as a tradesperson")

    bo.click("Find work")
    bo.click("Bathroom")
    for (number, amount) in [(1, "400"), (2, "650")] {
      bo.type("Price {number}", amount)
      bo.click("Save price {number}")
    }

    expect becomes_true(15s, () => ann.texts(css(".total")) == ["$1,050"])

    ann.click("Reword line 2")
    ann.type("Wording", "Move the drain 3 feet")
    ann.click("Save wording")
    expect ann.texts(css(".figure > span")) == ["$400", "Incomplete"]
    expect ann.is_disabled("Accept Bo's Drains")

    expect becomes_true(15s, () => bo.is_visible("You priced this at $650"))
    expect bo.has_text(css(".after"), "Move the drain 3 feet")
    bo.type("Price 2", "800")
    bo.click("Save price 2")
    expect bo.has_text(css("ol"), "This line has changed")
    bo.click("Save price 2")

    expect becomes_true(15s, () => ann.is_enabled("Accept Bo's Drains"))
    ann.click("Accept Bo's Drains")
    ann.type("Your address and phone", "12 Elm Street")
    ann.click("Accept quote")
    expect ann.texts(css("article :is(.wording, .amount, .total)"))
      == ["Remove the tile", "$400", "Move the drain 3 feet", "$800", "$1,200"]
  })
}
