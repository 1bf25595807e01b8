// A dialog that's taller than the window opens at its top, since that says what it's for.
import test_tabs { BrowserTab, css }
import server/scenarios
import ./approvals { sign_order }
import ./jobs { drafted, posted }
import ./lines { reword_line }
import ./main { play }
import ./orders { add_work, price_work }
import ./profiles { homeowner, tradesperson }
import ./quotes { price_line, price_lines }
import ./scenes { agreed_job, quoted_job }
import ./agreements

// These are the dialogs that have a form, or what people have written.
table Opening | button: Str {
  accepting   | "Accept Bo & Co"
  removing    | "Remove line 1"
  describing  | "Edit details"
  signing     | "Sign…"
  approving   | "Approve…"
  undoing     | "Undo adding line 4"
}

// Returns a screen that has the button, with the longest of wordings.
fn Opening.screen(self) -> BrowserTab {
  longest = "Paint it. ".repeat(40)
  if self is :accepting | :removing | :describing {
    (ann, bo, id) = quoted_job()
    if self is :describing { return ann.open_tab("/jobs/{drafted(ann)}") }
    reword_line(ann, id, 1, longest)
    price_line(bo, id, 1, 400)
    tab = ann.open_tab("/jobs/{id}")
    tab.click("Edit the work")
    return tab
  }

  (ann, bo, id) = agreed_job()
  add_work(ann, id, longest)
  price_work(bo, id, 4, 400)
  if self is not :approving { return bo.open_tab("/agreements/{id}/change") }
  sign_order(bo, id)
  ann.open_tab("/agreements/{id}/change")
}

test "each dialog opens with its heading in sight, even on a small phone"
    with scenarios, test_tabs {
  set_time_limit(5m)
  play(() => {
    opening = Opening.all[each(0..Opening.all.size)]
    (tab, (width, height)) = (opening.screen(), each((320, 480), (568, 320)))
    tab.resize(width, height)
    tab.click(opening.button)
    expect tab.bounding_box(css("dialog h2")).y >= tab.bounding_box(css("dialog")).y
  })
}

test "a long quote's dialog opens at its top, and can be finished from the keyboard"
    with scenarios, test_tabs {
  set_time_limit(2m)
  play(() => {
    (ann, bo) = (homeowner("Ann"), tradesperson("Bo"))
    id = posted(ann, wordings: ["Sand, prime and paint a wall of the hall"; 12])
    price_lines(bo, id, [100; 12])
    (tab, (width, height)) = (ann.open_tab("/jobs/{id}"), each((390, 800), (1280, 720)))
    tab.resize(width, height)
    tab.click("Accept Bo & Co")
    frame = tab.bounding_box(css("dialog"))
    for part in ["h2", "hgroup p", ".price-list li:first-child"] {
      box = tab.bounding_box(css("dialog {part}"))
      expect box.y >= frame.y and box.y + box.height <= frame.y + frame.height
    }

    tab.press("tab")
    expect tab.is_focused("Your address and phone")
    for key in ["1", "2", "tab", "tab", "enter"] { tab.press(key) }
    expect ann.send(Server.agreements.one(id)).contact == "12"
  })
}

test "a long order's dialog opens at its first change" with scenarios, test_tabs {
  play(() => {
    (_, bo, id) = agreed_job()
    for number in 4..16 {
      add_work(bo, id, "Paint wall {number}")
      price_work(bo, id, number, 10)
    }

    tab = bo.open_tab("/agreements/{id}/change")
    tab.resize(390, 600)
    tab.click("Sign…")
    expect tab.bounding_box(css("dialog h2")).y > 0.0
  })
}
