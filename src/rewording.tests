// When a line is reworded in front of a tradesperson, they're told before any press saves a price
// for it. These try that on both screens that take a price, whatever else the page is doing.
import test_tabs { BrowserTab, css }
import server/scenarios { TestClient, becomes_true, wait }
import ../share/money { Amount }
import ../share/pricing { Price, Wording }
import ./agreements { accept_quote }
import ./jobs { posted }
import ./lines { reword_line }
import ./main { play }
import ./messages { say }
import ./orders { add_work, order_of, price_work, reword_work }
import ./profiles { homeowner, tradesperson }
import ./quotes { answers, price_line, seen_line }
import ./scenes { agreed_job, quoted_job }

// Bo has a quote or an order on his screen, and its first line is waiting for a price.
data Pricing { ann: TestClient, bo: TestClient, id: Text, is_order: Bool }

fn Pricing.new(is_order: Bool) -> Pricing {
  (ann, bo, id) = if is_order { agreed_job() } else { quoted_job() }
  scene = Pricing { ann, bo, id, is_order }
  scene.reword(1, "Remove the wall")
  scene
}

fn Pricing.open(self) -> BrowserTab {
  @bo.open_tab(if @is_order { "/agreements/{@id}/change" } else { "/board/{@id}" })
}

fn Pricing.reword(self, number: Int, wording: Wording) {
  if @is_order {
    reword_work(@ann, @id, number, wording)
  } else {
    reword_line(@ann, @id, number, wording)
  }
}

fn Pricing.price_elsewhere(self, amount: Amount) {
  if @is_order { price_work(@bo, @id, 2, amount) } else { price_line(@bo, @id, 2, amount) }
}

// The price that counts for the second line.
fn Pricing.saved(self) -> Price? {
  if @is_order { return order_of(@bo, @id).lines[1].new_price() }
  seen_line(@bo, @id, 2).value.answer.counted()
}

fn Pricing.expect_one_refusal(self, tab: BrowserTab, wording: Wording) {
  tab.click("Save price 2")
  expect @saved() is none
  expect tab.has_text(css("ol"), "This line has changed") and tab.has_text(css("ol"), wording)

  wait(1s)
  tab.click("Save price 2")
  expect @saved()?.wording == wording
}

type Meanwhile =
  | nothing
  | writing       // a message, or an order's new line
  | pricing       // another line
  | other_change  // a message that he's reading, or his own rewording of an order's line
  | outage

fn Pricing.begin(self, tab: BrowserTab, meanwhile: Meanwhile) {
  if meanwhile is :writing | :pricing | :other_change {
    tab.set_network(each(:late_request(3s), :late_reply(3s)))
  }

  match meanwhile {
    :nothing => {}
    :writing => {
      field: Str = if @is_order { "New line" } else { "Message to Ann" }
      tab.type(field, "Fit a niche")
      tab.press_in(field, "enter")
    }
    :pricing => tab.click("Save price 1")
    :other_change if @is_order => {
      tab.click("Reword line 3")
      tab.type("Wording", "Lay slate")
      tab.click("Save wording")
    }
    :other_change => say(@ann, @id, "Is that all right?")
    :outage => tab.set_network(:offline)
  }
}

test "whatever else is happening, a rewording stops one press of Save, and only one"
    with scenarios, test_tabs {
  set_time_limit(5m)
  play(() => {
    scene = Pricing(each(false, true))
    if each(true, false) { scene.reword(2, "Move the drain 8 inches") }
    (tab, meanwhile) = (scene.open(), Meanwhile.all[each(0..Meanwhile.all.size)])
    scene.begin(tab, meanwhile)
    wait(1s)
    scene.reword(2, "Move the drain 8 feet")
    if meanwhile is :outage { tab.set_network(:ok) }
    wait(15s)
    scene.expect_one_refusal(tab, "Move the drain 8 feet")
  })
}

test "an old price isn't saved for words that arrive just behind a message"
    with scenarios, test_tabs {
  play(() => {
    (ann, bo) = (homeowner("Ann"), tradesperson("Bo"))
    id = posted(ann, wordings: ["Move the drain 6 inches"])
    price_line(bo, id, 1, 650)
    reword_line(ann, id, 1, "Move the drain 8 inches")
    tab = bo.open_tab("/board/{id}")
    tab.set_network(:late_request(3s))
    say(ann, id, "Is that all right?")
    wait(1s)
    reword_line(ann, id, 1, "Move the drain 8 feet")
    wait(15s)

    tab.click("Save price 1")
    expect answers(bo, id) == ["650.00 for Move the drain 6 inches"]
    expect tab.has_text(css("body"), "This line has changed")
    expect accept_quote(ann, id, "Bo") fails e and e.message.contains("until every line")
    tab.click("Save price 1")
    expect answers(bo, id) == ["650.00"] and tab.is_visible("Ann can accept this at any time.")
  })
}

test "an old price isn't saved for words that arrive while a line is being added"
    with scenarios, test_tabs {
  play(() => {
    (ann, bo, id) = agreed_job()
    reword_work(ann, id, 2, "Move it 8 inches")
    tab = bo.open_tab("/agreements/{id}/change")
    tab.type("New line", "Fit a niche")
    tab.set_network(:late_request(3s))
    tab.click("Add line")
    reword_work(ann, id, 2, "Move it 8 feet")
    wait(15s)

    tab.click("Save price 2")
    expect order_of(bo, id).lines[1].price is none
    expect tab.has_text(css("body"), "This line has changed")
    tab.click("Save price 2")
    expect order_of(bo, id).lines[1].price == Price { wording: "Move it 8 feet", amount: 480 }

    // His own rewording stops nothing.
    tab.click("Reword line 2")
    tab.type("Wording", "Move it 7 feet ")
    tab.click("Save wording")
    tab.type("Price 2", "500")
    tab.click("Save price 2")
    expect order_of(bo, id).lines[1].price == Price { wording: "Move it 7 feet", amount: 500 }
  })
}

test "a rewording back to the words that the screen opened with stops one press of Save"
    with scenarios, test_tabs {
  set_time_limit(2m)
  play(() => {
    scene = Pricing(each(false, true))
    scene.reword(2, "Move the drain 8 feet")
    tab = scene.open()
    scene.reword(2, "Move the drain 8 inches")
    wait(1m)
    scene.begin(tab, each(Meanwhile.nothing, Meanwhile.writing))
    scene.reword(2, "Move the drain 8 feet")
    wait(15s)
    scene.expect_one_refusal(tab, "Move the drain 8 feet")
  })
}

test "a rewording just behind the tradesperson's own stops one press of Save"
    with scenarios, test_tabs {
  play(() => {
    scene = Pricing(true)
    tab = scene.open()
    tab.click("Reword line 2")
    tab.type("Wording", "Move the drain 8 inches")
    tab.set_network(:late_reply(3s))
    tab.click("Save wording")
    wait(1s)
    scene.reword(2, "Move the drain 8 feet")
    wait(15s)
    scene.expect_one_refusal(tab, "Move the drain 8 feet")
  })
}

test "a rewording of what Back had put on the screen stops one press of Save"
    with scenarios, test_tabs {
  play(() => {
    scene = Pricing(each(false, true))
    scene.reword(2, "Move the drain 8 inches")
    tab = scene.open()
    tab.click("Quotes")
    scene.reword(2, "Move the drain 8 feet")
    tab.set_network(:offline)
    tab.back()
    expect tab.has_text(css("ol"), "8 inches")
    tab.set_network(:ok)
    wait(15s)
    scene.expect_one_refusal(tab, "Move the drain 8 feet")
  })
}

test "a rewording that overtakes the press is refused by the server, and stops no other"
    with scenarios, test_tabs {
  play(() => {
    scene = Pricing(each(false, true))
    scene.reword(2, "Move the drain 8 inches")
    tab = scene.open()
    tab.set_network(:late_request(1s))
    tab.click("Save price 2")
    scene.reword(2, "Move the drain 8 feet")
    wait(15s)
    expect scene.saved() is none and tab.has_text(css("body"), "Read it again")
    tab.click("Save price 2")
    expect scene.saved()?.wording == "Move the drain 8 feet"
  })
}

test "a price that's saved somewhere else stops one press of Save" with scenarios, test_tabs {
  play(() => {
    scene = Pricing(each(false, true))
    scene.reword(2, "Move the drain 8 inches")
    scene.price_elsewhere(700)
    tab = scene.open()
    tab.click("Change price 2")
    tab.type("Price 2", "750")
    scene.price_elsewhere(900)
    wait(15s)
    tab.click("Save price 2")
    expect scene.saved()?.amount == 900
    wait(1s)
    tab.click("Save price 2")
    expect scene.saved()?.amount == 750
  })
}

test "a rewording of another line stops no press" with scenarios, test_tabs {
  set_time_limit(2m)
  play(() => {
    scene = Pricing(each(false, true))
    scene.reword(2, "Move the drain 8 inches")
    tab = scene.open()
    scene.begin(tab, each(Meanwhile.nothing, Meanwhile.writing))
    scene.reword(3, "Lay marble")
    wait(15s)
    tab.click("Save price 2")
    expect scene.saved()?.wording == "Move the drain 8 inches"
  })
}

test "a rewording from before a link opened the screen again stops no press"
    with scenarios, test_tabs {
  play(() => {
    scene = Pricing(false)
    tab = scene.open()
    tab.click("Quotes")
    scene.reword(2, "Move the drain 8 feet")
    wait(15s)
    tab.click("Bathroom")
    tab.click("Save price 2")
    expect scene.saved()?.wording == "Move the drain 8 feet"
  })
}

// ## What was being typed

test "a price that was being typed isn't saved against wording that has just arrived"
    with scenarios, test_tabs {
  play(() => {
    (ann, bo) = (homeowner("Ann"), tradesperson("Bo"))
    id = posted(ann, wordings: ["Paint a door"])
    had_price = each(false, true)
    if had_price { price_line(bo, id, 1, 70) }
    tab = bo.open_tab("/board/{id}")
    if had_price { tab.click("Change price 1") }
    tab.type("Price 1", "80")
    reword_line(ann, id, 1, "Paint the house")
    expect becomes_true(15s, () => tab.has_text(css("ol"), "house"))
    expect tab.has_text(css("#notices"), "You had typed: “80”")

    wait(2s)  // At first, the page takes any keys for the rest of what was being typed.
    tab.type("Price 1", "80")
    tab.click("Save price 1")
    expect tab.has_text(css("body"), "has changed since") and tab.value("Price 1") == "80"
    expect seen_line(bo, id, 1).value.answer is not :current(_)
    tab.type("Price 1", "8000")
    tab.click("Save price 1")
    expect answers(bo, id) == ["8000.00"]
  })
}

test "a price that was being typed isn't saved against an order's new wording"
    with scenarios, test_tabs {
  play(() => {
    (ann, bo, id) = agreed_job()
    add_work(ann, id, "Paint a door")
    tab = bo.open_tab("/agreements/{id}/change")
    tab.type("Price 4", "80")
    reword_work(ann, id, 4, "Paint the house")
    if each(false, true) { tab.reload() } else { wait(15s) }
    expect tab.has_text(css("ol"), "Paint the house") and tab.value("Price 4") == ""
  })
}

test "a reload doesn't put a typed price back under other wording" with scenarios, test_tabs {
  play(() => {
    (ann, bo) = (homeowner("Ann"), tradesperson("Bo"))
    id = posted(ann, wordings: ["Paint a door"])
    tab = bo.open_tab("/board/{id}")
    tab.type("Price 1", "80")
    reword_line(ann, id, 1, "Paint the house")
    tab.reload()
    expect tab.value("Price 1") == ""
  })
}

type Interruption = pause | reload | back | outage | own_message | other_price

test "whatever interrupts the typing, it stays in its fields just while its wording does"
    with scenarios, test_tabs {
  set_time_limit(5m)
  play(() => {
    (ann, bo) = (homeowner("Ann"), tradesperson("Bo"))
    id = posted(ann)
    tab = bo.open_tab("/board/{id}")
    tab.type("Price 2", "80")
    tab.type("Note 2", "An hour's work")

    interruption = Interruption.all[each(0..Interruption.all.size)]
    if interruption is :back { tab.click("Quotes") }
    if interruption is :outage { tab.set_network(:offline) }
    if interruption is :own_message {
      tab.type("Message to Ann", "Hello")
      tab.set_network(:late_request(5s))
      tab.click("Send to Ann")
    }

    reworded = each(2, 3)
    reword_line(ann, id, reworded, "Rebuild the house")
    match interruption {
      :reload => tab.reload()
      :back => tab.back()
      :other_price => {
        wait(11m)
        tab.type("Price 1", "5")
        tab.click("Save price 1")
      }
      :pause | :outage | :own_message => tab.set_network(:ok)
    }

    wait(1m)
    expect tab.is_visible("Rebuild the house")
    if reworded == 2 {
      expect tab.value("Price 2") == "" and tab.value("Note 2") == ""
      expect tab.has_text(css("#notices"), "An hour's work")
    } else {
      expect tab.value("Price 2") == "80" and tab.value("Note 2") == "An hour's work"
    }
  })
}
