// When a line is reworded in front of a tradesperson, they're told before any press saves a price
// for it. These try that on both screens that take a price, whatever else the page is doing.
import test_tabs { BrowserTab, css }
import server/scenarios { TestClient, wait }
import ../share/money { Amount }
import ../share/pricing { Price, Wording }
import ./lines { reword_line }
import ./main { play }
import ./messages { say }
import ./orders { order_of, price_work, reword_work }
import ./quotes { price_line, seen_line }
import ./scenes { agreed_job, quoted_job }

// Bo has a quote or an order on his screen, and its first line is waiting for a price.
data Pricing { ann: TestClient, bo: TestClient, id: Text, is_order: Bool }

fn Pricing.new(is_order: Bool) -> Pricing {
  (ann, bo, id) = if is_order { agreed_job() } else { quoted_job() }
  scene = Pricing { ann, bo, id, is_order }
  scene.reword(1, "Remove the wall")
  scene
}

fn Pricing.open(self) -> BrowserTab {
  @bo.open_tab(if @is_order { "/agreements/{@id}/change" } else { "/board/{@id}" })
}

fn Pricing.reword(self, number: Int, wording: Wording) {
  if @is_order {
    reword_work(@ann, @id, number, wording)
  } else {
    reword_line(@ann, @id, number, wording)
  }
}

fn Pricing.price_elsewhere(self, amount: Amount) {
  if @is_order { price_work(@bo, @id, 2, amount) } else { price_line(@bo, @id, 2, amount) }
}

// The price that counts for the second line.
fn Pricing.saved(self) -> Price? {
  if @is_order { return order_of(@bo, @id).lines[1].new_price() }
  seen_line(@bo, @id, 2).value.answer.counted()
}

fn Pricing.expect_one_refusal(self, tab: BrowserTab, wording: Wording) {
  tab.click("Save price 2")
  expect @saved() is none
  expect tab.has_text(css("ol"), "This line has changed") and tab.has_text(css("ol"), wording)

  wait(1s)
  tab.click("Save price 2")
  expect @saved()?.wording == wording
}

type Meanwhile =
  | nothing
  | writing       // a message, or an order's new line
  | pricing       // another line
  | other_change  // a message that he's reading, or his own rewording of an order's line
  | outage

fn Pricing.begin(self, tab: BrowserTab, meanwhile: Meanwhile) {
  if meanwhile is :writing | :pricing | :other_change {
    tab.set_network(each(:late_request(3s), :late_reply(3s)))
  }

  match meanwhile {
    :nothing => {}
    :writing => {
      field: Str = if @is_order { "New line" } else { "Message to Ann" }
      tab.type(field, "Fit a niche")
      tab.press_in(field, "enter")
    }
    :pricing => tab.click("Save price 1")
    :other_change if @is_order => {
      tab.click("Reword line 3")
      tab.type("Wording", "Lay slate")
      tab.click("Save wording")
    }
    :other_change => say(@ann, @id, "Is that all right?")
    :outage => tab.set_network(:offline)
  }
}

test "whatever else is happening, a rewording stops one press of Save, and only one"
    with scenarios, test_tabs {
  set_time_limit(5m)
  play(() => {
    scene = Pricing(each(false, true))
    if each(true, false) { scene.reword(2, "Move the drain 8 inches") }
    (tab, meanwhile) = (scene.open(), Meanwhile.all[each(0..Meanwhile.all.size)])
    scene.begin(tab, meanwhile)
    wait(1s)
    scene.reword(2, "Move the drain 8 feet")
    if meanwhile is :outage { tab.set_network(:ok) }
    wait(15s)
    scene.expect_one_refusal(tab, "Move the drain 8 feet")
  })
}

test "so does one that goes back to the words that the screen opened with"
    with scenarios, test_tabs {
  set_time_limit(2m)
  play(() => {
    scene = Pricing(each(false, true))
    scene.reword(2, "Move the drain 8 feet")
    tab = scene.open()
    scene.reword(2, "Move the drain 8 inches")
    wait(1m)
    scene.begin(tab, each(Meanwhile.nothing, Meanwhile.writing))
    scene.reword(2, "Move the drain 8 feet")
    wait(15s)
    scene.expect_one_refusal(tab, "Move the drain 8 feet")
  })
}

test "so does one that comes just behind the tradesperson's own" with scenarios, test_tabs {
  play(() => {
    scene = Pricing(true)
    tab = scene.open()
    tab.click("Reword line 2")
    tab.type("Wording", "Move the drain 8 inches")
    tab.set_network(:late_reply(3s))
    tab.click("Save wording")
    wait(1s)
    scene.reword(2, "Move the drain 8 feet")
    wait(15s)
    scene.expect_one_refusal(tab, "Move the drain 8 feet")
  })
}

test "so does one that replaces what Back had put on the screen" with scenarios, test_tabs {
  play(() => {
    scene = Pricing(each(false, true))
    scene.reword(2, "Move the drain 8 inches")
    tab = scene.open()
    tab.click("Quotes")
    scene.reword(2, "Move the drain 8 feet")
    tab.set_network(:offline)
    tab.back()
    expect tab.has_text(css("ol"), "8 inches")
    tab.set_network(:ok)
    wait(15s)
    scene.expect_one_refusal(tab, "Move the drain 8 feet")
  })
}

test "a rewording that overtakes the press is refused by the server, and stops no other"
    with scenarios, test_tabs {
  play(() => {
    scene = Pricing(each(false, true))
    scene.reword(2, "Move the drain 8 inches")
    tab = scene.open()
    tab.set_network(:late_request(1s))
    tab.click("Save price 2")
    scene.reword(2, "Move the drain 8 feet")
    wait(15s)
    expect scene.saved() is none and tab.has_text(css("body"), "Read it again")
    tab.click("Save price 2")
    expect scene.saved()?.wording == "Move the drain 8 feet"
  })
}

test "a price that's saved somewhere else still stops a press" with scenarios, test_tabs {
  play(() => {
    scene = Pricing(each(false, true))
    scene.reword(2, "Move the drain 8 inches")
    scene.price_elsewhere(700)
    tab = scene.open()
    tab.click("Change price 2")
    tab.type("Price 2", "750")
    scene.price_elsewhere(900)
    wait(15s)
    tab.click("Save price 2")
    expect scene.saved()?.amount == 900
    wait(1s)
    tab.click("Save price 2")
    expect scene.saved()?.amount == 750
  })
}

test "a rewording of another line stops no press" with scenarios, test_tabs {
  set_time_limit(2m)
  play(() => {
    scene = Pricing(each(false, true))
    scene.reword(2, "Move the drain 8 inches")
    tab = scene.open()
    scene.begin(tab, each(Meanwhile.nothing, Meanwhile.writing))
    scene.reword(3, "Lay marble")
    wait(15s)
    tab.click("Save price 2")
    expect scene.saved()?.wording == "Move the drain 8 inches"
  })
}

test "nor does one from before a link opened the screen again" with scenarios, test_tabs {
  play(() => {
    scene = Pricing(false)
    tab = scene.open()
    tab.click("Quotes")
    scene.reword(2, "Move the drain 8 feet")
    wait(15s)
    tab.click("Bathroom")
    tab.click("Save price 2")
    expect scene.saved()?.wording == "Move the drain 8 feet"
  })
}
