import calls { Edit, Seen }
import test_tabs { css }
import unicode
import server/backend { fake_user }
import server/private_rows { Private }
import server/saved_state { fake_tx }
import server/scenarios { TestClient }
import ../share/pricing { Line, Price }
import ./agreements { accept_quote }
import ./approvals
import ./messages { first_conversation, say }
import ./offers
import ./profiles { homeowner, tradesperson }
import ./samples { sample_job, sample_people, sample_quote }
import ./scenes { hire_bo, quoted_job }
import ./state { Job, Quote, State }
import ./jobs { drafted, posted }
import ./lines { reword_line }
import ./main { play }
import ./orders { add_work, price_work, reword_work }
import ./quotes { price_line }

test "the characters that aren't plain are the two overrides, and Unicode's controls but for three" {
  var refused = 0
  for code in 0..=0x10ffff {
    char = Char.of(code) else continue
    is_control = unicode.category(char).label == "Cc" and code is not 9 | 10 | 13
    expect is_plain("a{char}b") != (is_control or code is 0x202d | 0x202e)
    if not is_plain("{char}") { refused += 1 }
  }

  expect refused == 64
}

// Each way of saving a wording or a note.
type Place = draft | job | rewording | note | order | order_rewording | order_note

// Ann has a draft, an open job that Bo has priced, and an order that adds a line.
data Places { ann: TestClient, bo: TestClient, draft: Text, open: Text, agreed: Text }

fn Places.new() -> Places {
  (ann, bo, open) = quoted_job()
  (draft, agreed) = (drafted(ann), hire_bo(ann, bo))
  add_work(ann, agreed, "Fit a niche")
  Places { ann, bo, draft, open, agreed }
}

fn Places.save(self, place: Place, text: Str) {
  match place {
    :draft => _ = @ann.send(Server.lines.add(@draft, text))
    :job => _ = @ann.send(Server.lines.add(@open, text))
    :rewording => reword_line(@ann, @open, 1, text)
    :note => price_line(@bo, @open, 2, 650, text)
    :order => add_work(@bo, @agreed, text)
    :order_rewording => reword_work(@ann, @agreed, 1, text)
    :order_note => price_work(@bo, @agreed, 4, 300, text)
  }
}

test "text that would be drawn differently from what's saved is refused, with the reason"
    with scenarios {
  play(() => {
    places = Places()
    for place in Place.all {
      expect places.save(place, "Lay \u{202e}21\u{202c} tiles") fails e
        and e.kind is :invalid
        and e.message.contains("direction override")
      expect places.save(place, "Lay 2\u{0}1 tiles") fails e
        and e.kind is :invalid
        and e.message.contains("control character")
    }
  })
}

test "line breaks, tabs, Hebrew and emoji are saved" with scenarios {
  play(() => {
    places = Places()
    text: Str = each("Lay tiles\nand grout", "Tiles:\t21\r\nGrout: 1", "להניח 21 אריחים", "Call 👩‍🔧")
    for place in Place.all { places.save(place, text) }
    expect places.bo.send(Server.quotes.sheet(places.open)).lines[0].wording == text
  })
}

test "a title or a message may have an override, and a wording may have marks and isolates"
    with scenarios {
  play(() => {
    (ann, bo) = (homeowner("Ann"), tradesperson("Bo"))
    marked = "Lay \u{200f}\u{2067}21\u{2069} tiles"
    id = posted(ann, misleading, [marked])
    say(bo, id, misleading)
    expect first_conversation(ann, id).messages[0].text == misleading
    price_line(bo, id, 1, 400)
    accept_quote(ann, id, "Bo")
    agreed = bo.send(Server.agreements.one(id))
    expect agreed.heading.title == misleading
    expect agreed.prices == [Price { wording: marked, amount: 400 }]
  })
}

test "the page says why text that isn't plain is refused, and keeps what was typed"
    with scenarios, test_tabs {
  play(() => {
    (ann, bo, id) = quoted_job()
    (home, trade) = (ann.open_tab("/jobs/{id}"), bo.open_tab("/board/{id}"))
    home.click("Edit the work")
    home.type("New line", misleading)
    home.click("Add line")
    expect home.has_text(css(".new-line"), "That wording has a direction override")
    expect home.value("New line") == misleading

    trade.click("Change price 1")
    trade.type("Note 1", misleading)
    trade.click("Save price 1")
    expect trade.has_text(css("ol"), "That note has a direction override")
  })
}

// ## What was saved before the rule

const misleading = "Lay \u{202e}21\u{202c} tiles"

// The first line and Bo's note on it each have an override.
fn state_with_overrides() -> State {
  var db = sample_people(), job = sample_job(:open)
  job.lines[0].wording = misleading
  db.jobs.insert("job", job)
  tile = Price { wording: misleading, amount: 400, note: misleading }
  db.quotes.insert(("job", "bo"), Private("bo", sample_quote(tile, drain: none)))
  db
}

// Makes a change as the server would, and checks it by the store's rules.
fn change(edit db: State, user_id: Str, make: fn(backend.User, edit State, edit backend.Tx)) {
  var tx = fake_tx(user_id, Moment.epoch())
  before = copy db
  make(fake_user(user_id), edit db, edit tx)
  saved_state.run_rules(before, db, edit tx)
  expect tx.broken_rule is none
}

test "older text stays, and can be priced, accepted and left as it is by an order" {
  var db = state_with_overrides()
  change(edit db, "ann", (ann, it, tx) => {
    _ = lines.reword(ann, edit it, edit tx, "job", "tile", Edit.of(misleading, misleading))
    _ = lines.reword(ann, edit it, edit tx, "job", "drain", Edit.of("Move drain", "Cap drain"))
  })

  change(edit db, "bo", (bo, it, tx) => {
    shown = quotes.sheet(bo, it, "job").lines
    quotes.set_price(bo, edit it, edit tx, "job", Seen.of(shown[0]), 0, 450, misleading)
    quotes.set_price(bo, edit it, edit tx, "job", Seen.of(shown[1]), 0, 100, "")
  })

  change(edit db, "ann", (ann, it, tx) => {
    offer = Seen.of(offers.received(ann, it, "job")[0].offer)
    agreements.accept(ann, edit it, edit tx, "job", offer, "12 Elm Street")
  })

  // The page fills in the agreed note, so that isn't new either.
  at = each(0, 1)
  change(edit db, "bo", (bo, it, tx) => {
    line = copy orders.next(bo, it, "job").order.lines[at]
    _ = orders.reword(bo, edit it, edit tx, "job", line.id, Edit.of(line.wording, "Lay slate"))
    seen = Seen.of(orders.next(bo, it, "job").order.lines[at])
    orders.set_price(bo, edit it, edit tx, "job", seen, 500, line.agreed?.note else "")
  })

  terms = Seen.of(orders.next(fake_user("bo"), db, "job").order.terms())
  change(edit db, "bo", (bo, it, tx) => approvals.sign(bo, edit it, edit tx, "job", terms))
  change(edit db, "ann", (ann, it, tx) => approvals.approve(ann, edit it, edit tx, "job", terms))
  kept = copy approvals.work(fake_user("ann"), db, "job").prices[0]
  expect kept.note == misleading and (kept.wording == misleading) == (at == 1)
}
