import unicode
import server/scenarios { TestClient }
import ./agreements { quoted_job }
import ./jobs { drafted }
import ./lines { reword_line }
import ./main { play }
import ./orders { add_work, hire_bo, price_work, reword_work }
import ./quotes { price_line }

test "the characters that aren't plain are the two overrides, and Unicode's controls but for three" {
  var refused = 0
  for code in 0..=0x10ffff {
    char = Char.of(code) else continue
    is_control = unicode.category(char).label == "Cc" and code is not 9 | 10 | 13
    expect is_plain("a{char}b") != (is_control or code is 0x202d | 0x202e)
    if not is_plain("{char}") { refused += 1 }
  }

  expect refused == 64
}

// Each way of saving a wording or a note.
type Place = draft | job | rewording | note | order | order_rewording | order_note

// Ann has a draft, an open job that Bo has priced, and an order that adds a line.
data Places { ann: TestClient, bo: TestClient, draft: Text, open: Text, agreed: Text }

fn Places.new() -> Places {
  (ann, bo, open) = quoted_job()
  (draft, agreed) = (drafted(ann), hire_bo(ann, bo))
  add_work(ann, agreed, "Fit a niche")
  Places { ann, bo, draft, open, agreed }
}

fn Places.save(self, place: Place, text: Str) {
  match place {
    :draft => _ = @ann.send(Server.lines.add(@draft, text))
    :job => _ = @ann.send(Server.lines.add(@open, text))
    :rewording => reword_line(@ann, @open, 1, text)
    :note => price_line(@bo, @open, 2, 650, text)
    :order => add_work(@bo, @agreed, text)
    :order_rewording => reword_work(@ann, @agreed, 1, text)
    :order_note => price_work(@bo, @agreed, 4, 300, text)
  }
}

test "text that would be drawn differently from what's saved is refused, with the reason"
    with scenarios {
  play(() => {
    places = Places()
    for place in Place.all {
      expect places.save(place, "Lay \u{202e}21\u{202c} tiles") fails e
        and e.kind is :invalid
        and e.message.contains("direction override")
      expect places.save(place, "Lay 2\u{0}1 tiles") fails e
        and e.kind is :invalid
        and e.message.contains("control character")
    }
  })
}

test "line breaks, tabs, Hebrew and emoji are saved" with scenarios {
  play(() => {
    places = Places()
    text: Str = each("Lay tiles\nand grout", "Tiles:\t21\r\nGrout: 1", "להניח 21 אריחים", "Call 👩‍🔧")
    for place in Place.all { places.save(place, text) }
    expect places.bo.send(Server.quotes.sheet(places.open)).lines[0].wording == text
  })
}
