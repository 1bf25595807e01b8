table Word  | text: Str {
  move      | "Move"
  drain     | "drain"
  three     | "3"
  feet      | "feet"
  comma     | ","
  space     | " "
  line_feed | "\n"
}

fn sentence(words: [Word]) -> Text { "Please {words.map(word => word.text).join("")} now" }

fn text_of(rows: [Row]) -> Text {
  rows.map(row => row.pieces.map(piece => copy piece.text).join("")).join("")
}

test "each side reads exactly as it was written" (first: List<Word>, second: List<Word>) {
  (before, after) = split(sentence(first), sentence(second))
  expect text_of(before) == sentence(first) and text_of(after) == sentence(second)
}

test "so do two wordings that have nothing in common" (first: Text, second: Text) {
  (before, after) = split("a{first}", "b{second}")
  expect text_of(before) == "a{first}" and text_of(after) == "b{second}"
}
