table Word  | text: Str {
  move      | "Move"
  drain     | "drain"
  three     | "3"
  feet      | "feet"
  comma     | ","
  space     | " "
  line_feed | "\n"
}

fn sentence(words: [Word]) -> Text { "Please {words.map(word => word.text).join("")} now" }

fn text_of(rows: [Row]) -> Text {
  rows.map(row => row.pieces.map(piece => copy piece.text).join("")).join("")
}

test "the old and the new wording each read exactly as written" (
  first: List<Word>,
  second: List<Word>,
) {
  (before, after) = split(sentence(first), sentence(second))
  expect text_of(before) == sentence(first) and text_of(after) == sentence(second)
}

test "two wordings that have nothing in common each read exactly as written" (
  first: Text,
  second: Text,
) {
  (before, after) = split("a{first}", "b{second}")
  expect text_of(before) == "a{first}" and text_of(after) == "b{second}"
}
