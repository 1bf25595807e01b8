// A line's old and new wording side by side, with the words that differ marked in each.
import extra/diff_view
import extra/prose_diff { Paragraph, Row, Span }

pub view WordingChange(before: Str, after: Str, before_label: Str) {
  live sides = split(before, after)

  <div class="change">
    <div class="before">
      <small>{before_label}</small>
      <diff_view.ProseRows rows={@sides.0} whole_text/>
    </div>
    <div class="after">
      <small>"It now reads"</small>
      <diff_view.ProseRows rows={@sides.1} whole_text/>
    </div>
  </div>
}

// A comparison mixes the two versions. This separates them, so that each can be read as written.
fn split(before: Str, after: Str) -> (List<Row>, List<Row>) {
  rows = prose_diff.compare([paragraph(before)], [paragraph(after)])
  (without(rows, :added), without(rows, :removed))
}

fn paragraph(text: Str) -> Paragraph { Paragraph { spans: [Span { text }] } }

// Every row counts as edited, or a line that was wholly rewritten would say "Paragraph removed".
fn without(rows: [Row], change: prose_diff.Change) -> List<Row> {
  rows
    .map(row => Row {
      ..row,
      change: :edited,
      pieces: row.pieces.filter(piece => piece.change != change),
    })
    .filter(row => not row.pieces.is_empty())
}
