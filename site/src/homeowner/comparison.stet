// Every tradesperson's answer to every line, in one table.
import fields
import extra/data_table
import /share/job { max_lines }
import /share/money { Usd, dollars }
import /share/pricing { Answer, Line, Tally }
import ../progress { UnconfirmedBadge }
import ./ranking { ShownQuote, lowest_price }

// The last row is for the totals, and has no line.
data TableRow { number: Int, line_id: Text?, work: Text }

TableRow is fields.Fields

const one_page = data_table.Query { page_size: max_lines + 1 }

pub view Comparison(lines: [Line], is_open: Bool, quotes: [ShownQuote]) {
  live columns = columns_for(quotes)
  live table = data_table.table(rows_for(lines, quotes), row => "{row.number}", @columns, one_page)

  <data_table.Table table={@table} label="Prices by line" class="comparison pin-first">
    view cell(row, field) {
      if quotes.first_where(it => it.offer.tradesperson_id == field) is some(quote) {
        if row.line_id is some(line_id) {
          <AnswerCell
            answer={quote.offer.answer_to(line_id)}
            lowest={if quote.counts_in(:ranking) { lowest_price(quotes, line_id) } else { none }}
            is_open={is_open}
          />
        } else {
          <TotalCell tally={quote.offer.tally()} is_open={is_open}/>
        }
      } else if row.line_id is none {
        <strong class="sum">{row.work}</strong>
      } else {
        <div class="work">
          <span class="line-number">"{row.number}"</span>
          <span class="wording">{row.work}</span>
        </div>
      }
    }
  </data_table.Table>
}

// A quote's column is named by its tradesperson's id.
fn columns_for(quotes: [ShownQuote]) -> List<data_table.Column> {
  var columns: List<data_table.Column> = [
    data_table.column("work", "The work", sortable: false, cell_class: "wrap"),
  ]
  for quote in quotes {
    (id, name) = (quote.offer.tradesperson_id, quote.offer.business.name)
    columns.push(data_table.column(id, name, numeric: true, cell_class: "wrap", has_data: false))
  }

  columns
}

fn rows_for(lines: [Line], quotes: [ShownQuote]) -> List<TableRow> {
  var rows = List<TableRow>()
  for i, line in lines {
    rows.push(TableRow { number: i + 1, line_id: line.id, work: line.wording })
  }

  if not quotes.is_empty() {
    rows.push(TableRow { number: 0, line_id: none, work: "Total" })
  }

  rows
}

view AnswerCell(answer: Answer, lowest: Usd?, is_open: Bool) {
  <div class="answer">
    if answer is :current(price) {
      is_lowest = lowest == Usd(price.amount)
      <span class="amount" class.success={is_lowest}>
        if is_lowest { <span class="lowest">"lowest "</span> }
        {dollars(price.amount)}
      </span>
      if not price.note.is_blank() { <small>{price.note}</small> }
    } else if answer is :outdated(price) {
      <span class="badge warning">
        if is_open { "Needs a fresh answer" } else { "Outdated" }
      </span>
      <small>"Was {dollars(price.amount)} for “{price.wording}”"</small>
    } else {
      <span class="muted">"Not priced"</span>
    }
  </div>
}

view TotalCell(tally: Tally, is_open: Bool) {
  <div class="answer">
    <span class="amount" class.muted={not tally.is_ready()}>{dollars(tally.total)}</span>
    if not tally.is_complete() {
      <small>"without {tally.unanswered().with_noun("line", "lines")}"</small>
    }
    if tally.needs_confirming { <UnconfirmedBadge is_open={is_open}/> }
  </div>
}
