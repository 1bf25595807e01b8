// Every tradesperson's answer to every line, in one table.
import fields
import extra/data_table
import /share/job { max_lines }
import /share/money { Usd, dollars }
import /share/offer { Offer }
import /share/pricing { Answer, Line, Tally }
import ../progress { UnconfirmedBadge }

// The last row is for the totals, and has no line.
data TableRow { number: Int, line_id: Text?, work: Text }

TableRow is fields.Fields

const one_page = data_table.Query { page_size: max_lines + 1 }

pub view Comparison(lines: [Line], is_open: Bool, offers: [Offer], disabled_ids: [Text]) {
  // An unconfirmed price was given for another job, and a disabled tradesperson can't be hired.
  live ranked = enabled(offers, disabled_ids).filter(offer => not offer.needs_confirming)
  live columns = columns_for(offers)
  live table = data_table.table(rows_for(lines, offers), row => "{row.number}", @columns, one_page)

  <data_table.Table table={@table} label="Prices by line" class="comparison pin-first">
    view cell(row, field) {
      if offers.first_where(it => it.tradesperson_id == field) is some(offer) {
        if row.line_id is some(line_id) {
          is_ranked = @ranked.any(it => it.tradesperson_id == field)
          <AnswerCell
            answer={offer.answer_to(line_id)}
            lowest={if is_ranked { lowest_price(@ranked, line_id) } else { none }}
            is_open={is_open}
          />
        } else {
          <TotalCell tally={offer.tally()} is_open={is_open}/>
        }
      } else if row.line_id is none {
        <strong class="sum">{row.work}</strong>
      } else {
        <div class="work">
          <span class="line-number">"{row.number}"</span>
          <span class="wording">{row.work}</span>
        </div>
      }
    }
  </data_table.Table>
}

// A quote's column is named by its tradesperson's id.
fn columns_for(offers: [Offer]) -> List<data_table.Column> {
  var columns: List<data_table.Column> = [
    data_table.column("work", "The work", sortable: false, cell_class: "wrap"),
  ]
  for offer in offers {
    (id, name) = (offer.tradesperson_id, offer.business.name)
    columns.push(data_table.column(id, name, numeric: true, cell_class: "wrap", has_data: false))
  }

  columns
}

fn rows_for(lines: [Line], offers: [Offer]) -> List<TableRow> {
  var rows = List<TableRow>()
  for i, line in lines {
    rows.push(TableRow { number: i + 1, line_id: line.id, work: line.wording })
  }

  if not offers.is_empty() {
    rows.push(TableRow { number: 0, line_id: none, work: "Total" })
  }

  rows
}

// The amounts that count for a line.
pub fn amounts_for(offers: [Offer], line_id: Str) -> List<Usd> {
  offers.filter_map(offer => offer.answer_to(line_id).counted()).map(price => Usd(price.amount))
}

pub fn enabled(offers: [Offer], disabled_ids: [Text]) -> List<Offer> {
  offers.filter(offer => not disabled_ids.has(offer.tradesperson_id))
}

// Returns none unless the line's prices differ.
fn lowest_price(offers: [Offer], line_id: Str) -> Usd? {
  amounts = amounts_for(offers, line_id)
  if amounts.min() == amounts.max() { none } else { amounts.min() }
}

view AnswerCell(answer: Answer, lowest: Usd?, is_open: Bool) {
  <div class="answer">
    if answer is :current(price) {
      is_lowest = lowest == Usd(price.amount)
      <span class="amount" class.success={is_lowest}>
        if is_lowest { <span class="lowest">"lowest "</span> }
        {dollars(price.amount)}
      </span>
      if not price.note.is_blank() { <small>{price.note}</small> }
    } else if answer is :outdated(price) {
      <span class="badge warning">
        if is_open { "Needs a fresh answer" } else { "Outdated" }
      </span>
      <small>"Was {dollars(price.amount)} for “{price.wording}”"</small>
    } else {
      <span class="muted">"Not priced"</span>
    }
  </div>
}

view TotalCell(tally: Tally, is_open: Bool) {
  <div class="answer">
    <span class="amount" class.muted={not tally.is_ready()}>{dollars(tally.total)}</span>
    if not tally.is_complete() {
      <small>"without {tally.unanswered().with_noun("line", "lines")}"</small>
    }
    if tally.needs_confirming { <UnconfirmedBadge is_open={is_open}/> }
  </div>
}
