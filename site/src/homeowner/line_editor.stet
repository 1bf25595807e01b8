// A job's lines, for its homeowner to add to, reword, reorder and remove.
import calls
import icons { Icon }
import extra/sortable { Sortable }
import widgets/dialog
import /share/money { dollars }
import /share/pricing { Line, Wording }
import /src/jobs { OwnJob }
import /src/lines
import ../line_forms { NewLineForm, RewordForm }
import ./ranking { ShownQuote, amounts_for }

pub view LineEditor(job: OwnJob, quotes: [ShownQuote]) {
  // A dragged line stays where it was dropped while the server is being told.
  live moving = Server.lines.move.pending_for(job.id)
  live shown = if @moving is some(move) {
    moved(job.lines, move.line_id, move.before_id)
  } else {
    job.lines
  }

  <div class="panel">
    if not job.lines.is_empty() {
      <Sortable
        class="lines"
        items={@shown}
        id={line => line.id}
        name={line => line.wording}
        label="Lines"
        by_handle_only
        on.move={Server.lines.move(job.id, value.id, value.before)}
      >
        view row(line) {
          <LineRow job={job} quotes={quotes} line={line} number={(@shown.find(line) else 0) + 1}/>
        }
      </Sortable>
    }
    <NewLineForm
      placeholder="One piece of work, such as “Haul away the old tub”"
      autofocus={job.lines.is_empty()}
      on.add={_ = await Server.lines.add(job.id, value)}
    />
  </div>
}

fn moved(saved: [Line], line_id: Str, before_id: Text?) -> List<Line> {
  line = saved.first_where(it => it.id == line_id) else return saved
  var others = saved.filter(it => it.id != line_id)
  others.insert(others.find_where(it => it.id == before_id) else others.size, line)
  others
}

view LineRow(job: OwnJob, quotes: [ShownQuote], line: Line, number: Int) {
  live decision = calls.deciding_on(line)
  var is_rewording = false

  fn remove() {
    is_sure = await dialog.confirm(
      "Remove this line?",
      detail: line.wording,
      accept: "Remove it",
      is_destructive: true,
    )
    if is_sure { await Server.lines.remove(job.id, @decision.seen) }
  }

  <div class="line">
    <span class="line-number">"{number}"</span>
    if @is_rewording {
      <div class="text">
        <RewordForm
          line_id={line.id}
          wording={line.wording}
          priced_wordings={priced_wordings(quotes, line.id)}
          on.save={await Server.lines.reword(job.id, line.id, value)}
          on.close={@is_rewording = false}
        >
          <ReopeningWarning count={amounts_for(quotes, line.id, :editing).size}/>
        </RewordForm>
      </div>
    } else {
      <div class="text">
        <p class="wording">{line.wording}</p>
        <PriceRange line={line} quotes={quotes}/>
      </div>
      <div class="buttons">
        <button
          class="ghost small"
          aria-label="Reword line {number}"
          on.click={@is_rewording = true}
        >
          <Icon name={icons.pencil}/>"Reword"
        </button>
        <button
          class="ghost small icon"
          aria-label="Remove line {number}"
          on.click={await remove()}
        >
          <Icon name={icons.trash_2}/>
        </button>
      </div>
    }
  </div>
}

fn priced_wordings(quotes: [ShownQuote], line_id: Str) -> List<Wording> {
  var wordings = List<Wording>()
  for quote in quotes {
    if quote.offer.answer_to(line_id) is :outdated(price) and not wordings.has(price.wording) {
      wordings.push(price.wording)
    }
  }

  wordings
}

view ReopeningWarning(count: Int) {
  if count == 0 { return }
  <small class="warning">
    "New wording reopens {count.with_noun("price", "prices")} for this line. The other lines keep theirs."
  </small>
}

view PriceRange(line: Line, quotes: [ShownQuote]) {
  amounts = amounts_for(quotes, line.id, :summarizing)
  waiting = quotes.size - amounts_for(quotes, line.id, :editing).size

  if quotes.is_empty() { return }
  <div class="row price-range">
    if amounts.min() is some(low) and amounts.max() is some(high) {
      <small class="muted">
        "{amounts.size.with_noun("price", "prices")} · {dollars(low)}"
        if high > low { " to {dollars(high)}" }
      </small>
    }
    if waiting > 0 {
      <span class="badge warning">"Waiting for {waiting.with_noun("answer", "answers")}"</span>
    }
  </div>
}
