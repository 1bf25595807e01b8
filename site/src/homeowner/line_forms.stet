// Adding a line and rewording one.
import editing { Draft }
import /share/pricing { Line, Wording }
import /src/jobs { OwnJob }
import /src/lines
import ./ranking { ShownQuote, amounts_for }

pub view NewLineForm(job: OwnJob) {
  <form
    class="row"
    on.submit={
      _ = await Server.lines.add(job.id, form)
      form.reset()
    }
  >
    <div>
      <input
        name="wording"
        aria-label="New line"
        placeholder="One piece of work, such as “Haul away the old tub”"
        autocomplete="off"
        autofocus={job.lines.is_empty()}
        required
      />
    </div>
    <button>"Add line"</button>
  </form>
}

pub view RewordForm(job: OwnJob, quotes: [ShownQuote], line: Line, on.close) {
  var draft = Draft.of(line.wording)
  live price_count = amounts_for(quotes, line.id, :editing).size

  <form
    edits={edit @draft}
    key={line.id}
    on.submit={
      await Server.lines.reword(job.id, line.id, form)
      on.close()
    }
  >
    <div><textarea aria-label="Wording" value={edit @draft} required autofocus></textarea></div>
    if @price_count > 0 {
      <small class="warning">
        "New wording reopens {@price_count.with_noun("price", "prices")} for this line. The other lines keep theirs."
      </small>
    }
    for earlier in priced_wordings(quotes, line.id) {
      <small class="muted">
        "There's still a price for “{earlier}”. "
        <button type="button" class="link" on.click={@draft.set(earlier)}>"Use those words"</button>
      </small>
    }
    <div class="row">
      <button class="primary">"Save wording"</button>
      <button type="button" on.click={on.close()}>"Cancel"</button>
    </div>
  </form>
}

// The line's earlier wordings that still have a price, which would count again if one were put
// back.
fn priced_wordings(quotes: [ShownQuote], line_id: Str) -> List<Wording> {
  var wordings = List<Wording>()
  for quote in quotes {
    if quote.offer.answer_to(line_id) is :outdated(price) and not wordings.has(price.wording) {
      wordings.push(price.wording)
    }
  }

  wordings
}
