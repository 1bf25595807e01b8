// A job as a tradesperson prices it.
import calls
import icons { Icon }
import widgets/dialog
import /share/money { dollars }
import /share/pricing { Price, Tally }
import /src/messages
import /src/orders
import /src/quotes { Sheet }
import ../conversation { ConversationCard }
import ../job_parts { JobHeader }
import ../layout { Shell }
import ../orders/standing { StandingCard }
import ../price_form { go_to_price }
import ../progress { Progress }
import ./confirm_button { ConfirmButton }
import ./first_keystroke { first_keystroke }
import ./price_row { PriceRow }

view SheetScreen(id: Text) at "/board/{id}" in Shell {
  live sheet = await Server.quotes.sheet(id)
  live conversations = await Server.messages.for_job(id)
  live standing = await Server.orders.standing(id)
  live beginning = first_keystroke(id, @sheet.removals)

  // This lets someone price a whole job from the keyboard.
  fn focus_next_after(line_id: Str) {
    saved = @sheet.lines.find_where(line => line.id == line_id) else return
    for i, line in @sheet.lines {
      if i > saved and line.answer is not :current(_) { return await go_to_price(i + 1) }
    }
  }

  <JobHeader heading={@sheet.heading} stage={@sheet.stage} since={@sheet.since}>
    <span class="muted">"For {@sheet.homeowner}"</span>
  </JobHeader>
  <Outcome sheet={@sheet}/>
  if @standing is some(standing) { <StandingCard job_id={id} standing={standing}/> }
  <div class="sheet">
    <div class="stack">
      <ol class="panel" on.input={@beginning.note_typing()}>
        for i, line in @sheet.lines {
          // allow(old-index): the number is only drawn, and no handler uses it.
          <PriceRow
            job_id={id}
            line={line}
            number={i + 1}
            seen_removals={@beginning.seen_removals}
            is_open={@sheet.stage is :open}
            on.save={
              @beginning.note_save()
              await focus_next_after(line.id)
            }
          />
        }
      </ol>
      if not @sheet.removed.is_empty() { <RemovedLines prices={@sheet.removed}/> }
    </div>
    <aside class="stack">
      <Summary sheet={@sheet}/>
      for it in @conversations {
        <ConversationCard job_id={id} conversation={it} name={@sheet.homeowner}/>
      }
    </aside>
  </div>
}

view Outcome(sheet: Sheet) {
  if sheet.is_hired {
    <p class="alert success">
      <span>
        "{sheet.homeowner} accepted your quote. "
        <a href="/agreements/{sheet.id}">"See the agreement"</a>
      </span>
    </p>
  } else if sheet.stage is :accepted {
    <p class="alert primary">"This job went to someone else."</p>
  } else if sheet.stage is :closed {
    <p class="alert primary">"This job was taken off the board, and nobody was hired."</p>
  } else if sheet.needs_confirming {
    <p class="alert warning">
      "{sheet.homeowner} has {what_to_confirm(sheet)}, so your quote is waiting to be confirmed."
    </p>
  }
}

fn what_to_confirm(sheet: Sheet) -> Text {
  var reasons = List<Text>(), numbers = List<Text>()
  if sheet.has_lost_line { reasons.push("removed work from this job") }
  for i, line in sheet.lines {
    if sheet.put_back.has(line.id) { numbers.push("{i + 1}") }
  }

  if not numbers.is_empty() {
    noun: Str = if numbers.size == 1 { "line" } else { "lines" }
    reasons.push("put back the wording that you priced for {noun} {numbers.join(", ")}")
  }

  reasons.join(" and ")
}

view RemovedLines(prices: [Price]) {
  <div class="removed">
    <h2>"Removed from the job, and from your total"</h2>
    for i, price in prices key i {
      <p><del class="wording">{price.wording}</del>" · {dollars(price.amount)}"</p>
    }
  </div>
}

fn what_is_left(tally: Tally, has_lost_line: Bool) -> Text {
  if tally.is_complete() and has_lost_line { return "Confirm this total for the work that's left" }
  if tally.is_complete() { return "Confirm this total for the job as it now reads" }

  lines = tally.unanswered().with_noun("more line", "more lines")
  if tally.needs_confirming { "Answer {lines} and confirm" } else { "Answer {lines}" }
}

view Summary(sheet: Sheet) {
  live tally = Tally(sheet.lines, sheet.needs_confirming)
  live decision = calls.deciding_on(sheet.lines)

  fn withdraw() {
    is_sure = await dialog.confirm(
      "Withdraw your quote?",
      detail: "All your prices for this job will be deleted.",
      accept: "Withdraw it",
      is_destructive: true,
    )
    if is_sure { await Server.quotes.withdraw(sheet.id, @decision.seen) }
  }

  <div class="card stack summary">
    <h2>
      if @tally.is_complete() { "Your quote" } else { "Your quote so far" }
    </h2>
    <p class="total">{dollars(@tally.total)}</p>
    <Progress lines={sheet.lines} tally={@tally}/>
    if sheet.stage is :open {
      <p role="status">
        if @tally.is_ready() {
          "{sheet.homeowner} can accept this at any time."
        } else {
          "{what_is_left(@tally, sheet.has_lost_line)}, and it can be accepted."
        }
      </p>
      if sheet.needs_confirming { <ConfirmButton sheet={sheet}/> }
      <small class="muted">
        <Icon name={icons.lock}/>
        " Only the homeowner sees your prices."
        if sheet.put_back.is_empty() { " If a line is removed, you're asked to confirm the rest." }
      </small>
      if @tally.is_started() or not sheet.removed.is_empty() {
        <button class="small" on.click={await withdraw()}>"Withdraw quote"</button>
      }
    }
  </div>
}
