// One line of a job, with the tradesperson's answer or the form that gives one.
import calls
import /share/money { Amount, dollars }
import /share/pricing { Note, Price, QuotedLine }
import /src/quotes
import ../progress { answer_class }
import ../wording_change { WordingChange }

pub view PriceRow(
  job_id: Text,
  line: QuotedLine,
  number: Int,
  seen_removals: Int,
  is_open: Bool,
  on.save,
) {
  // If the line changes while it's on the screen, this stops the next press of Save.
  live decision = calls.deciding_on(line)
  var is_changing = false
  live is_asking = is_open and (@is_changing or line.answer is not :current(_))

  fn save(amount: Text, note: Note) {
    price = typed_amount(amount)
    await Server.quotes.set_price(job_id, @decision.seen, seen_removals, price, note)
    @is_changing = false
    await on.save()
  }

  <li class={answer_class(line.answer)} tabindex="-1">
    <span class="line-number">"{number}"</span>
    <div class="body">
      <Wording line={line} is_open={is_open}/>
      if @is_asking {
        // What's typed is for one wording, so the form starts over with any other.
        // allow(unchecked-edit): the decision has the price that this replaces.
        <form key={line.wording} on.submit={await save(form)}>
          <PriceFields latest={line.answer.latest()} number={number}/>
          if line.answer is :current(_) {
            <button type="button" class="ghost" on.click={@is_changing = false}>"Cancel"</button>
          }
        </form>
      } else if line.answer is :current(price) and not price.note.is_blank() {
        <small class="muted note">{price.note}</small>
      }
    </div>
    if not @is_asking and line.answer is :current(price) {
      <div class="answer">
        <span class="amount">{dollars(price.amount)}</span>
        if is_open {
          <button class="link" aria-label="Change price {number}" on.click={@is_changing = true}>
            "Change"
          </button>
        }
      </div>
    }
  </li>
}

view Wording(line: QuotedLine, is_open: Bool) {
  if line.answer is :outdated(price) {
    <strong class="warning">
      if is_open { "Reworded. Save the same price, or a new one." } else { "Reworded" }
    </strong>
    <WordingChange
      before={price.wording}
      after={line.wording}
      before_label="You priced this at {dollars(price.amount)}"
    />
  } else {
    <p class="wording">{line.wording}</p>
  }
}

// Reads the amount that's in a form's PriceFields.
pub fn typed_amount(typed: Str) -> Amount {
  money.read_amount(typed) else fail calls.invalid(
    "Enter a price such as 450 or 1,250.50, up to $1,000,000.",
    field: "amount",
  )
}

pub view PriceFields(latest: Price?, number: Int) {
  <div class="amount-field">
    <label class="input">
      <span>"$"</span>
      <input
        id="price-{number}"
        name="amount"
        aria-label="Price {number}"
        value={latest.map(price => money.digits(price.amount)) else ""}
        inputmode="decimal"
        autocomplete="off"
        required
      />
    </label>
  </div>
  <div class="note-field">
    <input
      name="note"
      aria-label="Note {number}"
      value={latest?.note else ""}
      placeholder="Note (optional)"
      autocomplete="off"
    />
  </div>
  <button class.primary={latest is not none} aria-label="Save price {number}">"Save price"</button>
}
