// The form that prices a line, whether of a job or of a change order.
import browser
import calls { Seen }
import /share/money { Amount }
import /share/pricing { Note, Price }
import ./rewordings

pub data Entry<T> { seen: Seen<T>, amount: Amount, note: Note }

// Draw this with the line's wording as its key. What's typed is for one wording, and so is the
// decision, which would otherwise stop a second press for a rewording that they've been told of.
pub view PriceForm<T: Owned + Copy + Equal>(
  line: T,
  line_id: Text,
  wording: Text,
  latest: Price?,
  number: Int,
  may_cancel: Bool,
  on.save: Entry<T>,
  on.cancel,
) {
  // If the price is changed somewhere else, this stops the next press.
  live decision = calls.deciding_on(line)

  fn save(amount: Text, note: Note) {
    entry = Entry { seen: @decision.seen, amount: typed_amount(amount), note }
    rewordings.check_is_known(line_id, wording)
    await on.save(entry) catch refusal {
      if refusal.code == "changed_elsewhere" { await rewordings.server_has_told(line_id) }
      fail refusal
    }
  }

  // allow(unchecked-edit): the decision has the price that this replaces.
  <form on.submit={await save(form)}>
    <div class="amount-field">
      <label class="input">
        <span>"$"</span>
        <input
          id="price-{number}"
          name="amount"
          aria-label="Price {number}"
          value={latest.map(price => money.digits(price.amount)) else ""}
          inputmode="decimal"
          autocomplete="off"
          required
        />
      </label>
    </div>
    <div class="note-field">
      <input
        name="note"
        aria-label="Note {number}"
        value={latest?.note else ""}
        placeholder="Note (optional)"
        autocomplete="off"
      />
    </div>
    <button class.primary={latest is not none} aria-label="Save price {number}">
      "Save price"
    </button>
    if may_cancel {
      <button type="button" class="ghost" on.click={on.cancel()}>"Cancel"</button>
    }
  </form>
}

// Selects the old amount, as Tab does, so that typing replaces it.
pub fn go_to_price(number: Int) {
  id: Text = "price-{number}"
  if document.active_element?.id == id { return }  // They're ahead of us, and may have typed.
  Window.focus(id)
  await next_draw()
  if document.active_element?.as<HTMLInputElement>() is some(field) and field.id == id {
    field.select()
  }
}

fn typed_amount(typed: Str) -> Amount {
  money.read_amount(typed) else fail calls.invalid(
    "Enter a price such as 450 or 1,250.50, up to $1,000,000.",
    field: "amount",
  )
}
