// One line of a change order, with what either party can do to it.
import calls { Edit }
import form_state
import icons { Icon }
import unicode
import widgets/dialog
import /share/money { dollars }
import /share/order { OrderLine }
import /share/pricing { Price }
import /share/profile { Side }
import /src/orders
import ../line_forms { RewordForm }
import ../price_form { Entry, PriceForm }
import ../rewordings { WatchWording }
import ../wording_change { WordingChange }

pub view OrderRow(job_id: Text, line: OrderLine, number: Int, side: Side) {
  // If the line changes while it's on the screen, this stops the next Drop or Undo.
  live decision = calls.deciding_on(line)
  var is_rewording = false
  var is_changing = false
  live may_price = side is :tradesperson and line.is_new_work()
  live is_asking = @may_price and (@is_changing or line.needs_price())

  fn save_price(entry: Entry<OrderLine>) {
    await Server.orders.set_price(job_id, entry.seen, entry.amount, entry.note)
    @is_changing = false
  }

  fn reword(change: Edit<pricing.Wording>) {
    await Server.orders.reword(job_id, line.id, change)
    rewordings.user_knows(line.id, unicode.trim(form_state.typed(change)))
  }

  fn undo() {
    is_sure = line.agreed is not none
      or await dialog.confirm(
        "Take this line and its price out of the order?",
        detail: line.wording,
        accept: "Take it out",
        is_destructive: true,
      )
    if is_sure { await Server.orders.undo(job_id, @decision.seen) }
  }

  <li class.unpriced={line.needs_price()} tabindex="-1">
    <span class="line-number">"{number}"</span>
    <div class="body">
      <WatchWording line_id={line.id} wording={line.wording}/>
      <Wording line={line}/>
      if @is_rewording and not line.is_dropped {
        <RewordForm
          line_id={line.id}
          wording={line.wording}
          priced_wordings={priced_wordings(line)}
          on.save={await reword(value)}
          on.close={@is_rewording = false}
        />
      }
      if @is_asking {
        <PriceForm
          key={line.wording}
          line={line}
          line_id={line.id}
          wording={line.wording}
          latest={line.answer().latest()}
          number={number}
          may_cancel={not line.needs_price()}
          on.save={await save_price(value)}
          on.cancel={@is_changing = false}
        />
      } else {
        <PriceNow line={line}/>
      }
      <div class="buttons">
        if @may_price and not @is_asking {
          <button
            class="ghost small"
            aria-label="Change price {number}"
            on.click={@is_changing = true}
          >
            <Icon name={icons.dollar_sign}/>"Change price"
          </button>
        }
        if not line.is_dropped and not @is_rewording {
          <button
            class="ghost small"
            aria-label="Reword line {number}"
            on.click={@is_rewording = true}
          >
            <Icon name={icons.pencil}/>"Reword"
          </button>
        }
        if not line.is_dropped and line.agreed is not none {
          <button
            class="ghost small"
            aria-label="Drop line {number}"
            on.click={await Server.orders.drop(job_id, @decision.seen)}
          >
            <Icon name={icons.trash_2}/>"Drop"
          </button>
        }
        if edit_of(line) is some(made) {
          <button
            class="ghost small"
            aria-label="{made.undoing} line {number}"
            on.click={await undo()}
          >
            <Icon name={icons.undo_2}/>{made.undoing}
          </button>
        }
      </div>
    </div>
  </li>
}

table LineEdit | label: Str | undoing: Str {
  added        | "Added"    | "Undo adding"
  reworded     | "Reworded" | "Undo rewording"
  dropped      | "Dropped"  | "Undo dropping"
}

fn edit_of(line: OrderLine) -> LineEdit? {
  if line.is_dropped { return :dropped }
  if line.agreed is none { return :added }
  if line.is_new_work() { :reworded } else { none }
}

// A price that was given in this order, and would count again if its wording were put back.
fn outdated_price(line: OrderLine) -> Price? {
  if line.needs_price() { line.price } else { none }
}

fn priced_wordings(line: OrderLine) -> List<pricing.Wording> {
  if line.price is some(price) and price.wording != line.wording { [price.wording] } else { [] }
}

view Wording(line: OrderLine) {
  if edit_of(line) is some(made) { <div><span class="badge primary">{made.label}</span></div> }
  if line.is_dropped and line.agreed is some(agreed) {
    <p><del class="wording">{agreed.wording}</del></p>
  } else if outdated_price(line) is some(price) {
    if line.agreed is some(agreed) {
      <small class="muted">"Agreed at {dollars(agreed.amount)}: “{agreed.wording}”"</small>
    }
    <WordingChange
      before={price.wording}
      after={line.wording}
      before_label="Priced at {dollars(price.amount)}"
    />
  } else if line.is_new_work() and line.agreed is some(agreed) {
    <WordingChange
      before={agreed.wording}
      after={line.wording}
      before_label="Agreed at {dollars(agreed.amount)}"
    />
  } else {
    <p class="wording">{line.wording}</p>
  }
}

view PriceNow(line: OrderLine) {
  <p class="price-now">
    if line.new_price() is some(price) {
      <span class="amount">{dollars(price.amount)}</span>
      if not price.note.is_blank() { <small class="muted">{price.note}</small> }
    } else if line.is_dropped and line.agreed is some(agreed) {
      <span class="amount">"Takes off {dollars(agreed.amount)}"</span>
    } else {
      <strong class="warning">
        if line.answer() is :missing { "Needs a price" } else { "Needs a fresh price" }
      </strong>
    }
  </p>
}
