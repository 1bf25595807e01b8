// One line of a job, with the tradesperson's answer or the form that gives one.
import /share/money { dollars }
import /share/pricing { QuotedLine }
import /src/quotes
import ../price_form { Entry, PriceForm }
import ../progress { answer_class }
import ../rewordings { WatchWording }
import ../wording_change { WordingChange }

pub view PriceRow(
  job_id: Text,
  line: QuotedLine,
  number: Int,
  seen_removals: Int,
  is_open: Bool,
  on.save,
) {
  var is_changing = false
  live is_asking = is_open and (@is_changing or line.answer is not :current(_))

  fn save(entry: Entry<QuotedLine>) {
    await Server.quotes.set_price(job_id, entry.seen, seen_removals, entry.amount, entry.note)
    @is_changing = false
    await on.save()
  }

  <li class={answer_class(line.answer)} tabindex="-1">
    <span class="line-number">"{number}"</span>
    <div class="body">
      <WatchWording line_id={line.id} wording={line.wording}/>
      <Wording line={line} is_open={is_open}/>
      if @is_asking {
        <PriceForm
          key={line.wording}
          line={line}
          line_id={line.id}
          wording={line.wording}
          latest={line.answer.latest()}
          number={number}
          may_cancel={line.answer is :current(_)}
          on.save={await save(value)}
          on.cancel={@is_changing = false}
        />
      } else if line.answer is :current(price) and not price.note.is_blank() {
        <small class="muted note">{price.note}</small>
      }
    </div>
    if not @is_asking and line.answer is :current(price) {
      <div class="answer">
        <span class="amount">{dollars(price.amount)}</span>
        if is_open {
          <button class="link" aria-label="Change price {number}" on.click={@is_changing = true}>
            "Change"
          </button>
        }
      </div>
    }
  </li>
}

view Wording(line: QuotedLine, is_open: Bool) {
  if line.answer is :outdated(price) {
    <strong class="warning">
      if is_open { "Reworded. Save the same price, or a new one." } else { "Reworded" }
    </strong>
    <WordingChange
      before={price.wording}
      after={line.wording}
      before_label="You priced this at {dollars(price.amount)}"
    />
  } else {
    <p class="wording">{line.wording}</p>
  }
}
