// All that a change order does, as it's shown both before and after it's approved.
import /share/money { Usd, dollars }
import /share/order { Change }
import /share/pricing { Price }

pub view ChangeList(changes: [Change], difference: Usd, total: Usd) {
  <div class="change-list">
    <ul>
      for i, change in changes key i {
        <li>
          match change {
            :added(price) => <PricedWording label="Added" price={price}/>
            :dropped(price) => <PricedWording label="Dropped" price={price} is_old/>
            :reworded(before, after) => {
              <PricedWording label="Was" price={before} is_old/>
              <PricedWording label="Reworded" price={after}/>
            }
          }
        </li>
      }
    </ul>
    <Figures difference={difference} total={total}/>
  </div>
}

view PricedWording(label: Str, price: Price, is_old: Bool = false) {
  <div class="priced" class.old={is_old}>
    <small class="label">{label}</small>
    <span class="wording">{price.wording}</span>
    <span class="amount">{dollars(price.amount)}</span>
    if not price.note.is_blank() { <small class="muted note">{price.note}</small> }
  </div>
}

pub view Figures(difference: Usd, total: Usd) {
  <dl class="figures">
    if difference < 0 {
      <dt>"Takes off"</dt><dd class="amount">{dollars(0 - difference)}</dd>
    } else {
      <dt>"Adds"</dt><dd class="amount">{dollars(difference)}</dd>
    }
    <dt>"New total"</dt><dd class="amount">{dollars(total)}</dd>
  </dl>
}
