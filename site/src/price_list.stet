// A complete quote, as it's shown both before and after it's accepted.
import /share/money { Usd, dollars }
import /share/pricing { Price }

pub view PriceList(prices: [Price], total: Usd) {
  <div class="price-list">
    <ol>
      for i, price in prices key i {
        <li>
          <span class="line-number">"{i + 1}"</span>
          <div>
            <span class="wording">{price.wording}</span>
            if not price.note.is_blank() { <small class="muted">{price.note}</small> }
          </div>
          <span class="amount">{dollars(price.amount)}</span>
        </li>
      }
    </ol>
    <p><strong>"Total"</strong><span class="total">{dollars(total)}</span></p>
  </div>
}
