// A last look at a quote, before it's accepted.
import calls { Seen }
import router
import widgets/dialog
import /share/offer { Offer }
import /share/profile { Business }
import /src/agreements
import ../price_list { PriceList }

pub view AcceptDialog(job_id: Text, offer: Offer, on.close) {
  // This is both drawn and sent, and only the homeowner replaces it. `calls.deciding_on` wouldn't
  // do, since it overlooks a change that arrives while the page is marking a message as read.
  var shown = offer
  live tally = offer.tally()

  <dialog.AlertDialog aria-label="Accept this quote" style.width="36rem" on.close={on.close()}>
    <form
      on.submit={
        // allow(unchecked-edit): no refresh changes `shown`.
        await Server.agreements.accept(job_id, Seen.of(@shown), form)
        router.push("/agreements/{job_id}")
      }
    >
      <hgroup>
        // If the address field took the focus, a long quote would open at its end.
        <h2 tabindex="-1" autofocus style.outline="none">"Hire {@shown.business.name}?"</h2>
        <p>"Accepting freezes this wording and this total, and can't be undone."</p>
      </hgroup>
      <p>{describe(@shown.business)}</p>
      <PriceList
        prices={@shown.lines.filter_map(line => line.answer.counted())}
        total={@shown.tally().total}
      />
      if not @tally.is_complete() {
        <p class="alert warning">
          "The job has just changed, and this quote is no longer complete."
        </p>
      } else if offer.needs_confirming {
        <p class="alert warning">
          "The job has just changed, and this quote is waiting to be confirmed."
        </p>
      } else if offer != @shown {
        <p class="alert warning" role="alert">
          <span>
            "This quote has changed since you opened it. "
            <button type="button" class="link" on.click={@shown = offer}>
              "Show the new quote"
            </button>
          </span>
        </p>
      }
      <div>
        <label>
          "Your address and phone"
          <textarea name="contact" required></textarea>
        </label>
        <small class="muted">"Only {@shown.business.name} will see these."</small>
      </div>
      <footer>
        <button type="button" on.click={on.close()}>"Not yet"</button>
        <button class="primary" disabled={not @tally.is_ready()}>"Accept quote"</button>
      </footer>
    </form>
  </dialog.AlertDialog>
}

// These details go in the agreement too.
fn describe(business: Business) -> Text {
  details: List<Text> = [business.trade.label, business.phone, business.about]
  details.filter(detail => not detail.is_blank()).join(" · ")
}
