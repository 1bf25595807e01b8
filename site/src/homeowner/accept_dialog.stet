// A last look at a quote, before it's accepted.
import router
import widgets/dialog
import /share/offer { Offer }
import /share/profile { Business }
import /src/agreements
import ../noticing { ChangeAlert, last_look }
import ../price_list { PriceList }

pub view AcceptDialog(job_id: Text, offer: Offer, on.close) {
  live look = last_look(offer)
  live tally = offer.tally()

  <dialog.AlertDialog aria-label="Accept this quote" style.width="36rem" on.close={on.close()}>
    <form
      on.submit={
        await Server.agreements.accept(job_id, @look.seen, form)
        router.push("/agreements/{job_id}")
      }
    >
      <hgroup>
        // If the address field took the focus, a long quote would open at its end.
        <h2 tabindex="-1" autofocus style.outline="none">"Hire {@look.shown.business.name}?"</h2>
        <p>"Accepting freezes this wording and this total, and can't be undone."</p>
      </hgroup>
      <p>{describe(@look.shown.business)}</p>
      <PriceList
        prices={@look.shown.lines.filter_map(line => line.answer.counted())}
        total={@look.shown.tally().total}
      />
      if not @tally.is_complete() {
        <p class="alert warning">
          "The job has just changed, and this quote is no longer complete."
        </p>
      } else if offer.needs_confirming {
        <p class="alert warning">
          "The job has just changed, and this quote is waiting to be confirmed."
        </p>
      } else if @look.is_behind {
        <ChangeAlert
          message="This quote has changed since you opened it."
          button="Show the new quote"
          on.catch_up={@look.catch_up()}
        />
      }
      <div>
        <label>
          "Your address and phone"
          <textarea name="contact" required></textarea>
        </label>
        <small class="muted">"Only {@look.shown.business.name} will see these."</small>
      </div>
      <footer>
        <button type="button" on.click={on.close()}>"Not yet"</button>
        <button class="primary" disabled={not @tally.is_ready()}>"Accept quote"</button>
      </footer>
    </form>
  </dialog.AlertDialog>
}

// These details go in the agreement too.
fn describe(business: Business) -> Text {
  details: List<Text> = [business.trade.label, business.phone, business.about]
  details.filter(detail => not detail.is_blank()).join(" · ")
}
