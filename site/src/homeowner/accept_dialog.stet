// A last look at a quote, before it's accepted.
import calls
import router
import widgets/dialog
import /share/pricing { Tally }
import /src/agreements
import /src/offers { Offer }
import ../price_list { PriceList }

pub view AcceptDialog(job_id: Text, offer: Offer, on.close) {
  // The dialog shows the whole quote, so only a change since it opened can have been missed.
  live decision = calls.deciding_on(offer)
  live tally = Tally(offer.lines)

  <dialog.AlertDialog aria-label="Accept this quote" style.width="36rem" on.close={on.close()}>
    <form
      on.submit={
        await Server.agreements.accept(job_id, @decision.seen, form)
        router.push("/agreements/{job_id}")
      }
    >
      <hgroup>
        <h2>"Hire {offer.business.name}?"</h2>
        <p>"Accepting freezes this wording and this total, and can't be undone."</p>
      </hgroup>
      <PriceList
        prices={offer.lines.filter_map(line => line.answer.counted())}
        total={@tally.total}
      />
      if not @tally.is_complete() {
        <p class="alert warning">
          "The job has just changed, and this quote is no longer complete."
        </p>
      }
      <div>
        <label>
          "Your address and phone"
          <textarea name="contact" required></textarea>
        </label>
        <small class="muted">"Only {offer.business.name} will see these."</small>
      </div>
      <footer>
        <button type="button" on.click={on.close()}>"Not yet"</button>
        <button class="primary" disabled={not @tally.is_complete()}>"Accept quote"</button>
      </footer>
    </form>
  </dialog.AlertDialog>
}
