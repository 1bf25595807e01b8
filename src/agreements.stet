// Accepting a quote, and reading what was agreed.
import calls { Seen }
import server/backend { Tx, User }
import server/private_rows { Private }
import ../share/agreement { Agreement, Contact }
import ../share/offer { Offer }
import ../share/pricing { Tally }
import ./access
import ./account
import ./news
import ./offers
import ./state { Job, State }

export query one(user: User, db: State, id: Text) -> Agreement {
  claim if succeeds { db.saved_agreement(id) == result }

  access.own_agreement(db, user, id)
}

// `seen` is the quote as the user was shown it. What's agreed comes from the saved rows.
// allow(mass-assignment): what was seen is only compared.
export mutation accept(
  user: User,
  edit db: State,
  edit tx: Tx,
  id: Text,
  seen: Seen<Offer>,
  contact: Contact,
) {
  spec shown = seen.value
  claim if succeeds { is_up_to_date(shown, old db, id) }
  claim if (old db).is_unconfirmed(id, shown.tradesperson_id) { fails }
  claim if succeeds { db.agreements.row(id)?.owner == shown.tradesperson_id }
  claim if succeeds {
    db.saved_agreement(id) is some(agreed) and agrees_with(agreed, shown)
  }

  // The page shows this total, and only offers to accept a Tally that's ready.
  claim if succeeds {
    db.saved_agreement(id)?.total == Tally(shown.lines, shown.needs_confirming).total
  }

  claim if may_hire(user, old db, id)
      and is_up_to_date(shown, old db, id)
      and (old tx).members.get(shown.tradesperson_id)?.disabled != true {
    succeeds == Tally(shown.lines, shown.needs_confirming).is_ready()
  }

  job = access.job_to_change(db, user, id)
  if job.stage is :draft { fail calls.invalid("This job isn't on the board yet.") }

  tradesperson_id = seen.value.tradesperson_id
  quote = access.quote(db, user, id, tradesperson_id)
    else fail calls.invalid("That quote has been withdrawn.")
  if tx.members.get(tradesperson_id)?.disabled == true {
    fail calls.invalid("That tradesperson's account has been disabled, so they can't be hired.")
  }

  prices = pricing.full_prices(job.lines, quote.prices)
    else fail calls.invalid("That quote can't be accepted until every line has a fresh price.")
  if quote.needs_confirming(job) {
    fail calls.invalid("That quote can't be accepted until it has been confirmed.")
  }

  offer = offers.offer_from(db, job, tradesperson_id, quote)
  seen.check_unchanged(offer, message: "That quote has just changed. Check it before you accept.")

  prove pricing.are_as_shown(prices, offer.lines)
  prove pricing.are_as_shown(prices, shown.lines)
  proof pricing.same_prices_have_same_total(prices, shown.lines)

  agreed = Agreement {
    heading: job.heading,
    homeowner: account.name_of(db, user.id),
    contact,
    business: offer.business,
    total: pricing.total_of(prices),
    prices,
    accepted_at: tx.now,
  }

  db.agreements.insert(id, Private(tradesperson_id, agreed))
  db.jobs.put(id, Job { ..job, stage: :accepted, since: tx.now })
  news.tell(edit tx, tradesperson_id, :hired, id)
}

// ## For the claims above

// The store's rules keep an open job from having no lines.
spec fn may_hire(user: User, db: State, id: Str) -> Bool {
  db.jobs.row(id) is some(job)
    and job.owner_id == user.id
    and job.stage is :open
    and job.lines.size > 0
}

spec fn is_up_to_date(shown: Offer, db: State, id: Str) -> Bool {
  offers.is_saved_quote(shown, db, id)
    and db.profiles.row(shown.tradesperson_id) == :tradesperson(shown.business)
}

spec fn agrees_with(agreed: Agreement, shown: Offer) -> Bool {
  agreed.business == shown.business and pricing.are_as_shown(agreed.prices, shown.lines)
}
