// The quotes that a homeowner has received for a job.
import server/backend { User }
import ../share/offer { Offer }
import ../share/pricing
import ./access
import ./state { database, Job, Quote, State }

pub fn offer_from(db: State, job: Job, tradesperson_id: Str, quote: Quote) -> Offer {
  lines = pricing.quoted_lines(job.lines, quote.prices)
  business = db.business_of(tradesperson_id) else panic("only a tradesperson can write a quote")
  Offer { tradesperson_id, business, lines, needs_confirming: quote.needs_confirming(job) }
}

// Whether an offer has its tradesperson's saved prices, and says rightly if they have to confirm.
pub spec fn is_saved_quote(shown: Offer, db: State, id: Str) -> Bool {
  db.is_sheet(shown.lines, id, shown.tradesperson_id)
    and shown.needs_confirming == db.is_unconfirmed(id, shown.tradesperson_id)
}

pub data Received { offer: Offer, updated_at: Moment, is_accepted: Bool }

// An accepted quote comes first. The rest go by how many lines are left to answer, then by
// whether they're confirmed, and then by total.
export query received(user: User, db: State, id: Text) -> List<Received> {
  claim if succeeds { db.jobs.row(id)?.owner_id == user.id }
  claim if succeeds {
    every it in result { is_saved_quote(it.offer, db, id) }
  }

  // No quote is left out.
  claim every tradesperson_id: Text {
    if succeeds and db.quotes.row((id, tradesperson_id)) is not none {
      any it in result { it.offer.tradesperson_id == tradesperson_id }
    }
  }

  job = access.own_job(db, user, id)
  keys = db.quotes.all().under(id).keys()
  prove every other: Text {
    db.quotes.row((id, other)) is none or any key in keys { key.1 == other }
  }

  found = keys.filter_map(key => received_from(db, user, id, job, key.1))
  prove every it in found { is_saved_quote(it.offer, db, id) }
  prove every key in keys {
    db.quotes.row((id, key.1)) is none or any it in found { it.offer.tradesperson_id == key.1 }
  }

  prove every other: Text {
    db.quotes.row((id, other)) is none or any it in found { it.offer.tradesperson_id == other }
  }

  found.sorted_by(it => {
    tally = it.offer.tally()
    (not it.is_accepted, tally.unanswered(), tally.needs_confirming, tally.total)
  })
}

fn received_from(db: State, user: User, id: Str, job: Job, tradesperson_id: Str) -> Received? {
  proved require identical(db.jobs.row(id), some(job)) and job.owner_id == user.id
  claim (result is none) == (db.quotes.row((id, tradesperson_id)) is none)
  claim if result is some(it) {
    it.offer.tradesperson_id == tradesperson_id and is_saved_quote(it.offer, db, id)
  }

  quote = try access.quote(db, user, id, tradesperson_id)
  Received {
    offer: offer_from(db, job, tradesperson_id, quote),
    updated_at: quote.updated_at,
    is_accepted: db.is_hired(id, tradesperson_id),
  }
}

// Those who have quoted for any of the user's jobs, and are disabled. This is a query of its own,
// since one that takes `db` can't read accounts.
export query disabled_ids(user: User) -> List<Text> {
  (db, accounts) = (database.state(), database.members())
  own_ids = db.jobs.all_with_key(it => it.owner, user.id).keys()
  keys = own_ids.flat_map(id => db.quotes.all().under(id).keys())
  Set.of(keys.map(key => copy key.1)).into_list().filter(id => accounts.get(id)?.disabled == true)
}
