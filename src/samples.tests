// Rows that are built by hand, for tests that need what no route would save. They leave out every
// field that was added after the first release, so they also stand for older data.
import ../share/agreement { Agreement }
import ../share/job { Heading, Stage }
import ../share/pricing { Line, Price }
import ../share/profile { Business, Profile }
import ./state { Job, Quote, State }

pub fn trading_as(name: Str) -> Profile { :tradesperson(Business { name, phone: "", about: "" }) }

// Ann and Di are homeowners, and Bo and Cy are tradespeople.
pub fn sample_people() -> State {
  var db = State {}
  for id in ["ann", "di"] { db.profiles.insert(id, :homeowner) }
  for id in ["bo", "cy"] { db.profiles.insert(id, trading_as(id)) }
  db
}

pub fn sample_job(stage: Stage, owner_id: Str = "ann") -> Job {
  Job {
    owner_id,
    heading: Heading { title: "Bathroom", area: "Maplewood" },
    lines: [
      Line { id: "tile", wording: "Remove tile" },
      Line { id: "drain", wording: "Move drain" },
    ],
    stage,
    since: Moment.epoch(),
  }
}

pub const tile_price = Price { wording: "Remove tile", amount: 400 }
pub const drain_price = Price { wording: "Move drain", amount: 650 }

pub fn sample_quote(tile: Price = tile_price, drain: Price? = drain_price) -> Quote {
  var prices = Map<Text, Price>()
  prices["tile"] = tile
  if drain is some(price) { prices["drain"] = price }
  Quote { prices, updated_at: Moment.epoch() }
}

pub const bos_business = Business { name: "bo", phone: "", about: "" }

// Ann has hired Bo for the sample job, at the sample quote.
pub fn sample_agreement() -> Agreement {
  Agreement {
    heading: sample_job(:open).heading,
    homeowner: "Ann",
    contact: "12 Elm Street",
    business: bos_business,
    prices: [tile_price, drain_price],
    total: 1050,
    accepted_at: Moment.epoch(),
  }
}
