// What's frozen when a quote is accepted. It's a copy, so no later edit of anything can reach it.
import json { Json }
import ./job { Heading }
import ./money { Usd }
import ./pricing { Price }
import ./profile { Business }

pub type Contact = Text
  where not it.is_blank() and it.char_count() <= 300,
    "Say how to reach you, in up to 300 characters."

pub data Agreement {
  heading: Heading,
  homeowner: Text,
  contact: Contact,
  business: Business,
  prices: List<Price>,
  total: Usd,
  accepted_at: Moment,
}

// It's saved as it is, and both parties may see all of it.
pub Agreement is Json
