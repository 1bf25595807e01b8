// A quote, as its job's homeowner is sent it.
import ./pricing { Answer, QuotedLine, Tally }
import ./profile { Business }

// All that a homeowner goes by when they accept a quote.
pub data Offer {
  key tradesperson_id: Text,
  business: Business,
  lines: List<QuotedLine>,
  needs_confirming: Bool,
}

pub fn Offer.tally(self) -> Tally { Tally(@lines, @needs_confirming) }

pub fn Offer.answer_to(self, line_id: Str) -> Answer {
  @lines.first_where(line => line.id == line_id)?.answer else :missing
}
