// How claims read what's saved. These read the rows directly, so that a claim shares no mistake
// with access.stet.
part of state

pub spec fn State.saved_lines(self, job_id: Str) -> List<Line> { @jobs.row(job_id)?.lines else [] }

pub spec fn State.saved_quote(self, job_id: Str, tradesperson_id: Str) -> Quote? {
  contents(@quotes.row((job_id, tradesperson_id)))
}

pub spec fn State.saved_price(self, job_id: Str, tradesperson_id: Str, line_id: Str) -> Price? {
  contents(@quotes.row((job_id, tradesperson_id)))?.prices.get(line_id)
}

pub spec fn State.saved_messages(self, job_id: Str, tradesperson_id: Str) -> List<Message> {
  contents(@threads.row((job_id, tradesperson_id)))?.messages else []
}

pub spec fn State.saved_agreement(self, job_id: Str) -> Agreement? {
  contents(@agreements.row(job_id))
}

pub spec fn State.saved_order(self, job_id: Str) -> Order? { contents(@orders.row(job_id)) }
pub spec fn State.saved_work(self, job_id: Str) -> Work? { contents(@work.row(job_id)) }

// The prices of a job's current work.
pub spec fn State.saved_prices(self, job_id: Str) -> List<Price>? {
  if @saved_work(job_id) is some(work) { work.prices } else { @saved_agreement(job_id)?.prices }
}

// What a job's approved orders add up to, in cents.
pub spec fn State.saved_differences(self, job_id: Str) -> Int {
  if @saved_work(job_id) is some(work) {
    work.orders.sum(approved => approved.difference.units)
  } else {
    0
  }
}

// Whether `shown` has each of a job's lines in turn, with this tradesperson's saved price for it.
pub spec fn State.is_sheet(self, shown: [QuotedLine], job_id: Str, tradesperson_id: Str) -> Bool {
  lines = @saved_lines(job_id)
  shown.size == lines.size and every i in 0..lines.size {
    shown[i].id == lines[i].id
      and shown[i].wording == lines[i].wording
      and shown[i].answer == @saved_answer(job_id, tradesperson_id, lines[i])
  }
}

pub spec fn State.saved_answer(self, job_id: Str, tradesperson_id: Str, line: Line) -> Answer {
  match @saved_price(job_id, tradesperson_id, line.id) {
    none => :missing
    some(price) => if price.wording == line.wording { :current(price) } else { :outdated(price) }
  }
}
