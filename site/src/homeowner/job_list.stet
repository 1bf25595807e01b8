// A homeowner's first screen.
import icons { Icon }
import /share/money { dollars }
import /share/pricing
import /src/overview { JobSummary }
import ../conversation { UnreadBadge }
import ../job_parts { JobRow }
import ../orders/standing { TurnBadge }

pub view JobList(jobs: [JobSummary]) {
  <title>"Your jobs"</title>
  <header>
    <h1>"Your jobs"</h1>
    <a class="button primary" href="/new-job"><Icon name={icons.plus}/>"Describe a job"</a>
  </header>
  if jobs.is_empty() {
    <div class="empty">
      <Icon name={icons.clipboard_list}/>
      <h2>"What needs fixing?"</h2>
      <p>"Describe the job as separate lines, and tradespeople will put a price on each."</p>
    </div>
  }
  <Group title="Getting quotes" jobs={jobs.filter(job => job.stage is :open)}/>
  <Group title="Drafts" jobs={jobs.filter(job => job.stage is :draft)}/>
  <Group title="Settled" jobs={jobs.filter(job => job.stage.is_over())}/>
}

view Group(title: Str, jobs: [JobSummary]) {
  if jobs.is_empty() { return }
  <div class="group">
    <h2>{title}</h2>
    <ul class="panel">
      for job in jobs {
        <JobRow
          heading={job.heading}
          stage={job.stage}
          since={job.since}
          active_at={job.active_at}
          href="/jobs/{job.id}"
        >
          <UnreadBadge count={job.unread}/>
          <Standing job={job}/>
        </JobRow>
      }
    </ul>
  </div>
}

view Standing(job: JobSummary) {
  if job.hire is some(hire) {
    <TurnBadge turn={hire.standing.waiting_for} side={:homeowner}/>
    <span class="badge success">"Hired {hire.business}"</span>
    <span class="amount">{dollars(hire.standing.total)}</span>
  } else if job.stage is :draft {
    <span class="badge">{job.line_count.with_noun("line", "lines")}</span>
  } else if job.stage is :closed {
    <span class="badge">"Nobody hired"</span>
  } else {
    <QuoteCounts job={job}/>
  }
}

view QuoteCounts(job: JobSummary) {
  totals = pricing.ready_totals(job.quotes.map(it => it.tally))
  unconfirmed = job.quotes.count(it => it.tally.needs_confirming)
  unfinished = job.quotes.size - totals.size - unconfirmed

  if job.quotes.is_empty() { <span class="badge">"No quotes yet"</span> }
  if unfinished > 0 {
    <span class="badge warning">"{unfinished} waiting for prices"</span>
  }
  if unconfirmed > 0 {
    <span class="badge warning">"{unconfirmed} waiting to be confirmed"</span>
  }
  if totals.min() is some(lowest) {
    <span class="badge success">"{totals.size} ready to accept"</span>
    <span class="amount">"from {dollars(lowest)}"</span>
  }
}
