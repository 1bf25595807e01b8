// What's on each person's first screen.
import server/backend { User }
import ../share/job { Heading, Stage }
import ../share/pricing { Tally }
import ./access
import ./activity
import ./board { Listing }
import ./messages
import ./offers
import ./orders { Standing }
import ./state { Job, Pairing, State }

pub type Overview = newcomer | homeowner(List<JobSummary>) | tradesperson(List<Listing>)

pub data Hire { business: Text, standing: Standing }
pub data QuoteSummary { tradesperson_id: Text, tally: Tally }

pub data JobSummary {
  key id: Text,
  heading: Heading,
  stage: Stage,
  since: Moment,
  active_at: Moment,
  line_count: Int,
  quotes: List<QuoteSummary>,
  hire: Hire?,
  unread: Int,
}

// The latest activity comes first. The sorts are stable, so in a tie the newest job does.
export query mine(user: User, db: State) -> Overview {
  // No row is above one with later activity.
  claim if succeeds and result is :homeowner(jobs) {
    every i in 1..jobs.size { jobs[i - 1].active_at >= jobs[i].active_at }
  }

  claim if succeeds and result is :tradesperson(listings) {
    every i in 1..listings.size { listings[i - 1].active_at >= listings[i].active_at }
  }

  match db.side_of(user.id) {
    none => :newcomer
    some(:homeowner) => :homeowner(own_jobs(db, user).sorted_by(it => -it.active_at.micros()))
    some(:tradesperson) =>
      :tradesperson(quoted_jobs(db, user).sorted_by(it => -it.active_at.micros()))
  }
}

// The newest come first.
fn own_jobs(db: State, user: User) -> List<JobSummary> {
  ids = db.jobs.all_with_key(it => it.owner, user.id).reversed().keys()
  ids.map(id => summarize_job(db, user, id, access.own_job(db, user, id)))
}

fn summarize_job(db: State, user: User, id: Str, job: Job) -> JobSummary {
  JobSummary {
    id,
    heading: job.heading,
    stage: job.stage,
    since: job.since,
    active_at: activity.with_anyone(db, user, id, job),
    line_count: job.lines.size,
    quotes: offers.received(user, db, id).map(it => {
      QuoteSummary { tradesperson_id: it.offer.tradesperson_id, tally: it.offer.tally() }
    }),
    hire: hire_for(db, user, id),
    unread: messages.for_job(user, db, id).sum(conversation => conversation.unread),
  }
}

fn hire_for(db: State, user: User, id: Str) -> Hire? {
  agreed = try access.agreement_for(db, user, id)
  Hire { business: agreed.business.name, standing: try orders.standing_of(db, user, id) }
}

// The jobs that the user has priced or asked about, with the newest first.
pub fn quoted_jobs(db: State, user: User) -> List<Listing> {
  keys = own_pairings(db, user).reversed()

  // The proof in secrecy.stet needs the step that can fail kept apart from the one that reads
  // quotes.
  jobs = keys.map(((id, _)) => (copy id, access.posted_job(db, user, id)))
  jobs.map(((id, job)) => Listing(db, user, id, job))
}

pub fn own_pairings(db: State, user: User) -> List<Pairing> {
  claim result.strictly_sorted((a, b) => a < b)
  claim every key: Pairing {
    result.has(key)
      == (key.1 == user.id and (db.quotes.row(key) is not none or db.threads.row(key) is not none))
  }

  priced = db.quotes.all_with_key(it => it.tradesperson, user.id).keys()
  asked = db.threads.all_with_key(it => it.tradesperson, user.id).keys()
  Set.of(priced + asked).into_list().sorted()
}
