// The open jobs, as a tradesperson finds them.
import text_search
import server/backend { User }
import ../share/job { Heading, Stage }
import ../share/pricing { Tally }
import ../share/profile { Trade }
import ./access
import ./activity
import ./messages
import ./orders { Standing }
import ./quotes
import ./state { Job, State }

// A job, and how far the user's own quote for it has got. `preview` has its first few lines.
pub data Listing {
  key id: Text,
  heading: Heading,
  stage: Stage,
  since: Moment,
  active_at: Moment,
  preview: Text,
  tally: Tally,
  hire: Standing?,  // if the user was hired
  unread: Int,
}

pub fn Listing.new(db: State, user: User, id: Str, job: Job) -> Listing {
  Listing {
    id,
    heading: job.heading,
    stage: job.stage,
    since: job.since,
    active_at: activity.with_one(db, user, id, job, user.id),
    preview: job.lines[..min(3, job.lines.size)].map(line => copy line.wording).join(" · "),
    tally: Tally(
      pricing.quoted_lines(job.lines, quotes.own_prices(db, user, id)),
      quotes.must_confirm(db, user, id, job),
    ),
    hire: if db.is_hired(id, user.id) { orders.standing_of(db, user, id) } else { none },
    unread: messages.thread_or_new(db, user, id, user.id).unread_by(:tradesperson),
  }
}

// `next` is what to pass as `before` for the following page, if there is one.
pub data BoardPage { listings: List<Listing>, next: Text? }

const page_size = 20

// Each of its words is looked for in every open job.
pub type Search = Text where it.char_count() <= 100, "Keep the search to 100 characters."

// Gives the most recently posted jobs first.
export query open_jobs(
  user: User,
  db: State,
  search: Search,
  trade: Trade?,
  before: Text?,
) -> BoardPage {
  access.check_is_tradesperson(db, user)
  newest_first = db.jobs.all_by(it => it.posted).reversed()
  page = newest_first.page(before else "", page_size, (id, job) => {
    if is_match(job, search, trade) { some((copy id, copy job)) } else { none }
  })

  BoardPage { listings: page.items.map(((id, job)) => Listing(db, user, id, job)), next: page.next }
}

fn is_match(job: Job, search: Search, trade: Trade?) -> Bool {
  if trade is not none and trade != job.heading.trade { return false }
  if search.is_empty() { return true }

  work = job.lines.map(line => copy line.wording).join("\n")
  folded = text_search.fold("{job.heading.title}\n{job.heading.area}\n{work}")
  text_search.fold(search).words().list().all(word => folded.contains(word))
}
