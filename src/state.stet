// What the server saves. Rows are held in memory, and each change is synced to a log on disk before
// the reply is sent.
//
// The module's other parts say which rules each change has to pass (rule_list and rules), why a
// quote waits (confirming), and how claims read the rows (for_claims).
part confirming, for_claims, rule_list, rules

import server/members
import server/private_rows { Private }
import server/saved_state
import server/store
import ../share/agreement { Agreement }
import ../share/job { Heading, Stage }
import ../share/order { ApprovedOrder, Order, Work, max_orders, max_work_lines }
import ../share/pricing { Answer, Line, Price, QuotedLine }
import ../share/profile { Business, Profile, Side }
import ./business_names { business_key }
import ./plain_text { is_plain }
import ./roles { Role }

// ## The tables

pub type State {
  // By user id. Show these to others, and not email addresses.
  pub names: store.Table<Text, UserName> = store.Table(),
  // by user id
  pub profiles: store.Table<Text, Profile, store.InMemory, ProfileIndexes> = store.Table(),
  pub jobs: store.Table<Text, Job, store.InMemory, JobIndexes> = store.Table(),  // by id

  // A private row's owner is its tradesperson. access.stet also shows it to the job's homeowner.
  pub quotes: store.Table<Pairing, Private<Quote>, store.InMemory, QuoteIndexes> = store.Table(),
  pub threads: store.Table<Pairing, Private<Thread>, store.InMemory, ThreadIndexes> = store.Table(),
  pub agreements: store.Table<Text, Private<Agreement>> = store.Table(),  // by job id

  // By job id. A row outlasts its order, so that the next one's revisions follow on.
  pub orders: store.Table<Text, Private<Order>> = store.Table(),

  // By job id. Until an order is approved there's no row, and the work is the agreement's.
  pub work: store.Table<Text, Private<Work>> = store.Table(),
}

pub State is store.Tables

pub const database = saved_state.Database<State>.new()

// Users sign in with an email address that they've shown is theirs. Their session is in a cookie.
pub const store_options: saved_state.Options = saved_state.Options {
  members: members.Options {
    token_transport: :cookie,
    names: :confirmed_emails,
    // So that an admin who leaves can be removed by another. Any admin can then demote or disable
    // the rest, so say that in your README.
    top_role: Role.admin.rank(),
  },
}

// Returns none for someone who hasn't chosen yet.
pub fn State.side_of(self, user_id: Str) -> Side? { @profiles.get(user_id)?.side() }

pub fn State.business_of(self, user_id: Str) -> Business? {
  if @profiles.get(user_id) is some(:tradesperson(business)) { business } else { none }
}

pub fn State.is_hired(self, job_id: Str, tradesperson_id: Str) -> Bool {
  @agreements.read(job_id, agreed => agreed.owner == tradesperson_id) == true
}

// ## People

// A form shows the message that follows each `where`.
pub type UserName = Text
  where not it.is_blank() and it.char_count() <= 100, "Enter a name of up to 100 characters."

// This isn't unique, since some older accounts share a name.
pub data ProfileIndexes { business: store.Index<Text> }

pub ProfileIndexes is store.Indexes<Text, Profile> {
  fn add_keys(edit self, _id: Text, saved: Profile) {
    if saved is :tradesperson(business) { @business.add(business_key(business.name)) }
  }
}

// ## Jobs

pub data Job {
  owner_id: Text,
  heading: Heading,
  lines: List<Line> = [],
  stage: Stage = :draft,
  since: Moment,      // when it reached that stage
  removals: Int = 0,  // how many times it has lost a line since it was posted

  // When its heading was last edited, or a line was last added, reworded or removed. An older job
  // has none.
  edited_at: Moment? = none,
}

// A job from before removals were counted.
data JobV1 {
  owner_id: Text,
  heading: Heading,
  lines: List<Line> = [],
  stage: Stage = :draft,
  since: Moment,
}

pub JobV1 is store.Row

pub Job is store.Row {
  version = 2

  // Whatever an open job may have lost counts as its first removal.
  fn upgrade(take old: JobV1) -> Job {
    removals = if old.stage is :open { 1 } else { 0 }
    JobV1 { owner_id, heading, lines, stage, since } = take old
    Job { owner_id, heading, lines, stage, since, removals }
  }
}

// These are for each account.
pub const max_jobs = 1_000
pub const max_open_jobs = 100

// `open_owner` and `posted` have just the open jobs.
pub data JobIndexes {
  owner: store.Index<Text>,
  open_owner: store.Index<Text>,
  posted: store.Index<Moment>,
}

pub JobIndexes is store.Indexes<Text, Job> {
  fn add_keys(edit self, _id: Text, job: Job) {
    @owner.add(job.owner_id)
    if job.stage is not :open { return }
    @open_owner.add(job.owner_id)
    @posted.add(job.since)
  }
}

// ## Quotes

pub data Quote {
  // A tradesperson's latest price for each line, by the line's id.
  prices: Map<Text, Price>,
  updated_at: Moment,  // when a price was last saved, even just as it was

  // The job's `removals` on the page where they began the quote, or last confirmed it. It's none
  // for a quote from before those were counted.
  agreed_removals: Int? = none,

  // When a price last changed, or it was last confirmed. It's none for an older quote.
  changed_at: Moment? = none,

  // The ids of the lines whose prices were outdated when they priced or confirmed the rest.
  // confirming.stet says what this and `agreed_removals` are for.
  set_aside: List<Text> = [],
}

pub fn Quote.active_at(self) -> Moment { @changed_at else @updated_at }

// A quote keeps the prices of removed lines, and is saved whole, so it can't grow forever.
pub const max_prices = 200

// A job's id and a tradesperson's id.
pub type Pairing = (Text, Text)

pub data QuoteIndexes { tradesperson: store.Index<Text> }

pub QuoteIndexes is store.Indexes<Pairing, Private<Quote>> {
  fn add_keys(edit self, key: Pairing, _quote: Private<Quote>) { @tradesperson.add(key.1) }
}

// ## Conversations

pub type MessageText = Text
  where not it.is_blank() and it.char_count() <= 1_000, "Write a message of up to 1,000 characters."

pub data Message { author: Side, text: MessageText, sent_at: Moment, is_read: Bool = false }
pub data Thread { messages: List<Message> = [] }

pub fn Thread.unread_by(self, side: Side) -> Int {
  @messages.count(message => message.author != side and not message.is_read)
}

pub fn Thread.active_at(self) -> Moment? { @messages.map(message => message.sent_at).max() }

pub data ThreadIndexes { tradesperson: store.Index<Text> }

pub ThreadIndexes is store.Indexes<Pairing, Private<Thread>> {
  fn add_keys(edit self, key: Pairing, _thread: Private<Thread>) { @tradesperson.add(key.1) }
}
