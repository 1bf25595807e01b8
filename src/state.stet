// What the server saves, and the rules that it follows. Rows are held in memory, and each change is
// synced to a log on disk before the reply is sent.
part confirming, rules

import unicode
import server/members
import server/private_rows { Private }
import server/saved_state
import server/store
import ../share/agreement { Agreement }
import ../share/job { Heading, Stage }
import ../share/order { ApprovedOrder, Order, Work, max_orders, max_work_lines }
import ../share/pricing { Answer, Line, Price, QuotedLine }
import ../share/profile { Business, Profile, Side }
import ./plain_text { is_plain }
import ./roles { Role }

// A form shows the message that follows each `where`.
pub type UserName = Text
  where not it.is_blank() and it.char_count() <= 100, "Enter a name of up to 100 characters."

// Two business names are the same if they have the same key. It ignores case, spaces, punctuation
// and characters that can't be seen.
pub fn business_key(name: Str) -> Text {
  var kept = ""
  for char in name.chars {
    is_punctuation = unicode.category(char).label.starts_with("P")
    if not (is_punctuation or char.is_space() or unicode.is_default_ignorable(char)) {
      kept.push_char(char)
    }
  }

  unicode.name_key(kept)
}

// This isn't unique, since some older accounts share a name.
pub data ProfileIndexes { business: store.Index<Text> }

pub ProfileIndexes is store.Indexes<Text, Profile> {
  fn add_keys(edit self, _id: Text, saved: Profile) {
    if saved is :tradesperson(business) { @business.add(business_key(business.name)) }
  }
}

pub data Job {
  owner_id: Text,
  heading: Heading,
  lines: List<Line> = [],
  stage: Stage = :draft,
  since: Moment,      // when it reached that stage
  removals: Int = 0,  // how many times it has lost a line since it was posted

  // When its heading was last edited, or a line was last added, reworded or removed. An older job
  // has none.
  edited_at: Moment? = none,
}

// A job from before removals were counted.
data JobV1 {
  owner_id: Text,
  heading: Heading,
  lines: List<Line> = [],
  stage: Stage = :draft,
  since: Moment,
}

pub JobV1 is store.Row

pub Job is store.Row {
  version = 2

  // Whatever an open job may have lost counts as its first removal.
  fn upgrade(take old: JobV1) -> Job {
    removals = if old.stage is :open { 1 } else { 0 }
    JobV1 { owner_id, heading, lines, stage, since } = take old
    Job { owner_id, heading, lines, stage, since, removals }
  }
}

// These are for each account.
pub const max_jobs = 1_000
pub const max_open_jobs = 100

// `open_owner` and `posted` have just the open jobs.
pub data JobIndexes {
  owner: store.Index<Text>,
  open_owner: store.Index<Text>,
  posted: store.Index<Moment>,
}

pub JobIndexes is store.Indexes<Text, Job> {
  fn add_keys(edit self, _id: Text, job: Job) {
    @owner.add(job.owner_id)
    if job.stage is not :open { return }
    @open_owner.add(job.owner_id)
    @posted.add(job.since)
  }
}

pub data Quote {
  // A tradesperson's latest price for each line, by the line's id.
  prices: Map<Text, Price>,
  updated_at: Moment,  // when a price was last saved, even just as it was

  // The job's `removals` on the page where they began the quote, or last confirmed it. It's none
  // for a quote from before those were counted.
  agreed_removals: Int? = none,

  // When a price last changed, or it was last confirmed. It's none for an older quote.
  changed_at: Moment? = none,

  // The ids of the lines whose prices were outdated when they priced or confirmed the rest.
  // confirming.stet says what this and `agreed_removals` are for.
  set_aside: List<Text> = [],
}

pub fn Quote.active_at(self) -> Moment { @changed_at else @updated_at }

// A quote keeps the prices of removed lines, and is saved whole, so it can't grow forever.
pub const max_prices = 200

// A job's id and a tradesperson's id.
pub type Pairing = (Text, Text)

pub data QuoteIndexes { tradesperson: store.Index<Text> }

pub QuoteIndexes is store.Indexes<Pairing, Private<Quote>> {
  fn add_keys(edit self, key: Pairing, _quote: Private<Quote>) { @tradesperson.add(key.1) }
}

pub type MessageText = Text
  where not it.is_blank() and it.char_count() <= 1_000, "Write a message of up to 1,000 characters."

pub data Message { author: Side, text: MessageText, sent_at: Moment, is_read: Bool = false }
pub data Thread { messages: List<Message> = [] }

pub fn Thread.unread_by(self, side: Side) -> Int {
  @messages.count(message => message.author != side and not message.is_read)
}

pub fn Thread.active_at(self) -> Moment? { @messages.map(message => message.sent_at).max() }

pub data ThreadIndexes { tradesperson: store.Index<Text> }

pub ThreadIndexes is store.Indexes<Pairing, Private<Thread>> {
  fn add_keys(edit self, key: Pairing, _thread: Private<Thread>) { @tradesperson.add(key.1) }
}

pub type State {
  // By user id. Show these to others, and not email addresses.
  pub names: store.Table<Text, UserName> = store.Table(),
  // by user id
  pub profiles: store.Table<Text, Profile, store.InMemory, ProfileIndexes> = store.Table(),
  pub jobs: store.Table<Text, Job, store.InMemory, JobIndexes> = store.Table(),  // by id

  // A private row's owner is its tradesperson. access.stet also shows it to the job's homeowner.
  pub quotes: store.Table<Pairing, Private<Quote>, store.InMemory, QuoteIndexes> = store.Table(),
  pub threads: store.Table<Pairing, Private<Thread>, store.InMemory, ThreadIndexes> = store.Table(),
  pub agreements: store.Table<Text, Private<Agreement>> = store.Table(),  // by job id

  // By job id. A row outlasts its order, so that the next one's revisions follow on.
  pub orders: store.Table<Text, Private<Order>> = store.Table(),

  // By job id. Until an order is approved there's no row, and the work is the agreement's.
  pub work: store.Table<Text, Private<Work>> = store.Table(),
}

pub State is store.Tables

pub const database = saved_state.Database<State>.new()

// Users sign in with an email address that they've shown is theirs. Their session is in a cookie.
pub const store_options: saved_state.Options = saved_state.Options {
  members: members.Options {
    token_transport: :cookie,
    names: :confirmed_emails,
    // So that an admin who leaves can be removed by another. Any admin can then demote or disable
    // the rest, so say that in your README.
    top_role: Role.admin.rank(),
  },
}

pub State is saved_state.Stored {
  keeps_members = true
  keeps_jobs = true
  staff_role = Role.staff.rank()  // The lowest rank for an export that takes `Staff`.

  // This runs after every change, whichever mutation, job or sign-up made it. If a rule is broken,
  // nothing is saved. Each `proved require` has `stet prove` show that no mutation can break one.
  fn rules(before: State, after: State, edit tx: saved_state.Tx) {
    // A new table won't compile until it's listed here. Give it a rule in rules.stet.
    State {
      names,
      profiles: _,
      jobs: _,
      quotes: _,
      threads: _,
      agreements: _,
      orders: _,
      work: _,
    } = after

    is_staff = tx.role >= Role.staff.rank()

    only_own_name = names.all_changes(before.names, (member_id, _, _) => member_id == tx.user_id)
    tx.guard_rule("only staff can set someone else's name", only_own_name or is_staff)

    kept_side = tx.keeps_rule(
      "each person chooses their own side, once",
      sides_are_chosen_once(before, after, tx.user_id),
    )
    proved require kept_side

    kept_names =
      tx.keeps_rule("nobody takes another business's name", new_names_are_free(before, after))
    proved require kept_names

    kept_owner = tx.keeps_rule(
      "only its homeowner can write or change a job",
      only_own_jobs(before, after, tx.user_id, is_staff),
    )
    proved require kept_owner

    kept_quota = tx.keeps_rule(
      "no account gains a job past its limits",
      new_jobs_are_within_limits(before, after),
    )
    proved require kept_quota

    kept_drafts =
      tx.keeps_rule("a draft is only posted or deleted", only_posted_jobs_end(before, after))
    proved require kept_drafts

    kept_heading =
      tx.keeps_rule("a posted job keeps its heading", posted_jobs_keep_heading(before, after))
    proved require kept_heading

    kept_lines =
      tx.keeps_rule("an open job has at least one line", open_jobs_have_lines(before, after))
    proved require kept_lines

    kept_count =
      tx.keeps_rule("an open job counts each removal", removals_are_counted(before, after))
    proved require kept_count

    kept_frozen = tx.keeps_rule(
      "an accepted or closed job never changes",
      finished_jobs_are_frozen(before, after),
    )
    proved require kept_frozen

    kept_quotes = tx.keeps_rule(
      "only its tradesperson can write or change a quote",
      only_own_quotes(before, after, tx.user_id),
    )
    proved require kept_quotes

    kept_open = tx.keeps_rule(
      "a quote only changes while its job is open",
      only_open_jobs_are_quoted(before, after),
    )
    proved require kept_open

    kept_wording = tx.keeps_rule(
      "a price is given against its line's wording",
      prices_match_wording(before, after),
    )
    proved require kept_wording

    kept_prices = tx.keeps_rule("a quote never loses a price", quotes_keep_prices(before, after))
    proved require kept_prices

    tx.guard_rule("a quote doesn't grow past its limit", quotes_stay_small(before, after))

    kept_past = tx.keeps_rule(
      "nobody agrees to a removal in advance",
      only_past_removals_are_agreed(before, after),
    )
    proved require kept_past

    kept_aside = tx.keeps_rule(
      "pricing or confirming sets aside each outdated price",
      outdated_prices_are_set_aside(before, after),
    )
    proved require kept_aside

    kept_agreements =
      tx.keeps_rule("an agreement never changes", agreements_are_frozen(before, after))
    proved require kept_agreements

    kept_complete = tx.keeps_rule(
      "an agreement is a complete quote for the job as it's worded",
      agreements_match_quotes(before, after),
    )
    proved require kept_complete

    kept_business = tx.keeps_rule(
      "an agreement has the hired tradesperson's business",
      agreements_name_the_hired(before, after),
    )
    proved require kept_business

    kept_confirmed = tx.keeps_rule(
      "nobody is hired while their quote needs confirming",
      only_confirmed_quotes_are_accepted(before, after),
    )
    proved require kept_confirmed

    kept_accepted = tx.keeps_rule(
      "an accepted job has an agreement",
      accepted_jobs_have_agreements(before, after),
    )
    proved require kept_accepted

    kept_orders = tx.keeps_rule(
      "only an agreement's two parties can change its order",
      only_parties_change_orders(before, after, tx.user_id),
    )
    proved require kept_orders

    kept_order_prices = tx.keeps_rule(
      "only its tradesperson prices an order, and against its line's wording",
      order_prices_match_wording(before, after, tx.user_id),
    )
    proved require kept_order_prices

    kept_signature = tx.keeps_rule(
      "its tradesperson signs an order that's ready, and any change removes that",
      changes_remove_signatures(before, after, tx.user_id, tx.now),
    )
    proved require kept_signature

    kept_work = tx.keeps_rule(
      "the work only changes as its homeowner approves a signed order",
      only_approvals_change_work(before, after, tx.user_id, tx.now),
    )
    proved require kept_work

    kept_total = tx.keeps_rule(
      "the current total is the original plus every approved difference",
      work_keeps_adding_up(before, after),
    )
    proved require kept_total

    tx.guard_rule("an order leaves the work within its limits", orders_stay_small(before, after))

    kept_job_text = tx.keeps_rule(
      "a job's new wordings and notes are drawn as they're saved",
      new_job_text_is_plain(before, after),
    )
    proved require kept_job_text

    kept_order_text = tx.keeps_rule(
      "an order's new wordings and notes are drawn as they're saved",
      new_order_text_is_plain(before, after),
    )
    proved require kept_order_text

    kept_threads = tx.keeps_rule(
      "only its two parties can write in a conversation",
      only_parties_write(before, after, tx.user_id),
    )
    proved require kept_threads

    kept_messages = tx.keeps_rule(
      "a message is never rewritten, removed or forged",
      messages_are_only_added(before, after, tx.user_id, tx.now),
    )
    proved require kept_messages

    kept_ended = tx.keeps_rule(
      "nobody writes in an ended conversation",
      ended_threads_do_not_grow(before, after),
    )
    proved require kept_ended
  }

  // This runs after every change too, and also on any rows that another build saved.
  fn invariants(before: State, after: State, edit checks: saved_state.Checks) {
    kept_ids = checks.keeps_rule(
      "each of a job's lines has its own id",
      line_ids_are_distinct(before, after),
    )
    proved require kept_ids
  }
}

// Returns none for someone who hasn't chosen yet.
pub fn State.side_of(self, user_id: Str) -> Side? { @profiles.get(user_id)?.side() }

pub fn State.business_of(self, user_id: Str) -> Business? {
  if @profiles.get(user_id) is some(:tradesperson(business)) { business } else { none }
}

pub fn State.is_hired(self, job_id: Str, tradesperson_id: Str) -> Bool {
  @agreements.read(job_id, agreed => agreed.owner == tradesperson_id) == true
}

// ## For claims
// These read the rows directly, so that a claim shares no mistake with access.stet.

pub spec fn State.saved_lines(self, job_id: Str) -> List<Line> { @jobs.row(job_id)?.lines else [] }

pub spec fn State.saved_quote(self, job_id: Str, tradesperson_id: Str) -> Quote? {
  contents(@quotes.row((job_id, tradesperson_id)))
}

pub spec fn State.saved_price(self, job_id: Str, tradesperson_id: Str, line_id: Str) -> Price? {
  contents(@quotes.row((job_id, tradesperson_id)))?.prices.get(line_id)
}

pub spec fn State.saved_messages(self, job_id: Str, tradesperson_id: Str) -> List<Message> {
  contents(@threads.row((job_id, tradesperson_id)))?.messages else []
}

pub spec fn State.saved_agreement(self, job_id: Str) -> Agreement? {
  contents(@agreements.row(job_id))
}

pub spec fn State.saved_order(self, job_id: Str) -> Order? { contents(@orders.row(job_id)) }
pub spec fn State.saved_work(self, job_id: Str) -> Work? { contents(@work.row(job_id)) }

// The prices of a job's current work.
pub spec fn State.saved_prices(self, job_id: Str) -> List<Price>? {
  if @saved_work(job_id) is some(work) { work.prices } else { @saved_agreement(job_id)?.prices }
}

// What a job's approved orders add up to, in cents.
pub spec fn State.saved_differences(self, job_id: Str) -> Int {
  if @saved_work(job_id) is some(work) {
    work.orders.sum(approved => approved.difference.units)
  } else {
    0
  }
}

// Whether `shown` has each of a job's lines in turn, with this tradesperson's saved price for it.
pub spec fn State.is_sheet(self, shown: [QuotedLine], job_id: Str, tradesperson_id: Str) -> Bool {
  lines = @saved_lines(job_id)
  shown.size == lines.size and every i in 0..lines.size {
    shown[i].id == lines[i].id
      and shown[i].wording == lines[i].wording
      and shown[i].answer == @saved_answer(job_id, tradesperson_id, lines[i])
  }
}

pub spec fn State.saved_answer(self, job_id: Str, tradesperson_id: Str, line: Line) -> Answer {
  match @saved_price(job_id, tradesperson_id, line.id) {
    none => :missing
    some(price) => if price.wording == line.wording { :current(price) } else { :outdated(price) }
  }
}
