// How each rule in rule_list.stet is checked. Each compares the State before a change with the
// State after it.
part of state

// ## Accounts

fn sides_are_chosen_once(before: State, after: State, user_id: Str) -> Bool {
  after.profiles.all_changes(before.profiles, (id, old_profile, new_profile) => {
    id == user_id and (old_profile is none or old_profile?.side() == new_profile?.side())
  })
}

fn new_names_are_free(before: State, after: State) -> Bool {
  after.profiles.all_changes(before.profiles, (_, old_profile, new_profile) => {
    some(:tradesperson(business)) = new_profile else return true
    (old_profile is some(:tradesperson(was)) and was.name == business.name)
      or after.profiles.count_by(it => it.business, business_key(business.name)) <= 1
  })
}

// ## Jobs

// The one exception is that staff close the open jobs of a homeowner whom they disable.
fn only_own_jobs(before: State, after: State, user_id: Str, is_staff: Bool) -> Bool {
  is_homeowner = before.profiles.get(user_id) is some(:homeowner)
  only_own_edits = after.jobs.all_changes(before.jobs, (_, old_job, new_job) => {
    was = old_job else return true
    is_closing = new_job is some(job) and job == Job { ..was, stage: :closed, since: job.since }
    was.owner_id == user_id or (is_staff and was.stage is :open and is_closing)
  })

  only_own_edits
    and after.jobs.all_new_values(
      before.jobs,
      job => job.owner_id,
      id => id == user_id and is_homeowner,
    )
}

// An account that's already over a limit can still change the jobs that it has.
fn new_jobs_are_within_limits(before: State, after: State) -> Bool {
  may_start = after.jobs.all_new_values(
    before.jobs,
    job => job.owner_id,
    id => after.jobs.count_by(it => it.owner, id) <= max_jobs,
  )

  may_post = after.jobs.all_new_values(
    before.jobs,
    job => (job.owner_id, job.stage),
    ((id, stage)) => stage is not :open
      or after.jobs.count_by(it => it.open_owner, id) <= max_open_jobs,
  )

  may_start and may_post
}

// Tradespeople can read a closed job, so closing a draft would give it away.
fn only_posted_jobs_end(before: State, after: State) -> Bool {
  after.jobs.all_changes(before.jobs, (_, old_job, new_job) => {
    job = new_job else return true
    job.stage is :draft | :open or (old_job is some(was) and was.stage is not :draft)
  })
}

fn posted_jobs_keep_heading(before: State, after: State) -> Bool {
  after.jobs.all_changes(before.jobs, (_, old_job, new_job) => {
    was = old_job else return true
    was.stage is :draft
      or (new_job is some(job) and job.stage is not :draft and job.heading == was.heading)
  })
}

fn open_jobs_have_lines(before: State, after: State) -> Bool {
  after.jobs.all_new_values(
    before.jobs,
    job => job.stage is :open and job.lines.is_empty(),
    is_empty => not is_empty,
  )
}

// The count never falls, and it rises whenever a line goes.
fn removals_are_counted(before: State, after: State) -> Bool {
  after.jobs.all_changes(before.jobs, (_, old_job, new_job) => {
    was = old_job else return true
    job = new_job else return true
    keeps_lines = was.lines.all(line => job.lines.any(it => it.id == line.id))
    was.stage is not :open
      or job.removals > was.removals
      or (job.removals == was.removals and keeps_lines)
  })
}

fn finished_jobs_are_frozen(before: State, after: State) -> Bool {
  after.jobs.all_old_rows(before.jobs, job => job.stage is :draft | :open)
}

// Prices go by a line's id, so two lines with one id would share a price.
fn line_ids_are_distinct(before: State, after: State) -> Bool {
  after.jobs.all_new_values(before.jobs, job => has_distinct_ids(job.lines), is_true => is_true)
}

pub fn has_distinct_ids(lines: [Line]) -> Bool {
  claim result == lines.all_distinct(line => line.id)

  Set.of(lines.map(line => copy line.id)).size == lines.size
}

// ## Quotes

// The rules look inside everyone's rows. The claim in main.stet keeps any other code from calling
// this.
fn contents<T: Copy + Owned>(stored: Private<T>?) -> T? {
  claim (result is none) == (stored is none)

  row = try stored
  row.read(private_rows.read_as(row.owner))
}

fn only_own_quotes(before: State, after: State, user_id: Str) -> Bool {
  is_tradesperson = before.profiles.get(user_id) is some(:tradesperson(_))
  after.quotes.all_changes(before.quotes, (key, _, new_quote) => {
    is_tradesperson and key.1 == user_id and (new_quote is none or new_quote?.owner == user_id)
  })
}

fn only_open_jobs_are_quoted(before: State, after: State) -> Bool {
  after.quotes.all_changes(before.quotes, (key, _, _) => after.jobs.get(key.0)?.stage == :open)
}

// Each price is either as it was, or is for a line as that's now worded.
fn prices_match_wording(before: State, after: State) -> Bool {
  after.quotes.all_changes(before.quotes, (key, old_row, new_row) => {
    quote = contents(new_row) else return true
    job = after.jobs.get(key.0) else return false
    earlier = contents(old_row)
    quote.prices.all((line_id, price) => {
      earlier?.prices.get(line_id) == price
        or job.lines.any(line => line.id == line_id and line.wording == price.wording)
    })
  })
}

// A price can be replaced, but it only goes when its whole quote is withdrawn.
fn quotes_keep_prices(before: State, after: State) -> Bool {
  after.quotes.all_changes(before.quotes, (_, old_row, new_row) => {
    earlier = contents(old_row) else return true
    quote = contents(new_row) else return true
    earlier.prices.all((line_id, _) => quote.prices.has(line_id))
  })
}

fn quotes_stay_small(before: State, after: State) -> Bool {
  after.quotes.all_new_values(
    before.quotes,
    row => contents(some(row))?.prices.size else 0,
    size => size <= max_prices,
  )
}

// ## Confirming
// confirming.stet says what these are for.

// A new quote can't pass for one from before removals were counted, either.
fn only_past_removals_are_agreed(before: State, after: State) -> Bool {
  after.quotes.all_changes(before.quotes, (key, old_row, new_row) => {
    quote = contents(new_row) else return true
    job = after.jobs.get(key.0) else return false
    (contents(old_row) is some(earlier) and earlier.agreed_removals == quote.agreed_removals)
      or (quote.agreed_removals is some(count) and count <= job.removals)
  })
}

fn outdated_prices_are_set_aside(before: State, after: State) -> Bool {
  after.quotes.all_changes(before.quotes, (key, old_row, new_row) => {
    quote = contents(new_row) else return true
    job = after.jobs.get(key.0) else return false
    contents(old_row)?.differs_only_in_times(quote) == true or quote.has_set_aside_outdated(job)
  })
}

// ## Agreements

fn agreements_are_frozen(before: State, after: State) -> Bool {
  after.agreements.all_old_rows(before.agreements, _ => false)
}

// An agreement is made in the change that takes its job from open to accepted, and does nothing
// else to it. It has the hired tradesperson's price for the exact wording of each line, and their
// sum.
fn agreements_match_quotes(before: State, after: State) -> Bool {
  after.agreements.all_changes(before.agreements, (id, _, new_row) => {
    hired_id = new_row?.owner else return true
    agreed = contents(new_row) else return false
    quote = contents(before.quotes.get((id, hired_id))) else return false
    job = before.jobs.get(id) else return false

    job.stage is :open
      and after.jobs.get(id) == Job { ..job, stage: :accepted, since: agreed.accepted_at }
      and agreed.heading == job.heading
      and pricing.are_prices_for(agreed.prices, job.lines, quote.prices)
      and agreed.total.units == agreed.prices.sum(price => price.amount.units)
  })
}

fn agreements_name_the_hired(before: State, after: State) -> Bool {
  after.agreements.all_changes(before.agreements, (_, _, new_row) => {
    hired_id = new_row?.owner else return true
    agreed = contents(new_row) else return false
    before.profiles.get(hired_id) == :tradesperson(agreed.business)
  })
}

fn only_confirmed_quotes_are_accepted(before: State, after: State) -> Bool {
  after.agreements.all_changes(before.agreements, (id, _, new_row) => {
    hired_id = new_row?.owner else return true
    quote = contents(before.quotes.get((id, hired_id))) else return false
    before.jobs.get(id) is some(job) and not quote.needs_confirming(job)
  })
}

fn accepted_jobs_have_agreements(before: State, after: State) -> Bool {
  after.jobs.all_changes(before.jobs, (id, _, job) => {
    job?.stage != :accepted or after.agreements.has(id)
  })
}

// ## Change orders

// Nor is a row ever removed, which would start its revisions again.
fn only_parties_change_orders(before: State, after: State, user_id: Str) -> Bool {
  after.orders.all_changes(before.orders, (id, _, new_row) => {
    hired_id = before.agreements.get(id)?.owner else return false
    new_row?.owner == hired_id and (user_id == hired_id or before.jobs.get(id)?.owner_id == user_id)
  })
}

// Each price is either as it was, or is the tradesperson's, for the line as it's now worded.
fn order_prices_match_wording(before: State, after: State, user_id: Str) -> Bool {
  after.orders.all_changes(before.orders, (_, old_row, new_row) => {
    saved = contents(new_row) else return true
    earlier = contents(old_row) else Order {}
    saved.lines.all(line => {
      line.price is none
        or earlier.lines.any(it => it.id == line.id and it.price == line.price)
        or (new_row?.owner == user_id and line.price?.wording == line.wording)
    })
  })
}

// Signing dates the order, and does nothing else. Any other change leaves it unsigned, at a later
// revision.
fn changes_remove_signatures(before: State, after: State, user_id: Str, now: Moment) -> Bool {
  after.orders.all_changes(before.orders, (_, old_row, new_row) => {
    saved = contents(new_row) else return true
    earlier = contents(old_row) else Order {}
    if saved.status is not :signed { return saved.revision > earlier.revision }
    new_row?.owner == user_id
      and earlier.is_ready()
      and saved == Order { ..earlier, status: :signed, changed_at: now }
  })
}

// The order was written against the current work, and is closed by the same change. It follows the
// earlier ones, which stay as they are.
fn only_approvals_change_work(before: State, after: State, user_id: Str, now: Moment) -> Bool {
  after.work.all_changes(before.work, (id, old_row, new_row) => {
    agreed = contents(before.agreements.get(id)) else return false
    signed = contents(before.orders.get(id)) else return false
    saved = contents(new_row) else return false
    earlier = contents(old_row) else Work { prices: agreed.prices }

    before.jobs.get(id)?.owner_id == user_id
      and new_row?.owner == before.agreements.get(id)?.owner
      and signed.status is :signed
      and contents(after.orders.get(id))?.status == :unstarted
      and signed.old_prices() == earlier.prices
      and saved.prices == signed.new_prices()
      and saved.orders == earlier.orders + [ApprovedOrder(signed.terms(), now)]
  })
}

// The work adds up before its first order, since `agreements_match_quotes` sees to the total.
fn work_keeps_adding_up(before: State, after: State) -> Bool {
  after.work.all_changes(before.work, (id, old_row, new_row) => {
    agreed = contents(before.agreements.get(id)) else return false
    saved = contents(new_row) else return false
    adds_up(saved, agreed)
      or not adds_up(contents(old_row) else Work { prices: agreed.prices }, agreed)
  })
}

fn adds_up(work: Work, agreed: Agreement) -> Bool {
  work.prices.sum(price => price.amount.units)
    == agreed.total.units + work.orders.sum(approved => approved.difference.units)
}

fn orders_stay_small(before: State, after: State) -> Bool {
  are_few = after.work.all_changes(before.work, (_, _, new_row) => {
    (contents(new_row)?.orders.size else 0) <= max_orders
  })

  are_few and after.orders.all_changes(before.orders, (_, _, new_row) => {
    saved = contents(new_row) else return true
    saved.status is :unstarted or 1 <= saved.line_count() <= max_work_lines
  })
}

// ## Wordings and notes
// A line may keep any text that it already had.

fn new_job_text_is_plain(before: State, after: State) -> Bool {
  has_plain_lines = after.jobs.all_changes(before.jobs, (_, old_job, new_job) => {
    job = new_job else return true
    job.lines.all(line => old_job?.lines.has(line) == true or is_plain(line.wording))
  })

  has_plain_lines and after.quotes.all_changes(before.quotes, (_, old_row, new_row) => {
    quote = contents(new_row) else return true
    earlier = contents(old_row)
    quote.prices.all((line_id, price) => {
      earlier?.prices.get(line_id)?.note == price.note or is_plain(price.note)
    })
  })
}

fn new_order_text_is_plain(before: State, after: State) -> Bool {
  after.orders.all_changes(before.orders, (_, old_row, new_row) => {
    saved = contents(new_row) else return true
    earlier = contents(old_row) else Order {}
    has_plain_lines = saved.lines.all(line => {
      line.agreed?.wording == line.wording
        or earlier.lines.any(it => it.id == line.id and it.wording == line.wording)
        or is_plain(line.wording)
    })

    has_plain_lines and saved.lines.all(line => {
      note = line.price?.note else return true
      line.agreed?.note == note
        or earlier.lines.any(it => it.id == line.id and it.price?.note == note)
        or is_plain(note)
    })
  })
}

// ## Conversations

fn only_parties_write(before: State, after: State, user_id: Str) -> Bool {
  is_tradesperson = before.profiles.get(user_id) is some(:tradesperson(_))
  after.threads.all_changes(before.threads, (key, _, new_thread) => {
    is_party = if key.1 == user_id {
      is_tradesperson
    } else {
      before.jobs.get(key.0)?.owner_id == user_id
    }

    is_party and new_thread?.owner == key.1
  })
}

// A conversation ends with its job, unless it's with the tradesperson who was hired.
fn ended_threads_do_not_grow(before: State, after: State) -> Bool {
  after.threads.all_changes(before.threads, (key, old_row, new_row) => {
    after.jobs.get(key.0)?.stage == :open
      or after.agreements.get(key.0)?.owner == key.1
      or (contents(new_row)?.messages.size else 0) <= (contents(old_row)?.messages.size else 0)
  })
}

// What was said stays as it was, though its reader may mark it as read. Whatever follows it is from
// the user, sent now and unread.
fn messages_are_only_added(before: State, after: State, user_id: Str, now: Moment) -> Bool {
  after.threads.all_changes(before.threads, (key, old_row, new_row) => {
    side: Side = if key.1 == user_id { :tradesperson } else { :homeowner }
    earlier = (contents(old_row) else Thread {}).messages
    messages = (contents(new_row) else Thread {}).messages
    continues(earlier, messages, side, now)
  })
}

fn continues(earlier: [Message], messages: [Message], side: Side, now: Moment) -> Bool {
  claim result
    == (earlier.size <= messages.size
      and every i in 0..messages.size { may_save(earlier.get(i), messages[i], side, now) })

  if earlier.size > messages.size { return false }
  for i, message in messages {
    if not may_save(earlier.get(i), message, side, now) { return false }
  }

  true
}

fn may_save(earlier: Message?, message: Message, side: Side, now: Moment) -> Bool {
  was = earlier
    else return message.author == side and message.sent_at == now and not message.is_read
  message == was or (was.author != side and message == Message { ..was, is_read: true })
}
