// Every rule that the store holds a change to, by name. rules.stet has how each is checked, under
// the same headings.
part of state

pub State is saved_state.Stored {
  keeps_members = true
  keeps_jobs = true
  staff_role = Role.staff.rank()  // The lowest rank for an export that takes `Staff`.

  // This runs after every change, whichever mutation, job or sign-up made it. If a rule is broken,
  // nothing is saved. Each `proved require` has `stet prove` show that no mutation can break one.
  fn rules(before: State, after: State, edit tx: saved_state.Tx) {
    // A new table won't compile until it's listed here. Give it a rule in rules.stet.
    State {
      names,
      profiles: _,
      jobs: _,
      quotes: _,
      threads: _,
      agreements: _,
      orders: _,
      work: _,
    } = after

    is_staff = tx.role >= Role.staff.rank()

    // ## Accounts

    only_own_name = names.all_changes(before.names, (member_id, _, _) => member_id == tx.user_id)
    tx.guard_rule("only staff can set someone else's name", only_own_name or is_staff)

    kept_side = tx.keeps_rule(
      "each person chooses their own side, once",
      sides_are_chosen_once(before, after, tx.user_id),
    )
    proved require kept_side

    kept_names =
      tx.keeps_rule("nobody takes another business's name", new_names_are_free(before, after))
    proved require kept_names

    // ## Jobs

    kept_owner = tx.keeps_rule(
      "only its homeowner can write or change a job",
      only_own_jobs(before, after, tx.user_id, is_staff),
    )
    proved require kept_owner

    kept_quota = tx.keeps_rule(
      "no account gains a job past its limits",
      new_jobs_are_within_limits(before, after),
    )
    proved require kept_quota

    kept_drafts =
      tx.keeps_rule("a draft is only posted or deleted", only_posted_jobs_end(before, after))
    proved require kept_drafts

    kept_heading =
      tx.keeps_rule("a posted job keeps its heading", posted_jobs_keep_heading(before, after))
    proved require kept_heading

    kept_lines =
      tx.keeps_rule("an open job has at least one line", open_jobs_have_lines(before, after))
    proved require kept_lines

    kept_count =
      tx.keeps_rule("an open job counts each removal", removals_are_counted(before, after))
    proved require kept_count

    kept_frozen = tx.keeps_rule(
      "an accepted or closed job never changes",
      finished_jobs_are_frozen(before, after),
    )
    proved require kept_frozen

    // ## Quotes

    kept_quotes = tx.keeps_rule(
      "only its tradesperson can write or change a quote",
      only_own_quotes(before, after, tx.user_id),
    )
    proved require kept_quotes

    kept_open = tx.keeps_rule(
      "a quote only changes while its job is open",
      only_open_jobs_are_quoted(before, after),
    )
    proved require kept_open

    kept_wording = tx.keeps_rule(
      "a price is given against its line's wording",
      prices_match_wording(before, after),
    )
    proved require kept_wording

    kept_prices = tx.keeps_rule("a quote never loses a price", quotes_keep_prices(before, after))
    proved require kept_prices

    tx.guard_rule("a quote doesn't grow past its limit", quotes_stay_small(before, after))

    // ## Confirming

    kept_past = tx.keeps_rule(
      "nobody agrees to a removal in advance",
      only_past_removals_are_agreed(before, after),
    )
    proved require kept_past

    kept_aside = tx.keeps_rule(
      "pricing or confirming sets aside each outdated price",
      outdated_prices_are_set_aside(before, after),
    )
    proved require kept_aside

    // ## Agreements

    kept_agreements =
      tx.keeps_rule("an agreement never changes", agreements_are_frozen(before, after))
    proved require kept_agreements

    kept_complete = tx.keeps_rule(
      "an agreement is a complete quote for the job as it's worded",
      agreements_match_quotes(before, after),
    )
    proved require kept_complete

    kept_business = tx.keeps_rule(
      "an agreement has the hired tradesperson's business",
      agreements_name_the_hired(before, after),
    )
    proved require kept_business

    kept_confirmed = tx.keeps_rule(
      "nobody is hired while their quote needs confirming",
      only_confirmed_quotes_are_accepted(before, after),
    )
    proved require kept_confirmed

    kept_accepted = tx.keeps_rule(
      "an accepted job has an agreement",
      accepted_jobs_have_agreements(before, after),
    )
    proved require kept_accepted

    // ## Change orders

    kept_orders = tx.keeps_rule(
      "only an agreement's two parties can change its order",
      only_parties_change_orders(before, after, tx.user_id),
    )
    proved require kept_orders

    kept_order_prices = tx.keeps_rule(
      "only its tradesperson prices an order, and against its line's wording",
      order_prices_match_wording(before, after, tx.user_id),
    )
    proved require kept_order_prices

    kept_signature = tx.keeps_rule(
      "its tradesperson signs an order that's ready, and any change removes that",
      changes_remove_signatures(before, after, tx.user_id, tx.now),
    )
    proved require kept_signature

    kept_work = tx.keeps_rule(
      "the work only changes as its homeowner approves a signed order",
      only_approvals_change_work(before, after, tx.user_id, tx.now),
    )
    proved require kept_work

    kept_total = tx.keeps_rule(
      "the current total is the original plus every approved difference",
      work_keeps_adding_up(before, after),
    )
    proved require kept_total

    tx.guard_rule("an order leaves the work within its limits", orders_stay_small(before, after))

    // ## Wordings and notes

    kept_job_text = tx.keeps_rule(
      "a job's new wordings and notes are drawn as they're saved",
      new_job_text_is_plain(before, after),
    )
    proved require kept_job_text

    kept_order_text = tx.keeps_rule(
      "an order's new wordings and notes are drawn as they're saved",
      new_order_text_is_plain(before, after),
    )
    proved require kept_order_text

    // ## Conversations

    kept_threads = tx.keeps_rule(
      "only its two parties can write in a conversation",
      only_parties_write(before, after, tx.user_id),
    )
    proved require kept_threads

    kept_messages = tx.keeps_rule(
      "a message is never rewritten, removed or forged",
      messages_are_only_added(before, after, tx.user_id, tx.now),
    )
    proved require kept_messages

    kept_ended = tx.keeps_rule(
      "nobody writes in an ended conversation",
      ended_threads_do_not_grow(before, after),
    )
    proved require kept_ended
  }

  // This runs after every change too, and also on any rows that another build saved.
  fn invariants(before: State, after: State, edit checks: saved_state.Checks) {
    kept_ids = checks.keeps_rule(
      "each of a job's lines has its own id",
      line_ids_are_distinct(before, after),
    )
    proved require kept_ids
  }
}
