// Proves that what a tradesperson is sent doesn't depend on their rivals, and that an outsider
// learns nothing of a change order. Nothing calls this code.
// secrecy.tests tries the same on every route of the running server.
import calls { Edit, Seen }
import error
import server/backend { Tx, User }
import server/private_rows { Private }
import ../share/agreement { Agreement }
import ../share/money { Amount }
import ../share/order { Order, OrderLine, Terms, Work }
import ../share/pricing { Note, QuotedLine, Wording }
import ../share/profile { Trade }
import ./activity
import ./agreements
import ./approvals
import ./board
import ./messages
import ./orders
import ./overview
import ./quotes
import ./state { Job, MessageText, Pairing, Quote, State, Thread }

// A refusal could give a secret away too.
type Outcome<T, E> = replied(T) | refused(E)

// It's inline so that a proof can see what `call` saves.
inline fn outcome<T, E>(call: fn() -> T fails E) -> Outcome<T, E> {
  :replied(call() catch refusal { return :refused(refusal) })
}

// Adds or replaces a private row, or removes it if that's none.
pub type Secret =
  | quote(Pairing, Private<Quote>?)
  | thread(Pairing, Private<Thread>?)
  | agreement(Text, Private<Agreement>?)
  | order(Text, Private<Order>?)
  | work(Text, Private<Work>?)

// This doesn't ask access.stet, or a mistake there would change the rule along with the code.
fn Secret.belongs_to(self, user: User, db: State) -> Bool {
  match self {
    :quote(key, _) | :thread(key, _) => key.1 == user.id
    :agreement(id, row) => row?.owner == user.id or db.agreements.get(id)?.owner == user.id
    :order(id, _) | :work(id, _) => db.agreements.get(id)?.owner == user.id
  }
}

fn Secret.save(self, edit db: State) {
  match self {
    :quote(key, some(row)) => db.quotes.put(key, row)
    :quote(key, none) => db.quotes.remove(key)
    :thread(key, some(row)) => db.threads.put(key, row)
    :thread(key, none) => db.threads.remove(key)
    :agreement(id, some(row)) => db.agreements.put(id, row)
    :agreement(id, none) => db.agreements.remove(id)
    :order(id, some(row)) => db.orders.put(id, row)
    :order(id, none) => db.orders.remove(id)
    :work(id, some(row)) => db.work.put(id, row)
    :work(id, none) => db.work.remove(id)
  }
}

// ## What a tradesperson reads

pub fn rival_changes_no_sheet(
  edit db: State,
  user: User,
  id: Text,
  secret: Secret,
) -> ProofOnly<Bool> fails nothing {
  claim result

  if secret.belongs_to(user, db) { return proof_only(true) }
  before = outcome(() => quotes.sheet(user, db, id))
  secret.save(edit db)
  after = outcome(() => quotes.sheet(user, db, id))
  proof_only(identical(before, after))
}

pub fn rival_changes_no_board(
  edit db: State,
  user: User,
  search: board.Search,
  trade: Trade?,
  cursor: Text?,
  secret: Secret,
) -> ProofOnly<Bool> fails nothing {
  claim result

  if secret.belongs_to(user, db) { return proof_only(true) }
  before = outcome(() => board.open_jobs(user, db, search, trade, cursor))
  secret.save(edit db)
  prove every id: Text {
    every job: Job {
      quotes.must_confirm(db, user, id, job) == quotes.must_confirm(old db, user, id, job)
    }
  }

  after = outcome(() => board.open_jobs(user, db, search, trade, cursor))
  proof_only(identical(before, after))
}

pub fn rival_changes_no_own_list(edit db: State, user: User, secret: Secret) -> ProofOnly<Bool>
    fails nothing {
  claim result

  if db.profiles.get(user.id) is not some(:tradesperson(_)) or secret.belongs_to(user, db) {
    return proof_only(true)
  }

  before = outcome(() => overview.mine(user, db))
  unsorted_before = outcome(() => overview.quoted_jobs(db, user))
  keys_before = overview.own_pairings(db, user)
  secret.save(edit db)
  after = outcome(() => overview.mine(user, db))
  unsorted_after = outcome(() => overview.quoted_jobs(db, user))
  keys_after = overview.own_pairings(db, user)

  prove every id: Text {
    every job: Job {
      activity.with_one(db, user, id, job, user.id)
        == activity.with_one(old db, user, id, job, user.id)
    }
  }

  // A proof can't compare two walks of an index, but it can compare their sorted keys.
  proof same_members_sorted(keys_before, keys_after, (a, b) => a < b)
  prove identical(keys_before, keys_after)
  prove if unsorted_before is :replied(a) and unsorted_after is :replied(b) { a.size == b.size }
  prove if unsorted_before is :replied(a) and unsorted_after is :replied(b) {
    every i in 0..a.size { identical(a[i], b[i]) }
  }

  prove if unsorted_before is :replied(a) and unsorted_after is :replied(b) { identical(a, b) }

  prove if before is :replied(a) and after is :replied(b) { identical(a, b) }
  prove (after is :refused(_)) == (before is :refused(_))
  proof_only(identical(before, after))
}

pub fn rival_changes_no_conversation(
  edit db: State,
  user: User,
  id: Text,
  secret: Secret,
) -> ProofOnly<Bool> fails nothing {
  claim result

  if db.profiles.get(user.id) is not some(:tradesperson(_)) or secret.belongs_to(user, db) {
    return proof_only(true)
  }

  before = outcome(() => messages.for_job(user, db, id))
  own_before = outcome(() => messages.conversation(db, user, id, user.id))
  secret.save(edit db)
  own_after = outcome(() => messages.conversation(db, user, id, user.id))
  prove identical(own_before, own_after)

  after = outcome(() => messages.for_job(user, db, id))
  proof_only(identical(before, after))
}

// ## What a tradesperson saves
// Each save is made in two worlds that differ only in what rivals have done. It gets the same reply
// in both, and leaves them alike, so it can't copy a secret to where it could be read later.

spec fn differ_only_in_rivals(a: State, b: State, user: User) -> Bool {
  identical(a, State {
    ..b,
    quotes: a.quotes,
    threads: a.threads,
    agreements: a.agreements,
    orders: a.orders,
    work: a.work,
  })
    and every id: Text {
      identical(a.quotes.row((id, user.id)), b.quotes.row((id, user.id)))
        and identical(a.threads.row((id, user.id)), b.threads.row((id, user.id)))
        and (a.agreements.row(id)?.owner == user.id) == (b.agreements.row(id)?.owner == user.id)
    }
}

pub fn rival_changes_no_pricing(
  edit db: State,
  edit other_db: State,
  edit tx: Tx,
  edit other_tx: Tx,
  user: User,
  id: Text,
  seen: Seen<QuotedLine>,
  removals: Int,
  amount: Amount,
  note: Note,
) -> ProofOnly<Bool> fails nothing {
  proved require differ_only_in_rivals(db, other_db, user) and tx.now == other_tx.now
  claim result

  proof maps_go_by_entries()
  reply = outcome(() => quotes.set_price(user, edit db, edit tx, id, seen, removals, amount, note))
  other_reply = outcome(
    () => quotes.set_price(user, edit other_db, edit other_tx, id, seen, removals, amount, note)
  )
  prove identical(reply, other_reply)
  prove identical(db.quotes.row((id, user.id)), other_db.quotes.row((id, user.id)))
  proof_only(identical(reply, other_reply) and differ_only_in_rivals(db, other_db, user))
}

pub fn rival_changes_no_confirming(
  edit db: State,
  edit other_db: State,
  edit tx: Tx,
  edit other_tx: Tx,
  user: User,
  id: Text,
  seen: Seen<quotes.Confirmation>,
) -> ProofOnly<Bool> fails nothing {
  proved require differ_only_in_rivals(db, other_db, user) and tx.now == other_tx.now
  claim result

  reply = outcome(() => quotes.confirm(user, edit db, edit tx, id, seen))
  other_reply = outcome(() => quotes.confirm(user, edit other_db, edit other_tx, id, seen))
  prove identical(reply, other_reply)
  prove identical(db.quotes.row((id, user.id)), other_db.quotes.row((id, user.id)))
  proof_only(identical(reply, other_reply) and differ_only_in_rivals(db, other_db, user))
}

pub fn rival_changes_no_withdrawal(
  edit db: State,
  edit other_db: State,
  user: User,
  id: Text,
  seen: Seen<List<QuotedLine>>,
) -> ProofOnly<Bool> fails nothing {
  proved require differ_only_in_rivals(db, other_db, user)
  claim result

  reply = outcome(() => quotes.withdraw(user, edit db, id, seen))
  other_reply = outcome(() => quotes.withdraw(user, edit other_db, id, seen))
  proof_only(identical(reply, other_reply) and differ_only_in_rivals(db, other_db, user))
}

pub fn rival_changes_no_sending(
  edit db: State,
  edit other_db: State,
  edit tx: Tx,
  edit other_tx: Tx,
  user: User,
  id: Text,
  tradesperson_id: Text,
  text: MessageText,
) -> ProofOnly<Bool> fails nothing {
  proved require differ_only_in_rivals(db, other_db, user) and tx.now == other_tx.now
  proved require db.jobs.row(id)?.owner_id != user.id
  claim result

  reply = outcome(() => messages.send(user, edit db, edit tx, id, tradesperson_id, text))
  other_reply =
    outcome(() => messages.send(user, edit other_db, edit other_tx, id, tradesperson_id, text))
  proof_only(identical(reply, other_reply) and differ_only_in_rivals(db, other_db, user))
}

pub fn rival_changes_no_marking(
  edit db: State,
  edit other_db: State,
  user: User,
  id: Text,
  tradesperson_id: Text,
  shown: Int,
) -> ProofOnly<Bool> fails nothing {
  proved require differ_only_in_rivals(db, other_db, user)
  proved require db.jobs.row(id)?.owner_id != user.id
  claim result

  reply = outcome(() => messages.mark_read(user, edit db, id, tradesperson_id, shown))
  other_reply = outcome(() => messages.mark_read(user, edit other_db, id, tradesperson_id, shown))
  prove identical(reply, other_reply)
  prove identical(db.threads.row((id, user.id)), other_db.threads.row((id, user.id)))
  proof_only(identical(reply, other_reply) and differ_only_in_rivals(db, other_db, user))
}

// ## Agreements

// What's in an agreement makes no difference to anyone else who asks for one.
pub fn agreement_changes_no_reply(
  edit db: State,
  user: User,
  asked_id: Text,
  id: Text,
  agreed: Private<Agreement>,
) -> ProofOnly<Bool> fails nothing {
  claim result

  is_party = agreed.owner == user.id or db.jobs.get(id)?.owner_id == user.id
  if is_party or db.agreements.has(id) { return proof_only(true) }
  before = outcome(() => agreements.one(user, db, asked_id))
  db.agreements.insert(id, agreed)
  after = outcome(() => agreements.one(user, db, asked_id))
  proof_only(identical(before, after))
}

// ## Change orders
// An outsider gets one reply from each route, whatever has been saved.

// The store's rules give a job's agreement, order and work the same owner.
spec fn is_outsider(user: User, db: State, id: Str) -> Bool {
  db.jobs.row(id)?.owner_id != user.id
    and db.agreements.row(id)?.owner != user.id
    and db.orders.row(id)?.owner != user.id
    and db.work.row(id)?.owner != user.id
}

inline fn finds_nothing<T>(call: fn() -> T fails error.Error | calls.CallError) -> Bool {
  _ = call() catch failure {
    return failure is calls.CallError(refusal)
      and refusal == calls.not_found("We can't find that agreement.")
  }

  false
}

pub fn outsider_reads_no_order(db: State, user: User, id: Text) -> Bool fails nothing {
  proved require is_outsider(user, db, id)
  claim result

  outcome(() => orders.standing(user, db, id)) is :replied(none)
    and finds_nothing(() => orders.next(user, db, id))
    and finds_nothing(() => approvals.work(user, db, id))
}

pub fn outsider_changes_no_order(
  edit db: State,
  edit tx: Tx,
  user: User,
  id: Text,
  line_id: Text,
  wording: Wording,
  change: Edit<Wording>,
  line: Seen<OrderLine>,
  amount: Amount,
  note: Note,
  revision: Seen<Int>,
  terms: Seen<Terms>,
) -> Bool fails nothing {
  proved require is_outsider(user, db, id)
  claim result

  finds_nothing(() => orders.add(user, edit db, edit tx, id, wording))
    and finds_nothing(() => orders.reword(user, edit db, edit tx, id, line_id, change))
    and finds_nothing(() => orders.drop(user, edit db, edit tx, id, line))
    and finds_nothing(() => orders.undo(user, edit db, edit tx, id, line))
    and finds_nothing(() => orders.set_price(user, edit db, edit tx, id, line, amount, note))
    and finds_nothing(() => orders.cancel(user, edit db, edit tx, id, revision))
    and finds_nothing(() => approvals.sign(user, edit db, edit tx, id, terms))
    and finds_nothing(() => approvals.approve(user, edit db, edit tx, id, terms))
}
