// Proves that what a tradesperson is shown doesn't depend on their rivals' quotes. Nothing calls
// this code. secrecy.tests tries the same on every route of the running server.
import server/backend { User }
import server/private_rows { Private }
import ../share/agreement { Agreement }
import ../share/profile { Trade }
import ./agreements
import ./board
import ./quotes
import ./state { Pairing, Quote, State }

// A refusal could give a secret away too.
type Outcome<T, E> = replied(T) | refused(E)

fn outcome<T, E>(call: fn() -> T fails E) -> Outcome<T, E> {
  :replied(call() catch refusal { return :refused(refusal) })
}

fn set_quote(edit db: State, key: Pairing, quote: Private<Quote>?) {
  if quote is some(row) { db.quotes.put(key, row) } else { db.quotes.remove(key) }
}

// Adding, changing or removing anyone else's quote makes no difference to any of the user's sheets.
pub fn rival_changes_no_sheet(
  edit db: State,
  user: User,
  id: Text,
  rival: Pairing,
  quote: Private<Quote>?,
) -> ProofOnly<Bool> fails nothing {
  claim result

  if rival.1 == user.id { return proof_only(true) }
  before = outcome(() => quotes.sheet(user, db, id))
  set_quote(edit db, rival, quote)
  after = outcome(() => quotes.sheet(user, db, id))
  proof_only(identical(before, after))
}

// Nor does it make any difference to the board.
pub fn rival_changes_no_board(
  edit db: State,
  user: User,
  search: Text,
  trade: Trade?,
  cursor: Text?,
  rival: Pairing,
  quote: Private<Quote>?,
) -> ProofOnly<Bool> fails nothing {
  claim result

  if rival.1 == user.id { return proof_only(true) }
  before = outcome(() => board.open_jobs(user, db, search, trade, cursor))
  set_quote(edit db, rival, quote)
  after = outcome(() => board.open_jobs(user, db, search, trade, cursor))
  proof_only(identical(before, after))
}

// What's in an agreement makes no difference to anyone else who asks for one.
pub fn agreement_changes_no_reply(
  edit db: State,
  user: User,
  asked_id: Text,
  id: Text,
  agreed: Private<Agreement>,
) -> ProofOnly<Bool> fails nothing {
  claim result

  is_party = agreed.owner == user.id or db.jobs.get(id)?.owner_id == user.id
  if is_party or db.agreements.has(id) { return proof_only(true) }
  before = outcome(() => agreements.one(user, db, asked_id))
  db.agreements.insert(id, agreed)
  after = outcome(() => agreements.one(user, db, asked_id))
  proof_only(identical(before, after))
}
