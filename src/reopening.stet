// Proves what the app is for, from a homeowner's real edit to a tradesperson's real sheet. Nothing
// calls this code. A refused edit is left out, since the store saves none of it.
import calls { Edit, Seen }
import unicode
import server/backend { Tx, User }
import ../share/agreement { Contact }
import ../share/money { Amount }
import ../share/offer { Offer }
import ../share/pricing { Answer, Line, Note, QuotedLine, Wording }
import ./agreements
import ./lines
import ./quotes { Confirmation }
import ./state { Job, State }

pub type LineEdit =
  | add(Wording)
  | reword(line_id: Text, change: Edit<Wording>)
  | remove(Seen<Line>)
  | move(line_id: Text, before_id: Text?)

// Returns the id of the line that was reworded or removed, if any.
fn LineEdit.make(self, owner: User, edit db: State, edit tx: Tx, id: Text) -> Text? {
  claim if succeeds { lines.changes_only_lines(old db, db, id) }
  claim if succeeds {
    every line in (old db).saved_lines(id) { result == line.id or db.saved_lines(id).has(line) }
  }

  match self {
    :add(wording) => _ = lines.add(owner, edit db, edit tx, id, wording)
    :move(line_id, before_id) => lines.move(owner, edit db, id, line_id, before_id)
    :reword(line_id, change) => {
      _ = lines.reword(owner, edit db, edit tx, id, line_id, change)
      return line_id
    }
    :remove(seen) => {
      lines.remove(owner, edit db, edit tx, id, seen)
      return seen.value.id
    }
  }

  none
}

// Every other line is still on everyone's sheet, with the same id, wording and answer.
pub fn an_edit_keeps_other_answers(
  edit db: State,
  edit tx: Tx,
  owner: User,
  tradesperson: User,
  id: Text,
  line_edit: LineEdit,
) -> ProofOnly<Bool> fails nothing {
  claim result

  before = quotes.sheet(tradesperson, db, id) catch _ { return proof_only(true) }
  edited_id = line_edit.make(owner, edit db, edit tx, id) catch _ { return proof_only(true) }
  after = quotes.sheet(tradesperson, db, id) catch _ { return proof_only(false) }
  proof_only(every line in before.lines { edited_id == line.id or after.lines.has(line) })
}

// A price that counted is outdated by any other wording, and is shown beside that.
pub fn a_rewording_reopens_its_line(
  edit db: State,
  edit tx: Tx,
  owner: User,
  tradesperson: User,
  id: Text,
  at: Size,
  change: Edit<Wording>,
) -> ProofOnly<Bool> fails nothing {
  proved require state.has_distinct_ids(db.saved_lines(id))  // as `State.invariants` ensures
  claim result

  before = quotes.sheet(tradesperson, db, id) catch _ { return proof_only(true) }
  line = before.lines.get(at) else return proof_only(true)
  :current(price) = line.answer else return proof_only(true)
  wording = lines.reword(owner, edit db, edit tx, id, line.id, change) catch _ {
    return proof_only(true)
  }

  after = quotes.sheet(tradesperson, db, id) catch _ { return proof_only(false) }
  answer: Answer = if wording == line.wording { :current(price) } else { :outdated(price) }
  proof_only(after.lines.get(at) == QuotedLine { id: line.id, wording, answer })
}

// `reword` can't claim this itself, since what's in an Edit is private.
pub fn a_rewording_is_what_was_typed(
  edit db: State,
  edit tx: Tx,
  owner: User,
  id: Text,
  line: Line,
  typed: Wording,
) -> ProofOnly<Bool> fails nothing {
  claim result

  change = Edit.of(line.wording, typed)
  saved = lines.reword(owner, edit db, edit tx, id, line.id, change) catch _ {
    return proof_only(true)
  }

  proof_only(saved == unicode.trim(typed))
}

// Whichever line goes, and whatever the homeowner sends next, it hires nobody.
pub fn a_removal_stops_every_hire(
  edit db: State,
  edit tx: Tx,
  owner: User,
  id: Text,
  line: Seen<Line>,
  offer: Seen<Offer>,
  contact: Contact,
) -> ProofOnly<Bool> fails nothing {
  // `State.rules` lets nobody agree to a removal in advance.
  proved require if db.jobs.row(id) is some(job)
      and db.saved_quote(id, offer.value.tradesperson_id) is some(quote) {
    (quote.agreed_removals else 1) <= job.removals
  }

  claim result

  lines.remove(owner, edit db, edit tx, id, line) catch _ { return proof_only(true) }
  agreements.accept(owner, edit db, edit tx, id, offer, contact) catch _ { return proof_only(true) }
  proof_only(false)
}

pub type QuoteStep =
  | price(seen: Seen<QuotedLine>, removals: Int, amount: Amount, note: Note)
  | confirm(Seen<Confirmation>)

// Returns whether it changed anything that the tradesperson had said.
fn QuoteStep.make(self, user: User, edit db: State, edit tx: Tx, id: Text) -> Bool {
  claim if succeeds and result { db.is_set_aside_where_outdated(id, user.id) }

  was = quotes.sheet(user, db, id)
  match self {
    :price(seen, removals, amount, note) => {
      quotes.set_price(user, edit db, edit tx, id, seen, removals, amount, note)
      seen.value.answer != :current(pricing.Price { wording: seen.value.wording, amount, note })
    }
    :confirm(seen) => {
      quotes.confirm(user, edit db, edit tx, id, seen)
      was.needs_confirming
    }
  }
}

// Whatever the homeowner makes of the job after a tradesperson last priced or confirmed, a line
// whose price didn't count then isn't in a job that they're hired for.
pub fn nobody_is_hired_at_a_mix(
  edit db: State,
  edit tx: Tx,
  owner: User,
  tradesperson: User,
  id: Text,
  step: QuoteStep,
  edited: Job,
  offer: Seen<Offer>,
  contact: Contact,
) -> ProofOnly<Bool> fails nothing {
  proved require offer.value.tradesperson_id == tradesperson.id
  claim result

  has_changed = step.make(tradesperson, edit db, edit tx, id) catch _ { return proof_only(true) }
  if not has_changed { return proof_only(true) }
  then = quotes.sheet(tradesperson, db, id) catch _ { return proof_only(false) }
  spec quote = db.saved_quote(id, tradesperson.id)
  prove every line in then.lines {
    line.answer is :current(_)
      or quote?.prices.has(line.id) == false
      or quote?.set_aside.has(line.id) == true
  }

  db.jobs.put(id, edited)
  agreements.accept(owner, edit db, edit tx, id, offer, contact) catch _ { return proof_only(true) }
  proof_only(
    every line in then.lines {
      line.answer is :current(_) or not edited.lines.any(it => it.id == line.id)
    }
  )
}
