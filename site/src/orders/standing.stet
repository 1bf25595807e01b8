// Where a job's work stands once someone has been hired.
import /share/order { Turn }
import /share/profile { Side }

table describe(turn: Turn, reader: Side) -> Str {
  :either       | _             => "Empty change order waiting for either of you"
  :homeowner    | :tradesperson => "Change order waiting for the homeowner"
  :tradesperson | :homeowner    => "Change order waiting for the tradesperson"
  _             | _             => "Change order waiting for you"
}

// `side` is the user's.
pub view TurnBadge(turn: Turn?, side: Side) {
  if turn is some(whose) {
    <span class="badge" class.warning={whose.name == side.name}>{describe(whose, side)}</span>
  }
}
