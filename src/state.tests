// These tests break each rule in `State.rules` on purpose. The mutations never do, so nothing else
// would notice if a rule were weakened or removed.
import ../share/profile { Business }

fn tradesperson(name: Str) -> Profile { :tradesperson(Business { name, phone: "", about: "" }) }

// Ann and Di are homeowners, and Bo and Cy are tradespeople.
fn sample_state() -> State {
  var db = State {}
  for id in ["ann", "di"] { db.profiles.insert(id, :homeowner) }
  for id in ["bo", "cy"] { db.profiles.insert(id, tradesperson(id)) }
  db
}

// Returns the name of the rule that stops `user_id` from making this edit, or none if they may.
fn broken_rule(
  user_id: Str,
  role: Role = :member,
  before: State = sample_state(),
  make_edit: fn(edit State),
) -> Text? {
  var after = copy before, tx = saved_state.fake_tx(user_id, Moment.epoch(), role.rank())
  make_edit(edit after)
  saved_state.run_rules(before, after, edit tx)
  tx.broken_rule.map(broken => "{broken.text()}")
}

test "only staff can set someone else's name" {
  rule = "only staff can set someone else's name"
  expect broken_rule("ann", db => db.names.put("ann", "Ann")) is none
  expect broken_rule("bo", db => db.names.put("ann", "Ann")) == rule
  expect broken_rule("bo", role: :staff, db => db.names.put("ann", "Ann")) is none
}

test "each person chooses their own side, once" {
  rule = "each person chooses their own side, once"
  expect broken_rule("ed", db => db.profiles.put("ed", :homeowner)) is none
  expect broken_rule("bo", db => db.profiles.put("bo", tradesperson("Bo & Sons"))) is none
  expect broken_rule("ann", db => db.profiles.put("ed", :homeowner)) == rule
  expect broken_rule("bo", db => db.profiles.put("bo", :homeowner)) == rule
  expect broken_rule("bo", db => db.profiles.remove("bo")) == rule
}
