// These tests break each rule in rules.stet on purpose. The mutations never do, so nothing else
// would notice if a rule were weakened or removed.
import ./languages { english, spanish }

fn sample_state() -> State {
  var sample = State {}
  sample.languages.insert("en", english)
  sample
}

// Returns the name of the rule that's broken if `user_id` makes this edit to the sample. Cora is
// the coordinator.
fn broken_rule(user_id: Str, make_edit: fn(edit State)) -> Text? {
  before = sample_state()
  role = if user_id == "cora" { Role.coordinator } else { Role.volunteer }
  var after = copy before, tx = saved_state.fake_tx(user_id, Moment.epoch(), role.rank())
  make_edit(edit after)
  saved_state.run_rules(before, after, edit tx)
  tx.broken_rule.map(rule => "{rule.text()}")
}

test "only a coordinator sets someone else's name" {
  expect broken_rule(each("ana", "cora"), db => db.names.put("ana", "Ana")) is none
  expect broken_rule("bo", db => db.names.put("ana", "Ana"))
    == "only a coordinator sets someone else's name"
}

test "only a coordinator changes the languages" {
  rule = "only a coordinator changes the languages"
  expect broken_rule("cora", db => db.languages.put("es", spanish)) is none
  expect broken_rule("ana", db => db.languages.put("es", spanish)) == rule
  expect broken_rule("ana", db => db.languages.remove("en")) == rule
}

test "only a coordinator assigns languages" {
  rule = "only a coordinator assigns languages"
  expect broken_rule("cora", db => db.assignments.put(("ana", "en"), ())) is none
  expect broken_rule("ana", db => db.assignments.put(("ana", "en"), ())) == rule
}
