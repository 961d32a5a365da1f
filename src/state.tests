// These tests break each rule on purpose. The mutations never do, so nothing else would notice if a
// rule were weakened or removed.
import ../share/span { Span }

// Lea leads the circle, which is reading 30 lines.
fn sample_state() -> State {
  var sample = State { current_work: 1 }
  division = Division { lines: Span { first: 1, last: 30 }, breaks: Set.of([6, 11, 16, 21]) }
  sample.works.insert(1, Work { title: "Aeneid I", division })
  sample
}

// Returns the name of the rule that `user_id` breaks with this edit, or "" if it's allowed.
fn broken_by(user_id: Str, make_edit: fn(edit State)) -> Text {
  before = sample_state()
  role = if user_id == "lea" { Role.leader } else { Role.member }
  var after = copy before, tx = saved_state.fake_tx(user_id, Moment.epoch(), role.rank())
  make_edit(edit after)
  saved_state.run_rules(before, after, edit tx)
  if tx.broken_rule is some(rule) { "{rule.text()}" } else { "" }
}

test "only a leader sets someone else's name" {
  expect broken_by(each("ann", "lea"), db => db.names.put("ann", "Ann")) == ""
  expect broken_by("bo", db => db.names.put("ann", "Ann")).contains("someone else's name")
}

test "only a leader changes a text" {
  rule = "only a leader changes a text"
  expect broken_by("lea", db => db.latin.put((1, 1), "Arma")) == ""
  expect broken_by("ann", db => db.latin.put((1, 1), "Arma")).contains(rule)
  expect broken_by("ann", db => db.works.remove(1)).contains(rule)
  expect broken_by("ann", db => { db.current_work = 2 }).contains(rule)
}
