// These tests break each rule on purpose. The mutations never do, so nothing else would notice if
// a rule were weakened or removed.

const tempest = Play { details: PlayDetails { title: "The Tempest", venue: "" } }

fn rehearsal() -> State {
  var db = State {}
  db.plays.insert("play", tempest)
  db
}

// Returns whether the rules let this person make this edit to `rehearsal()`.
fn is_allowed(user_id: Str, role: Role, make_edit: fn(edit State)) -> Bool {
  before = rehearsal()
  var after = copy before, tx = saved_state.fake_tx(user_id, Moment.epoch(), role.rank())
  make_edit(edit after)
  saved_state.run_rules(before, after, edit tx)
  tx.broken_rule is none
}

test "only a director can set someone else's name" {
  expect is_allowed("ann", :watcher, db => db.names.put("ann", "Ann"))
  expect not is_allowed("bo", :watcher, db => db.names.put("ann", "Ann"))
  expect is_allowed("dee", :director, db => db.names.put("ann", "Ann"))
}

test "only a director can add a play" {
  expect is_allowed("dee", :director, db => db.plays.put("other", tempest))
  expect not is_allowed("ann", :watcher, db => db.plays.put("other", tempest))
}
