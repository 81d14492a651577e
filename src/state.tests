// These tests break each rule on purpose. The mutations never do, so nothing else would notice if
// a rule were weakened or removed.
import ../share/house

const tempest = Play { details: PlayDetails { title: "The Tempest", venue: "" } }

const left = front_section("Left", :left, :center)
const right = front_section("Right", :right, :right)

const vow = SignedMoment {
  position: 1,
  details: MomentDetails { title: "Vow", scene: "", signer: "", cue: "" },
  staging: Staging { number: 2, spot: :center, since: Moment.epoch() },
}

fn front_section(name: house.SectionName, from: house.Side, to: house.Side) -> Section {
  require Int(from) <= Int(to)

  Section { details: SectionDetails { name, seats: 10, tier: :front, from, to } }
}

fn rehearsal() -> State {
  var db = State {}
  db.plays.insert("play", tempest)
  db.sections.insert(("play", "left"), left)
  db.moments.insert(("play", "vow"), vow)
  db
}

// Returns whether the rules let this person make this edit to `rehearsal()`.
fn is_allowed(user_id: Str, role: Role, make_edit: fn(edit State)) -> Bool {
  before = rehearsal()
  var after = copy before, tx = saved_state.fake_tx(user_id, Moment.epoch(), role.rank())
  make_edit(edit after)
  saved_state.run_rules(before, after, edit tx)
  tx.broken_rule is none
}

test "only a director can set someone else's name" {
  expect is_allowed("ann", :watcher, db => db.names.put("ann", "Ann"))
  expect not is_allowed("bo", :watcher, db => db.names.put("ann", "Ann"))
  expect is_allowed("dee", :director, db => db.names.put("ann", "Ann"))
}

test "only a director can add a play" {
  expect is_allowed("dee", :director, db => db.plays.put("other", tempest))
  expect not is_allowed("ann", :watcher, db => db.plays.put("other", tempest))
}

test "only a director can change the seating" {
  expect is_allowed("dee", :director, db => db.sections.put(("play", "right"), right))
  expect not is_allowed("ann", :watcher, db => db.sections.put(("play", "right"), right))
  expect not is_allowed("ann", :watcher, db => db.sections.remove(("play", "left")))
}

test "only a director can change the moments" {
  expect is_allowed("dee", :director, db => db.moments.put(("play", "other"), vow))
  expect not is_allowed("ann", :watcher, db => db.moments.put(("play", "other"), vow))
}

test "no two sections have the same name or place" {
  clash = each(front_section("left", :right, :right), front_section("Right", :center, :right))
  expect not is_allowed("dee", :director, db => db.sections.put(("play", "right"), clash))
}

test "nothing is added to a play that has gone" {
  expect not is_allowed("dee", :director, db => db.sections.put(("gone", "right"), right))
  expect not is_allowed("dee", :director, db => db.moments.put(("gone", "vow"), vow))
}
