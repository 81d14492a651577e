// These tests break each rule on purpose. The mutations never do, so nothing else would notice if
// a rule were weakened or removed.
import ../share/house

const tempest = Play { details: PlayDetails { title: "The Tempest", venue: "" } }

const left = front_section("Left", :left, :center)
const right = front_section("Right", :right, :right)

const vow = SignedMoment {
  position: 1,
  details: MomentDetails { title: "Vow", scene: "", signer: "", cue: "" },
  staging: Staging { number: 2, spot: :center, since: Moment.epoch() },
}

const blocked = Report { verdict: :blocked, staging: 2, at: Moment.epoch() }
const anns: ReportKey = ("play", "vow", "left", "ann")
const bos: ReportKey = ("play", "vow", "left", "bo")

fn front_section(name: house.SectionName, from: house.Side, to: house.Side) -> Section {
  require Int(from) <= Int(to)

  Section { details: SectionDetails { name, seats: 10, tier: :front, from, to } }
}

fn rehearsal() -> State {
  var db = State {}
  db.plays.insert("play", tempest)
  db.sections.insert(("play", "left"), left)
  db.moments.insert(("play", "vow"), vow)
  db.reports.insert(anns, blocked)
  db
}

// Returns whether the rules let this person make this edit to `rehearsal()`.
fn is_allowed(user_id: Str, role: Role, make_edit: fn(edit State)) -> Bool {
  before = rehearsal()
  var after = copy before, tx = saved_state.fake_tx(user_id, Moment.epoch(), role.rank())
  make_edit(edit after)
  saved_state.run_rules(before, after, edit tx)
  tx.broken_rule is none
}

test "only a director can set someone else's name" {
  expect is_allowed("ann", :watcher, db => db.names.put("ann", "Ann"))
  expect not is_allowed("bo", :watcher, db => db.names.put("ann", "Ann"))
  expect is_allowed("dee", :director, db => db.names.put("ann", "Ann"))
}

test "only a director can add a play" {
  expect is_allowed("dee", :director, db => db.plays.put("other", tempest))
  expect not is_allowed("ann", :watcher, db => db.plays.put("other", tempest))
}

test "only a director can change the seating" {
  expect is_allowed("dee", :director, db => db.sections.put(("play", "right"), right))
  expect not is_allowed("ann", :watcher, db => db.sections.put(("play", "right"), right))
  expect not is_allowed("ann", :watcher, db => {
    db.reports.remove(anns)
    db.sections.remove(("play", "left"))
  })
}

test "only a director can change the moments" {
  expect is_allowed("dee", :director, db => db.moments.put(("play", "other"), vow))
  expect not is_allowed("ann", :watcher, db => db.moments.put(("play", "other"), vow))
}

test "no two sections have the same name or place" {
  clash = each(front_section("left", :right, :right), front_section("Right", :center, :right))
  expect not is_allowed("dee", :director, db => db.sections.put(("play", "right"), clash))
}

type Word = row | rows | stalls | talls
type Gap = space | two_spaces | tab | no_break | wide | with_zero_width
type Hidden = nothing | soft_hyphen | zero_width | direction_mark

// A word of a name, and one way of typing it that a reader wouldn't tell from another.
data Typed { word: Word, is_capital: Bool, inside: Hidden, gap_after: Gap }

fn Typed.text(self) -> Text {
  letters = if @is_capital { @word.name.upper_ascii() } else { Text(@word.name) }
  hidden = ["", "\u{AD}", "\u{200B}", "\u{200E}"][Int(@inside)]
  gap = [" ", "  ", "\t", "\u{A0}", "\u{3000}", " \u{200B} "][Int(@gap_after)]
  "{letters[..1]}{hidden}{letters[1..]}{gap}"
}

fn named(words: [Typed]) -> SectionDetails {
  front_section(house.SectionName(words.map(it => it.text()).join("")), :left, :left).details
}

test "two names are the same just when they read the same" (one: [Typed; 2], other: [Typed; 2]) {
  reads_the_same = one.map(it => it.word) == other.map(it => it.word)
  expect have_same_name(named(one), named(other)) == reads_the_same

  retyped = [Typed { ..other[0], word: one[0].word }, Typed { ..other[1], word: one[1].word }]
  expect have_same_name(named(one), named(retyped))
}

test "nothing is added to a play that has gone" {
  expect not is_allowed("dee", :director, db => db.sections.put(("gone", "right"), right))
  expect not is_allowed("dee", :director, db => db.moments.put(("gone", "vow"), vow))
}

test "only its watcher can make, change or remove a report" {
  clear = Report { ..blocked, verdict: :clear }
  expect is_allowed("ann", :watcher, db => db.reports.put(anns, clear))
  expect is_allowed("ann", :watcher, db => db.reports.remove(anns))
  expect not is_allowed("dee", :admin, db => db.reports.put(each(anns, bos), clear))
  expect not is_allowed("dee", :admin, db => db.reports.remove(anns))
}

test "nobody reports until they've been let in" {
  expect is_allowed("bo", :watcher, db => db.reports.put(bos, blocked))
  expect not is_allowed("bo", :waiting, db => db.reports.put(bos, blocked))
}

test "a report is on the current staging of a moment, from one of its play's sections" {
  expect not is_allowed("bo", :watcher, db => db.reports.put(bos, Report {
    ..blocked,
    staging: each(1, 3),
  }))

  expect not is_allowed(
    "bo",
    :watcher,
    db => db.reports.put(("play", "gone", "left", "bo"), blocked),
  )
  expect not is_allowed(
    "bo",
    :watcher,
    db => db.reports.put(("play", "vow", "gone", "bo"), blocked),
  )
}

test "a play, a moment or a section can't be removed without its rows" {
  expect not is_allowed("dee", :director, db => db.plays.remove("play"))
  expect not is_allowed("dee", :director, db => db.moments.remove(("play", "vow")))
  expect not is_allowed("dee", :director, db => db.sections.remove(("play", "left")))
}

fn restage(edit db: State, number: Int) {
  staging = Staging { ..vow.staging, number, spot: :left }
  db.moments.put(("play", "vow"), SignedMoment { ..vow, staging })
}

test "a restaging has to clear the moment's reports" {
  expect not is_allowed("dee", :director, db => restage(edit db, 3))
  expect is_allowed("dee", :director, db => {
    restage(edit db, 3)
    db.reports.remove(anns)
  })
}

test "a staging can't change under its own number, or go back to an earlier one" {
  expect not is_allowed("ann", :director, db => {
    restage(edit db, each(1, 2))
    db.reports.remove(anns)
  })
}

fn move_left(edit db: State, details: SectionDetails) {
  db.sections.put(("play", "left"), Section { details })
}

test "a section can't take its reports to another place" (details: SectionDetails) {
  stays = (details.tier, details.from, details.to) == (:front, :left, :center)
  expect is_allowed("dee", :director, db => move_left(edit db, details)) == stays
}

test "a move may clear others' reports from that section, and a correction can't" (
  details: SectionDetails,
) {
  is_move = (details.tier, details.from, details.to) != (:front, :left, :center)
  expect is_move == is_allowed("dee", :director, db => {
    move_left(edit db, details)
    db.reports.remove(anns)
  })

  expect not is_allowed("dee", :director, db => {
    move_left(edit db, SectionDetails { ..left.details, name: details.name, seats: details.seats })
    db.reports.remove(anns)
  })
}
