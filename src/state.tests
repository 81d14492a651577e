// These tests break each rule on purpose. The mutations never do, so nothing else would notice if
// a rule were weakened or removed.
import ../share/house

const tempest = Play { details: PlayDetails { title: "The Tempest", venue: "" } }

const left = front_section("Left", :left, :center)
const right = front_section("Right", :right, :right)

const vow = SignedMoment {
  position: 1,
  details: MomentDetails { title: "Vow", scene: "", signer: "", cue: "" },
  staging: Staging { number: 2, spot: :center, since: Moment.epoch() },
}

const blocked = Report { verdict: :blocked, staging: 2, at: Moment.epoch() }
const anns: ReportKey = ("play", "vow", "left", 1, "ann")
const bos: ReportKey = ("play", "vow", "left", 1, "bo")

fn front_section(name: house.SectionName, from: house.Side, to: house.Side) -> Section {
  require Int(from) <= Int(to)

  Section { details: SectionDetails { name, seats: 10, tier: :front, from, to } }
}

fn saved_play() -> State {
  var db = State {}
  db.plays.insert("play", tempest)
  db.sections.insert(("play", "left"), left)
  db.moments.insert(("play", "vow"), vow)
  db.reports.insert(anns, blocked)
  db
}

// Returns whether the rules let this person make this edit to `saved_play()`.
fn is_allowed(user_id: Str, role: Role, make_edit: fn(edit State)) -> Bool {
  is_allowed_after(saved_play(), user_id, role, make_edit)
}

fn is_allowed_after(before: State, user_id: Str, role: Role, make_edit: fn(edit State)) -> Bool {
  var after = copy before, tx = saved_state.fake_tx(user_id, Moment.epoch(), role.rank())
  make_edit(edit after)
  saved_state.run_rules(before, after, edit tx)
  tx.broken_rule is none
}

test "only a director can set someone else's name" {
  expect is_allowed("ann", :watcher, db => db.names.put("ann", "Ann"))
  expect not is_allowed("bo", :watcher, db => db.names.put("ann", "Ann"))
  expect is_allowed("dee", :director, db => db.names.put("ann", "Ann"))
}

test "only a director can add a play" {
  expect is_allowed("dee", :director, db => db.plays.put("other", tempest))
  expect not is_allowed("ann", :watcher, db => db.plays.put("other", tempest))
}

test "a rehearsal only gives way to the next, and only for a director" {
  first = Rehearsal {}
  (number, closed) = (each(0..=3), each(List<Rehearsal>(), [first], [Rehearsal { label: "Read" }]))
  next = Play { ..tempest, rehearsal: Rehearsal { number, label: "Tech run" }, closed }
  expect is_allowed("dee", :director, db => db.plays.put("play", next))
    == (number == 2 and closed == [first])
  expect not is_allowed("ann", :watcher, db => db.plays.put("play", next))
  expect not is_allowed("dee", :director, db => db.plays.put("play", Play {
    ..tempest,
    closed: [first],
  }))
}

test "only a director can change the seating" {
  expect is_allowed("dee", :director, db => db.sections.put(("play", "right"), right))
  expect not is_allowed("ann", :watcher, db => db.sections.put(("play", "right"), right))
  expect not is_allowed("ann", :watcher, db => {
    db.reports.remove(anns)
    db.sections.remove(("play", "left"))
  })
}

test "only a director can change the moments" {
  expect is_allowed("dee", :director, db => db.moments.put(("play", "other"), vow))
  expect not is_allowed("ann", :watcher, db => db.moments.put(("play", "other"), vow))
}

test "no two sections have the same name or place" {
  clash = each(
    front_section("left", :right, :right),
    front_section("Le\u{200B}ft", :right, :right),
    front_section("Right", :center, :right),
  )
  expect not is_allowed("dee", :director, db => db.sections.put(("play", "right"), clash))
}

type Word = row | rows | stalls | talls
type Gap = space | two_spaces | tab | no_break | wide | with_zero_width
type Hidden = nothing | soft_hyphen | zero_width | direction_mark

// A word of a name, and one way of typing it that a reader wouldn't tell from another.
data Typed { word: Word, is_capital: Bool, inside: Hidden, gap_after: Gap }

fn Typed.text(self) -> Text {
  letters = if @is_capital { @word.name.upper_ascii() } else { Text(@word.name) }
  hidden = ["", "\u{AD}", "\u{200B}", "\u{200E}"][Int(@inside)]
  gap = [" ", "  ", "\t", "\u{A0}", "\u{3000}", " \u{200B} "][Int(@gap_after)]
  "{letters[..1]}{hidden}{letters[1..]}{gap}"
}

fn named(words: [Typed]) -> SectionDetails {
  front_section(house.SectionName(words.map(it => it.text()).join("")), :left, :left).details
}

test "two names are the same just when they read the same" (one: [Typed; 2], other: [Typed; 2]) {
  reads_the_same = one.map(it => it.word) == other.map(it => it.word)
  expect have_same_name(named(one), named(other)) == reads_the_same

  retyped = [Typed { ..other[0], word: one[0].word }, Typed { ..other[1], word: one[1].word }]
  expect have_same_name(named(one), named(retyped))
}

// Otherwise a director could save two names that then stopped the next release from starting.
test "names that differ only in capitals, accents' form or padding also read the same" (
  name: Text,
) {
  for other in [unicode.upper(name), unicode.nfd(name), unicode.nfc(name), "\u{FEFF} {name}\t"] {
    if unicode.name_key(other) == unicode.name_key(name) {
      expect as_it_reads(other) == as_it_reads(name)
    }
  }
}

test "nothing is added to a play that has gone" {
  expect not is_allowed("dee", :director, db => db.sections.put(("gone", "right"), right))
  expect not is_allowed("dee", :director, db => db.moments.put(("gone", "vow"), vow))
}

test "only its watcher can make, change or remove a report" {
  clear = Report { ..blocked, verdict: :clear }
  expect is_allowed("ann", :watcher, db => db.reports.put(anns, clear))
  expect is_allowed("ann", :watcher, db => db.reports.remove(anns))
  expect not is_allowed("dee", :admin, db => db.reports.put(each(anns, bos), clear))
  expect not is_allowed("dee", :admin, db => db.reports.remove(anns))
}

test "nobody reports until they've been let in" {
  expect is_allowed("bo", :watcher, db => db.reports.put(bos, blocked))
  expect not is_allowed("bo", :waiting, db => db.reports.put(bos, blocked))
}

test "a report is on the current staging of a moment, from one of its play's sections" {
  expect not is_allowed("bo", :watcher, db => db.reports.put(bos, Report {
    ..blocked,
    staging: each(1, 3),
  }))

  expect not is_allowed(
    "bo",
    :watcher,
    db => db.reports.put(("play", "gone", "left", 1, "bo"), blocked),
  )
  expect not is_allowed(
    "bo",
    :watcher,
    db => db.reports.put(("play", "vow", "gone", 1, "bo"), blocked),
  )
}

test "a closed rehearsal's reports can be taken back, but not added to or edited" {
  var before = saved_play()
  before.plays.put("play", Play {
    ..tempest,
    rehearsal: Rehearsal { number: 2 },
    closed: [Rehearsal {}],
  })

  (number, clear) = (each(1..=3), Report { ..blocked, verdict: :clear })
  for watcher in ["ann", "bo"] {
    key: ReportKey = ("play", "vow", "left", number, watcher)
    expect is_allowed_after(before, watcher, :watcher, db => db.reports.put(key, clear))
      == (number == 2)
  }

  expect is_allowed_after(before, "ann", :watcher, db => db.reports.remove(anns))
  expect not is_allowed_after(before, "dee", :admin, db => db.reports.remove(anns))
}

test "a play, a moment or a section can't be removed without its rows" {
  expect not is_allowed("dee", :director, db => db.plays.remove("play"))
  expect not is_allowed("dee", :director, db => db.moments.remove(("play", "vow")))
  expect not is_allowed("dee", :director, db => db.sections.remove(("play", "left")))
}

fn restage(edit db: State, number: Int) {
  staging = Staging { ..vow.staging, number, spot: :left }
  db.moments.put(("play", "vow"), SignedMoment { ..vow, staging })
}

const anns_history: HistoryKey = ("play", "vow", "left", 2, 1, "ann")

test "a restaging has to clear the moment's reports, and keep them as they were" {
  (clears, kept) =
    (each(false, true), each(none, some(blocked), some(Report { ..blocked, verdict: :clear })))
  key = each(anns_history, history_key(anns, 1), history_key(bos, 2))
  is_right = clears and kept == blocked and key == anns_history
  expect is_right == is_allowed("dee", :director, db => {
    restage(edit db, 3)
    if clears { db.reports.remove(anns) }
    if kept is some(report) { db.history.put(key, report) }
  })
}

// Ann's report has become history.
fn restaged() -> State {
  var db = saved_play()
  restage(edit db, 3)
  db.reports.remove(anns)
  db.history.insert(anns_history, blocked)
  db
}

test "nobody adds to history, edits it or takes it back" {
  (person, clear) = (each("ann", "dee"), Report { ..blocked, verdict: :clear })
  expect not is_allowed_after(restaged(), person, :admin, db => db.history.remove(anns_history))
  expect not is_allowed_after(restaged(), person, :admin, db => {
    db.history.put(each(anns_history, history_key(bos, 2)), clear)
  })

  expect not is_allowed(
    person,
    :admin,
    db => db.history.put(history_key(anns, each(1, 2)), blocked),
  )
}

type Deletion = move_section | remove_section | remove_moment

test "history has to go with its moment, its section or its section's place" {
  (deletion, clears) = (each(Deletion.all), each(false, true))
  moved = Section { details: SectionDetails { ..left.details, tier: :rear }, placing: 2 }
  expect clears == is_allowed_after(restaged(), "dee", :director, db => {
    match deletion {
      :move_section => db.sections.put(("play", "left"), moved)
      :remove_section => db.sections.remove(("play", "left"))
      :remove_moment => db.moments.remove(("play", "vow"))
    }

    if clears { db.history.remove(anns_history) }
  })
}

test "a staging can't change under its own number, or go back to an earlier one" {
  expect not is_allowed("ann", :director, db => {
    restage(edit db, each(1, 2))
    db.reports.remove(anns)
  })

  // With no reports, no other rule can be what refuses it.
  expect not is_allowed_after(restaged(), "dee", :director, db => restage(edit db, 2))
}

// Whether a director may give Left these details and this placing, with or without Ann's report.
fn may_edit_left(details: SectionDetails, placing: Int, clears: Bool) -> Bool {
  is_allowed("dee", :director, db => {
    db.sections.put(("play", "left"), Section { details, placing })
    if clears { db.reports.remove(anns) }
  })
}

test "a move has to clear the section's reports and raise its placing" (details: SectionDetails) {
  if (details.tier, details.from, details.to) == (:front, :left, :center) { return }
  for placing in 0..=2 {
    expect may_edit_left(details, placing, true) == (placing == 2)
    expect not may_edit_left(details, placing, false)
  }
}

test "a correction can't clear another's report, or change the placing" (other: SectionDetails) {
  details = SectionDetails { ..left.details, name: other.name, seats: other.seats }
  for placing in 0..=2 {
    expect may_edit_left(details, placing, false) == (placing == 1)
    expect not may_edit_left(details, placing, true)
  }
}

test "moving one section can't clear another's reports" {
  var before = saved_play()
  before.sections.insert(("play", "right"), right)
  var after = copy before, tx = saved_state.fake_tx("dee", Moment.epoch(), Role.director.rank())
  moved = Section { details: SectionDetails { ..right.details, tier: :rear }, placing: 2 }
  after.sections.put(("play", "right"), moved)
  after.reports.remove(anns)
  saved_state.run_rules(before, after, edit tx)
  expect tx.broken_rule is not none
}
