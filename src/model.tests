// Compares the server with a plain model of the brief, while a play is set up, watched and
// restaged. The model uses none of the app's code, so that a mistake there isn't made here too.
import calls { Edit }
import server/scenarios { TestClient }
import ../share/board { Board }
import ../share/findings { Journey }
import ../share/house { SeatCount, SectionDetails, SectionName, Side, Tier }
import ../share/play { Remark, Title }
import ../share/verdicts { Outcome, Sighting, Verdict }
import ../share/viewpoints { Viewpoint }
import ./company { Show, moment_called, section_at }
import ./main
import ./moments
import ./people { director, watcher }
import ./plays
import ./rehearsals
import ./reports
import ./restaging
import ./sections

// With so few of each, steps often name the same one.
table Scene | title: Title {
  storm     | "Storm"
  secret    | "Secret"
  vow       | "Vow"
  feast     | "Feast"
}

// These are in the order of the house.
table Place | label: SectionName | seats: SeatCount | tier: Tier | side: Side {
  left      | "Left"             | 10               | :front     | :left
  right     | "Right"            | 20               | :front     | :right
  balcony   | "Balcony"          | 40               | :balcony   | :left
}

type Person = dee | ann
data Seat { person: Person, scene: Scene, place: Place }

// The part of a section that a director changes, and then changes back.
table Alteration | is_move: Bool {
  rename         | false
  recount        | false
  change_tier    | true
  widen_left     | true
  widen_right    | true
}

// A late watcher reports on the staging before the current one. To walk is to give one verdict for
// every moment, which makes runs. A toggle removes what's there, and adds what isn't. While a
// section is altered, a watcher's verdict or taking back is on its way, and so is a note. The same
// goes for the start of a rehearsal. What's taken back is the seat's oldest verdict from a closed
// one. The rest are marked clear from a seat's moment to another.
type Step =
  | mark(Seat, Verdict?)
  | mark_late(Seat, Verdict?)
  | walk(Person, Place, Verdict)
  | mark_rest(Seat, Scene)
  | note(Seat)
  | restage(Scene)
  | move(Scene, Scene?)
  | toggle_moment(Scene)
  | toggle_section(Place)
  | alter(Alteration, Seat, Verdict?)
  | next_rehearsal(Seat, Verdict?)
  | take_back(Seat)

type Steps = List<Step> where it.size <= 16

// ## The model

data Word { seat: Seat, rehearsal: Int, staging: Int, verdict: Verdict, note: Text }

data Model {
  story: List<Scene> = [],
  house: List<Place> = [],
  restagings: List<Scene> = [],
  rehearsal: Int = 1,
  words: List<Word> = [],  // with those on earlier stagings
}

fn Model.staging(self, scene: Scene) -> Int { 1 + @restagings.count(it => it == scene) }
fn Model.counting(self) -> List<Word> { @words.filter(it => it.staging == @staging(it.seat.scene)) }

// The one that its watcher can still change.
fn Model.word(self, seat: Seat) -> Word? {
  @counting().first_where(it => it.seat == seat and it.rehearsal == @rehearsal)
}

fn Model.mark(edit self, seat: Seat, verdict: Verdict?) {
  was = @word(seat)
  @words.retain(it => it != was)
  given = verdict else return
  staging = @staging(seat.scene)
  @words.push(Word {
    seat,
    rehearsal: @rehearsal,
    staging,
    verdict: given,
    note: was?.note else "",
  })
}

fn Model.verdicts(self, scene: Scene, place: Place) -> List<Verdict> {
  @counting().filter(it => it.seat.scene == scene and it.seat.place == place).map(it => it.verdict)
}

fn Model.outcome(self, scene: Scene, place: Place) -> Outcome {
  given = @verdicts(scene, place)
  if given.is_empty() { return :unwatched }
  if given.all(it => it == :clear) { :clear } else { :lost }
}

// This tries every stretch, the longest first.
fn Model.longest_run(self, place: Place) -> List<Scene> {
  for size in reverse 1..=@story.size {
    for start in 0..=@story.size - size {
      stretch = @story[start..start + size]
      if stretch.all(scene => @outcome(scene, place) == :lost) { return stretch.list() }
    }
  }

  []
}

// ## Taking a step in both

data Both { show: Show, people: List<TestClient>, model: Model = Model {} }

// A step that names a moment or a section which isn't there does nothing.
fn Both.take_step(edit self, step: Step) {
  match step {
    :mark(seat, verdict) => @mark(seat, verdict)
    :mark_late(seat, verdict) => @mark_late(seat, verdict)
    :walk(person, place, verdict) => for scene in Scene.all {
      @mark(Seat { person, scene, place }, verdict)
    }
    :mark_rest(first, last) => @mark_rest(first, last)
    :note(seat) => @add_to_note(seat)
    :restage(scene) => @restage(scene)
    :move(scene, before) => @move(scene, before)
    :toggle_moment(scene) => @toggle_moment(scene)
    :toggle_section(place) => @toggle_section(place)
    :alter(alteration, seat, verdict) => @alter(alteration, seat, verdict)
    :next_rehearsal(seat, verdict) => @next_rehearsal(seat, verdict)
    :take_back(seat) => @take_back(seat)
  }
}

fn Both.has(self, seat: Seat) -> Bool {
  @model.story.has(seat.scene) and @model.house.has(seat.place)
}

fn Both.viewpoint(self, seat: Seat) -> Viewpoint {
  @show.viewpoint(seat.scene.title, seat.place.label)
}

fn Both.mark(edit self, seat: Seat, verdict: Verdict?) {
  if not @has(seat) { return }
  staging = @model.staging(seat.scene)
  @people[Int(seat.person)].send(Server.reports.mark(@viewpoint(seat), staging, verdict))
  @model.mark(seat, verdict)
}

fn Both.mark_late(self, seat: Seat, verdict: Verdict?) {
  if not @has(seat) { return }
  marking = Server.reports.mark(@viewpoint(seat), @model.staging(seat.scene) - 1, verdict)
  expect @people[Int(seat.person)].send(marking) fails e and e.message.contains("been restaged")
}

// The call names the marked moments too, as it would from a screen that's out of date.
fn Both.mark_rest(edit self, first: Seat, last: Scene) {
  if not @has(first) { return }
  from = @model.story.find(first.scene) else return
  to = @model.story.find(last) else return
  if from > to { return }

  chosen = @model.story[from..to + 1].list()
  watched = Map.of(chosen, it => (@show.moment(it.title).id, @model.staging(it)))
  marking = Server.reports.mark_rest_clear(@show.sitting(first.place.label), watched)
  unmarked = chosen.map(scene => Seat { ..first, scene }).filter(it => @model.word(it) is none)
  expect @people[Int(first.person)].send(marking) == unmarked.size
  for seat in unmarked { @model.mark(seat, :clear) }
}

fn Both.add_to_note(edit self, seat: Seat) {
  if not @has(seat) { return }
  was = @model.word(seat)?.note
  text = "{was else ""}{seat.person.name} "
  change: Edit<Remark> = Edit.of(Remark(was else ""), Remark(text))
  noting = Server.reports.set_note(@viewpoint(seat), @model.staging(seat.scene), change)
  expect (@people[Int(seat.person)].send(noting) fails _) == (was is none)
  noted = @model.word(seat)
  for edit word in @model.words {
    if word == noted { word.note = text }
  }
}

fn Both.restage(edit self, scene: Scene) {
  if not @model.story.has(scene) { return }
  @show.restage(scene.title)
  @model.restagings.push(scene)
}

fn Both.next_rehearsal(edit self, seat: Seat, verdict: Verdict?) {
  at = if @has(seat) { some(@viewpoint(seat)) } else { none }
  @show.start_rehearsal()
  @model.rehearsal += 1
  closed = at else return
  (watcher, staging) = (copy @people[Int(seat.person)], @model.staging(seat.scene))
  marking = Server.reports.mark(closed, staging, verdict)
  noting = Server.reports.set_note(closed, staging, Edit.of("", "From last night"))
  expect watcher.send(marking) fails e and e.message.contains("been closed")
  expect watcher.send(noting) fails e and e.message.contains("been closed")
}

fn Both.take_back(edit self, seat: Seat) {
  word =
    @model.words.first_where(it => it.seat == seat and it.rehearsal < @model.rehearsal) else return
  at = Viewpoint { ..@viewpoint(seat), rehearsal: word.rehearsal }
  is_history = word.staging < @model.staging(seat.scene)
  expect (@people[Int(seat.person)].send(Server.reports.take_back(at, word.staging)) fails _)
    == is_history
  if not is_history { @model.words.retain(it => it != word) }
}

fn Both.move(edit self, scene: Scene, before: Scene?) {
  if not @model.story.has(scene) or not @model.story.has(before else scene) { return }
  before_id = before.map(next => copy @show.moment(next.title).id)
  @show.dee.send(Server.moments.move(@show.id, @show.moment(scene.title).id, before_id))
  if before == scene { return }

  var story = List<Scene>()
  for other in @model.story {
    if other == before { story.push(scene) }
    if other != scene { story.push(other) }
  }

  if before is none { story.push(scene) }
  @model.story = story
}

fn Both.toggle_moment(edit self, scene: Scene) {
  if @model.story.has(scene) {
    @show.remove_moment(scene.title)
    @model.story.retain(it => it != scene)
    @model.restagings.retain(it => it != scene)
    @model.words.retain(it => it.seat.scene != scene)
  } else {
    _ = @show.dee.send(Server.moments.add(@show.id, moment_called(scene.title), :center))
    @model.story.push(scene)
  }
}

fn Both.toggle_section(edit self, place: Place) {
  if @model.house.has(place) {
    @show.remove_section(place.label)
    @model.house.retain(it => it != place)
    @model.words.retain(it => it.seat.place != place)
  } else {
    details = section_at(place.label, place.seats, place.tier, place.side)
    _ = @show.dee.send(Server.sections.add(@show.id, details))
    @model.house = Place.all.filter(it => it == place or @model.house.has(it))
  }
}

fn Alteration.of(self, was: SectionDetails) -> SectionDetails {
  match self {
    :rename => SectionDetails { ..was, name: "Aisle" }
    :recount => SectionDetails { ..was, seats: 300 }
    :change_tier => SectionDetails { ..was, tier: :rear }
    :widen_left => SectionDetails { ..was, from: Side.all[Int(was.from) - 1] }
    :widen_right => SectionDetails { ..was, to: Side.all[Int(was.to) + 1] }
  }
}

fn Both.alter(edit self, alteration: Alteration, seat: Seat, verdict: Verdict?) {
  if not @has(seat) { return }
  (watcher, staging) = (copy @people[Int(seat.person)], @model.staging(seat.scene))
  marking = Server.reports.mark(@viewpoint(seat), staging, verdict)
  noting = Server.reports.set_note(@viewpoint(seat), staging, Edit.of("", "From the old place"))

  original = @show.section(seat.place.label).details
  altered = alteration.of(original)
  @show.edit_section(original.name, altered)
  if alteration.is_move {
    @model.words.retain(it => it.seat.place != seat.place)
    expect watcher.send(marking) fails e and e.message.contains("been moved")
  }

  @show.edit_section(altered.name, original)
  if alteration.is_move {
    @mark(seat, :too_dim)  // The late calls mustn't change this, or take it back.
    expect watcher.send(marking) fails e and e.message.contains("been moved")
    expect watcher.send(noting) fails e and e.message.contains("been moved")
  } else {
    watcher.send(marking)
    @model.mark(seat, verdict)
  }
}

// ## Comparing them

fn expect_same_board(board: Board, model: Model) {
  expect board.moments.map(it => Text(it.details.title)) == model.story.map(it => Text(it.title))
  expect board.sections.map(it => Text(it.details.name)) == model.house.map(it => Text(it.label))
  for row, scene in model.story {
    moment = board.moments[row]
    expect moment.report_count() == model.words.count(it => it.seat.scene == scene)
    expect moment.number == row + 1 and moment.staging.number == model.staging(scene)
    for column, place in model.house {
      tally = moment.tally(board.sections[column])
      expect tally.outcome() == model.outcome(scene, place)
      expect Verdict.all.map(verdict => tally.count(verdict))
        == Verdict.all.map(verdict => model.verdicts(scene, place).count(it => it == verdict))
    }

    losing = model.house.filter(place => model.outcome(scene, place) == :lost)
    expect findings.seats_where(board, moment, :lost) == losing.sum(place => Int(place.seats))
  }
}

fn expect_same_findings(board: Board, model: Model) {
  for column, place in model.house {
    expect board.reports_from(board.sections[column])
      == model.words.count(it => it.seat.place == place)
    missed = Journey(board, board.sections[column]).missed
    expect model.story[missed.start..missed.end] == model.longest_run(place)
  }

  longest = model.house.map(place => model.longest_run(place).size).max() else 0
  expect (findings.worst_journey(board)?.missed.size() else 0) == longest

  unfinished =
    model.house.filter(place => model.story.any(it => model.outcome(it, place) == :unwatched))
  expect findings.to_watch(board).map(it => Text(it.section.details.name)).sorted()
    == unfinished.map(it => Text(it.label)).sorted()
}

// The director sees every report, and Ann only her own.
fn Both.expect_same_reports(self) {
  expect scenarios.stored_rows("reports").size == @model.counting().size
  expect scenarios.stored_rows("history").size == @model.words.size - @model.counting().size
  board = @show.board()
  for row, scene in @model.story {
    for person in Person.all {
      asking = Server.reports.on_moment(@show.id, board.moments[row].id)
      sent = @people[Int(person)].send(asking)
      allowed = @model.counting().filter(it => {
        it.seat.scene == scene and (person == :dee or it.seat.person == person)
      })

      expect sent
          .map(it => "{it.watcher} {it.section} {it.verdict.name} {it.note} {it.rehearsal}")
          .sorted()
        == allowed
          .map(it => {
            "{it.seat.person.name} {it.seat.place.label} {it.verdict.name} {it.note} {it.rehearsal}"
          })
          .sorted()
    }
  }
}

// Gives a line for each verdict that's counted, in the order that they come.
fn lines_of(board: Board, title: Str, sightings: [Sighting]) -> List<Text> {
  var lines = List<Text>()
  for seen in sightings {
    name = board.section(seen.section_id)?.details.name else panic("no such section")
    for verdict in Verdict.all {
      for _ in 0..seen.tally.count(verdict) {
        lines.push("{title} {seen.staging} {name} {verdict.name}")
      }
    }
  }

  lines
}

fn Word.line(self) -> Text {
  "{@seat.scene.title} {@staging} {@seat.place.label} {@verdict.name}"
}

fn Both.expect_same_sheet(self, number: Int) {
  (board, sheet) =
    (@show.board(), @people[Int(Person.ann)].send(Server.rehearsals.sheet(@show.id, number)))
  said = @model.words.filter(it => it.rehearsal == number).sorted_by(it => {
    (
      @model.story.find(it.seat.scene) else panic("no such scene"),
      it.staging,
      Int(it.seat.place),
      Int(it.verdict),
    )
  })

  expect sheet.moments.flat_map(it => lines_of(board, it.details.title, it.sightings))
    == said.map(it => it.line())
  expect sheet.coverage().watched == Set.of(said.map(it => (it.seat.scene, it.seat.place))).size
  expect sheet.coverage().sightlines == @model.story.size * @model.house.size

  for person in Person.all {
    sent = @people[Int(person)].send(Server.reports.on_sheet(@show.id, number)).map(it => {
      title = board.moment(it.moment_id)?.details.title else panic("no such moment")
      "{title} {it.staging} {it.section} {it.verdict.name} {it.watcher} {it.note}"
    })

    allowed =
      said.filter(it => it.verdict != :clear and (person == :dee or it.seat.person == person))
    expect sent.sorted()
      == allowed.map(it => "{it.line()} {it.seat.person.name} {it.note}").sorted()
  }
}

fn Both.expect_same_previous_stagings(self) {
  board = @show.board()
  for row, scene in @model.story {
    sent = @show.dee.send(Server.restaging.previous(@show.id, board.moments[row].id))
    said =
      @model.words.filter(it => it.seat.scene == scene and it.staging == @model.staging(scene) - 1)
    expect lines_of(board, scene.title, sent).sorted() == said.map(it => it.line()).sorted()
  }
}

fn compare(steps: [Step]) {
  dee = director()
  show = Show { dee, id: dee.send(Server.plays.add(company.tempest)) }
  var both = Both { show, people: [copy dee, watcher("ann")] }
  for place in Place.all.reversed() { both.toggle_section(place) }
  for scene in Scene.all { both.toggle_moment(scene) }

  for step in steps {
    both.take_step(step)
    board = both.show.board()
    expect_same_board(board, both.model)
    expect_same_findings(board, both.model)
  }

  both.expect_same_reports()
  both.expect_same_previous_stagings()
  for number in 1..=both.model.rehearsal { both.expect_same_sheet(number) }
}

test "the board and the findings are what the brief says, whatever has happened" (steps: Steps)
    with scenarios {
  set_time_limit(5m)
  main.play(() => compare(steps))
}

// Generated steps seldom line up like this.
test "moving, removing and restaging a moment each join or split a run" with scenarios {
  secret = Seat { person: :ann, scene: :secret, place: :left }
  main.play(() => compare([
    :walk(:ann, :left, :blocked),
    :walk(:dee, :right, :too_dim),
    :note(secret),
    :mark(secret, :clear),
    :move(:secret, none),
    :move(:secret, :feast),
    :move(:feast, :storm),
    :restage(:storm),
    :mark_late(Seat { ..secret, scene: :storm }, :blocked),
    :toggle_moment(:storm),
    :toggle_moment(:storm),
    :move(:storm, :vow),
    :toggle_section(:right),
    :toggle_section(:right),
  ]))
}

test "only a move clears a section's reports, and refuses the calls that were on their way"
    with scenarios {
  set_time_limit(2m)
  secret = Seat { person: :ann, scene: :secret, place: :left }
  var steps: List<Step> = [:walk(:dee, :right, :too_dim)]
  for alteration in Alteration.all {
    steps += [:walk(:dee, :left, :blocked), :note(secret), :alter(alteration, secret, :clear)]
  }

  main.play(() => compare(steps + [:alter(:change_tier, secret, none)]))
}

test "every sheet is right after each step of three rehearsals and three stagings" with scenarios {
  set_time_limit(3m)
  secret = Seat { person: :ann, scene: :secret, place: :left }
  steps: List<Step> = [
    :walk(:ann, :left, :blocked),
    :walk(:dee, :balcony, :too_dim),
    :note(secret),
    :next_rehearsal(secret, :clear),
    :walk(:ann, :left, :turned_away),
    :restage(:secret),
    :take_back(secret),
    :take_back(Seat { ..secret, scene: :vow }),
    :walk(:ann, :left, :clear),
    :next_rehearsal(secret, none),
    :mark(secret, :too_dim),
    :restage(:secret),
    :move(:secret, :storm),
    :alter(:change_tier, secret, :clear),
    :toggle_section(:balcony),
    :toggle_moment(:secret),
  ]

  main.play(() => compare(steps[..each(4..=steps.size)]))
}

test "the rest are one watcher's unmarked moments, from one section in one rehearsal"
    with scenarios {
  set_time_limit(3m)
  secret = Seat { person: :ann, scene: :secret, place: :left }
  steps: List<Step> = [
    :walk(:dee, :left, :too_dim),
    :walk(:ann, :right, :blocked),
    :mark(secret, :blocked),
    :note(secret),
    :mark_rest(secret, :vow),
    :next_rehearsal(secret, none),
    :restage(:vow),
    :move(:storm, :feast),
    :mark_rest(secret, :storm),
    :restage(:storm),
    :mark_rest(secret, :feast),
  ]

  main.play(() => compare(steps[..each(5, 9, steps.size)]))
}
