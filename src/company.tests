// A small play for scenes to work on.
import calls
import test_tabs { BrowserTab }
import server/scenarios { TestClient }
import ../share/board { Board }
import ../share/house { SectionDetails, SectionName, SeatCount, Side, Tier }
import ../share/play { PlayDetails, Remark, Title }
import ../share/removals { MomentRemoval, SectionRemoval }
import ../share/staging { Label, MomentDetails }
import ../share/verdicts { Tally, Verdict }
import ../share/viewpoints { Sitting, Viewpoint }
import ./account { signed_in }
import ./moments
import ./people { director, watcher }
import ./plays
import ./rehearsals
import ./reports
import ./restaging
import ./sections

pub const tempest = PlayDetails { title: "The Tempest", venue: "Main house" }

pub data Show { dee: TestClient, id: Text }

pub fn section_at(name: SectionName, seats: SeatCount, tier: Tier, side: Side) -> SectionDetails {
  SectionDetails { name, seats, tier, from: side, to: side }
}

pub fn moment_called(title: Title) -> MomentDetails {
  MomentDetails { title, scene: "Act 1", signer: "Ariel", cue: "" }
}

// Dee directs. The sections differ in size, so that a wrong sum of seats shows.
pub fn unwatched_play() -> Show { play_directed_by(director()) }

pub fn play_directed_by(dee: TestClient) -> Show {
  id = dee.send(Server.plays.add(tempest))
  for details in [
    SectionDetails { name: "Balcony", seats: 40, tier: :balcony, from: :left, to: :right },
    section_at("Right", 20, :front, :right),
    section_at("Left", 10, :front, :left),
  ] {
    _ = dee.send(Server.sections.add(id, details))
  }

  titles: List<Title> = ["Storm", "Secret", "Vow", "Feast", "Pardon"]
  for title in titles {
    _ = dee.send(Server.moments.add(id, moment_called(title), :center))
  }

  Show { dee, id }
}

// Ann and Bo have reported this much. A dash is unwatched.
//
//             Storm  Secret   Vow              Feast  Pardon
//   Left      clear  too dim  blocked, clear   -      blocked, too dim
//   Right     clear  clear    -                clear  turned away
//   Balcony   clear  clear    too dim          -      -
pub fn watched_play() -> Show {
  (show, ann, bo) = (unwatched_play(), watcher("ann"), watcher("bo"))
  for name in ["Left", "Right", "Balcony"] { show.mark(ann, "Storm", name, :clear) }
  show.mark(ann, "Secret", "Left", :too_dim)
  for name in ["Right", "Balcony"] { show.mark(bo, "Secret", name, :clear) }
  show.mark(ann, "Vow", "Left", :blocked)
  show.mark(bo, "Vow", "Left", :clear)
  show.mark(bo, "Vow", "Balcony", :too_dim)
  show.mark(bo, "Feast", "Right", :clear)
  show.mark(ann, "Pardon", "Left", :blocked)
  show.mark(bo, "Pardon", "Left", :too_dim)
  show.mark(bo, "Pardon", "Right", :turned_away)
  show
}

pub const anns_note: Remark = "Mast hides her hands"

// The same, but Miranda signs Vow, and Ann has left a note on it.
pub fn noted_play() -> Show {
  show = watched_play()
  show.set_signer("Vow", "Miranda")
  show.note(signed_in("ann"), "Vow", "Left", anns_note)
  show
}

pub fn Show.board(self) -> Board { @dee.send(Server.plays.one(@id)) }

pub fn Show.section(self, name: Str) -> board.Section {
  @board().sections.first_where(it => it.details.name == name) else panic("no such section")
}

pub fn Show.moment(self, title: Str) -> board.SignedMoment {
  @board().moments.first_where(it => it.details.title == title) else panic("no such moment")
}

// A moment goes by its title, a section by its name, and a sheet by its rehearsal's number.
pub type Screen =
  | overview
  | moments
  | moment(title: Text)
  | choose_seat
  | marking(section_name: Text)
  | rehearsals
  | sheet(number: Int)
  | setup

pub fn Show.address(self, screen: Screen) -> Text {
  "/plays/{@id}" + match screen {
    :overview => ""
    :moments => "/moments"
    :moment(title) => "/moments/{@moment(title).id}"
    :choose_seat => "/watch"
    :marking(section_name) => "/watch/{@section(section_name).id}"
    :rehearsals => "/rehearsals"
    :sheet(number) => "/rehearsals/{number}"
    :setup => "/setup"
  }
}

pub fn Show.open(self, person: TestClient, screen: Screen) -> BrowserTab {
  person.open_tab(@address(screen))
}

pub fn Show.set_signer(self, title: Str, signer: Label) {
  moment = @moment(title)
  change = calls.Edit.of(moment.details, MomentDetails { ..moment.details, signer })
  _ = @dee.send(Server.moments.update(@id, moment.id, change))
}

pub fn Show.remove_moment(self, title: Str) {
  removal = MomentRemoval(@moment(title))
  @dee.send(Server.moments.remove(@id, calls.Seen.of(removal)))
}

pub fn Show.remove_section(self, name: Str) {
  removal = SectionRemoval(@board(), @section(name))
  @dee.send(Server.sections.remove(@id, calls.Seen.of(removal)))
}

// If this is a move, Dee agrees to lose the section's reports.
pub fn Show.edit_section(self, name: Str, details: SectionDetails) {
  section = @section(name)
  warned = calls.Seen.of(@board().reports_from(section))
  change = calls.Edit.of(section.details, details)
  _ = @dee.send(Server.sections.update(@id, section.id, warned, change))
}

pub fn Show.move_section(self, name: Str, tier: Tier) {
  @edit_section(name, SectionDetails { ..@section(name).details, tier })
}

pub fn Show.viewpoint(self, title: Str, section_name: Str) -> Viewpoint {
  @sitting(section_name).viewpoint(@moment(title).id)
}

// Gives a verdict on the moment's current staging.
pub fn Show.mark(self, watcher: TestClient, title: Str, section_name: Str, verdict: Verdict?) {
  staging = @moment(title).staging.number
  watcher.send(Server.reports.mark(@viewpoint(title, section_name), staging, verdict))
}

pub fn Show.sitting(self, section_name: Str) -> Sitting {
  section = @section(section_name)
  Sitting {
    play_id: @id,
    section_id: section.id,
    placing: section.placing,
    rehearsal: @board().rehearsal.number,
  }
}

// The number of each moment's current staging, by its id.
pub fn Show.stagings(self) -> Map<Text, Int> {
  Map.of(@board().moments, it => (it.id, it.staging.number))
}

// Adds a first note to the watcher's verdict.
pub fn Show.note(self, watcher: TestClient, title: Str, section_name: Str, text: Remark) {
  (at, staging) = (@viewpoint(title, section_name), @moment(title).staging.number)
  _ = watcher.send(Server.reports.set_note(at, staging, calls.Edit.of("", text)))
}

pub fn Show.tally(self, title: Str, section_name: Str) -> Tally {
  @moment(title).tally(@section(section_name))
}

pub fn Show.restage(self, title: Str) {
  moment = @moment(title)
  seen = calls.Seen.of(moment.staging.number)
  @dee.send(Server.restaging.restage(@id, moment.id, seen, :down_center, "Ariel comes forward."))
}

pub fn Show.start_rehearsal(self, label: Label = "") {
  @dee.send(Server.rehearsals.start(@id, calls.Seen.of(@board().rehearsal.number), label))
}
