// What the server saves. Rows are held in memory, and each change is synced to a log on disk before
// the reply is sent. rules.stet says which changes are allowed.
part rules

import calls
import unicode
import server/members
import server/private_rows { Private }
import server/saved_state
import server/store
import ../share/house { SectionDetails }
import ../share/names { as_it_reads }
import ../share/play { PlayDetails, Remark }
import ../share/rehearsal { Rehearsal }
import ../share/staging { MomentDetails, PastStaging, Staging }
import ../share/verdicts { Verdict }
import ./roles { Role }

// A form shows the message that follows each `where`.
pub type UserName = Text
  where not it.is_blank() and it.char_count() <= 100, "Enter a name of up to 100 characters."

// The moment that a director last said was on stage.
pub data Call { moment_id: Text, at: Moment }

pub data Play {
  details: PlayDetails,
  call: Call? = none,
  rehearsal: Rehearsal = Rehearsal {},
  closed: List<Rehearsal> = [],  // oldest first
}

// `placing` goes up at each move, so it tells two stays in the same place apart.
pub data Section { details: SectionDetails, placing: Int = 1 }

// `position` only sorts the moments, so there may be gaps.
pub data SignedMoment {
  position: Int,
  details: MomentDetails,
  staging: Staging,
  earlier: List<PastStaging> = [],
}

// The ids of the play, the moment and the section, the rehearsal's number, and the watcher's id. So
// each watcher has one verdict from each section in each rehearsal, and a moment's reports are next
// to each other.
pub type ReportKey = (Text, Text, Text, Int, Text)

// A report becomes history when its moment is restaged. Its key then has the number of the staging
// that it was on, just before the rehearsal's. So the two kinds of key differ after their first
// three parts. Take those out by name, with a pattern, and not as `.3` or `.4`.
pub type HistoryKey = (Text, Text, Text, Int, Int, Text)

pub fn history_key(key: ReportKey, staging: Int) -> HistoryKey {
  (play_id, moment_id, section_id, rehearsal, watcher_id) = key
  (play_id, moment_id, section_id, staging, rehearsal, watcher_id)
}

pub fn report_key(key: HistoryKey) -> ReportKey {
  (play_id, moment_id, section_id, _staging, rehearsal, watcher_id) = key
  (play_id, moment_id, section_id, rehearsal, watcher_id)
}

pub type History = store.Table<HistoryKey, Report, store.InMemory, HistoryIndexes>

pub data HistoryIndexes { section: store.Index<(Text, Text)> }

pub HistoryIndexes is store.Indexes<HistoryKey, Report> {
  fn add_keys(edit self, key: HistoryKey, _report: Report) { @section.add((key.0, key.2)) }
}

// `staging` is the number of the one that was watched.
pub data Report { verdict: Verdict, staging: Int, at: Moment, note: Private<Note>? = none }

// A note may be frank about a castmate, so only access.note_of can look inside one.
pub data Note { text: Remark }

pub type State {
  // By user id. Show these to others. Only directors may see email addresses.
  pub names: store.Table<Text, UserName> = store.Table(),
  pub plays: store.Table<Text, Play> = store.Table(),                    // by id
  pub sections: store.Table<(Text, Text), Section> = store.Table(),      // by play and id
  pub moments: store.Table<(Text, Text), SignedMoment> = store.Table(),  // by play and id
  pub reports: store.Table<ReportKey, Report> = store.Table(),           // on the current stagings

  // This is apart from `reports`, so that nothing which adds those up can count it by mistake.
  pub history: History = store.Table(),
}

pub State is store.Tables { reports as store.key_version(2, by: in_first_rehearsal) }

// Reports were once saved with no rehearsal.
fn in_first_rehearsal(key: (Text, Text, Text, Text)) -> ReportKey? {
  (key.0, key.1, key.2, 1, key.3)
}

pub const database = saved_state.Database<State>.new()

// Users sign in with an email address that they've shown is theirs. Their session is in a cookie.
pub const store_options: saved_state.Options = saved_state.Options {
  members: members.Options {
    token_transport: :cookie,
    names: :confirmed_emails,
    // This lets an admin who leaves be removed by another.
    top_role: Role.admin.rank(),
  },
}

// ## Finding rows
// Anyone's screen may be out of date, so these fail with a sentence for them.

pub fn State.play(self, id: Str) -> Play {
  @plays.get(id) else fail calls.not_found("That play has been removed.")
}

pub fn State.rehearsal(self, play_id: Str, number: Int) -> Rehearsal {
  play = @play(play_id)
  (play.closed + [play.rehearsal]).first_where(it => it.number == number)
    else fail calls.not_found("This play has had no such rehearsal.")
}

pub fn State.section(self, play_id: Str, id: Str) -> Section {
  @sections.get((play_id, id)) else fail calls.not_found("That section has been removed.")
}

pub fn State.moment(self, play_id: Str, id: Str) -> SignedMoment {
  @moments.get((play_id, id)) else fail calls.not_found("That moment has been removed.")
}

// Each comes with its id.
pub fn State.moments_in_order(self, play_id: Str) -> List<(Text, SignedMoment)> {
  claim every (id, moment) in result { identical(@moments.row((play_id, id)), some(moment)) }
  claim every id: Text {
    if @moments.row((play_id, id)) is not none {
      any row in result { row.0 == id }
    }
  }

  claim result.all_distinct(row => row.0)
  claim every j in 0..result.size {
    every i in 0..j { @comes_before(play_id, result[i].0, result[j].0) }
  }

  rows = @moments.all().under(play_id).to_list().map(((key, moment)) => (key.1, moment))
  rows.sorted_by(row => (row.1.position, row.0[..]))
}

pub spec fn State.current_rehearsal(self, play_id: Str) -> Int? {
  @plays.row(play_id)?.rehearsal.number
}

pub spec fn State.has_moment(self, play_id: Str, id: Str) -> Bool {
  @moments.row((play_id, id)) is not none
}

// Whether both are moments of this play, and the first is earlier in the story.
pub spec fn State.comes_before(self, play_id: Str, first: Str, second: Str) -> Bool {
  @moments.row((play_id, first)) is some(a)
    and @moments.row((play_id, second)) is some(b)
    and (a.position < b.position or (a.position == b.position and first < second))
}

pub fn State.other_sections(self, play_id: Str, id: Str) -> List<SectionDetails> {
  claim every details in result {
    any (key, saved) in @sections.entries() {
      key.0 == play_id and key.1 != id and saved.details == details
    }
  }

  claim every (key, saved) in @sections.entries() {
    if key.0 == play_id and key.1 != id { result.has(saved.details) }
  }

  @sections.all()
    .under(play_id)
    .to_list()
    .filter(row => row.0.1 != id)
    .map(row => copy row.1.details)
}

pub fn State.reports_from(self, play_id: Str, section_id: Str) -> List<ReportKey> {
  claim every key: ReportKey {
    result.has(key) == (key.0 == play_id and key.2 == section_id and @reports.row(key) is not none)
  }

  claim result.all_distinct(key => key)

  @reports.keys_in(:under(play_id)).filter(key => key.2 == section_id)
}

pub fn State.history_count_from(self, play_id: Str, section_id: Str) -> Int {
  @history.count_by(it => it.section, (play_id, section_id))
}

// How many reports a move or a removal of this section would delete.
pub fn State.report_count_from(self, play_id: Str, section_id: Str) -> Int {
  @reports_from(play_id, section_id).size + @history_count_from(play_id, section_id)
}

pub fn have_same_name(a: SectionDetails, b: SectionDetails) -> Bool {
  as_it_reads(a.name) == as_it_reads(b.name)
}
