// A play as the whole company sees it. The server sends this, and each screen draws from it.
import ./house { SectionDetails }
import ./play { PlayDetails }
import ./rehearsal { Rehearsal }
import ./staging { MomentDetails, PastStaging, Staging }
import ./verdicts { Tally }

// `placing` goes up each time that it's moved. `history_count` is how many of its reports are on
// earlier stagings.
pub data Section { key id: Text, details: SectionDetails, placing: Int, history_count: Int }

// `number` is its place in the story, from 1.
pub data SignedMoment {
  key id: Text,
  number: Int,
  details: MomentDetails,
  staging: Staging,
  earlier: List<PastStaging>,  // oldest first
  tallies: Map<Text, Tally>,   // by section id, of every rehearsal but only the current staging
  history_count: Int,          // how many reports its earlier stagings have
}

pub fn SignedMoment.tally(self, section: Section) -> Tally {
  @tallies.get(section.id) else Tally {}
}

// A restaging clears these.
pub fn SignedMoment.verdict_count(self) -> Int { @tallies.values().sum(tally => tally.total()) }

// A removal deletes these.
pub fn SignedMoment.report_count(self) -> Int { @verdict_count() + @history_count }

pub fn SignedMoment.byline(self) -> Text { @details.byline() }

pub data Board {
  key id: Text,
  details: PlayDetails,
  rehearsal: Rehearsal,
  closed: List<Rehearsal>,      // oldest first
  sections: List<Section>,      // from front to back, and then from left to right
  moments: List<SignedMoment>,  // in the order of the story
  on_stage_id: Text? = none,
  may_direct: Bool,
}

pub fn Board.reports_from(self, section: Section) -> Int {
  @moments.sum(moment => moment.tally(section).total()) + section.history_count
}

pub fn Board.report_count(self) -> Int { @moments.sum(moment => moment.report_count()) }

pub fn Board.is_set_up(self) -> Bool { not @sections.is_empty() and not @moments.is_empty() }

pub fn Board.section(self, id: Str) -> Section? { @sections.first_where(it => it.id == id) }

pub fn Board.moment(self, id: Str) -> SignedMoment? { @moments.first_where(it => it.id == id) }

pub fn Board.moment_on_stage(self) -> SignedMoment? { @moment(try @on_stage_id) }
