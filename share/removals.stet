// What a director saw of something when they chose to remove it. The server compares that with
// what's saved, so each has all that would be deleted, though of the reports only their number.
import json { Json }
import ./board { Board, Section, SignedMoment }
import ./house { SectionDetails }
import ./play { PlayDetails }
import ./staging { MomentDetails }

pub data SectionRemoval { id: Text, details: SectionDetails, report_count: Int }

pub fn SectionRemoval.new(board: Board, section: Section) -> SectionRemoval {
  SectionRemoval {
    id: section.id,
    details: section.details,
    report_count: board.reports_from(section),
  }
}

// `staging` is the number of the current one.
pub data MomentRemoval { id: Text, details: MomentDetails, staging: Int, report_count: Int }

pub fn MomentRemoval.new(moment: SignedMoment) -> MomentRemoval {
  MomentRemoval {
    id: moment.id,
    details: moment.details,
    staging: moment.staging.number,
    report_count: moment.report_count(),
  }
}

// `rehearsal` is the number of the current one.
pub data PlayRemoval {
  id: Text,
  details: PlayDetails,
  rehearsal: Int,
  sections: List<Section>,
  moments: List<MomentRemoval>,
}

pub PlayRemoval is Json

pub fn PlayRemoval.new(board: Board) -> PlayRemoval {
  PlayRemoval {
    id: board.id,
    details: board.details,
    rehearsal: board.rehearsal.number,
    sections: board.sections,
    moments: board.moments.map(moment => MomentRemoval(moment)),
  }
}
