// What a director saw of something when they chose to remove it. The server compares that with
// what's saved, so each has all that would be deleted, though of the reports only their number.
import codec
import json { Json }
import sha256
import ./board { Board, Section, SignedMoment }
import ./house { SectionDetails }
import ./play { PlayDetails }
import ./staging { MomentDetails }

pub data SectionRemoval { id: Text, details: SectionDetails, report_count: Int }

pub fn SectionRemoval.new(board: Board, section: Section) -> SectionRemoval {
  SectionRemoval {
    id: section.id,
    details: section.details,
    report_count: board.reports_from(section),
  }
}

// `staging` is the number of the current one.
pub data MomentRemoval { id: Text, details: MomentDetails, staging: Int, report_count: Int }

pub fn MomentRemoval.new(moment: SignedMoment) -> MomentRemoval {
  MomentRemoval {
    id: moment.id,
    details: moment.details,
    staging: moment.staging.number,
    report_count: moment.report_count(),
  }
}

// `rehearsal` is the number of the current one.
pub data PlaySetup {
  details: PlayDetails,
  rehearsal: Int,
  sections: List<Section>,
  moments: List<MomentRemoval>,
}

PlaySetup is Json

pub fn PlaySetup.new(board: Board) -> PlaySetup {
  PlaySetup {
    details: board.details,
    rehearsal: board.rehearsal.number,
    sections: board.sections,
    moments: board.moments.map(moment => MomentRemoval(moment)),
  }
}

// A large play's setup wouldn't fit in a request, so this has its digest.
pub data PlayRemoval { id: Text, digest: Text }

pub PlayRemoval is Json

pub fn PlayRemoval.new(board: Board) -> PlayRemoval {
  // It's the digest of the whole setup. plays.remove claims that this has all that's saved.
  claim result.id == board.id
    and result.digest == codec.hex(sha256.sha256(json.encode(PlaySetup(board))))

  PlayRemoval { id: board.id, digest: codec.hex(sha256.sha256(json.encode(PlaySetup(board)))) }
}

// The text that's digested reads back as the whole setup. So two setups can only have the same
// digest if SHA-256 gives it to two different texts.
pub proof fn is_written_in_full(setup: PlaySetup) { claim json.spells(json.encode(setup), setup) }
