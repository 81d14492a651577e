// What watchers say that they could see.
import calls
import server/backend { Tx, User }
import ../share/verdicts { Verdict }
import ./access
import ./state { Report, State }

// One moment, as it's seen from one section.
pub data Viewpoint { play_id: Text, moment_id: Text, section_id: Text }

pub data OwnReport { key moment_id: Text, verdict: Verdict }

export query mine(user: User, db: State, play_id: Text, section_id: Text) -> List<OwnReport> {
  access.own_reports(db, user, play_id, section_id)
    .map(((moment_id, report)) => OwnReport { moment_id, verdict: report.verdict })
}

// `staging` is the number of the one that they watched. With no verdict, this takes theirs back.
export mutation mark(
  user: User,
  edit db: State,
  edit tx: Tx,
  at: Viewpoint,
  staging: Int,
  verdict: Verdict?,
) {
  key = access.own_report_key(user, at.play_id, at.moment_id, at.section_id)
  check_is_current(db, at, staging)
  match verdict {
    some(given) => db.reports.put(key, Report { verdict: given, staging, at: tx.now })
    none => db.reports.remove(key)
  }
}

// The saved rules would all hold if every report were refused, so this claims just when one isn't.
pub fn check_is_current(db: State, at: Viewpoint, staging: Int) {
  claim succeeds
    == (db.sections.row((at.play_id, at.section_id)) is not none
      and db.moments.row((at.play_id, at.moment_id))?.staging.number == staging)

  _ = db.section(at.play_id, at.section_id)
  moment = db.moment(at.play_id, at.moment_id)
  if moment.staging.number != staging {
    fail calls.invalid(
      "“{moment.details.title}” has been restaged, so that wasn't saved. Watch the new staging, and mark it again."
    )
  }
}
