// Counts the reports on one staging. access.stet decides who sees the counts.
import ../share/verdicts { Sighting, Tally }
import ./state { State }

// Every section's tally on the staging before the current one, from all rehearsals.
pub fn on_previous_staging(db: State, play_id: Str, moment_id: Str) -> List<Sighting> {
  moment = db.moments.get((play_id, moment_id)) else return []
  past = moment.earlier.last() else return []
  staging = past.staging.number
  db.sections.keys_in(:under(play_id)).map(key => Sighting {
    staging,
    section_id: key.1,
    tally: past_tally(db, play_id, moment_id, key.1, staging),
  })
}

fn past_tally(db: State, play_id: Str, moment_id: Str, section_id: Str, staging: Int) -> Tally {
  rows = db.history.all().under((play_id, moment_id, section_id, staging))
  Tally(rows.values().map(report => report.verdict))
}
