// Counts the reports on each staging, for a comparison or a sheet. access.stet decides who sees
// that.
import calls
import ../share/board { Section }
import ../share/sheet { Sheet, SheetMoment }
import ../share/verdicts { Sighting, Tally }
import ./boards
import ./state { State }

// Every section's tally on the staging before the current one, from all rehearsals.
pub fn on_previous_staging(db: State, play_id: Str, moment_id: Str) -> List<Sighting> {
  moment = db.moments.get((play_id, moment_id)) else return []
  past = moment.earlier.last() else return []
  staging = past.staging.number
  db.sections.keys_in(:under(play_id)).map(key => Sighting {
    staging,
    section_id: key.1,
    tally: past_tally(db, play_id, moment_id, key.1, staging),
  })
}

fn past_tally(db: State, play_id: Str, moment_id: Str, section_id: Str, staging: Int) -> Tally {
  rows = db.history.all().under((play_id, moment_id, section_id, staging))
  Tally(rows.values().map(report => report.verdict))
}

pub fn sheet(db: State, play_id: Str, number: Int) -> Sheet {
  play = db.play(play_id)
  rehearsal = (play.closed + [play.rehearsal]).first_where(it => it.number == number)
    else fail calls.not_found("This play has had no such rehearsal.")
  sections = boards.sections_of(db, play_id)

  var moments = List<SheetMoment>()
  for index, (id, saved) in db.moments_in_order(play_id) {
    moments.push(SheetMoment {
      id,
      number: index + 1,
      details: saved.details,
      signer_key: state.as_it_reads(saved.details.signer),
      staging: saved.staging.number,
      sightings: in_rehearsal(db, play_id, id, saved.staging.number, number, sections),
    })
  }

  Sheet { rehearsal, sections, moments }
}

// `current` is the number of the moment's current staging.
fn in_rehearsal(
  db: State,
  play_id: Str,
  moment_id: Str,
  current: Int,
  rehearsal: Int,
  sections: [Section],
) -> List<Sighting> {
  var found = List<Sighting>()
  for staging in 1..=current {
    for section in sections {
      reports = if staging == current {
        db.reports.all().under((play_id, moment_id, section.id, rehearsal)).values()
      } else {
        db.history.all().under((play_id, moment_id, section.id, staging, rehearsal)).values()
      }

      tally = Tally(reports.map(report => report.verdict))
      if tally.total() > 0 {
        found.push(Sighting { staging, section_id: section.id, tally })
      }
    }
  }

  found
}
