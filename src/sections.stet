// A director lays out a play's seating.
import calls { Edit, Seen }
import server/backend { Staff, Tx }
import server/store
import ../share/house { SectionDetails }
import ./state { Report, ReportKey, Section, State }

// What a director saw of a section when they chose to remove it.
pub data Removal { id: Text, details: SectionDetails, report_count: Int }

export mutation add(
  _: Staff,
  edit db: State,
  edit tx: Tx,
  play_id: Text,
  details: SectionDetails,
) -> Text {
  _ = db.play(play_id)
  id = tx.new_id()
  check_fits(db, play_id, id, details)
  db.sections.insert((play_id, id), Section { details })
  id
}

export mutation update(
  _: Staff,
  edit db: State,
  play_id: Text,
  id: Text,
  change: Edit<SectionDetails>,
) -> SectionDetails {
  details = change.over(db.section(play_id, id).details)
  check_fits(db, play_id, id, details)
  db.sections.put((play_id, id), Section { details })
  details
}

export mutation remove(_: Staff, edit db: State, play_id: Text, seen: Seen<Removal>) {
  id = seen.value.id
  saved = db.sections.get((play_id, id)) else return
  report_count = db.reports_from(play_id, id).size
  seen.check_unchanged(Removal { id, details: saved.details, report_count })
  remove_reports(edit db.reports, play_id, id)
  db.sections.remove((play_id, id))
}

fn remove_reports(edit reports: store.Table<ReportKey, Report>, play_id: Str, section_id: Str) {
  claim every key: ReportKey {
    if key.0 == play_id and key.2 == section_id {
      reports.row(key) is none
    } else {
      identical(reports.row(key), (old reports).row(key))
    }
  }

  keys = reports.keys_in(:under(play_id))
  for done, key in keys {
    invariant every i in 0..done { keys[i].2 != section_id or reports.row(keys[i]) is none }
    invariant every other: ReportKey {
      identical(reports.row(other), (old reports).row(other))
        or (other.0 == play_id and other.2 == section_id and reports.row(other) is none)
    }

    if key.2 == section_id { reports.remove(key) }
  }
}

fn check_fits(db: State, play_id: Str, id: Str, details: SectionDetails) {
  for other in db.other_sections(play_id, id) {
    if state.have_same_name(other, details) {
      fail calls.invalid("There's already a section called {other.name}.", field: "name")
    }

    if other.overlaps(details) {
      fail calls.invalid("That overlaps {other.name}. Choose another part of the house.")
    }
  }
}
