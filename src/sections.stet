// A director lays out a play's seating.
import calls { Edit, Seen }
import server/backend { Staff, Tx }
import server/store
import ../share/house { SectionDetails }
import ../share/removals { SectionRemoval }
import ./state { History, HistoryKey, Report, ReportKey, Section, State }

type Reports = store.Table<ReportKey, Report>

export mutation add(
  _: Staff,
  edit db: State,
  edit tx: Tx,
  play_id: Text,
  details: SectionDetails,
) -> Text {
  claim if succeeds {
    db.sections.row((play_id, result))?.details == details
      and db.sections.differs_only_at((old db).sections, (play_id, result))
  }

  claim succeeds
    == ((old db).plays.row(play_id) is not none and fits(old db, play_id, none, details))
  claim identical(db, State { ..old db, sections: db.sections })

  _ = db.play(play_id)
  id = tx.new_id()
  check_fits(db, play_id, id, details)
  db.sections.insert((play_id, id), Section { details })
  id
}

// `warned` is how many reports the director was told would go. Only a move looks at it.
export mutation update(
  _: Staff,
  edit db: State,
  play_id: Text,
  id: Text,
  warned: Seen<Int>,
  change: Edit<SectionDetails>,
) -> SectionDetails {
  claim succeeds
    == ((old db).sections.row((play_id, id)) is some(was)
      and change.over(was.details) returns details
      and fits(old db, play_id, id, details)
      and (details.has_same_place(was.details)
        or (old db).report_count_from(play_id, id) == warned.value))
  claim if fails { identical(db, old db) }

  claim if succeeds {
    db.sections.row((play_id, id))?.details == result and fits(old db, play_id, id, result)
  }

  // A correction keeps every report. A move clears this section's and no others, history included,
  // and begins a new placing.
  claim if succeeds and (old db).sections.row((play_id, id)) is some(was) {
    if result.has_same_place(was.details) {
      identical(db.reports, (old db).reports)
        and identical(db.history, (old db).history)
        and db.sections.row((play_id, id))?.placing == was.placing
    } else {
      are_removed((old db).reports, db.reports, play_id, id)
        and is_history_removed((old db).history, db.history, play_id, id)
        and db.sections.row((play_id, id))?.placing == was.placing + 1
    }
  }

  claim db.sections.differs_only_at((old db).sections, (play_id, id))
  claim identical(db, State {
    ..old db,
    sections: db.sections,
    reports: db.reports,
    history: db.history,
  })

  var section = db.section(play_id, id)
  details = change.over(section.details)
  check_fits(db, play_id, id, details)
  if not details.has_same_place(section.details) {
    warned.check_unchanged(db.report_count_from(play_id, id), message: reports_have_changed)
    remove_reports(edit db.reports, play_id, id)
    remove_history(edit db.history, play_id, id)
    section.placing += 1
  }

  section.details = details
  db.sections.put((play_id, id), section)
  details
}

const reports_have_changed =
  "Its number of reports has just changed, so it wasn't moved. Save again to see how many would go."

export mutation remove(_: Staff, edit db: State, play_id: Text, seen: Seen<SectionRemoval>) {
  // It goes with its own reports and history, and no others.
  claim if succeeds and (old db).sections.row((play_id, seen.value.id)) is not none {
    db.sections.row((play_id, seen.value.id)) is none
      and are_removed((old db).reports, db.reports, play_id, seen.value.id)
      and is_history_removed((old db).history, db.history, play_id, seen.value.id)
  } else {
    identical(db, old db)
  }

  // Nobody's edit goes with it unseen.
  claim if succeeds and (old db).sections.row((play_id, seen.value.id)) is some(was) {
    was.details == seen.value.details
  }

  claim db.sections.differs_only_at((old db).sections, (play_id, seen.value.id))
  claim identical(db, State {
    ..old db,
    sections: db.sections,
    reports: db.reports,
    history: db.history,
  })

  id = seen.value.id
  saved = db.sections.get((play_id, id)) else return
  report_count = db.report_count_from(play_id, id)
  seen.check_unchanged(SectionRemoval { id, details: saved.details, report_count })
  remove_reports(edit db.reports, play_id, id)
  remove_history(edit db.history, play_id, id)
  db.sections.remove((play_id, id))
}

// Whether every report from this section has gone, and every other is as it was.
spec fn are_removed(before: Reports, after: Reports, play_id: Str, section_id: Str) -> Bool {
  every key: ReportKey {
    if key.0 == play_id and key.2 == section_id {
      after.row(key) is none
    } else {
      identical(after.row(key), before.row(key))
    }
  }
}

fn remove_reports(edit reports: Reports, play_id: Str, section_id: Str) {
  claim are_removed(old reports, reports, play_id, section_id)

  keys = reports.keys_in(:under(play_id))
  for done, key in keys {
    invariant every i in 0..done { keys[i].2 != section_id or reports.row(keys[i]) is none }
    invariant every other: ReportKey {
      identical(reports.row(other), (old reports).row(other))
        or (other.0 == play_id and other.2 == section_id and reports.row(other) is none)
    }

    if key.2 == section_id { reports.remove(key) }
  }
}

spec fn is_history_removed(before: History, after: History, play_id: Str, section_id: Str) -> Bool {
  every key: HistoryKey {
    is_its_own = key.0 == play_id and key.2 == section_id
    identical(after.row(key), if is_its_own { none } else { before.row(key) })
  }
}

fn remove_history(edit history: History, play_id: Str, section_id: Str) {
  claim is_history_removed(old history, history, play_id, section_id)

  keys = history.all_with_key(it => it.section, (play_id, section_id)).keys()
  for done, key in keys {
    invariant every other: HistoryKey {
      identical(
        history.row(other),
        if keys[..done].has(other) { none } else { (old history).row(other) },
      )
    }

    history.remove(key)
  }
}

// Whether no other section of the play has this name, or a place that this covers.
spec fn fits(db: State, play_id: Str, id: Str?, details: SectionDetails) -> Bool {
  every (key, other) in db.sections.entries() {
    if key.0 == play_id and key.1 != id {
      not state.have_same_name(other.details, details) and not other.details.overlaps(details)
    }
  }
}

fn check_fits(db: State, play_id: Str, id: Str, details: SectionDetails) {
  claim succeeds == fits(db, play_id, id, details)

  for other in db.other_sections(play_id, id) {
    if state.have_same_name(other, details) {
      fail calls.invalid("There's already a section called {other.name}.", field: "name")
    }

    if other.overlaps(details) {
      fail calls.invalid("That overlaps {other.name}. Choose another part of the house.")
    }
  }
}
