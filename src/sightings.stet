// Counts the reports on each staging, for a comparison or a sheet. access.stet decides who sees
// that, and sighting_claims.stet says what it has to be.
part sighting_claims

import ../share/board { Section }
import ../share/names
import ../share/sheet { Sheet, SheetMoment }
import ../share/verdicts { Sighting, Tally, Verdict }
import ./boards
import ./state { State }

// Every section's tally on the staging before the current one, from all rehearsals.
pub fn on_previous_staging(db: State, play_id: Str, moment_id: Str) -> List<Sighting> {
  claim are_the_previous(db, play_id, moment_id, result)

  moment = db.moments.get((play_id, moment_id)) else return []
  past = moment.earlier.last() else return []
  staging = past.staging.number
  db.sections.keys_in(:under(play_id)).map(key => Sighting {
    staging,
    section_id: key.1,
    tally: staging_tally(db, (play_id, moment_id, key.1, staging)),
  })
}

pub fn sheet(db: State, play_id: Str, number: Int) -> Sheet {
  claim succeeds == has_rehearsal(db, play_id, number)
  claim if succeeds { is_the_sheet(db, play_id, number, result) }

  rehearsal = db.rehearsal(play_id, number)
  sections = boards.sections_of(db, play_id)
  Sheet { rehearsal, sections, moments: moments_of(db, play_id, number, sections) }
}

fn moments_of(db: State, play_id: Str, rehearsal: Int, sections: [Section]) -> List<SheetMoment> {
  proved require sections.all_distinct(section => section.id)
  claim are_the_moments(db, play_id, rehearsal, sections, result)

  var moments = List<SheetMoment>()
  for index, (id, saved) in db.moments_in_order(play_id) {
    moments.push(SheetMoment {
      id,
      number: index + 1,
      details: saved.details,
      signers: names.signers_in(saved.details.signer),
      staging: saved.staging.number,
      sightings: sightings_of(
        db,
        Entry { play_id, moment_id: id, current: saved.staging.number, rehearsal },
        sections,
      ),
    })
  }

  moments
}

// One moment's part of one rehearsal's sheet. `current` is the number of its current staging.
data Entry { play_id: Text, moment_id: Text, current: Int, rehearsal: Int }

fn sightings_of(db: State, entry: Entry, sections: [Section]) -> List<Sighting> {
  proved require sections.all_distinct(section => section.id)
  claim are_the_sightings(db, entry, sections, entry.current, result)

  var found = List<Sighting>()
  for staging in 1..=entry.current {
    invariant are_the_sightings(db, entry, sections, staging - 1, found)

    found.append(on_staging(db, entry, sections, staging))
  }

  found
}

fn on_staging(db: State, entry: Entry, sections: [Section], staging: Int) -> List<Sighting> {
  proved require sections.all_distinct(section => section.id)
  claim every seen in result {
    seen.staging == staging and is_reported(db, entry, sections, seen)
  }

  claim result.strictly_sorted((a, b) => is_listed_before(sections, a, b))
  claim every section in sections {
    if any verdict: Verdict { times_on_sheet(db, entry, section.id, staging, verdict) > 0 } {
      any seen in result { seen.section_id == section.id }
    }
  }

  all = sections.map(it => Sighting {
    staging,
    section_id: it.id,
    tally: tally_of(db, entry, it.id, staging),
  })

  prove every i, seen in all { place_of(sections, seen.section_id) == i }
  prove all.strictly_sorted((a, b) => is_listed_before(sections, a, b))
  all.filter(sighting => sighting.tally.total() > 0)
}

fn tally_of(db: State, entry: Entry, section_id: Str, staging: Int) -> Tally {
  claim every verdict: Verdict {
    result.count(verdict) == times_on_sheet(db, entry, section_id, staging, verdict)
  }

  Entry { play_id, moment_id, current, rehearsal } = entry
  if staging == current {
    current_tally(db, (play_id, moment_id, section_id, rehearsal))
  } else {
    past_tally(db, (play_id, moment_id, section_id, staging, rehearsal))
  }
}

// Each of these counts the rows whose keys begin with `prefix`.

fn current_tally(db: State, prefix: (Text, Text, Text, Int)) -> Tally {
  claim every verdict: Verdict {
    result.count(verdict) == boards.times_in_rehearsal(db, prefix, verdict)
  }

  rows = db.reports.all().under(prefix).to_list()
  spec wanted = db.reports.entries().filter(row => (row.0.0, row.0.1, row.0.2, row.0.3) == prefix)
  proof same_members_sorted(rows, wanted, (a, b) => a.0 < b.0)
  Tally(rows.map(row => row.1.verdict))
}

fn past_tally(db: State, prefix: (Text, Text, Text, Int, Int)) -> Tally {
  claim every verdict: Verdict {
    result.count(verdict) == boards.times_in_history(db, prefix, verdict)
  }

  rows = db.history.all().under(prefix).to_list()
  spec wanted =
    db.history.entries().filter(row => (row.0.0, row.0.1, row.0.2, row.0.3, row.0.4) == prefix)
  proof same_members_sorted(rows, wanted, (a, b) => a.0 < b.0)
  Tally(rows.map(row => row.1.verdict))
}

fn staging_tally(db: State, prefix: (Text, Text, Text, Int)) -> Tally {
  claim every verdict: Verdict {
    result.count(verdict) == boards.times_on_staging(db, prefix, verdict)
  }

  rows = db.history.all().under(prefix).to_list()
  spec wanted = db.history.entries().filter(row => (row.0.0, row.0.1, row.0.2, row.0.3) == prefix)
  proof same_members_sorted(rows, wanted, (a, b) => a.0 < b.0)
  Tally(rows.map(row => row.1.verdict))
}
