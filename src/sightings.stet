// Counts the reports on each staging, for a comparison or a sheet. access.stet decides who sees
// that, and sighting_claims.stet says what it has to be.
part sighting_claims

import ../share/board { Section }
import ../share/names
import ../share/sheet { Sheet, SheetMoment }
import ../share/verdicts { Sighting, Tally, Verdict }
import ./boards
import ./state { HistoryKey, ReportKey, State }

// Every section's tally on the staging before the current one, from all rehearsals.
pub fn on_previous_staging(db: State, play_id: Str, moment_id: Str) -> List<Sighting> {
  claim are_the_previous(db, play_id, moment_id, result)

  moment = db.moments.get((play_id, moment_id)) else return []
  past = moment.earlier.last() else return []
  staging = past.staging.number
  db.sections.keys_in(:under(play_id)).map(key => Sighting {
    staging,
    section_id: key.1,
    tally: earlier_staging_tally(
      db,
      Sightline { play_id, moment_id, section_id: key.1 },
      staging,
      :all,
    ),
  })
}

pub fn sheet(db: State, play_id: Str, number: Int) -> Sheet {
  claim succeeds == has_rehearsal(db, play_id, number)
  claim if succeeds { is_the_sheet(db, play_id, number, result) }

  rehearsal = db.rehearsal(play_id, number)
  sections = boards.sections_of(db, play_id)
  Sheet { rehearsal, sections, moments: moments_of(db, play_id, number, sections) }
}

fn moments_of(db: State, play_id: Str, rehearsal: Int, sections: [Section]) -> List<SheetMoment> {
  proved require sections.all_distinct(section => section.id)
  claim are_the_moments(db, play_id, rehearsal, sections, result)

  var moments = List<SheetMoment>()
  for index, (id, saved) in db.moments_in_order(play_id) {
    moments.push(SheetMoment {
      id,
      number: index + 1,
      details: saved.details,
      signers: names.signers_in(saved.details.signer),
      staging: saved.staging.number,
      sightings: sightings_of(
        db,
        Entry { play_id, moment_id: id, current: saved.staging.number, rehearsal },
        sections,
      ),
    })
  }

  moments
}

// One moment's part of one rehearsal's sheet. `current` is the number of its current staging.
data Entry { play_id: Text, moment_id: Text, current: Int, rehearsal: Int }

fn sightings_of(db: State, entry: Entry, sections: [Section]) -> List<Sighting> {
  proved require sections.all_distinct(section => section.id)
  claim are_the_sightings(db, entry, sections, entry.current, result)

  var found = List<Sighting>()
  for staging in 1..=entry.current {
    invariant are_the_sightings(db, entry, sections, staging - 1, found)

    found.append(on_staging(db, entry, sections, staging))
  }

  found
}

fn on_staging(db: State, entry: Entry, sections: [Section], staging: Int) -> List<Sighting> {
  proved require sections.all_distinct(section => section.id)
  claim every seen in result {
    seen.staging == staging and is_reported(db, entry, sections, seen)
  }

  claim result.strictly_sorted((a, b) => is_listed_before(sections, a, b))
  claim every section in sections {
    if any verdict: Verdict { times_on_sheet(db, entry, section.id, staging, verdict) > 0 } {
      any seen in result { seen.section_id == section.id }
    }
  }

  all = sections.map(it => Sighting {
    staging,
    section_id: it.id,
    tally: tally_of(db, entry, it.id, staging),
  })

  prove every i, seen in all { place_of(sections, seen.section_id) == i }
  prove all.strictly_sorted((a, b) => is_listed_before(sections, a, b))
  all.filter(sighting => sighting.tally.total() > 0)
}

fn tally_of(db: State, entry: Entry, section_id: Str, staging: Int) -> Tally {
  claim every verdict: Verdict {
    result.count(verdict) == times_on_sheet(db, entry, section_id, staging, verdict)
  }

  Entry { play_id, moment_id, current, rehearsal } = entry
  sightline = Sightline { play_id, moment_id, section_id }
  if staging == current {
    current_staging_tally(db, sightline, rehearsal)
  } else {
    earlier_staging_tally(db, sightline, staging, :only(rehearsal))
  }
}

// One moment, as it's seen from one section.
pub data Sightline { play_id: Str, moment_id: Str, section_id: Str }

// A comparison counts an earlier staging's reports from all rehearsals, and a sheet only its own.
pub type Rehearsals = all | only(Int)

fn current_staging_tally(db: State, sightline: Sightline, rehearsal: Int) -> Tally {
  claim every verdict: Verdict {
    result.count(verdict) == times_on_current_staging(db, sightline, rehearsal, verdict)
  }

  Sightline { play_id, moment_id, section_id } = sightline
  rows = db.reports.all().under((play_id, moment_id, section_id, rehearsal)).to_list()
  spec wanted = db.reports.entries().filter(row => is_report_of(row.0, sightline, rehearsal))
  proof same_members_sorted(rows, wanted, (a, b) => a.0 < b.0)
  Tally(rows.map(row => row.1.verdict))
}

fn earlier_staging_tally(
  db: State,
  sightline: Sightline,
  staging: Int,
  rehearsals: Rehearsals,
) -> Tally {
  claim every verdict: Verdict {
    result.count(verdict) == times_on_earlier_staging(db, sightline, staging, rehearsals, verdict)
  }

  Sightline { play_id, moment_id, section_id } = sightline
  rows = match rehearsals {
    :all => db.history.all().under((play_id, moment_id, section_id, staging)).to_list()
    :only(number) =>
      db.history.all().under((play_id, moment_id, section_id, staging, number)).to_list()
  }

  spec wanted =
    db.history.entries().filter(row => is_history_of(row.0, sightline, staging, rehearsals))
  prove every row in rows { is_history_of(row.0, sightline, staging, rehearsals) }
  proof same_members_sorted(rows, wanted, (a, b) => a.0 < b.0)
  Tally(rows.map(row => row.1.verdict))
}
