// What the claims in sightings.stet say, in terms of the saved rows. None of this runs.
part of sightings

// ## How many times a verdict was given

spec fn times_on_current_staging(
  db: State,
  sightline: Sightline,
  rehearsal: Int,
  verdict: Verdict,
) -> Int {
  db.reports.entries()
    .count(row => is_report_of(row.0, sightline, rehearsal) and row.1.verdict == verdict)
}

spec fn is_report_of(key: ReportKey, sightline: Sightline, rehearsal: Int) -> Bool {
  (play_id, moment_id, section_id, its_rehearsal, _) = key
  Sightline { play_id, moment_id, section_id } == sightline and its_rehearsal == rehearsal
}

pub spec fn times_on_earlier_staging(
  db: State,
  sightline: Sightline,
  staging: Int,
  rehearsals: Rehearsals,
  verdict: Verdict,
) -> Int {
  db.history.entries()
    .count(row => is_history_of(row.0, sightline, staging, rehearsals) and row.1.verdict == verdict)
}

pub spec fn is_history_of(
  key: HistoryKey,
  sightline: Sightline,
  staging: Int,
  rehearsals: Rehearsals,
) -> Bool {
  (play_id, moment_id, section_id, its_staging, its_rehearsal, _) = key
  Sightline { play_id, moment_id, section_id } == sightline
    and its_staging == staging
    and (rehearsals == :all or rehearsals == :only(its_rehearsal))
}

// ## What a comparison has to show

// Each section is there once, with the history of the last staging that was replaced.
pub spec fn are_the_previous(
  db: State,
  play_id: Str,
  moment_id: Str,
  sightings: [Sighting],
) -> Bool {
  past = db.moments.row((play_id, moment_id))?.earlier.last() else return sightings.is_empty()
  sightings.map(it => it.section_id) == db.sections.keys_in(:under(play_id)).map(key => key.1)
    and every seen in sightings {
      seen.staging == past.staging.number and every verdict: Verdict {
        sightline = Sightline { play_id, moment_id, section_id: seen.section_id }
        seen.tally.count(verdict)
          == times_on_earlier_staging(db, sightline, seen.staging, :all, verdict)
      }
    }
}

// ## What a sheet has to show

pub spec fn has_rehearsal(db: State, play_id: Str, number: Int) -> Bool {
  db.plays.row(play_id) is some(play)
    and (play.rehearsal.number == number or any closed in play.closed { closed.number == number })
}

pub spec fn is_the_sheet(db: State, play_id: Str, number: Int, sheet: Sheet) -> Bool {
  opaque
  play = db.plays.row(play_id) else return false
  (play.closed + [play.rehearsal]).first_where(it => it.number == number) == sheet.rehearsal
    and boards.are_the_sections(db, play_id, sheet.sections)
    and are_the_moments(db, play_id, number, sheet.sections, sheet.moments)
}

// Each of the play's moments is there once, in the order of the story.
spec fn are_the_moments(
  db: State,
  play_id: Str,
  rehearsal: Int,
  sections: [Section],
  moments: [SheetMoment],
) -> Bool {
  story = db.moments_in_order(play_id)
  moments.size == story.size and every index, moment in moments {
    (id, saved) = story[index]
    entry = Entry { play_id, moment_id: id, current: saved.staging.number, rehearsal }
    (moment.id, moment.number, moment.staging) == (id, index + 1, saved.staging.number)
      and moment.details == saved.details
      and moment.signers == names.signers_in(saved.details.signer)
      and are_the_sightings(db, entry, sections, entry.current, moment.sightings)
  }
}

// Each section that reported on one of the stagings up to `last` is there once for that staging.
spec fn are_the_sightings(
  db: State,
  entry: Entry,
  sections: [Section],
  last: Int,
  sightings: [Sighting],
) -> Bool {
  are_right = every seen in sightings {
    1 <= seen.staging <= last and is_reported(db, entry, sections, seen)
  }

  are_all_there = every staging in 1..=last {
    every section in sections {
      if any verdict: Verdict { times_on_sheet(db, entry, section.id, staging, verdict) > 0 } {
        any seen in sightings { seen.staging == staging and seen.section_id == section.id }
      }
    }
  }

  are_right
    and are_all_there
    and sightings.strictly_sorted((a, b) => is_listed_before(sections, a, b))
}

spec fn is_reported(db: State, entry: Entry, sections: [Section], seen: Sighting) -> Bool {
  is_in_house = any section in sections { section.id == seen.section_id }
  is_in_house and seen.tally.total() > 0 and every verdict: Verdict {
    seen.tally.count(verdict) == times_on_sheet(db, entry, seen.section_id, seen.staging, verdict)
  }
}

// By staging, oldest first, and then in the order of the house.
spec fn is_listed_before(sections: [Section], a: Sighting, b: Sighting) -> Bool {
  if a.staging != b.staging { return a.staging < b.staging }
  place_of(sections, a.section_id) < place_of(sections, b.section_id)
}

spec fn place_of(sections: [Section], id: Str) -> Int {
  sections.find_where(it => it.id == id) else -1
}

// This counts the reports of the entry's rehearsal, and of no other.
spec fn times_on_sheet(
  db: State,
  entry: Entry,
  section_id: Str,
  staging: Int,
  verdict: Verdict,
) -> Int {
  Entry { play_id, moment_id, current, rehearsal } = entry
  sightline = Sightline { play_id, moment_id, section_id }
  if staging == current {
    times_on_current_staging(db, sightline, rehearsal, verdict)
  } else {
    times_on_earlier_staging(db, sightline, staging, :only(rehearsal), verdict)
  }
}

// ## What neither of them shows

// Whether these differ only in who gave each verdict, when in its rehearsal, and with what note.
pub spec fn have_same_counts(one: State, other: State) -> Bool {
  have_same_reports = every count: (Sightline, Int, Verdict) {
    (sightline, rehearsal, verdict) = count
    times_on_current_staging(one, sightline, rehearsal, verdict)
      == times_on_current_staging(other, sightline, rehearsal, verdict)
  }

  have_same_history = every count: (Sightline, Int, Rehearsals, Verdict) {
    (sightline, staging, rehearsals, verdict) = count
    times_on_earlier_staging(one, sightline, staging, rehearsals, verdict)
      == times_on_earlier_staging(other, sightline, staging, rehearsals, verdict)
  }

  boards.have_same_counts(one, other) and have_same_reports and have_same_history
}

proof fn tallies_go_by_counts(a: Tally, b: Tally) {
  require every verdict: Verdict { a.count(verdict) == b.count(verdict) }
  claim a == b

  prove Verdict.all.all(verdict => a.count(verdict) == b.count(verdict))
}

pub proof fn only_counts_show_in_previous(
  one: State,
  other: State,
  play_id: Str,
  moment_id: Str,
  a: [Sighting],
  b: [Sighting],
) {
  require have_same_counts(one, other)
  require are_the_previous(one, play_id, moment_id, a)
    and are_the_previous(other, play_id, moment_id, b)
  claim identical(a, b)

  prove every i, seen in a { seen == b[i] } by {
    prove seen.section_id == b[i].section_id
    tallies_go_by_counts(seen.tally, b[i].tally)
  }
}

pub proof fn only_counts_show_on_sheet(
  one: State,
  other: State,
  play_id: Str,
  number: Int,
  a: Sheet,
  b: Sheet,
) {
  require have_same_counts(one, other)
  require is_the_sheet(one, play_id, number, a) and is_the_sheet(other, play_id, number, b)
  claim identical(a, b)

  same_members_sorted(a.sections, b.sections, boards.is_listed_before)
  prove identical(one.moments_in_order(play_id), other.moments_in_order(play_id))
  prove every i, moment in a.moments { identical(moment, b.moments[i]) } by {
    entry = Entry { play_id, moment_id: moment.id, current: moment.staging, rehearsal: number }
    sightings_agree(one, other, entry, a.sections, moment.sightings, b.moments[i].sightings)
  }
}

proof fn sightings_agree(
  one: State,
  other: State,
  entry: Entry,
  sections: [Section],
  a: [Sighting],
  b: [Sighting],
) {
  require have_same_counts(one, other)
  require are_the_sightings(one, entry, sections, entry.current, a)
    and are_the_sightings(other, entry, sections, entry.current, b)
  claim identical(a, b)

  prove every seen in a { b.has(seen) } by { is_among(one, other, entry, sections, seen, b) }
  prove every seen in b { a.has(seen) } by { is_among(other, one, entry, sections, seen, a) }

  same_members_sorted(a, b, (x, y) => is_listed_before(sections, x, y))
}

proof fn is_among(
  one: State,
  other: State,
  entry: Entry,
  sections: [Section],
  seen: Sighting,
  all: [Sighting],
) {
  require every verdict: Verdict {
    times_on_sheet(one, entry, seen.section_id, seen.staging, verdict)
      == times_on_sheet(other, entry, seen.section_id, seen.staging, verdict)
  }

  require 1 <= seen.staging <= entry.current and is_reported(one, entry, sections, seen)
  require are_the_sightings(other, entry, sections, entry.current, all)
  claim all.has(seen)

  prove Verdict.all.any(verdict => seen.tally.count(verdict) > 0)
  prove every it in all {
    it.staging != seen.staging or it.section_id != seen.section_id or it == seen
  } by {
    if it.staging == seen.staging and it.section_id == seen.section_id {
      tallies_go_by_counts(it.tally, seen.tally)
    }
  }
}
