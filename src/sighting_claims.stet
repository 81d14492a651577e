// What the claims in sightings.stet say, in terms of the saved rows. None of this runs.
part of sightings

// ## What a comparison has to show

// Each section is there once, with the history of the last staging that was replaced.
pub spec fn are_the_previous(
  db: State,
  play_id: Str,
  moment_id: Str,
  sightings: [Sighting],
) -> Bool {
  past = db.moments.row((play_id, moment_id))?.earlier.last() else return sightings.is_empty()
  sightings.map(it => it.section_id) == db.sections.keys_in(:under(play_id)).map(key => key.1)
    and every seen in sightings {
      seen.staging == past.staging.number and every verdict: Verdict {
        seen.tally.count(verdict) == boards.times_on_staging(
          db,
          (play_id, moment_id, seen.section_id, seen.staging),
          verdict,
        )
      }
    }
}

// ## What a sheet has to show

pub spec fn has_rehearsal(db: State, play_id: Str, number: Int) -> Bool {
  db.plays.row(play_id) is some(play)
    and (play.rehearsal.number == number or any closed in play.closed { closed.number == number })
}

pub spec fn is_the_sheet(db: State, play_id: Str, number: Int, sheet: Sheet) -> Bool {
  play = db.plays.row(play_id) else return false
  (play.closed + [play.rehearsal]).first_where(it => it.number == number) == sheet.rehearsal
    and boards.are_the_sections(db, play_id, sheet.sections)
    and are_the_moments(db, play_id, number, sheet.sections, sheet.moments)
}

// Each of the play's moments is there once, in the order of the story.
spec fn are_the_moments(
  db: State,
  play_id: Str,
  rehearsal: Int,
  sections: [Section],
  moments: [SheetMoment],
) -> Bool {
  story = db.moments_in_order(play_id)
  moments.size == story.size and every index, moment in moments {
    (id, saved) = story[index]
    entry = Entry { play_id, moment_id: id, current: saved.staging.number, rehearsal }
    (moment.id, moment.number, moment.staging) == (id, index + 1, saved.staging.number)
      and moment.details == saved.details
      and moment.signer_key == state.as_it_reads(saved.details.signer)
      and moment.sightings == watched_up_to(db, entry, sections, entry.current)
  }
}

// The stagings up to `last`, oldest first, each from the sections that reported on it.
spec fn watched_up_to(db: State, entry: Entry, sections: [Section], last: Int) -> [Sighting] {
  if last < 1 { return [] }
  all = sections.map(it => Sighting {
    staging: last,
    section_id: it.id,
    tally: tally_of(db, entry, it.id, last),
  })

  watched_up_to(db, entry, sections, last - 1) + all.filter(sighting => sighting.tally.total() > 0)
}

// This counts the reports of the entry's rehearsal, and of no other.
spec fn times_on_sheet(
  db: State,
  entry: Entry,
  section_id: Str,
  staging: Int,
  verdict: Verdict,
) -> Int {
  Entry { play_id, moment_id, current, rehearsal } = entry
  if staging == current {
    boards.times_in_rehearsal(db, (play_id, moment_id, section_id, rehearsal), verdict)
  } else {
    boards.times_in_history(db, (play_id, moment_id, section_id, staging, rehearsal), verdict)
  }
}
