// What the claims in boards.stet say, in terms of the saved rows. None of this runs.
part of boards

// ## What a board has to show

// Each play is there once. Ids sort in the order that they were made, so the newest comes first.
pub spec fn are_all_the_plays(db: State, now: Moment, may_direct: Bool, listed: [Board]) -> Bool {
  are_all_there = every id: Text {
    if db.plays.row(id) is not none {
      any board in listed { board.id == id }
    }
  }

  are_all_there
    and listed.strictly_sorted((a, b) => a.id > b.id)
    and every board in listed { is_faithful(db, now, may_direct, board) }
}

pub spec fn is_faithful(db: State, now: Moment, may_direct: Bool, board: Board) -> Bool {
  opaque
  play = db.plays.row(board.id) else return false
  is_called = play.call is some(call) and now - call.at < 3h
  board.details == play.details
    and board.rehearsal == play.rehearsal
    and board.closed == play.closed
    and board.may_direct == may_direct
    and board.on_stage_id == (if is_called { play.call?.moment_id } else { none })
    and are_the_sections(db, board.id, board.sections)
    and are_the_moments(db, board.id, board.moments)
    and every moment in board.moments { has_its_tallies(db, board.id, moment, board.sections) }
}

// Each of the play's sections is there once, from front to back and then from left to right.
pub spec fn are_the_sections(db: State, play_id: Str, sections: [Section]) -> Bool {
  are_saved = every section in sections {
    db.sections.row((play_id, section.id)) is some(saved)
      and section.details == saved.details
      and section.placing == saved.placing
      and section.history_count == min(history_from(db, play_id, section.id), 1 << 50)
  }

  are_all_there = every id: Text {
    if db.sections.row((play_id, id)) is not none {
      any section in sections { section.id == id }
    }
  }

  are_saved and are_all_there and sections.strictly_sorted(is_listed_before)
}

// An index counts no higher than 1 << 50, which no server's memory could hold.
pub spec fn history_from(db: State, play_id: Str, section_id: Str) -> Int {
  db.history.rows_with(it => it.section, (play_id, section_id)).size()
}

pub spec fn is_listed_before(a: Section, b: Section) -> Bool {
  if a.details.tier != b.details.tier { return Int(a.details.tier) < Int(b.details.tier) }
  if a.details.from != b.details.from { return Int(a.details.from) < Int(b.details.from) }
  a.id < b.id
}

// Each of the play's moments is there once, numbered in the order of the story.
spec fn are_the_moments(db: State, play_id: Str, moments: [SignedMoment]) -> Bool {
  are_saved = every index, moment in moments {
    db.moments.row((play_id, moment.id)) is some(saved)
      and moment.number == index + 1
      and moment.details == saved.details
      and moment.staging == saved.staging
      and moment.earlier == saved.earlier
      and moment.history_count == db.history.count_in(:under((play_id, moment.id)))
  }

  are_all_there = every id: Text {
    if db.moments.row((play_id, id)) is not none {
      any moment in moments { moment.id == id }
    }
  }

  are_in_order = every j in 0..moments.size {
    every i in 0..j { db.comes_before(play_id, moments[i].id, moments[j].id) }
  }

  are_saved and are_all_there and are_in_order
}

// This looks each tally up as the page does.
spec fn has_its_tallies(
  db: State,
  play_id: Str,
  moment: SignedMoment,
  sections: [Section],
) -> Bool {
  are_right = every section in sections {
    is_the_tally(db, play_id, moment.id, section.id, moment.tally(section))
  }

  are_right and moment.tallies.keys() == sections.map(section => section.id)
}

// Tally's claims say this of a list of verdicts. This says it of the reports that are saved.
spec fn is_the_tally(
  db: State,
  play_id: Str,
  moment_id: Str,
  section_id: Str,
  tally: Tally,
) -> Bool {
  has_report = was_watched(db, play_id, moment_id, section_id)
  has_trouble = had_trouble(db, play_id, moment_id, section_id)
  (tally.outcome() == :clear) == (has_report and not has_trouble)
    and (tally.outcome() == :lost) == has_trouble
    and every verdict: Verdict {
      tally.count(verdict) == times_given(db, play_id, moment_id, section_id, verdict)
    }
}

pub spec fn times_given(
  db: State,
  play_id: Str,
  moment_id: Str,
  section_id: Str,
  verdict: Verdict,
) -> Int {
  db.reports.entries().count(row => {
    row.0.0 == play_id
      and row.0.1 == moment_id
      and row.0.2 == section_id
      and row.1.verdict == verdict
  })
}

// `by` is a rehearsal's number and a watcher's id.
spec fn reported(
  db: State,
  play_id: Str,
  moment_id: Str,
  section_id: Str,
  by: (Int, Text),
) -> Verdict? {
  db.reports.row((play_id, moment_id, section_id, by.0, by.1))?.verdict
}

spec fn was_watched(db: State, play_id: Str, moment_id: Str, section_id: Str) -> Bool {
  any by: (Int, Text) { reported(db, play_id, moment_id, section_id, by) is not none }
}

pub spec fn had_trouble(db: State, play_id: Str, moment_id: Str, section_id: Str) -> Bool {
  any by: (Int, Text) {
    reported(db, play_id, moment_id, section_id, by) is some(verdict) and verdict != :clear
  }
}

// ## What a board doesn't show

// Whether these differ only in who gave each verdict, when, and with what note.
pub spec fn have_same_counts(one: State, other: State) -> Bool {
  has_as_much_history = every at: (Text, Text) {
    one.history.count_in(:under(at)) == other.history.count_in(:under(at))
      and history_from(one, at.0, at.1) == history_from(other, at.0, at.1)
  }

  identical(other, State { ..one, reports: other.reports, history: other.history })
    and has_as_much_history
    and every at: (Text, Text, Text, Verdict) {
      times_given(one, at.0, at.1, at.2, at.3) == times_given(other, at.0, at.1, at.2, at.3)
    }
}

pub proof fn only_counts_show(
  one: State,
  other: State,
  now: Moment,
  may_direct: Bool,
  a: Board,
  b: Board,
) {
  require have_same_counts(one, other) and a.id == b.id
  require is_faithful(one, now, may_direct, a) and is_faithful(other, now, may_direct, b)
  claim identical(a, b)

  same_members_sorted(a.sections, b.sections, is_listed_before)
  same_members_sorted(
    a.moments.map(it => it.id),
    b.moments.map(it => it.id),
    (x, y) => one.comes_before(a.id, x, y),
  )
  prove every i, moment in a.moments { identical(moment, b.moments[i]) } by {
    prove moment.id == b.moments[i].id
    tallies_agree(one, other, a.id, a.sections, moment, b.moments[i])
  }
}

proof fn tallies_agree(
  one: State,
  other: State,
  play_id: Str,
  sections: [Section],
  a: SignedMoment,
  b: SignedMoment,
) {
  require have_same_counts(one, other) and a.id == b.id
  require has_its_tallies(one, play_id, a, sections)
    and has_its_tallies(other, play_id, b, sections)
  claim identical(a.tallies, b.tallies)

  maps_go_by_entries()

  prove every section in sections { a.tally(section) == b.tally(section) } by {
    prove every verdict: Verdict {
      a.tally(section).count(verdict) == b.tally(section).count(verdict)
    }

    prove Verdict.all.all(
      verdict => a.tally(section).count(verdict) == b.tally(section).count(verdict)
    )
  }
}

pub proof fn only_counts_show_in_all(
  one: State,
  other: State,
  now: Moment,
  may_direct: Bool,
  a: [Board],
  b: [Board],
) {
  require have_same_counts(one, other)
  require are_all_the_plays(one, now, may_direct, a)
    and are_all_the_plays(other, now, may_direct, b)
  claim identical(a, b)

  same_members_sorted(a.map(it => it.id), b.map(it => it.id), (x, y) => x > y)
  prove every i, board in a { identical(board, b[i]) } by {
    only_counts_show(one, other, now, may_direct, board, b[i])
  }
}
