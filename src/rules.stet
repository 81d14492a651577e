// The rules in NOTES.md that are about saved rows. A change that breaks one saves nothing. Those
// with a `proved require` are also proved for every mutation, including any that's added later.
part of state

pub State is saved_state.Stored {
  keeps_members = true
  keeps_jobs = true
  staff_role = Role.director.rank()  // The lowest rank for an export that takes `Staff`.

  fn rules(before: State, after: State, edit tx: saved_state.Tx) {
    // A new table won't compile until it's listed here.
    State { names, plays, sections, moments, reports, history } = after
    is_director = tx.role >= Role.director.rank()

    only_own_name = names.all_changes(before.names, (member_id, _, _) => member_id == tx.user_id)
    tx.guard_rule("only a director can set someone else's name", only_own_name or is_director)

    // This can't be an invariant, since the first release allowed "Rear  left" beside "Rear left".
    tx.guard_rule(
      "no two sections' names read the same",
      never_clash(before, after, have_same_name),
    )

    is_setup_unchanged = plays.all_changes(before.plays, (_, _, _) => false)
      and sections.all_changes(before.sections, (_, _, _) => false)
      and moments.all_changes(before.moments, (_, _, _) => false)
    kept_setup =
      tx.keeps_rule("only a director can set up a play", is_director or is_setup_unchanged)
    proved require kept_setup

    kept_rehearsals =
      tx.keeps_rule("a rehearsal only gives way to the next", rehearsals_go_forward(before, after))
    proved require kept_rehearsals

    kept_stagings =
      tx.keeps_rule("a staging only gives way to the next", stagings_go_forward(before, after))
    proved require kept_stagings

    kept_places = tx.keeps_rule("a moved section starts unwatched", moves_start_over(before, after))
    proved require kept_places

    only_own_reports = reports.all_changes(before.reports, (key, _, report) => {
      (_, _, _, _, watcher_id) = key
      watcher_id == tx.user_id or (report is none and is_cleared(before, after, key))
    })

    kept_reports = tx.keeps_rule("only its watcher can make or change a report", only_own_reports)
    proved require kept_reports

    is_in_time = reports.all_changes(before.reports, (key, _, report) => {
      (play_id, _, _, rehearsal, _) = key
      report is none or plays.get(play_id)?.rehearsal.number == rehearsal
    })

    kept_closed =
      tx.keeps_rule("a closed rehearsal's reports aren't added to or edited", is_in_time)
    proved require kept_closed

    kept_restaged =
      tx.keeps_rule("a restaging keeps its reports as history", become_history(before, after))
    proved require kept_restaged

    is_history_fixed = history.all_changes(before.history, (key, was, report) => {
      if report is none { return is_deleted(before, after, key.0, key.1, key.2) }
      was is none and report == restaged_report(before, after, key)
    })

    kept_history =
      tx.keeps_rule("nobody adds to history, edits it or takes it back", is_history_fixed)
    proved require kept_history

    is_let_in =
      tx.role >= Role.watcher.rank() or reports.all_changes(before.reports, (_, _, _) => false)
    kept_let_in = tx.keeps_rule("nobody reports until they've been let in", is_let_in)
    proved require kept_let_in

    // The invariants below only look at the rows that changed. This is about all of them.
    if not tx.skips_proof {
      proved require if before.is_valid() { after.is_valid() }
    }
  }

  // These are also tested on all of the saved rows when a new release starts.
  fn invariants(before: State, after: State, edit checks: saved_state.Checks) {
    checks.guard_rule(
      "no two sections overlap",
      never_clash(before, after, (a, b) => a.overlaps(b)),
    )

    // No release has allowed two names that differ only in capitals, or in the space around them.
    have_own_names =
      never_clash(before, after, (a, b) => unicode.name_key(a.name) == unicode.name_key(b.name))
    checks.guard_rule("no two sections have the same name", have_own_names)

    kept_in_play =
      checks.keeps_rule("nothing is added to a play that has gone", are_in_a_play(before, after))
    proved require kept_in_play

    kept_play = checks.keeps_rule("a play's rows go with it", go_with_play(before, after))
    proved require kept_play

    kept_current =
      checks.keeps_rule("a report is on the current staging", are_current(before, after))
    proved require kept_current

    kept_cleared =
      checks.keeps_rule("a moment's reports go with its staging", go_with_staging(before, after))
    proved require kept_cleared

    kept_section =
      checks.keeps_rule("a section's reports go with it", go_with_section(before, after))
    proved require kept_section

    // This is proved as part of is_valid, since it takes a valid report to make valid history.
    checks.guard_rule("history is on an earlier staging", is_past(before, after))
  }
}

// Every report is on its moment's current staging, all history is on an earlier one, and no row
// outlives what it belongs to.
spec fn State.is_valid(self) -> Bool {
  are_in_plays = every key: (Text, Text) {
    if @sections.row(key) is not none or @moments.row(key) is not none {
      @plays.row(key.0) is not none
    }
  }

  is_history_past = every key: HistoryKey {
    (play_id, moment_id, section_id, staging, _, _) = key
    if @history.row(key) is not none {
      @moments.row((play_id, moment_id)) is some(moment)
        and staging < moment.staging.number
        and @sections.row((play_id, section_id)) is not none
    }
  }

  are_in_plays and is_history_past and every key: ReportKey {
    if @reports.row(key) is some(report) {
      @moments.row((key.0, key.1))?.staging.number == report.staging
        and @sections.row((key.0, key.2)) is not none
    }
  }
}

pub proof fn new_state_is_valid() { claim State {}.is_valid() }

// Whether no section that was added or edited clashes with another of its play's.
fn never_clash(
  before: State,
  after: State,
  clash: fn(SectionDetails, SectionDetails) -> Bool,
) -> Bool {
  after.sections.all_changes(before.sections, (key, _, new_section) => {
    section = new_section?.details else return true
    not after.other_sections(key.0, key.1).any(other => clash(other, section))
  })
}

fn are_in_a_play(before: State, after: State) -> Bool {
  State { plays, sections, moments, .. } = after
  sections.all_changes(before.sections, (key, was, _) => was is not none or plays.has(key.0))
    and moments.all_changes(before.moments, (key, was, _) => was is not none or plays.has(key.0))
}

fn State.staging_number(self, play_id: Str, moment_id: Str) -> Int? {
  @moments.get((play_id, moment_id))?.staging.number
}

fn rehearsals_go_forward(before: State, after: State) -> Bool {
  after.plays.all_changes(before.plays, (_, old_play, new_play) => {
    was = old_play else return true
    play = new_play else return true
    if play.rehearsal == was.rehearsal { return play.closed == was.closed }
    play.rehearsal.number - 1 == was.rehearsal.number
      and play.closed == was.closed + [was.rehearsal]
  })
}

fn stagings_go_forward(before: State, after: State) -> Bool {
  after.moments.all_changes(before.moments, (_, old_moment, new_moment) => {
    was = old_moment?.staging else return true
    staging = new_moment?.staging else return true
    staging == was or staging.number > was.number
  })
}

// A move clears the reports that have come, and raises the placing, which refuses any that are on
// their way.
fn moves_start_over(before: State, after: State) -> Bool {
  after.sections.all_changes(before.sections, (key, old_section, new_section) => {
    was = old_section else return true
    section = new_section else return true
    if section.details.has_same_place(was.details) { return section.placing == was.placing }
    section.placing > was.placing and after.report_count_from(key.0, key.1) == 0
  })
}

// Whether this change has ended the staging that a report was on, or moved or removed its section.
fn is_cleared(before: State, after: State, key: ReportKey) -> Bool {
  (play_id, moment_id, section_id, _, _) = key
  before.staging_number(play_id, moment_id) != after.staging_number(play_id, moment_id)
    or is_deleted(before, after, play_id, moment_id, section_id)
}

// Whether the moment or the section has gone, or this change has moved the section.
fn is_deleted(before: State, after: State, play_id: Str, moment_id: Str, section_id: Str) -> Bool {
  section = after.sections.get((play_id, section_id)) else return true
  not after.moments.has((play_id, moment_id))
    or (before.sections.get((play_id, section_id)) is some(was)
      and not section.details.has_same_place(was.details))
}

fn become_history(before: State, after: State) -> Bool {
  after.reports.all_changes(before.reports, (key, was, _) => {
    staging = before.staging_number(key.0, key.1) else return true
    was is none
      or after.staging_number(key.0, key.1) == staging
      or is_deleted(before, after, key.0, key.1, key.2)
      or after.history.get(history_key(key, staging)) == was
  })
}

// The report that belongs under this key, if this change has ended its staging.
fn restaged_report(before: State, after: State, key: HistoryKey) -> Report? {
  (play_id, moment_id, _, staging, _, _) = key
  if before.staging_number(play_id, moment_id) != staging { return none }
  if after.staging_number(play_id, moment_id) == staging { return none }
  before.reports.get(report_key(key))
}

fn is_past(before: State, after: State) -> Bool {
  after.history.all_changes(before.history, (key, _, report) => {
    (play_id, moment_id, section_id, staging, _, _) = key
    report is none
      or (after.staging_number(play_id, moment_id) is some(current)
        and staging < current
        and after.sections.has((play_id, section_id)))
  })
}

fn are_current(before: State, after: State) -> Bool {
  after.reports.all_changes(before.reports, (key, _, new_report) => {
    report = new_report else return true
    (play_id, moment_id, section_id, _, _) = key
    after.staging_number(play_id, moment_id) == report.staging
      and after.sections.has((play_id, section_id))
  })
}

fn go_with_play(before: State, after: State) -> Bool {
  after.plays.all_changes(before.plays, (id, _, play) => {
    play is not none or (after.sections.count_under(id) == 0 and after.moments.count_under(id) == 0)
  })
}

fn go_with_staging(before: State, after: State) -> Bool {
  after.moments.all_changes(before.moments, (key, was, moment) => {
    if moment is none and after.history.count_under(key) > 0 { return false }
    was is none
      or was?.staging.number == moment?.staging.number
      or after.reports.count_under(key) == 0
  })
}

fn go_with_section(before: State, after: State) -> Bool {
  after.sections.all_changes(before.sections, (key, _, section) => {
    section is not none or after.report_count_from(key.0, key.1) == 0
  })
}
