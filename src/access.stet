// Who may see what. Queries and mutations get their rows from these functions, and don't test the
// user themselves. An export that's only for directors takes `Staff`.
import calls
import server/backend { User }
import server/private_rows
import ../share/board { Board }
import ../share/play { Remark }
import ../share/sheet { Sheet }
import ../share/verdicts { Sighting }
import ../share/viewpoints { Viewpoint }
import ./boards
import ./roles { Role }
import ./sightings
import ./state { HistoryKey, Report, ReportKey, State }

pub fn is_director(user: User) -> Bool { user.role >= Role.director.rank() }
pub fn is_admin(user: User) -> Bool { user.role >= Role.admin.rank() }

pub fn check_let_in(user: User) {
  if user.role < Role.watcher.rank() {
    fail calls.forbidden("You've joined. Ask a director to let you in.").with_code("waiting")
  }
}

// The newest comes first.
pub fn all_boards(db: State, user: User, now: Moment) -> List<Board> {
  claim succeeds == (user.role >= Role.watcher.rank())
  claim if succeeds {
    boards.are_all_the_plays(db, now, user.role >= Role.director.rank(), result)
  }

  check_let_in(user)
  var found = List<Board>()
  for id in db.plays.all().reversed().keys() { found.push(board_of(db, user, id, now)) }
  found
}

pub fn board_of(db: State, user: User, play_id: Str, now: Moment) -> Board {
  claim succeeds == (user.role >= Role.watcher.rank() and db.plays.row(play_id) is not none)
  claim if succeeds {
    result.id == play_id and boards.is_faithful(db, now, user.role >= Role.director.rank(), result)
  }

  check_let_in(user)
  boards.build(db, play_id, now, may_direct: is_director(user))
}

pub fn previous_staging(db: State, user: User, play_id: Str, moment_id: Str) -> List<Sighting> {
  claim succeeds == (user.role >= Role.watcher.rank())
  claim if succeeds { sightings.are_the_previous(db, play_id, moment_id, result) }

  check_let_in(user)
  sightings.on_previous_staging(db, play_id, moment_id)
}

pub fn sheet_of(db: State, user: User, play_id: Str, rehearsal: Int) -> Sheet {
  claim succeeds
    == (user.role >= Role.watcher.rank() and sightings.has_rehearsal(db, play_id, rehearsal))
  claim if succeeds { sightings.is_the_sheet(db, play_id, rehearsal, result) }

  check_let_in(user)
  sightings.sheet(db, play_id, rehearsal)
}

// The user's reports from one section in the current rehearsal, each with its moment's id.
pub fn own_reports(db: State, user: User, play_id: Str, section_id: Str) -> List<(Text, Report)> {
  claim if succeeds {
    every id: Text {
      if db.has_moment(play_id, id)
          and db.current_rehearsal(play_id) is some(current)
          and db.reports.row((play_id, id, section_id, current, user.id)) is not none {
        any row in result { row.0 == id }
      }
    }
  }

  check_let_in(user)
  _ = db.section(play_id, section_id)
  rehearsal = db.play(play_id).rehearsal.number
  db.moments.keys_in(:under(play_id)).filter_map(((_, moment_id)) => {
    report = try db.reports.get((play_id, moment_id, section_id, rehearsal, user.id))
    (moment_id, report)
  })
}

// The only report that the user may write for this moment and section in this rehearsal.
pub fn own_report_key(user: User, at: Viewpoint) -> ReportKey {
  check_let_in(user)
  (at.play_id, at.moment_id, at.section_id, at.rehearsal, user.id)
}

// A director may know who made each report on a moment, and a watcher only which are their own.
pub fn signed_reports(
  db: State,
  user: User,
  play_id: Str,
  moment_id: Str,
) -> List<(ReportKey, Report)> {
  claim succeeds == (user.role >= Role.watcher.rank())
  claim if succeeds {
    every (key, _) in result { may_know_of(user, key) }
  }

  // They're this moment's, as they were saved, and none that the user may see is left out.
  claim if succeeds {
    every (key, report) in result {
      key.0 == play_id and key.1 == moment_id and identical(db.reports.row(key), some(report))
    }
  }

  claim if succeeds {
    every key: ReportKey {
      is_on_moment = key.0 == play_id and key.1 == moment_id and db.reports.row(key) is not none
      if is_on_moment and may_know_of(user, key) {
        any row in result { row.0 == key }
      }
    }
  }

  claim if succeeds { result.strictly_sorted((a, b) => a.0 < b.0) }

  // A refusal says no more than that they haven't been let in.
  claim if fails refusal { check_let_in(user) fails usual and identical(refusal, usual) }

  check_let_in(user)
  rows = db.reports.all().under((play_id, moment_id)).to_list()
  prove rows.strictly_sorted((a, b) => a.0 < b.0)
  rows.filter(row => {
    (_, _, _, _, watcher_id) = row.0
    watcher_id == user.id or is_director(user)
  })
}

spec fn may_know_of(user: User, key: ReportKey) -> Bool {
  (_, _, _, _, watcher_id) = key
  watcher_id == user.id or user.role >= Role.director.rank()
}

// The same goes for each report of trouble in a rehearsal, whether or not it has become history.
pub fn signed_troubles(
  db: State,
  user: User,
  play_id: Str,
  rehearsal: Int,
) -> List<(ReportKey, Report)> {
  claim succeeds == (user.role >= Role.watcher.rank())
  claim if succeeds {
    every (key, report) in result { is_on_sheet_for(user, play_id, rehearsal, key, report) }
  }

  claim if fails refusal { check_let_in(user) fails usual and identical(refusal, usual) }

  check_let_in(user)
  past = past_troubles(db, user, play_id, rehearsal)
  past.map(row => (state.report_key(row.0), row.1)) + current_troubles(db, user, play_id, rehearsal)
}

spec fn is_on_sheet_for(
  user: User,
  play_id: Str,
  rehearsal: Int,
  key: ReportKey,
  report: Report,
) -> Bool {
  (its_play_id, _, _, its_rehearsal, _) = key
  (its_play_id, its_rehearsal) == (play_id, rehearsal)
    and report.verdict != :clear
    and may_know_of(user, key)
}

pub fn current_troubles(
  db: State,
  user: User,
  play_id: Str,
  rehearsal: Int,
) -> List<(ReportKey, Report)> {
  claim result.strictly_sorted((a, b) => a.0 < b.0)
  claim every (key, report) in result {
    identical(db.reports.row(key), some(report))
      and is_on_sheet_for(user, play_id, rehearsal, key, report)
  }

  claim every key: ReportKey {
    if db.reports.row(key) is some(report)
        and is_on_sheet_for(user, play_id, rehearsal, key, report) {
      any row in result { row.0 == key }
    }
  }

  rows = db.reports.all().under(play_id).to_list()
  prove rows.strictly_sorted((a, b) => a.0 < b.0)
  rows.filter(row => {
    (_, _, _, its_rehearsal, watcher_id) = row.0
    its_rehearsal == rehearsal and may_see_trouble(user, watcher_id, row.1)
  })
}

pub fn past_troubles(
  db: State,
  user: User,
  play_id: Str,
  rehearsal: Int,
) -> List<(HistoryKey, Report)> {
  claim result.strictly_sorted((a, b) => a.0 < b.0)
  claim every (key, report) in result {
    identical(db.history.row(key), some(report))
      and is_on_sheet_for(user, play_id, rehearsal, state.report_key(key), report)
  }

  claim every key: HistoryKey {
    if db.history.row(key) is some(report)
        and is_on_sheet_for(user, play_id, rehearsal, state.report_key(key), report) {
      any row in result { row.0 == key }
    }
  }

  rows = db.history.all().under(play_id).to_list()
  prove rows.strictly_sorted((a, b) => a.0 < b.0)
  rows.filter(row => {
    (_, _, _, _staging, its_rehearsal, watcher_id) = row.0
    its_rehearsal == rehearsal and may_see_trouble(user, watcher_id, row.1)
  })
}

fn may_see_trouble(user: User, watcher_id: Str, report: Report) -> Bool {
  report.verdict != :clear and (watcher_id == user.id or is_director(user))
}

// This is empty if there's no note, or if the user may not read it.
pub fn note_of(user: User, report: Report) -> Remark {
  claim result.is_empty() or report.note?.owner == user.id or user.role >= Role.director.rank()

  // Its writer and the directors get it as it was written.
  claim if report.note is some(stored)
      and (stored.owner == user.id or user.role >= Role.director.rank()) {
    stored.read(private_rows.read_as(stored.owner))?.text == result
  }

  stored = report.note else return ""
  reader = private_rows.read_as(if is_director(user) { stored.owner } else { user.id })
  stored.read(reader)?.text else ""
}
