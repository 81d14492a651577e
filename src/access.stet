// Who may see what. Queries and mutations get their rows from these functions, and don't test the
// user themselves. An export that's only for directors takes `Staff`.
import calls
import server/backend { User }
import server/private_rows
import ../share/board { Board }
import ../share/play { Remark }
import ./boards
import ./roles { Role }
import ./state { Report, ReportKey, State }

pub fn is_director(user: User) -> Bool { user.role >= Role.director.rank() }
pub fn is_admin(user: User) -> Bool { user.role >= Role.admin.rank() }

fn check_let_in(user: User) {
  if user.role < Role.watcher.rank() {
    fail calls.forbidden("You've joined. Ask a director to let you in.").with_code("waiting")
  }
}

// The newest comes first.
pub fn all_boards(db: State, user: User, now: Moment) -> List<Board> {
  claim succeeds == (user.role >= Role.watcher.rank())
  claim if succeeds { boards.are_all_the_plays(db, result) }

  check_let_in(user)
  var found = List<Board>()
  for id in db.plays.all().reversed().keys() { found.push(board_of(db, user, id, now)) }
  found
}

pub fn board_of(db: State, user: User, play_id: Str, now: Moment) -> Board {
  claim succeeds == (user.role >= Role.watcher.rank() and db.plays.row(play_id) is not none)
  claim if succeeds { result.id == play_id and boards.is_faithful(db, result) }

  check_let_in(user)
  boards.build(db, play_id, now, may_direct: is_director(user))
}

// The user's reports from one section, each with its moment's id.
pub fn own_reports(db: State, user: User, play_id: Str, section_id: Str) -> List<(Text, Report)> {
  check_let_in(user)
  _ = db.section(play_id, section_id)
  db.moments.keys_in(:under(play_id)).filter_map(((_, moment_id)) => {
    report = try db.reports.get((play_id, moment_id, section_id, user.id))
    (moment_id, report)
  })
}

// The only report that the user may write for this moment and section.
pub fn own_report_key(user: User, play_id: Str, moment_id: Str, section_id: Str) -> ReportKey {
  check_let_in(user)
  (play_id, moment_id, section_id, user.id)
}

// A director may know who made each report on a moment, and a watcher only which are their own.
pub fn signed_reports(
  db: State,
  user: User,
  play_id: Str,
  moment_id: Str,
) -> List<(ReportKey, Report)> {
  claim if succeeds {
    every row in result { row.0.3 == user.id or user.role >= Role.director.rank() }
  }

  check_let_in(user)
  rows = db.reports.all().under((play_id, moment_id)).to_list()
  rows.filter(row => row.0.3 == user.id or is_director(user))
}

// This is empty if there's no note, or if the user may not read it.
pub fn note_of(user: User, report: Report) -> Remark {
  claim result.is_empty() or report.note?.owner == user.id or user.role >= Role.director.rank()

  // Its writer and the directors get it as it was written.
  claim if report.note is some(stored)
      and (stored.owner == user.id or user.role >= Role.director.rank()) {
    stored.read(private_rows.read_as(stored.owner))?.text == result
  }

  stored = report.note else return ""
  reader = private_rows.read_as(if is_director(user) { stored.owner } else { user.id })
  stored.read(reader)?.text else ""
}
