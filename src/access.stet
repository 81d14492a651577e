// Who may see what. Queries and mutations get their rows from these functions, and don't test the
// user themselves. An export that's only for directors takes `Staff`.
import calls
import server/backend { User }
import ../share/board { Board }
import ./boards
import ./roles { Role }
import ./state { Report, ReportKey, State }

pub fn is_director(user: User) -> Bool { user.role >= Role.director.rank() }
pub fn is_admin(user: User) -> Bool { user.role >= Role.admin.rank() }

fn check_let_in(user: User) {
  if user.role < Role.watcher.rank() {
    fail calls.forbidden("You've joined. Ask a director to let you in.").with_code("waiting")
  }
}

// The newest comes first.
pub fn all_boards(db: State, user: User) -> List<Board> {
  claim if succeeds { user.role >= Role.watcher.rank() }

  check_let_in(user)
  var found = List<Board>()
  for id in db.plays.all().reversed().keys() { found.push(board_of(db, user, id)) }
  found
}

pub fn board_of(db: State, user: User, play_id: Str) -> Board {
  claim if succeeds { user.role >= Role.watcher.rank() }

  check_let_in(user)
  boards.build(db, play_id, may_direct: is_director(user))
}

// The user's reports from one section, each with its moment's id.
pub fn own_reports(db: State, user: User, play_id: Str, section_id: Str) -> List<(Text, Report)> {
  check_let_in(user)
  _ = db.section(play_id, section_id)
  db.moments.keys_in(:under(play_id)).filter_map(((_, moment_id)) => {
    report = try db.reports.get((play_id, moment_id, section_id, user.id))
    (moment_id, report)
  })
}

// The only report that the user may write for this moment and section.
pub fn own_report_key(user: User, play_id: Str, moment_id: Str, section_id: Str) -> ReportKey {
  check_let_in(user)
  (play_id, moment_id, section_id, user.id)
}
