// Who may see what. Queries and mutations get their rows from these functions, and don't test the
// user themselves. An export that's only for directors takes `Staff`.
import calls
import server/backend { User }
import ../share/board { Board }
import ./boards
import ./roles { Role }
import ./state { State }

pub fn is_director(user: User) -> Bool { user.role >= Role.director.rank() }
pub fn is_admin(user: User) -> Bool { user.role >= Role.admin.rank() }

fn check_let_in(user: User) {
  if user.role < Role.watcher.rank() {
    fail calls.forbidden("You've joined. Ask a director to let you in.").with_code("waiting")
  }
}

// The newest comes first.
pub fn all_boards(db: State, user: User) -> List<Board> {
  claim if succeeds { user.role >= Role.watcher.rank() }

  check_let_in(user)
  var found = List<Board>()
  for id in db.plays.all().reversed().keys() { found.push(board_of(db, user, id)) }
  found
}

pub fn board_of(db: State, user: User, play_id: Str) -> Board {
  claim if succeeds { user.role >= Role.watcher.rank() }

  check_let_in(user)
  boards.build(db, play_id, may_direct: is_director(user))
}
