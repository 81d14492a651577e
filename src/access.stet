// Who may see what. Queries and mutations get their rows from these functions, and don't test the
// user themselves. An export that's only for directors takes `Staff`.
import calls
import server/backend { User }
import ./roles { Role }
import ./state { Play, State }

pub fn is_director(user: User) -> Bool { user.role >= Role.director.rank() }
pub fn is_admin(user: User) -> Bool { user.role >= Role.admin.rank() }

fn check_let_in(user: User) {
  if user.role < Role.watcher.rank() {
    fail calls.forbidden("You've joined. Ask a director to let you in.").with_code("waiting")
  }
}

// The newest comes first.
pub fn plays(db: State, user: User) -> List<(Text, Play)> {
  claim succeeds == (user.role >= Role.watcher.rank())

  check_let_in(user)
  db.plays.all().reversed().to_list()
}
