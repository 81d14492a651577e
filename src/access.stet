// Who may see what. Queries and mutations get their rows from these functions, and don't test the
// user themselves.
import server/backend { User }
import ./state { Play, State }

// The newest comes first.
pub fn plays(db: State, _user: User) -> List<(Text, Play)> { db.plays.all().reversed().to_list() }
