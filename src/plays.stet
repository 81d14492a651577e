// The company's plays.
import server/backend { Staff, Tx, User }
import ../share/play { PlayDetails }
import ./access
import ./state { Play, State }

pub data ListedPlay { key id: Text, details: PlayDetails }

export query list(user: User, db: State) -> List<ListedPlay> {
  access.plays(db, user).map(((id, play)) => ListedPlay { id, details: play.details })
}

export mutation add(_: Staff, edit db: State, edit tx: Tx, details: PlayDetails) -> Text {
  id = tx.new_id()
  db.plays.insert(id, Play { details })
  id
}
