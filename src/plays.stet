// The company's plays.
import server/backend { Staff, Tx, User }
import ../share/board { Board }
import ../share/play { PlayDetails }
import ./access
import ./state { Play, State }

export query list(user: User, db: State) -> List<Board> { access.all_boards(db, user) }

export query one(user: User, db: State, id: Text) -> Board { access.board_of(db, user, id) }

export mutation add(_: Staff, edit db: State, edit tx: Tx, details: PlayDetails) -> Text {
  id = tx.new_id()
  db.plays.insert(id, Play { details })
  id
}
