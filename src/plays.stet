// The company's plays.
import calls { Edit, Seen }
import server/backend { Now, Staff, Tx, User }
import ../share/board { Board }
import ../share/play { PlayDetails }
import ./access
import ./boards
import ./roles { Role }
import ./state { Play, State }

export query list(user: User, now: Now, db: State) -> List<Board> {
  claim succeeds == (user.role >= Role.watcher.rank())
  claim if succeeds {
    boards.are_all_the_plays(db, now, user.role >= Role.director.rank(), result)
  }

  access.all_boards(db, user, now)
}

export query one(user: User, now: Now, db: State, id: Text) -> Board {
  claim succeeds == (user.role >= Role.watcher.rank() and db.plays.row(id) is not none)
  claim if succeeds {
    result.id == id and boards.is_faithful(db, now, user.role >= Role.director.rank(), result)
  }

  access.board_of(db, user, id, now)
}

export mutation add(_: Staff, edit db: State, edit tx: Tx, details: PlayDetails) -> Text {
  id = tx.new_id()
  db.plays.insert(id, Play { details })
  id
}

export mutation update(
  _: Staff,
  edit db: State,
  id: Text,
  change: Edit<PlayDetails>,
) -> PlayDetails {
  saved = db.play(id)
  details = change.over(saved.details)
  db.plays.put(id, Play { ..saved, details })
  details
}

// What a director saw of a play when they chose to remove it.
pub data Removal { id: Text, details: PlayDetails, report_count: Int }

export mutation remove(_: Staff, edit db: State, seen: Seen<Removal>) {
  id = seen.value.id
  saved = db.plays.get(id) else return
  seen.check_unchanged(Removal {
    id,
    details: saved.details,
    report_count: db.reports.count_under(id),
  })

  _ = db.reports.remove_range(:under(id))
  _ = db.moments.remove_range(:under(id))
  _ = db.sections.remove_range(:under(id))
  db.plays.remove(id)
}
