// The company's plays.
import calls { Edit, Seen }
import server/backend { Now, Staff, Tx, User }
import ../share/board { Board }
import ../share/play { PlayDetails }
import ./access
import ./boards
import ./roles { Role }
import ./state { Play, ReportKey, State }

export query list(user: User, now: Now, db: State) -> List<Board> {
  claim succeeds == (user.role >= Role.watcher.rank())
  claim if succeeds {
    boards.are_all_the_plays(db, now, user.role >= Role.director.rank(), result)
  }

  access.all_boards(db, user, now)
}

export query one(user: User, now: Now, db: State, id: Text) -> Board {
  claim succeeds == (user.role >= Role.watcher.rank() and db.plays.row(id) is not none)
  claim if succeeds {
    result.id == id and boards.is_faithful(db, now, user.role >= Role.director.rank(), result)
  }

  access.board_of(db, user, id, now)
}

export mutation add(_: Staff, edit db: State, edit tx: Tx, details: PlayDetails) -> Text {
  id = tx.new_id()
  db.plays.insert(id, Play { details })
  id
}

export mutation update(
  _: Staff,
  edit db: State,
  id: Text,
  change: Edit<PlayDetails>,
) -> PlayDetails {
  claim if succeeds { db.plays.row(id)?.details == result }
  claim db.plays.differs_only_at((old db).plays, id)
  claim identical(db, State { ..old db, plays: db.plays })

  saved = db.play(id)
  details = change.over(saved.details)
  db.plays.put(id, Play { ..saved, details })
  details
}

// What a director saw of a play when they chose to remove it.
pub data Removal { id: Text, details: PlayDetails, report_count: Int }

export mutation remove(_: Staff, edit db: State, seen: Seen<Removal>) {
  spec is_removed = succeeds and (old db).plays.row(seen.value.id) is not none

  // All that's in this play goes, and all that's in another stays.
  claim every key: Text {
    identical(
      db.plays.row(key),
      if is_removed and key == seen.value.id { none } else { (old db).plays.row(key) },
    )
  }

  claim every key: (Text, Text) {
    if is_removed and key.0 == seen.value.id {
      db.sections.row(key) is none and db.moments.row(key) is none
    } else {
      identical(db.sections.row(key), (old db).sections.row(key))
        and identical(db.moments.row(key), (old db).moments.row(key))
    }
  }

  claim every key: ReportKey {
    identical(
      db.reports.row(key),
      if is_removed and key.0 == seen.value.id { none } else { (old db).reports.row(key) },
    )
  }

  id = seen.value.id
  saved = db.plays.get(id) else return
  seen.check_unchanged(Removal {
    id,
    details: saved.details,
    report_count: db.reports.count_under(id),
  })

  _ = db.reports.remove_range(:under(id))
  _ = db.moments.remove_range(:under(id))
  _ = db.sections.remove_range(:under(id))
  db.plays.remove(id)
}
