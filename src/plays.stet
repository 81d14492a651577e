// The company's plays.
import calls { Edit, Seen }
import server/backend { Now, Staff, Tx, User }
import ../share/board { Board }
import ../share/play { PlayDetails }
import ../share/rehearsal { Rehearsal }
import ../share/removals { PlayRemoval, PlaySetup }
import ./access
import ./boards
import ./roles { Role }
import ./state { HistoryKey, Play, ReportKey, State }

export query list(user: User, now: Now, db: State) -> List<Board> {
  claim succeeds == (user.role >= Role.watcher.rank())
  claim if succeeds {
    boards.are_all_the_plays(db, now, user.role >= Role.director.rank(), result)
  }

  access.all_boards(db, user, now)
}

export query one(user: User, now: Now, db: State, id: Text) -> Board {
  claim succeeds == (user.role >= Role.watcher.rank() and db.plays.row(id) is not none)
  claim if succeeds {
    result.id == id and boards.is_faithful(db, now, user.role >= Role.director.rank(), result)
  }

  access.board_of(db, user, id, now)
}

export mutation add(_: Staff, edit db: State, edit tx: Tx, details: PlayDetails) -> Text {
  id = tx.new_id()
  db.plays.insert(id, Play { details, rehearsal: Rehearsal { since: tx.now } })
  id
}

export mutation update(
  _: Staff,
  edit db: State,
  id: Text,
  change: Edit<PlayDetails>,
) -> PlayDetails {
  claim if succeeds { db.plays.row(id)?.details == result }
  claim db.plays.differs_only_at((old db).plays, id)
  claim identical(db, State { ..old db, plays: db.plays })

  saved = db.play(id)
  details = change.over(saved.details)
  db.plays.put(id, Play { ..saved, details })
  details
}

export mutation remove(_: Staff, now: Now, edit db: State, seen: Seen<PlayRemoval>) {
  spec is_removed = succeeds and (old db).plays.row(seen.value.id) is not none

  // All that's in this play goes, and all that's in another stays.
  claim every key: Text {
    identical(
      db.plays.row(key),
      if is_removed and key == seen.value.id { none } else { (old db).plays.row(key) },
    )
  }

  claim every key: (Text, Text) {
    if is_removed and key.0 == seen.value.id {
      db.sections.row(key) is none and db.moments.row(key) is none
    } else {
      identical(db.sections.row(key), (old db).sections.row(key))
        and identical(db.moments.row(key), (old db).moments.row(key))
    }
  }

  claim every key: ReportKey {
    identical(
      db.reports.row(key),
      if is_removed and key.0 == seen.value.id { none } else { (old db).reports.row(key) },
    )
  }

  claim every key: HistoryKey {
    identical(
      db.history.row(key),
      if is_removed and key.0 == seen.value.id { none } else { (old db).history.row(key) },
    )
  }

  // The director's page had the digest of a setup with all that's saved in it.
  claim if is_removed {
    boards.build(old db, seen.value.id, now, may_direct: true) returns board
      and seen.value == PlayRemoval(board)
      and has_all_the_setup(PlaySetup(board), old db, seen.value.id)
  }

  id = seen.value.id
  if not db.plays.has(id) { return }
  seen.check_unchanged(PlayRemoval(boards.build(db, id, now, may_direct: true)))
  _ = db.reports.remove_range(:under(id))
  _ = db.history.remove_range(:under(id))
  _ = db.moments.remove_range(:under(id))
  _ = db.sections.remove_range(:under(id))
  db.plays.remove(id)
}

// Whether this has the play, and each of its sections and moments, as it's saved.
spec fn has_all_the_setup(seen: PlaySetup, db: State, play_id: Str) -> Bool {
  has_sections = every id: Text {
    if db.sections.row((play_id, id)) is some(saved) {
      any section in seen.sections { section.id == id and section.details == saved.details }
    }
  }

  has_moments = every id: Text {
    if db.moments.row((play_id, id)) is some(saved) {
      any moment in seen.moments {
        moment.id == id
          and moment.details == saved.details
          and moment.staging == saved.staging.number
      }
    }
  }

  db.plays.row(play_id) is some(play)
    and (play.details, play.rehearsal.number) == (seen.details, seen.rehearsal)
    and has_sections
    and has_moments
}
