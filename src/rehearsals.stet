// Each rehearsal has a sheet, and a director closes one by starting the next.
import calls { Seen }
import server/backend { Staff, Tx, User }
import ../share/rehearsal { Rehearsal }
import ../share/sheet { Sheet }
import ../share/staging { Label }
import ./access
import ./roles { Role }
import ./sightings
import ./state { State }

export query sheet(user: User, db: State, play_id: Text, number: Int) -> Sheet {
  claim succeeds
    == (user.role >= Role.watcher.rank() and sightings.has_rehearsal(db, play_id, number))
  claim if succeeds { sightings.is_the_sheet(db, play_id, number, result) }

  access.sheet_of(db, user, play_id, number)
}

// `seen` is the number of the rehearsal that's being closed. So if two directors close the same
// one, the second doesn't close the one that the first has just started.
export mutation start(
  _: Staff,
  edit db: State,
  edit tx: Tx,
  play_id: Text,
  seen: Seen<Int>,
  label: Label,
) {
  claim succeeds == ((old db).plays.row(play_id)?.rehearsal.number == seen.value)
  claim if fails { identical(db, old db) }

  claim if succeeds {
    (old db).plays.row(play_id) is some(was)
      and db.plays.row(play_id) is some(now)
      and now.rehearsal == Rehearsal { number: now.rehearsal.number, label, since: tx.now }
      and now.rehearsal.number == was.rehearsal.number + 1
      and now.closed == was.closed + [was.rehearsal]
      and now.call is none
      and now.details == was.details
  }

  // It touches no report, section or moment, so every section's result stays as it was.
  claim db.plays.differs_only_at((old db).plays, play_id)
  claim identical(db, State { ..old db, plays: db.plays })

  var play = db.play(play_id)
  seen.check_unchanged(play.rehearsal.number, message: already_closed)
  play.closed.push(play.rehearsal)
  play.rehearsal = Rehearsal { number: play.rehearsal.number + 1, label, since: tx.now }
  play.call = none
  db.plays.put(play_id, play)
}

const already_closed =
  "Someone has just closed that rehearsal and started the next, so you don't need to."
