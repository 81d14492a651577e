// A director shows every screen which moment is being rehearsed, since they can't sign that across
// a dark house.
import server/backend { Staff, Tx }
import ./state { Call, Play, State }

// With no moment, this ends the run-through.
export mutation call(_: Staff, edit db: State, edit tx: Tx, play_id: Text, moment_id: Text?) {
  claim db.plays.differs_only_at((old db).plays, play_id)
  claim identical(db, State { ..old db, plays: db.plays })

  saved = db.play(play_id)
  if moment_id is some(id) { _ = db.moment(play_id, id) }
  db.plays.put(play_id, Play {
    ..saved,
    call: moment_id.map(id => Call { moment_id: id, at: tx.now }),
  })
}
