// A director lists a play's signed moments, in the order of the story.
import calls { Edit, Seen }
import server/backend { Staff, Tx }
import server/store
import ../share/removals { MomentRemoval }
import ../share/staging { MomentDetails, Spot, Staging }
import ./restaging
import ./state { HistoryKey, SignedMoment, State }

type Moments = store.Table<(Text, Text), SignedMoment>

export mutation add(
  _: Staff,
  edit db: State,
  edit tx: Tx,
  play_id: Text,
  details: MomentDetails,
  spot: Spot,
) -> Text {
  claim succeeds == ((old db).plays.row(play_id) is not none)

  // It goes at the end of the story, and the others stay where they are.
  claim if succeeds {
    db.moments.row((play_id, result)) is some(added)
      and added.details == details
      and added.staging == Staging { number: 1, spot, change: "", since: tx.now }
      and db.moments.differs_only_at((old db).moments, (play_id, result))
  }

  claim if succeeds {
    every other: Text {
      if (old db).moments.row((play_id, other)) is not none {
        db.comes_before(play_id, other, result)
      }
    }
  }

  claim identical(db, State { ..old db, moments: db.moments })

  _ = db.play(play_id)
  id = tx.new_id()
  position = (db.moments_in_order(play_id).last()?.1.position else 0) + 1
  staging = Staging { spot, since: tx.now }
  db.moments.insert((play_id, id), SignedMoment { position, details, staging })
  id
}

// This only rewords a moment. Moving its signer takes a restaging.
export mutation update(
  _: Staff,
  edit db: State,
  play_id: Text,
  id: Text,
  change: Edit<MomentDetails>,
) -> MomentDetails {
  // It keeps its place in the story, its staging and its verdicts.
  claim if succeeds {
    (old db).moments.row((play_id, id)) is some(was)
      and change.over(was.details) == result
      and db.moments.row((play_id, id)) == SignedMoment { ..was, details: result }
  }

  claim db.moments.differs_only_at((old db).moments, (play_id, id))
  claim identical(db, State { ..old db, moments: db.moments })

  saved = db.moment(play_id, id)
  details = change.over(saved.details)
  db.moments.put((play_id, id), SignedMoment { ..saved, details })
  details
}

// Puts a moment just before another, or at the end.
export mutation move(_: Staff, edit db: State, play_id: Text, id: Text, before: Text?) {
  claim succeeds
    == ((old db).has_moment(play_id, id) and (old db).has_moment(play_id, before else id))
  claim if fails or before == id { identical(db, old db) }

  // The others keep their order.
  claim every a: Text {
    every b: Text {
      if a != id and b != id and (old db).comes_before(play_id, a, b) {
        db.comes_before(play_id, a, b)
      }
    }
  }

  // It comes after all that were ahead of `before`, and ahead of the rest.
  claim if succeeds and before != id {
    every other: Text {
      if other != id and db.has_moment(play_id, other) {
        if before is some(next) and not db.comes_before(play_id, other, next) {
          db.comes_before(play_id, id, other)
        } else {
          db.comes_before(play_id, other, id)
        }
      }
    }
  }

  claim only_positions_differ((old db).moments, db.moments, play_id)
  claim identical(db, State { ..old db, moments: db.moments })

  _ = db.moment(play_id, id)
  if before == id { return }

  var order = db.moments_in_order(play_id).map(row => copy row.0).filter(other => other != id)
  place = match before {
    some(next) => order.find(next)
      else fail calls.invalid("The moment after that place has been removed. Move it again.")
    none => order.size
  }

  order.insert(place, id)
  renumber(edit db.moments, play_id, order)
}

fn renumber(edit moments: Moments, play_id: Str, order: [Text]) {
  proved require order.all_distinct(id => id)
  claim only_positions_differ(old moments, moments, play_id)
  claim every index, id in order {
    if moments.row((play_id, id)) is some(moment) { moment.position == index + 1 }
  }

  for index, id in order {
    invariant only_positions_differ(old moments, moments, play_id)
    invariant every done in 0..index {
      if moments.row((play_id, order[done])) is some(moment) { moment.position == done + 1 }
    }

    _ = moments.update((play_id, id), moment => { moment.position = index + 1 })
  }
}

// Whether there are the same moments, and all that has changed is where this play's come.
spec fn only_positions_differ(before: Moments, after: Moments, play_id: Str) -> Bool {
  every key: (Text, Text) {
    if key.0 == play_id and before.row(key) is some(was) {
      after.row(key) is some(now) and identical(now, SignedMoment { ..was, position: now.position })
    } else {
      identical(after.row(key), before.row(key))
    }
  }
}

export mutation remove(_: Staff, edit db: State, play_id: Text, seen: Seen<MomentRemoval>) {
  // It goes with its own reports and history and no others, and the rest of the story keeps its
  // order.
  claim if succeeds and (old db).has_moment(play_id, seen.value.id) {
    not db.has_moment(play_id, seen.value.id)
      and restaging.are_cleared(old db, db, play_id, seen.value.id)
      and is_history_removed(old db, db, play_id, seen.value.id)
  } else {
    identical(db, old db)
  }

  // Nobody's rewording or restaging goes with it unseen.
  claim if succeeds and (old db).moments.row((play_id, seen.value.id)) is some(was) {
    (was.details, was.staging.number) == (seen.value.details, seen.value.staging)
  }

  claim db.moments.differs_only_at((old db).moments, (play_id, seen.value.id))
  claim identical(db, State {
    ..old db,
    moments: db.moments,
    reports: db.reports,
    history: db.history,
  })

  id = seen.value.id
  saved = db.moments.get((play_id, id)) else return
  report_count = db.reports.count_under((play_id, id)) + db.history.count_under((play_id, id))
  staging = saved.staging.number
  seen.check_unchanged(MomentRemoval { id, details: saved.details, staging, report_count })
  _ = db.reports.remove_range(:under((play_id, id)))
  _ = db.history.remove_range(:under((play_id, id)))
  db.moments.remove((play_id, id))
}

spec fn is_history_removed(before: State, after: State, play_id: Str, id: Str) -> Bool {
  every key: HistoryKey {
    is_its_own = key.0 == play_id and key.1 == id
    identical(after.history.row(key), if is_its_own { none } else { before.history.row(key) })
  }
}
