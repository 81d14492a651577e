// A director lists a play's signed moments, in the order of the story.
import calls { Edit, Seen }
import server/backend { Staff, Tx }
import server/store
import ../share/staging { MomentDetails, Spot, Staging }
import ./state { SignedMoment, State }

// What a director saw of a moment when they chose to remove it.
pub data Removal { id: Text, details: MomentDetails, report_count: Int }

export mutation add(
  _: Staff,
  edit db: State,
  edit tx: Tx,
  play_id: Text,
  details: MomentDetails,
  spot: Spot,
) -> Text {
  _ = db.play(play_id)
  id = tx.new_id()
  position = (db.moments_in_order(play_id).last()?.1.position else 0) + 1
  staging = Staging { spot, since: tx.now }
  db.moments.insert((play_id, id), SignedMoment { position, details, staging })
  id
}

// This only rewords a moment. Moving its signer takes a restaging.
export mutation update(
  _: Staff,
  edit db: State,
  play_id: Text,
  id: Text,
  change: Edit<MomentDetails>,
) -> MomentDetails {
  saved = db.moment(play_id, id)
  details = change.over(saved.details)
  db.moments.put((play_id, id), SignedMoment { ..saved, details })
  details
}

// Puts a moment just before another, or at the end.
export mutation move(_: Staff, edit db: State, play_id: Text, id: Text, before: Text?) {
  _ = db.moment(play_id, id)
  if before == id { return }

  var order = db.moments_in_order(play_id).map(row => copy row.0).filter(other => other != id)
  place = match before {
    some(next) => order.find(next)
      else fail calls.invalid("The moment after that place has been removed. Move it again.")
    none => order.size
  }

  order.insert(place, id)
  renumber(edit db.moments, play_id, order)
}

fn renumber(edit moments: store.Table<(Text, Text), SignedMoment>, play_id: Str, order: [Text]) {
  claim every key: (Text, Text) { moments.row(key)?.staging == (old moments).row(key)?.staging }

  for index, id in order {
    _ = moments.update((play_id, id), moment => { moment.position = index + 1 })
  }
}

export mutation remove(_: Staff, edit db: State, play_id: Text, seen: Seen<Removal>) {
  id = seen.value.id
  saved = db.moments.get((play_id, id)) else return
  report_count = db.reports.count_under((play_id, id))
  seen.check_unchanged(Removal { id, details: saved.details, report_count })
  _ = db.reports.remove_range(:under((play_id, id)))
  db.moments.remove((play_id, id))
}
