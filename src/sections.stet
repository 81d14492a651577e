// A director lays out a play's seating.
import calls { Edit, Seen }
import server/backend { Staff, Tx }
import ../share/board { Section }
import ../share/house { SectionDetails }
import ./state { State }

export mutation add(
  _: Staff,
  edit db: State,
  edit tx: Tx,
  play_id: Text,
  details: SectionDetails,
) -> Text {
  _ = db.play(play_id)
  id = tx.new_id()
  check_fits(db, play_id, id, details)
  db.sections.insert((play_id, id), state.Section { details })
  id
}

export mutation update(
  _: Staff,
  edit db: State,
  play_id: Text,
  id: Text,
  change: Edit<SectionDetails>,
) -> SectionDetails {
  details = change.over(db.section(play_id, id).details)
  check_fits(db, play_id, id, details)
  db.sections.put((play_id, id), state.Section { details })
  details
}

export mutation remove(_: Staff, edit db: State, play_id: Text, seen: Seen<Section>) {
  id = seen.value.id
  saved = db.sections.get((play_id, id)) else return
  seen.check_unchanged(Section { id, details: saved.details })
  db.sections.remove((play_id, id))
}

fn check_fits(db: State, play_id: Str, id: Str, details: SectionDetails) {
  for other in db.other_sections(play_id, id) {
    if state.have_same_name(other, details) {
      fail calls.invalid("There's already a section called {other.name}.", field: "name")
    }

    if other.overlaps(details) {
      fail calls.invalid("That overlaps {other.name}. Choose another part of the house.")
    }
  }
}
