// A director restages a moment, and its verdicts start over.
import calls { Seen }
import server/backend { Staff, Tx }
import ../share/play { Remark }
import ../share/staging { PastStaging, Spot, Staging }
import ./boards
import ./state { ReportKey, State }

// `seen` is the number of the staging that's being replaced. So if two directors record the same
// restaging, the second doesn't clear the verdicts that have come in since the first.
export mutation restage(
  _: Staff,
  edit db: State,
  edit tx: Tx,
  play_id: Text,
  id: Text,
  seen: Seen<Int>,
  spot: Spot,
  change: Remark,
) {
  var moment = db.moment(play_id, id)
  seen.check_unchanged(moment.staging.number, message: already_restaged)
  moment.earlier.push(PastStaging { staging: moment.staging, lost_in: lost_in(db, play_id, id) })
  moment.staging = Staging { number: moment.staging.number + 1, spot, change, since: tx.now }
  db.moments.put((play_id, id), moment)
  clear_reports(edit db, play_id, id)
}

const already_restaged =
  "Someone has just restaged this moment. Look at their change before you make another."

// The names of the sections that lose this moment.
fn lost_in(db: State, play_id: Str, id: Str) -> List<Text> {
  boards.sections_of(db, play_id)
    .filter(section => boards.tally_of(db, play_id, id, section.id).outcome() == :lost)
    .map(section => Text(section.details.name))
}

fn clear_reports(edit db: State, play_id: Str, id: Str) {
  // Every verdict on this moment goes, and every verdict on another stays.
  claim every key: ReportKey {
    if key.0 == play_id and key.1 == id {
      db.reports.row(key) is none
    } else {
      identical(db.reports.row(key), (old db).reports.row(key))
    }
  }

  _ = db.reports.remove_range(:under((play_id, id)))
}
