// A director restages a moment. Its verdicts start over, and the reports so far become history.
import calls { Seen }
import server/backend { Staff, Tx, User }
import ../share/play { Remark }
import ../share/staging { PastStaging, Spot, Staging }
import ../share/verdicts { Sighting }
import ./access
import ./boards
import ./roles { Role }
import ./sightings
import ./state { HistoryKey, ReportKey, State }

// This isn't part of a board, since only a moment's own screen shows it.
export query previous(user: User, db: State, play_id: Text, id: Text) -> List<Sighting> {
  claim succeeds == (user.role >= Role.watcher.rank())
  claim if succeeds { sightings.are_the_previous(db, play_id, id, result) }

  access.previous_staging(db, user, play_id, id)
}

// `seen` is the number of the staging that's being replaced. So if two directors record the same
// restaging, the second doesn't clear the verdicts that have come in since the first.
export mutation restage(
  _: Staff,
  edit db: State,
  edit tx: Tx,
  play_id: Text,
  id: Text,
  seen: Seen<Int>,
  spot: Spot,
  change: Remark,
) {
  claim succeeds == ((old db).moments.row((play_id, id))?.staging.number == seen.value)
  claim if fails { identical(db, old db) }

  // This moment gets the staging that was asked for, and the one that it had becomes history.
  claim if succeeds {
    (old db).moments.row((play_id, id)) is some(was)
      and db.moments.row((play_id, id)) is some(now)
      and now.staging == Staging { number: now.staging.number, spot, change, since: tx.now }
      and now.staging.number == was.staging.number + 1
      and now.earlier
        == was.earlier + [
          PastStaging {
            staging: was.staging,
            lost_in: lost_in(old db, play_id, id),
            has_history: true,
          },
        ]
      and (now.position, now.details) == (was.position, was.details)
  }

  // Every verdict on it goes, and every verdict on another stays, whoever gave it.
  claim if succeeds { are_cleared(old db, db, play_id, id) }

  // Each of those becomes history just as it was, and no other history changes.
  claim if succeeds { are_kept(old db, db, play_id, id, seen.value) }

  // Nothing else changes, so no other moment is restaged.
  claim db.moments.differs_only_at((old db).moments, (play_id, id))
  claim identical(db, State {
    ..old db,
    moments: db.moments,
    reports: db.reports,
    history: db.history,
  })

  var moment = db.moment(play_id, id)
  seen.check_unchanged(moment.staging.number, message: already_restaged)
  moment.earlier.push(PastStaging {
    staging: moment.staging,
    lost_in: lost_in(db, play_id, id),
    has_history: true,
  })

  keep_as_history(edit db, play_id, id, moment.staging.number)
  moment.staging = Staging { number: moment.staging.number + 1, spot, change, since: tx.now }
  db.moments.put((play_id, id), moment)
  clear_reports(edit db, play_id, id)
}

const already_restaged =
  "Someone has just restaged this moment. Look at their change before you make another."

// The names of the sections that lose this moment.
fn lost_in(db: State, play_id: Str, id: Str) -> List<Text> {
  claim result
    == boards.sections_of(db, play_id)
      .filter(section => boards.had_trouble(db, play_id, id, section.id))
      .map(section => Text(section.details.name))

  boards.sections_of(db, play_id)
    .filter(section => boards.tally_of(db, play_id, id, section.id).outcome() == :lost)
    .map(section => Text(section.details.name))
}

fn keep_as_history(edit db: State, play_id: Str, id: Str, staging: Int) {
  claim are_kept(old db, db, play_id, id, staging)
  claim identical(db, State { ..old db, history: db.history })

  keys = db.reports.keys_in(:under((play_id, id)))
  for done, key in keys {
    invariant every past: HistoryKey {
      (_, _, _, its_staging, _, _) = past
      if its_staging == staging and keys[..done].has(state.report_key(past)) {
        (old db).history.row(past) is none
          and identical(db.history.row(past), db.reports.row(state.report_key(past)))
      } else {
        identical(db.history.row(past), (old db).history.row(past))
      }
    }

    report = db.reports.get(key) else panic("its key was just listed")
    db.history.insert(state.history_key(key, staging), report)
  }
}

spec fn are_kept(before: State, after: State, play_id: Str, id: Str, staging: Int) -> Bool {
  every key: HistoryKey {
    (its_play_id, its_moment_id, _, its_staging, _, _) = key
    if (its_play_id, its_moment_id, its_staging) == (play_id, id, staging)
        and before.reports.row(state.report_key(key)) is some(report) {
      before.history.row(key) is none and identical(after.history.row(key), some(report))
    } else {
      identical(after.history.row(key), before.history.row(key))
    }
  }
}

fn clear_reports(edit db: State, play_id: Str, id: Str) {
  claim are_cleared(old db, db, play_id, id)

  _ = db.reports.remove_range(:under((play_id, id)))
}

// Whether every report on this moment has gone, and every other is as it was.
pub spec fn are_cleared(before: State, after: State, play_id: Str, id: Str) -> Bool {
  every key: ReportKey {
    if key.0 == play_id and key.1 == id {
      after.reports.row(key) is none
    } else {
      identical(after.reports.row(key), before.reports.row(key))
    }
  }
}
