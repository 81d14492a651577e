// What watchers say that they could see.
import calls { Edit }
import fields
import server/backend { Tx, User }
import server/private_rows { Private }
import ../share/play { Remark }
import ../share/verdicts { Verdict }
import ../share/viewpoints { Sitting, Viewpoint }
import ./access
import ./account
import ./late_calls
import ./roles { Role }
import ./state { Note, Report, ReportKey, State }

pub data OwnReport { key moment_id: Text, verdict: Verdict, note: Remark }

export query mine(user: User, db: State, play_id: Text, section_id: Text) -> List<OwnReport> {
  claim succeeds
    == (user.role >= Role.watcher.rank()
      and db.plays.row(play_id) is not none
      and db.sections.row((play_id, section_id)) is not none)

  // These are the user's own reports from this section in this rehearsal, and none is left out.
  claim if succeeds {
    every sent in result {
      db.current_rehearsal(play_id) is some(current)
        and db.reports.row((play_id, sent.moment_id, section_id, current, user.id)) is some(saved)
        and sent.verdict == saved.verdict
        and sent.note == access.note_of(user, saved)
    }
  }

  claim if succeeds {
    every id: Text {
      if db.has_moment(play_id, id)
          and db.current_rehearsal(play_id) is some(current)
          and db.reports.row((play_id, id, section_id, current, user.id)) is not none {
        any sent in result { sent.moment_id == id }
      }
    }
  }

  own = access.own_reports(db, user, play_id, section_id)
  own.map(((moment_id, report)) => OwnReport {
    moment_id,
    verdict: report.verdict,
    note: access.note_of(user, report),
  })
}

// The user's own verdict on one staging, even if its rehearsal has closed or it has become history.
// A page asks this to learn what became of a tap that got no reply.
export query given(user: User, db: State, at: Viewpoint, staging: Int) -> Verdict? {
  spec own = (at.play_id, at.moment_id, at.section_id, at.rehearsal, user.id)

  claim succeeds
    == (user.role >= Role.watcher.rank()
      and db.sections.row((at.play_id, at.section_id))?.placing == at.placing
      and db.has_moment(at.play_id, at.moment_id))
  claim if succeeds {
    is_current = db.moments.row((at.play_id, at.moment_id))?.staging.number == staging
    past = (at.play_id, at.moment_id, at.section_id, staging, at.rehearsal, user.id)
    result == if is_current { db.reports.row(own)?.verdict } else { db.history.row(past)?.verdict }
  }

  key = access.own_report_key(user, at)
  if db.section(at.play_id, at.section_id).placing != at.placing {
    fail calls.not_found("That section has been moved, so its reports have gone.")
  }

  if db.moment(at.play_id, at.moment_id).staging.number == staging {
    db.reports.get(key)?.verdict
  } else {
    db.history.get(state.history_key(key, staging))?.verdict
  }
}

// `id` tells it from the others on that staging of that moment.
pub data SignedReport {
  key id: Text,
  rehearsal: Int,
  moment_id: Text,
  staging: Int,
  section_id: Text,
  section: Text,
  watcher_id: Text,
  watcher: Text,
  is_own: Bool,
  verdict: Verdict,
  note: Text,
  at: Moment,
}

pub SignedReport is fields.Fields

export query on_moment(
  user: User,
  db: State,
  play_id: Text,
  moment_id: Text,
) -> List<SignedReport> {
  claim if succeeds { user.role >= Role.watcher.rank() }

  access.signed_reports(db, user, play_id, moment_id).map(row => signed(db, user, row.0, row.1))
}

// The reports behind the trouble on a rehearsal's sheet.
export query on_sheet(user: User, db: State, play_id: Text, rehearsal: Int) -> List<SignedReport> {
  claim if succeeds { user.role >= Role.watcher.rank() }
  claim if succeeds {
    every sent in result {
      sent.rehearsal == rehearsal
        and sent.verdict != :clear
        and (sent.watcher_id == user.id or user.role >= Role.director.rank())
    }
  }

  access.signed_troubles(db, user, play_id, rehearsal).map(row => signed(db, user, row.0, row.1))
}

fn signed(db: State, user: User, key: ReportKey, report: Report) -> SignedReport {
  (play_id, moment_id, section_id, rehearsal, watcher_id) = key
  SignedReport {
    id: "{section_id} {rehearsal} {watcher_id}",
    rehearsal,
    moment_id,
    staging: report.staging,
    section_id,
    section: db.section(play_id, section_id).details.name,
    watcher_id,
    watcher: account.name_of(db, watcher_id),
    is_own: watcher_id == user.id,
    verdict: report.verdict,
    note: access.note_of(user, report),
    at: report.at,
  }
}

// `staging` is the number of the one that they watched. With no verdict, this takes theirs back.
export mutation mark(
  user: User,
  edit db: State,
  edit tx: Tx,
  at: Viewpoint,
  staging: Int,
  verdict: Verdict?,
) {
  spec own = (at.play_id, at.moment_id, at.section_id, at.rehearsal, user.id)

  // A report on any other staging, from any other placing or for any other rehearsal is refused,
  // and every good one is accepted.
  claim succeeds == may_report(old db, user, at, staging)
  claim if fails { identical(db, old db) }

  // It's saved as it was given, and any note stays with it.
  claim if succeeds {
    db.reports.row(own)?.verdict == verdict
      and (verdict is none or identical(db.reports.row(own)?.note, (old db).reports.row(own)?.note))
  }

  // So it never replaces a verdict from another rehearsal.
  claim differs_only_in_report(old db, db, own)

  key = access.own_report_key(user, at)
  late_calls.check_mark(db, at, staging)
  given = verdict else return db.reports.remove(key)
  note = db.reports.get(key)?.note
  db.reports.put(key, Report { verdict: given, staging, at: tx.now, note })
}

// Gives "clear" to each of these moments that the user hasn't marked, and returns how many that is.
// `watched` has the number of the staging that they saw, by the moment's id. It names each moment,
// and not just the two ends, since the story may be reordered while the call is on its way.
export mutation mark_rest_clear(
  user: User,
  edit db: State,
  edit tx: Tx,
  sitting: Sitting,
  watched: Map<Text, Int>,
) -> Int {
  claim succeeds
    == (user.role >= Role.watcher.rank() and late_calls.are_all_current(old db, sitting, watched))
  claim if fails { identical(db, old db) }
  claim identical(db, State { ..old db, reports: db.reports })

  // No verdict or note that anyone has given is changed or removed.
  claim every key: ReportKey {
    if (old db).reports.row(key) is not none {
      identical(db.reports.row(key), (old db).reports.row(key))
    }
  }

  // Any new report is the user's own, on a chosen moment, from this section in this rehearsal.
  claim every key: ReportKey {
    if (old db).reports.row(key) is none and db.reports.row(key) is not none {
      key == own_key(user, sitting, key.1) and watched.has(key.1) and db.has_moment(key.0, key.1)
    }
  }

  // Each one that they hadn't marked gets what a tap on "Clear" would give it, and is counted.
  claim if succeeds {
    every id, staging in watched {
      if is_unmarked(old db, user, sitting, id) {
        identical(
          db.reports.row(own_key(user, sitting, id)),
          some(Report { verdict: :clear, staging, at: tx.now, note: none }),
        )
      }
    }
  }

  claim if succeeds {
    result == watched.keys().count(id => is_unmarked(old db, user, sitting, id))
  }

  access.check_let_in(user)
  late_calls.check_mark_rest(db, sitting, watched)

  var count = 0
  for moment_id, staging in watched {
    key = access.own_report_key(user, sitting.viewpoint(moment_id))
    if db.reports.has(key) or not db.moments.has((sitting.play_id, moment_id)) { continue }
    db.reports.insert(key, Report { verdict: :clear, staging, at: tx.now })
    count += 1
  }

  count
}

spec fn own_key(user: User, sitting: Sitting, moment_id: Text) -> ReportKey {
  (sitting.play_id, moment_id, sitting.section_id, sitting.rehearsal, user.id)
}

spec fn is_unmarked(db: State, user: User, sitting: Sitting, moment_id: Text) -> Bool {
  db.has_moment(sitting.play_id, moment_id)
    and db.reports.row(own_key(user, sitting, moment_id)) is none
}

export mutation set_note(
  user: User,
  edit db: State,
  at: Viewpoint,
  staging: Int,
  change: Edit<Remark>,
) -> Remark {
  spec own = (at.play_id, at.moment_id, at.section_id, at.rehearsal, user.id)

  // `over` refuses an edit of a note that has since changed.
  claim succeeds
    == (may_report(old db, user, at, staging)
      and (old db).reports.row(own) is some(was)
      and change.over(access.note_of(user, was)) returns _)
  claim if fails { identical(db, old db) }

  // The note is saved as it was written, for its writer, and the verdict stays as it was.
  claim if succeeds {
    (old db).reports.row(own) is some(was)
      and db.reports.row(own) is some(now)
      and change.over(access.note_of(user, was)) == result
      and identical(now.note, some(Private(user.id, Note { text: result })))
      and (now.verdict, now.at) == (was.verdict, was.at)
  }

  claim differs_only_in_report(old db, db, own)

  key = access.own_report_key(user, at)
  late_calls.check_mark(db, at, staging)
  saved = db.reports.get(key) else fail calls.invalid("Give your verdict before you add a note.")
  text = change.over(access.note_of(user, saved))
  db.reports.put(key, Report { ..saved, staging, note: Private(user.id, Note { text }) })
  text
}

// Takes back the user's verdict from a closed rehearsal. This isn't `mark`, which has to refuse a
// late tap that was made while the rehearsal was open, and so was never confirmed.
export mutation take_back(user: User, edit db: State, at: Viewpoint, staging: Int) {
  spec own = (at.play_id, at.moment_id, at.section_id, at.rehearsal, user.id)

  claim succeeds
    == ((old db).current_rehearsal(at.play_id) is some(current)
      and at.rehearsal < current
      and may_report(old db, user, Viewpoint { ..at, rehearsal: current }, staging))
  claim if fails { identical(db, old db) } else { db.reports.row(own) is none }
  claim differs_only_in_report(old db, db, own)

  key = access.own_report_key(user, at)
  late_calls.check_take_back(db, at, staging)
  db.reports.remove(key)
}

spec fn may_report(db: State, user: User, at: Viewpoint, staging: Int) -> Bool {
  user.role >= Role.watcher.rank()
    and db.sections.row((at.play_id, at.section_id))?.placing == at.placing
    and db.moments.row((at.play_id, at.moment_id))?.staging.number == staging
    and db.current_rehearsal(at.play_id) == at.rehearsal
}

spec fn differs_only_in_report(before: State, after: State, key: ReportKey) -> Bool {
  after.reports.differs_only_at(before.reports, key)
    and identical(after, State { ..before, reports: after.reports })
}
