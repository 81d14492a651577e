// Proves that a watcher can't learn what another's note says, or who gave a verdict. Nothing calls
// this. Each proof sends the same call before and after a secret changes, and compares the replies.
// Add one for each new export that watchers may use.
import calls { Edit }
import server/backend { Now, Tx, User }
import ../share/play { Remark }
import ../share/verdicts { Verdict }
import ../share/viewpoints { Sitting, Viewpoint }
import ./access
import ./boards
import ./plays
import ./rehearsals
import ./reports
import ./restaging
import ./roles { Role }
import ./sightings { Rehearsals, Sightline }
import ./state { History, HistoryKey, Report, ReportKey, State }

type Reply<T, E> = sent(T) | refused(E)

// A refusal could give a secret away too.
fn reply_to<T, E>(call: fn() -> T fails E) -> Reply<T, E> {
  :sent(call() catch refusal { return :refused(refusal) })
}

// ## The calls about reports
// These replies stay the same when another person's report is added, changed or removed.

// With no report, this removes the one that's there. With a staging, it's in that staging's
// history.
pub data Secret { key: ReportKey, staging: Int?, report: Report? }

fn Secret.is_kept_from(self, user: User) -> Bool {
  (_, _, _, _, watcher_id) = @key
  watcher_id != user.id and user.role < Role.director.rank()
}

fn Secret.save(self, edit db: State) {
  claim identical(db, State { ..old db, reports: db.reports, history: db.history })
  claim db.reports.differs_only_at((old db).reports, @key)
  claim db.history.differs_only_at((old db).history, state.history_key(@key, @staging else 0))

  if @staging is some(staging) {
    key = state.history_key(@key, staging)
    if @report is some(report) { db.history.put(key, report) } else { db.history.remove(key) }
  } else {
    if @report is some(report) { db.reports.put(@key, report) } else { db.reports.remove(@key) }
  }
}

pub fn mine_keeps(secret: Secret, edit db: State, user: User, at: Viewpoint) -> ProofOnly<Bool>
    fails nothing {
  claim result

  if not secret.is_kept_from(user) { return proof_only(true) }
  before = reply_to(() => reports.mine(user, db, at.play_id, at.section_id))
  secret.save(edit db)
  after = reply_to(() => reports.mine(user, db, at.play_id, at.section_id))
  proof_only(identical(before, after))
}

pub fn given_keeps(
  secret: Secret,
  edit db: State,
  user: User,
  at: Viewpoint,
  staging: Int,
) -> ProofOnly<Bool> fails nothing {
  claim result

  if not secret.is_kept_from(user) { return proof_only(true) }
  before = reply_to(() => reports.given(user, db, at, staging))
  secret.save(edit db)
  after = reply_to(() => reports.given(user, db, at, staging))
  proof_only(identical(before, after))
}

pub fn on_moment_keeps(secret: Secret, edit db: State, user: User, at: Viewpoint) -> ProofOnly<Bool>
    fails nothing {
  claim result

  if not secret.is_kept_from(user) { return proof_only(true) }
  rows_before = reply_to(() => access.signed_reports(db, user, at.play_id, at.moment_id))
  before = reply_to(() => reports.on_moment(user, db, at.play_id, at.moment_id))
  secret.save(edit db)
  rows_after = reply_to(() => access.signed_reports(db, user, at.play_id, at.moment_id))

  // Both lists have just the user's own reports, in the same order.
  proof if rows_before is :sent(a) and rows_after is :sent(b) {
    same_members_sorted(a, b, (x, y) => x.0 < y.0)
  }

  after = reply_to(() => reports.on_moment(user, db, at.play_id, at.moment_id))
  proof_only(identical(before, after))
}

pub fn on_sheet_keeps(secret: Secret, edit db: State, user: User, at: Viewpoint) -> ProofOnly<Bool>
    fails nothing {
  claim result

  if not secret.is_kept_from(user) { return proof_only(true) }
  current = access.current_troubles(db, user, at.play_id, at.rehearsal)
  past = access.past_troubles(db, user, at.play_id, at.rehearsal)
  rows_before = reply_to(() => access.signed_troubles(db, user, at.play_id, at.rehearsal))
  before = reply_to(() => reports.on_sheet(user, db, at.play_id, at.rehearsal))
  secret.save(edit db)
  proof same_members_sorted(
    current,
    access.current_troubles(db, user, at.play_id, at.rehearsal),
    (x, y) => x.0 < y.0,
  )
  proof same_members_sorted(
    past,
    access.past_troubles(db, user, at.play_id, at.rehearsal),
    (x, y) => x.0 < y.0,
  )
  rows_after = reply_to(() => access.signed_troubles(db, user, at.play_id, at.rehearsal))
  prove identical(rows_before, rows_after)
  after = reply_to(() => reports.on_sheet(user, db, at.play_id, at.rehearsal))
  proof_only(identical(before, after))
}

// A write could also copy a secret into the watcher's own report, so these compare that too.
pub fn mark_keeps(
  secret: Secret,
  edit db: State,
  edit tx: Tx,
  user: User,
  at: Viewpoint,
  staging: Int,
  verdict: Verdict?,
) -> ProofOnly<Bool> fails nothing {
  claim result

  if not secret.is_kept_from(user) { return proof_only(true) }
  original = copy db
  before = (
    reply_to(() => reports.mark(user, edit db, edit tx, at, staging, verdict)),
    own_report(db, user, at),
  )
  db = original
  secret.save(edit db)
  after = (
    reply_to(() => reports.mark(user, edit db, edit tx, at, staging, verdict)),
    own_report(db, user, at),
  )
  proof_only(identical(before, after))
}

// `at` is any one of the watcher's reports.
pub fn mark_rest_clear_keeps(
  secret: Secret,
  edit db: State,
  edit tx: Tx,
  user: User,
  sitting: Sitting,
  watched: Map<Text, Int>,
  at: Viewpoint,
) -> ProofOnly<Bool> fails nothing {
  claim result

  if not secret.is_kept_from(user) { return proof_only(true) }
  original = copy db
  before = (
    reply_to(() => reports.mark_rest_clear(user, edit db, edit tx, sitting, watched)),
    own_report(db, user, at),
  )
  db = original
  secret.save(edit db)
  after = (
    reply_to(() => reports.mark_rest_clear(user, edit db, edit tx, sitting, watched)),
    own_report(db, user, at),
  )
  proof_only(identical(before, after))
}

pub fn set_note_keeps(
  secret: Secret,
  edit db: State,
  user: User,
  at: Viewpoint,
  staging: Int,
  change: Edit<Remark>,
) -> ProofOnly<Bool> fails nothing {
  claim result

  if not secret.is_kept_from(user) { return proof_only(true) }
  original = copy db
  before =
    (reply_to(() => reports.set_note(user, edit db, at, staging, change)), own_report(db, user, at))
  db = original
  secret.save(edit db)
  after =
    (reply_to(() => reports.set_note(user, edit db, at, staging, change)), own_report(db, user, at))
  proof_only(identical(before, after))
}

pub fn take_back_keeps(
  secret: Secret,
  edit db: State,
  user: User,
  at: Viewpoint,
  staging: Int,
) -> ProofOnly<Bool> fails nothing {
  claim result

  if not secret.is_kept_from(user) { return proof_only(true) }
  original = copy db
  before = (reply_to(() => reports.take_back(user, edit db, at, staging)), own_report(db, user, at))
  db = original
  secret.save(edit db)
  after = (reply_to(() => reports.take_back(user, edit db, at, staging)), own_report(db, user, at))
  proof_only(identical(before, after))
}

fn own_report(db: State, user: User, at: Viewpoint) -> Report? {
  db.reports.get((at.play_id, at.moment_id, at.section_id, at.rehearsal, user.id))
}

// ## The calls about plays, sheets and earlier stagings
// These show how many gave each verdict. They stay the same when a report's note, time or watcher
// changes.

// A report as it might have been. It keeps its moment, its section, its rehearsal and its verdict.
// With a staging, it's in that staging's history.
pub data Disguise { key: ReportKey, staging: Int?, watcher: Text, report: Report }

// Returns false, and changes nothing, if this would change a verdict or replace another report.
fn Disguise.save(self, edit db: State) -> Bool {
  claim sightings.have_same_counts(old db, db)

  if @staging is some(staging) {
    @save_in_history(edit db, staging)
  } else {
    @save_in_reports(edit db)
  }
}

fn Disguise.save_in_reports(self, edit db: State) -> Bool {
  claim sightings.have_same_counts(old db, db)

  (play_id, moment_id, section_id, rehearsal, _) = @key
  new_key: ReportKey = (play_id, moment_id, section_id, rehearsal, @watcher)
  if db.reports.get(@key)?.verdict != @report.verdict { return false }
  if new_key != @key and db.reports.has(new_key) { return false }
  db.reports.remove(@key)
  db.reports.put(new_key, @report)
  true
}

fn Disguise.save_in_history(self, edit db: State, staging: Int) -> Bool {
  claim sightings.have_same_counts(old db, db)

  (play_id, moment_id, section_id, rehearsal, watcher_id) = @key
  key: HistoryKey = (play_id, moment_id, section_id, staging, rehearsal, watcher_id)
  new_key: HistoryKey = (play_id, moment_id, section_id, staging, rehearsal, @watcher)
  if db.history.get(key)?.verdict != @report.verdict { return false }
  if new_key != key and db.history.has(new_key) { return false }
  db.history.remove(key)
  db.history.put(new_key, @report)
  prove every at: (Text, Text) {
    boards.history_from(old db, at.0, at.1) == boards.history_from(db, at.0, at.1)
  }

  prove every count: (Sightline, Int, Rehearsals, Verdict) {
    (sightline, number, rehearsals, verdict) = count
    sightings.times_on_earlier_staging(old db, sightline, number, rehearsals, verdict)
      == sightings.times_on_earlier_staging(db, sightline, number, rehearsals, verdict)
  } by {
    (sightline, number, rehearsals, verdict) = count
    count_is_kept((old db).history, db.history, key, new_key, row => {
      sightings.is_history_of(row.0, sightline, number, rehearsals) and row.1.verdict == verdict
    })
  }

  true
}

// One row has taken another's place, and they're both counted or neither is.
proof fn count_is_kept(
  before: History,
  after: History,
  key: HistoryKey,
  new_key: HistoryKey,
  is_counted: fn((HistoryKey, Report)) -> Bool,
) {
  require before.row(key) is some(was)
    and after.row(new_key) is some(now)
    and is_counted((key, was)) == is_counted((new_key, now))
  require every other: HistoryKey {
    identical(
      if other == key { none } else { before.row(other) },
      if other == new_key { none } else { after.row(other) },
    )
  }

  claim before.entries().count(is_counted) == after.entries().count(is_counted)

  same_members_sorted(
    before.entries().filter(row => row.0 != key),
    after.entries().filter(row => row.0 != new_key),
    (a, b) => a.0 < b.0,
  )
  count_without(before, key, is_counted)
  count_without(after, new_key, is_counted)
}

proof fn count_without(
  history: History,
  key: HistoryKey,
  is_counted: fn((HistoryKey, Report)) -> Bool,
) {
  require history.row(key) is not none
  claim history.row(key) is some(report)
    and history.entries().count(is_counted)
      == history.entries().filter(row => row.0 != key).count(is_counted)
        + Int(is_counted((key, report)))

  rows = history.entries()
  at = rows.find_where(row => row.0 == key) else return
  prove history.row(key) is some(report) and identical(rows[at], (key, report))
  prove rows.filter(row => row.0 != key).count(is_counted)
    == rows.count(row => row.0 != key and is_counted(row))
  count_differs_at(rows, at, is_counted, row => row.0 != key and is_counted(row))
}

pub fn one_keeps(
  secret: Disguise,
  edit db: State,
  user: User,
  now: Now,
  id: Text,
) -> ProofOnly<Bool> fails nothing {
  claim result

  before = reply_to(() => plays.one(user, now, db, id))
  if not secret.save(edit db) { return proof_only(true) }
  after = reply_to(() => plays.one(user, now, db, id))
  proof if before is :sent(a) and after is :sent(b) {
    boards.only_counts_show(old db, db, now, user.role >= Role.director.rank(), a, b)
  }

  proof_only(identical(before, after))
}

pub fn list_keeps(secret: Disguise, edit db: State, user: User, now: Now) -> ProofOnly<Bool>
    fails nothing {
  claim result

  before = reply_to(() => plays.list(user, now, db))
  if not secret.save(edit db) { return proof_only(true) }
  after = reply_to(() => plays.list(user, now, db))
  proof if before is :sent(a) and after is :sent(b) {
    boards.only_counts_show_in_all(old db, db, now, user.role >= Role.director.rank(), a, b)
  }

  proof_only(identical(before, after))
}

pub fn sheet_keeps(
  secret: Disguise,
  edit db: State,
  user: User,
  id: Text,
  number: Int,
) -> ProofOnly<Bool> fails nothing {
  claim result

  before = reply_to(() => rehearsals.sheet(user, db, id, number))
  if not secret.save(edit db) { return proof_only(true) }
  after = reply_to(() => rehearsals.sheet(user, db, id, number))
  proof if before is :sent(a) and after is :sent(b) {
    sightings.only_counts_show_on_sheet(old db, db, id, number, a, b)
  }

  proof_only(identical(before, after))
}

pub fn previous_keeps(
  secret: Disguise,
  edit db: State,
  user: User,
  at: Viewpoint,
) -> ProofOnly<Bool> fails nothing {
  claim result

  before = reply_to(() => restaging.previous(user, db, at.play_id, at.moment_id))
  if not secret.save(edit db) { return proof_only(true) }
  after = reply_to(() => restaging.previous(user, db, at.play_id, at.moment_id))
  proof if before is :sent(a) and after is :sent(b) {
    sightings.only_counts_show_in_previous(old db, db, at.play_id, at.moment_id, a, b)
  }

  proof_only(identical(before, after))
}
