// Proves that a watcher can't learn what another's note says, or who gave a verdict. Nothing calls
// this. Each proof sends the same call before and after a secret changes, and compares the replies.
// Add one for each new export that watchers may use.
import calls { Edit }
import server/backend { Now, Tx, User }
import ../share/play { Remark }
import ../share/verdicts { Verdict }
import ./access
import ./boards
import ./plays
import ./reports { Viewpoint }
import ./roles { Role }
import ./state { Report, ReportKey, State }

type Reply<T, E> = sent(T) | refused(E)

// A refusal could give a secret away too.
fn reply_to<T, E>(call: fn() -> T fails E) -> Reply<T, E> {
  :sent(call() catch refusal { return :refused(refusal) })
}

// ## The calls about reports
// These replies stay the same when another person's report is added, changed or removed.

// With no report, this removes the one that's there.
pub data Secret { key: ReportKey, report: Report? }

fn Secret.is_kept_from(self, user: User) -> Bool {
  @key.4 != user.id and user.role < Role.director.rank()
}

fn Secret.save(self, edit db: State) {
  if @report is some(report) { db.reports.put(@key, report) } else { db.reports.remove(@key) }
}

pub fn mine_keeps(secret: Secret, edit db: State, user: User, at: Viewpoint) -> ProofOnly<Bool>
    fails nothing {
  claim result

  if not secret.is_kept_from(user) { return proof_only(true) }
  before = reply_to(() => reports.mine(user, db, at.play_id, at.section_id))
  secret.save(edit db)
  after = reply_to(() => reports.mine(user, db, at.play_id, at.section_id))
  proof_only(identical(before, after))
}

pub fn on_moment_keeps(secret: Secret, edit db: State, user: User, at: Viewpoint) -> ProofOnly<Bool>
    fails nothing {
  claim result

  if not secret.is_kept_from(user) { return proof_only(true) }
  rows_before = reply_to(() => access.signed_reports(db, user, at.play_id, at.moment_id))
  before = reply_to(() => reports.on_moment(user, db, at.play_id, at.moment_id))
  secret.save(edit db)
  rows_after = reply_to(() => access.signed_reports(db, user, at.play_id, at.moment_id))

  // Both lists have just the user's own reports, in the same order.
  proof if rows_before is :sent(a) and rows_after is :sent(b) {
    same_members_sorted(a, b, (x, y) => x.0 < y.0)
  }

  after = reply_to(() => reports.on_moment(user, db, at.play_id, at.moment_id))
  proof_only(identical(before, after))
}

// A write could also copy a secret into the watcher's own report, so these compare that too.
pub fn mark_keeps(
  secret: Secret,
  edit db: State,
  edit tx: Tx,
  user: User,
  at: Viewpoint,
  staging: Int,
  verdict: Verdict?,
) -> ProofOnly<Bool> fails nothing {
  claim result

  if not secret.is_kept_from(user) { return proof_only(true) }
  original = copy db
  before = (
    reply_to(() => reports.mark(user, edit db, edit tx, at, staging, verdict)),
    own_report(db, user, at),
  )
  db = original
  secret.save(edit db)
  after = (
    reply_to(() => reports.mark(user, edit db, edit tx, at, staging, verdict)),
    own_report(db, user, at),
  )
  proof_only(identical(before, after))
}

pub fn set_note_keeps(
  secret: Secret,
  edit db: State,
  user: User,
  at: Viewpoint,
  staging: Int,
  change: Edit<Remark>,
) -> ProofOnly<Bool> fails nothing {
  claim result

  if not secret.is_kept_from(user) { return proof_only(true) }
  original = copy db
  before =
    (reply_to(() => reports.set_note(user, edit db, at, staging, change)), own_report(db, user, at))
  db = original
  secret.save(edit db)
  after =
    (reply_to(() => reports.set_note(user, edit db, at, staging, change)), own_report(db, user, at))
  proof_only(identical(before, after))
}

pub fn take_back_keeps(
  secret: Secret,
  edit db: State,
  user: User,
  at: Viewpoint,
  staging: Int,
) -> ProofOnly<Bool> fails nothing {
  claim result

  if not secret.is_kept_from(user) { return proof_only(true) }
  original = copy db
  before = (reply_to(() => reports.take_back(user, edit db, at, staging)), own_report(db, user, at))
  db = original
  secret.save(edit db)
  after = (reply_to(() => reports.take_back(user, edit db, at, staging)), own_report(db, user, at))
  proof_only(identical(before, after))
}

fn own_report(db: State, user: User, at: Viewpoint) -> Report? {
  db.reports.get((at.play_id, at.moment_id, at.section_id, at.rehearsal, user.id))
}

// ## The calls about plays
// These show how many gave each verdict. They stay the same when a report's note, time or watcher
// changes.

// A report as it might have been. It keeps its moment, its section, its rehearsal and its verdict.
pub data Disguise { key: ReportKey, watcher: Text, report: Report }

// Returns false, and changes nothing, if this would change a verdict or replace another report.
fn Disguise.save(self, edit db: State) -> Bool {
  claim boards.have_same_counts(old db, db)

  new_key: ReportKey = (@key.0, @key.1, @key.2, @key.3, @watcher)
  if db.reports.get(@key)?.verdict != @report.verdict { return false }
  if new_key != @key and db.reports.has(new_key) { return false }
  db.reports.remove(@key)
  db.reports.put(new_key, @report)
  true
}

pub fn one_keeps(
  secret: Disguise,
  edit db: State,
  user: User,
  now: Now,
  id: Text,
) -> ProofOnly<Bool> fails nothing {
  claim result

  before = reply_to(() => plays.one(user, now, db, id))
  if not secret.save(edit db) { return proof_only(true) }
  after = reply_to(() => plays.one(user, now, db, id))
  proof if before is :sent(a) and after is :sent(b) {
    boards.only_counts_show(old db, db, now, user.role >= Role.director.rank(), a, b)
  }

  proof_only(identical(before, after))
}

pub fn list_keeps(secret: Disguise, edit db: State, user: User, now: Now) -> ProofOnly<Bool>
    fails nothing {
  claim result

  before = reply_to(() => plays.list(user, now, db))
  if not secret.save(edit db) { return proof_only(true) }
  after = reply_to(() => plays.list(user, now, db))
  proof if before is :sent(a) and after is :sent(b) {
    boards.only_counts_show_in_all(old db, db, now, user.role >= Role.director.rank(), a, b)
  }

  proof_only(identical(before, after))
}
