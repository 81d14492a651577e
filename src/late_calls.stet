// Refuses a watcher's call if the play has changed since their page made it. The saved rules would
// all hold if every call were refused, so each check claims just when one isn't.
import calls
import ../share/viewpoints { Sitting, Viewpoint }
import ./state { SignedMoment, State }

// For a verdict, a note, or a taking back from the marking screen.
pub fn check_mark(db: State, at: Viewpoint, staging: Int) {
  claim succeeds
    == (is_same_sightline(db, at, staging) and db.current_rehearsal(at.play_id) == at.rehearsal)

  moment = moment_at(db, at)
  check(db, :mark(moment.details.title), at.sitting(), title_if_restaged(moment, staging))
}

// For a taking back from a closed rehearsal.
pub fn check_take_back(db: State, at: Viewpoint, staging: Int) {
  claim succeeds
    == (is_same_sightline(db, at, staging)
      and db.current_rehearsal(at.play_id) is some(current)
      and at.rehearsal < current)

  check(db, :take_back, at.sitting(), title_if_restaged(moment_at(db, at), staging))
}

// A moment that has been removed needs no verdict, so it doesn't hold up the others.
pub fn check_mark_rest(db: State, sitting: Sitting, watched: Map<Text, Int>) {
  claim succeeds == are_all_current(db, sitting, watched)

  check(db, :mark_rest, sitting, first_restaged(db, sitting.play_id, watched))
}

type Call = mark(title: Text) | take_back | mark_rest

type Reason =
  | moved(section: Text)
  | restaged(title: Text)
  | wrong_rehearsal(named: Int, current: Int)

// `restaged` is the title of a moment that the call names, if that has been restaged.
fn check(db: State, call: Call, sitting: Sitting, restaged: Text?) {
  section = db.section(sitting.play_id, sitting.section_id)
  (named, current) = (sitting.rehearsal, db.play(sitting.play_id).rehearsal.number)
  is_wrong_rehearsal = if call is :take_back { named >= current } else { named != current }

  // Of several reasons, the watcher is told the one whose advice they can follow. A move comes
  // first, since nothing counts from the old seats. A restaging is next, since the moment has to be
  // watched afresh. But for the rest its advice is to mark the others, which a closed rehearsal
  // wouldn't take.
  reason: Reason = if section.placing != sitting.placing {
    :moved(section.details.name)
  } else if restaged is some(title) and not (call is :mark_rest and is_wrong_rehearsal) {
    :restaged(title)
  } else if is_wrong_rehearsal {
    :wrong_rehearsal(named, current)
  } else {
    return
  }

  fail calls.invalid(wording(call, reason))
}

fn wording(call: Call, reason: Reason) -> Text {
  match (call, reason) {
    (:mark(title), :moved(section)) => "“{section}” has been moved, so that wasn't saved. Watch “{title}” from where the section is now, and mark it again."
    (:mark(_), :restaged(title)) =>
      "“{title}” has been restaged, so that wasn't saved. Watch the new staging, and mark it again."
    (:mark(title), :wrong_rehearsal(named, current)) => "Rehearsal {named} has been closed, so that wasn't saved. Mark “{title}” again once you've watched it in rehearsal {current}."

    (:take_back, :moved(section)) => "“{section}” has been moved, so that report has already gone."
    (:take_back, :restaged(title)) =>
      "“{title}” has been restaged, so that report can't be taken back."
    (:take_back, :wrong_rehearsal(_, _)) =>
      "That rehearsal hasn't been closed. Take it back where you marked it."

    (:mark_rest, :moved(section)) => "“{section}” has been moved, so nothing was marked. Watch again from where the section is now."
    (:mark_rest, :restaged(title)) =>
      "“{title}” has been restaged, so nothing was marked. You can still mark the others."
    (:mark_rest, :wrong_rehearsal(named, current)) => "Rehearsal {named} has been closed, so nothing was marked. Mark the rest again once you've watched them in rehearsal {current}."
  }
}

// If the section has been removed too, this says that first, since the whole screen has gone.
fn moment_at(db: State, at: Viewpoint) -> SignedMoment {
  _ = db.section(at.play_id, at.section_id)
  db.moment(at.play_id, at.moment_id)
}

fn title_if_restaged(moment: SignedMoment, staging: Int) -> Text? {
  if moment.staging.number == staging { none } else { Text(moment.details.title) }
}

fn first_restaged(db: State, play_id: Str, watched: Map<Text, Int>) -> Text? {
  for id, staging in watched {
    moment = db.moments.get((play_id, id)) else continue
    if title_if_restaged(moment, staging) is some(title) { return title }
  }

  none
}

// Whether the section is still in that place, and the moment still has that staging.
spec fn is_same_sightline(db: State, at: Viewpoint, staging: Int) -> Bool {
  db.sections.row((at.play_id, at.section_id))?.placing == at.placing
    and db.moments.row((at.play_id, at.moment_id))?.staging.number == staging
}

pub spec fn are_all_current(db: State, sitting: Sitting, watched: Map<Text, Int>) -> Bool {
  db.sections.row((sitting.play_id, sitting.section_id))?.placing == sitting.placing
    and db.current_rehearsal(sitting.play_id) == sitting.rehearsal
    and every id, staging in watched {
      if db.moments.row((sitting.play_id, id)) is some(moment) { moment.staging.number == staging }
    }
}
