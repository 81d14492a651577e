// The taps that a browser doesn't know to have been saved, as plain values. In a tap's life:
//
// 1. It's added, as :unanswered, before tap_sender.stet sends it.
// 2. If it's saved, it's dropped. If not, it's given its fate, and lost_taps_notice.stet names it.
// 3. It's dropped when the watcher dismisses that, or makes the tap again and it's saved. But a tap
//    of trouble stays after it's dismissed, to keep its moment out of "Mark the rest clear".
import json { Json }
import ../../share/verdicts { Verdict }
import ../../share/viewpoints { Sitting, Viewpoint }
import ../../src/reports { OwnReport }

// A tap's fate is unknown if it got no reply, and what it would have saved has since been changed
// or deleted. `reason` is empty unless the server refused it.
pub type Fate = unanswered | lost(reason: Text) | unknown

// With no verdict, it takes one back.
pub data Tap {
  key id: Text,
  at: Viewpoint,
  staging: Int,
  verdict: Verdict?,

  // It has its own words for a notice, since any screen may have to name it.
  title: Text,
  notice_detail: Text,

  // The verdict that was showing, and that of each earlier tap which was still on its way. If the
  // server has any other, the watcher gave that elsewhere.
  would_replace: List<Verdict?>,
  fate: Fate = :unanswered,
  is_dismissed: Bool = false,
  is_marked_elsewhere: Bool = false,
}

// Browsers have taps stored under these names.
Tap is Json {
  notice_detail as "place"
  would_replace as "before"
}

// Whether "clear" mustn't be given in its place.
fn Tap.is_open_trouble(self) -> Bool {
  claim result == (@verdict is some(verdict) and verdict != :clear and not @is_marked_elsewhere)

  @verdict is not none and @verdict != :clear and not @is_marked_elsewhere
}

fn Tap.has_sightline(self, at: Viewpoint) -> Bool {
  (@at.moment_id, @at.section_id) == (at.moment_id, at.section_id)
}

// Oldest first.
pub data UnsavedTaps { all: List<Tap> = [] }

pub UnsavedTaps is Json

// Whether "clear" would cover over a tap of trouble. A restaging, a move or a new rehearsal changes
// what's asked, and so ends that.
pub fn UnsavedTaps.has_trouble(self, at: Viewpoint, staging: Int) -> Bool {
  @all.any(tap => tap.is_open_trouble() and tap.at == at and tap.staging == staging)
}

// Whether this tap, or another like it, keeps its moment out of the rest.
spec fn UnsavedTaps.keeps_out_of_rest(self, tap: Tap) -> Bool {
  any it in @all {
    it.is_open_trouble() and (it.at, it.staging) == (tap.at, tap.staging)
  }
}

pub fn UnsavedTaps.add(edit self, tap: Tap) {
  claim if tap.is_open_trouble() { @keeps_out_of_rest(tap) }
  claim every earlier in old @all { @all.has(earlier) }

  on_their_way = @all.filter(it => it.fate is :unanswered and it.has_sightline(tap.at))
  would_replace = tap.would_replace + on_their_way.map(it => it.verdict)
  @all.push(Tap { ..tap, would_replace })
}

// A tap that's saved takes the place of the earlier ones on its moment from its section. But a
// taking back replaces no verdict, since it leaves the moment for the rest.
pub fn UnsavedTaps.note_saved(edit self, id: Str) {
  claim every i, tap in old @all {
    tap.id == id or @all.has(tap) or any j, later in old @all {
      i < j
        and later.id == id
        and tap.has_sightline(later.at)
        and (later.verdict is not none or tap.verdict is none)
    }
  }

  index = @all.find_where(it => it.id == id) else return
  saved = copy @all[index]
  earlier = @all[..index].filter(it => {
    not it.has_sightline(saved.at) or (saved.verdict is none and it.verdict is not none)
  })

  @all = earlier + @all[index + 1..]
}

pub fn UnsavedTaps.note_fate(edit self, id: Str, fate: Fate) {
  claim every tap in old @all {
    if tap.is_open_trouble() { @keeps_out_of_rest(tap) }
  }

  @all = @all.map(it => if it.id == id { Tap { ..it, fate } } else { copy it })
}

pub fn UnsavedTaps.dismiss(edit self, ids: [Text]) {
  claim every tap in old @all {
    if tap.is_open_trouble() { @keeps_out_of_rest(tap) }
  }

  marked = @all.map(it => Tap { ..it, is_dismissed: it.is_dismissed or ids.has(it.id) })
  @all = marked.filter(it => not it.is_dismissed or it.is_open_trouble())
}

// Takes in what the watcher has marked from a section, perhaps on another phone.
pub fn UnsavedTaps.catch_up(edit self, sitting: Sitting, mine: [OwnReport]) {
  claim every tap in old @all {
    if tap.is_open_trouble() {
      @keeps_out_of_rest(tap)
        or (tap.at.play_id == sitting.play_id and tap.at.rehearsal < sitting.rehearsal)
        or (tap.at.sitting() == sitting and any it in mine { it.moment_id == tap.at.moment_id })
    }
  }

  @all = @all.filter_map(tap => match tap.news(sitting, mine) {
    :nothing => some(copy tap)
    :same_verdict => none

    // These end its hold on the rest, so it only stays to be named. That's so after another verdict
    // too, which may be a "clear" that another phone gave with the rest.
    :rehearsal_closed | :other_verdict if tap.is_dismissed => none
    :rehearsal_closed => some(copy tap)
    :other_verdict => some(Tap { ..tap, is_marked_elsewhere: true })
  })
}

// What has happened since a tap was made.
type News = nothing | rehearsal_closed | same_verdict | other_verdict

fn Tap.news(self, sitting: Sitting, mine: [OwnReport]) -> News {
  if @at.play_id == sitting.play_id and @at.rehearsal < sitting.rehearsal {
    return :rehearsal_closed
  }

  // An unanswered tap is left to its reply or its inquiry.
  if @fate is :unanswered or @at.sitting() != sitting { return :nothing }
  match mine.first_where(it => it.moment_id == @at.moment_id)?.verdict {
    some(saved) if @verdict == saved => :same_verdict
    some(saved) if not @would_replace.has(saved) => :other_verdict
    else => :nothing
  }
}
