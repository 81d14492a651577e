// The taps that a browser doesn't know to have been saved. lost_taps.stet keeps and shows them.
import json { Json }
import ../../share/verdicts { Verdict }
import ../../share/viewpoints { Sitting, Viewpoint }
import ../../src/reports { OwnReport }

// A tap's fate is unknown if it got no reply, and what it would have saved has since been changed
// or deleted. `reason` is empty unless the server refused it.
pub type Fate = unanswered | lost(reason: Text) | unknown

// With no verdict, it takes one back. It has its own words, since any screen may have to name it.
pub data Tap {
  key id: Text,
  at: Viewpoint,
  staging: Int,
  verdict: Verdict?,
  title: Text,
  place: Text,

  // What the server could have without it: the verdict that was showing, or an earlier tap's.
  before: List<Verdict?>,
  fate: Fate = :unanswered,
  is_dismissed: Bool = false,
  is_marked_elsewhere: Bool = false,
}

Tap is Json

// Whether "clear" mustn't be given in its place.
fn Tap.is_open_trouble(self) -> Bool {
  claim result == (@verdict is some(verdict) and verdict != :clear and not @is_marked_elsewhere)

  @verdict is not none and @verdict != :clear and not @is_marked_elsewhere
}

fn Tap.has_sightline(self, at: Viewpoint) -> Bool {
  (@at.moment_id, @at.section_id) == (at.moment_id, at.section_id)
}

// Oldest first.
pub data Taps { all: List<Tap> = [] }

pub Taps is Json

// Whether "clear" would cover over a tap of trouble. A restaging, a move or a new rehearsal changes
// what's asked, and so ends that.
pub fn Taps.has_trouble(self, at: Viewpoint, staging: Int) -> Bool {
  @all.any(tap => tap.is_open_trouble() and tap.at == at and tap.staging == staging)
}

// Whether this tap, if it's trouble, still keeps its moment out of the rest.
spec fn Taps.minds(self, tap: Tap) -> Bool {
  if tap.is_open_trouble() {
    any kept in @all {
      kept.is_open_trouble() and (kept.at, kept.staging) == (tap.at, tap.staging)
    }
  }
}

pub fn Taps.add(edit self, tap: Tap) {
  claim @minds(tap)
  claim every earlier in old @all { @all.has(earlier) }

  on_their_way = @all.filter(it => it.fate is :unanswered and it.has_sightline(tap.at))
  before = tap.before + on_their_way.map(it => it.verdict)
  @all.push(Tap { ..tap, before })
}

// A tap that's saved takes the place of the earlier ones on its moment from its section. But a
// taking back replaces no verdict, since it leaves the moment for the rest.
pub fn Taps.note_saved(edit self, id: Str) {
  claim every i, tap in old @all {
    tap.id == id or @all.has(tap) or any j, later in old @all {
      i < j
        and later.id == id
        and tap.has_sightline(later.at)
        and (later.verdict is not none or tap.verdict is none)
    }
  }

  index = @all.find_where(it => it.id == id) else return
  saved = copy @all[index]
  earlier = @all[..index].filter(it => {
    not it.has_sightline(saved.at) or (saved.verdict is none and it.verdict is not none)
  })

  @all = earlier + @all[index + 1..]
}

pub fn Taps.note_fate(edit self, id: Str, fate: Fate) {
  claim every tap in old @all { @minds(tap) }

  @all = @all.map(it => if it.id == id { Tap { ..it, fate } } else { copy it })
}

pub fn Taps.dismiss(edit self, ids: [Text]) {
  claim every tap in old @all { @minds(tap) }

  marked = @all.map(it => Tap { ..it, is_dismissed: it.is_dismissed or ids.has(it.id) })
  @all = marked.filter(it => not it.is_dismissed or it.is_open_trouble())
}

// Takes in what the watcher has marked from a section, perhaps on another phone.
pub fn Taps.catch_up(edit self, sitting: Sitting, mine: [OwnReport]) {
  claim every tap in old @all {
    @minds(tap)
      or (tap.at.play_id == sitting.play_id and tap.at.rehearsal < sitting.rehearsal)
      or (tap.at.sitting() == sitting
        and any report in mine { report.moment_id == tap.at.moment_id })
  }

  @all = @all.filter_map(tap => tap.caught_up(sitting, mine))
}

// Returns none if the tap no longer matters. It's still named after a different verdict, since that
// may be a "clear" that another phone gave with the rest.
fn Tap.caught_up(self, sitting: Sitting, mine: [OwnReport]) -> Tap? {
  is_past = @at.play_id == sitting.play_id and @at.rehearsal < sitting.rehearsal
  if is_past and @is_dismissed { return none }
  if @fate is :unanswered or @at.sitting() != sitting { return copy self }

  now = mine.first_where(it => it.moment_id == @at.moment_id)?.verdict else return copy self
  if @verdict == now { return none }
  if @before.has(now) { return copy self }
  if @is_dismissed { none } else { Tap { ..self, is_marked_elsewhere: true } }
}
