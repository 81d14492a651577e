// The taps that a browser doesn't know to have been saved. lost_taps.stet keeps and shows them.
import json { Json }
import ../../share/verdicts { Verdict }
import ../../src/reports { OwnReport, Sitting, Viewpoint }

// A tap's fate is unknown if it got no reply, and what it would have saved has since been changed
// or deleted. `reason` is empty unless the server refused it.
pub type Fate = unanswered | lost(reason: Text) | unknown

// With no verdict, it takes one back. It has its own words, since any screen may have to name it.
pub data Tap {
  key id: Text,
  at: Viewpoint,
  staging: Int,
  verdict: Verdict?,
  title: Text,
  place: Text,

  // What the server could have without it: the verdict that was showing, or an earlier tap's.
  before: List<Verdict?>,
  fate: Fate = :unanswered,
  is_dismissed: Bool = false,
  is_marked_elsewhere: Bool = false,
}

Tap is Json

// Whether "clear" mustn't be given in its place.
fn Tap.is_open_trouble(self) -> Bool {
  claim result == (@verdict is some(verdict) and verdict != :clear and not @is_marked_elsewhere)

  @verdict is not none and @verdict != :clear and not @is_marked_elsewhere
}

fn Tap.has_sightline(self, at: Viewpoint) -> Bool {
  (@at.moment_id, @at.section_id) == (at.moment_id, at.section_id)
}

fn Tap.is_from(self, sitting: Sitting) -> Bool {
  (@at.section_id, @at.placing, @at.rehearsal)
    == (sitting.section_id, sitting.placing, sitting.rehearsal)
}

fn Tap.is_needed(self) -> Bool { not @is_dismissed or @is_open_trouble() }

// Oldest first.
pub data Taps { all: List<Tap> = [] }

pub Taps is Json

// Whether "clear" would cover over a tap of trouble. A restaging, a move or a new rehearsal changes
// what's asked, and so ends that.
pub fn Taps.has_trouble(self, sitting: Sitting, moment_id: Str, staging: Int) -> Bool {
  @all.any(tap => {
    tap.is_open_trouble()
      and tap.is_from(sitting)
      and (tap.at.moment_id, tap.staging) == (moment_id, staging)
  })
}

pub fn Taps.add(edit self, take tap: Tap) {
  for earlier in @all {
    if earlier.fate is :unanswered and earlier.has_sightline(tap.at) {
      tap.before.push(earlier.verdict)
    }
  }

  @all.push(tap)
}

// A verdict that's saved takes the place of the earlier taps on its moment from its section. A
// taking back doesn't, since it leaves the moment for the rest.
pub fn Taps.note_saved(edit self, id: Str) {
  index = @all.find_where(it => it.id == id) else return
  saved = copy @all[index]
  earlier = @all[..index].filter(it => saved.verdict is none or not it.has_sightline(saved.at))
  @all = earlier + @all[index + 1..]
}

pub fn Taps.note_fate(edit self, id: Str, fate: Fate) {
  @all = @all.map(it => if it.id == id { Tap { ..it, fate } } else { copy it })
}

pub fn Taps.dismiss(edit self, ids: [Text]) {
  marked = @all.map(it => Tap { ..it, is_dismissed: it.is_dismissed or ids.has(it.id) })
  @all = marked.filter(it => it.is_needed())
}

// Takes in what the watcher has marked from a section, perhaps on another phone. A tap is still
// named if that's a different verdict, since it may be a "clear" that was given with the rest.
pub fn Taps.catch_up(edit self, sitting: Sitting, mine: [OwnReport]) {
  @all = @all
    .filter_map(tap => {
      if tap.fate is :unanswered or not tap.is_from(sitting) { return copy tap }
      now = mine.first_where(it => it.moment_id == tap.at.moment_id)?.verdict
      if now == tap.verdict { return none }
      is_marked = now is not none and not tap.before.has(now)
      Tap { ..tap, is_marked_elsewhere: tap.is_marked_elsewhere or is_marked }
    })
    .filter(it => it.is_needed())
}
