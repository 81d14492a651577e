// How an outcome looks. Each has a word and an icon, so that color is never the only sign of it.
import icons { Icon }
import ../../share/verdicts { Tally, Verdict }

// style.css has a class for each of these. The first three are for a diagram of no one moment.
pub type Tone = plain | chosen | losing | unwatched | clear | blocked | too_dim | turned_away

pub table tone_of(verdict: Verdict?) -> Tone {
  none               => :unwatched
  some(:clear)       => :clear
  some(:blocked)     => :blocked
  some(:too_dim)     => :too_dim
  some(:turned_away) => :turned_away
}

pub fn word_for(verdict: Verdict?) -> Text { verdict?.label else "Unwatched" }

pub view VerdictIcon(verdict: Verdict?) {
  match verdict {
    none => <Icon name={icons.circle_dashed}/>
    some(:clear) => <Icon name={icons.check}/>
    some(:blocked) => <Icon name={icons.ban}/>
    some(:too_dim) => <Icon name={icons.moon}/>
    some(:turned_away) => <Icon name={icons.undo_2}/>
  }
}

pub view VerdictChip(verdict: Verdict?, count: Int? = none) {
  <span class="verdict tone-{tone_of(verdict).name}">
    <VerdictIcon verdict={verdict}/>
    if count is some(times) { "{word_for(verdict)} × {times}" } else { {word_for(verdict)} }
  </span>
}

// Clear verdicts from a lost section are only mentioned, so that it can't be taken for a clear one.
pub view TallyChips(tally: Tally) {
  <span class="chips">
    match tally.outcome() {
      :unwatched => <VerdictChip verdict={none}/>
      :clear => <VerdictChip verdict={:clear} count={tally.clear}/>
      :lost => {
        for trouble in tally.troubles() {
          <VerdictChip verdict={trouble} count={tally.count(trouble)}/>
        }
        if tally.clear > 0 { <span class="muted">"though {tally.clear} saw it"</span> }
      }
    }
  </span>
}
