// What watchers report, and what their reports add up to for one section at one moment.

// `remedy` is a first thing for the director to try.
pub table Verdict | label: Str    | remedy: Str {
  clear           | "Clear"       | ""
  blocked         | "Blocked"     | "Move whoever or whatever is in the way, or raise the signer."
  too_dim         | "Too dim"     | "Put more light on the signer's hands and face."
  turned_away     | "Turned away" | "Open the signer out toward these seats, or have someone echo the signs."
}

pub type Outcome = unwatched | clear | lost

// How many watchers gave each verdict.
pub data Tally { clear: Size = 0, blocked: Size = 0, too_dim: Size = 0, turned_away: Size = 0 }

pub fn Tally.new(verdicts: [Verdict]) -> Tally {
  claim every verdict: Verdict { result.count(verdict) == verdicts.count(it => it == verdict) }

  // No trouble is ever outvoted, and silence is never taken for a clear view.
  claim (result.outcome() == :clear)
    == (not verdicts.is_empty() and verdicts.all(it => it == :clear))
  claim (result.outcome() == :lost) == verdicts.any(it => it != :clear)
  claim (result.outcome() == :unwatched) == verdicts.is_empty()

  Tally {
    clear: verdicts.count(it => it == :clear),
    blocked: verdicts.count(it => it == :blocked),
    too_dim: verdicts.count(it => it == :too_dim),
    turned_away: verdicts.count(it => it == :turned_away),
  }
}

pub fn Tally.count(self, verdict: Verdict) -> Size {
  match verdict {
    :clear => @clear
    :blocked => @blocked
    :too_dim => @too_dim
    :turned_away => @turned_away
  }
}

pub fn Tally.total(self) -> Int { Int(@clear) + @blocked + @too_dim + @turned_away }

pub fn Tally.outcome(self) -> Outcome {
  if @blocked > 0 or @too_dim > 0 or @turned_away > 0 { return :lost }
  if @clear > 0 { :clear } else { :unwatched }
}

// The one verdict that a drawing shows, or none if nobody has watched. That's the trouble which was
// reported most, and the first in Verdict's order if there's a tie.
pub fn Tally.headline(self) -> Verdict? {
  claim (result is none) == (@outcome() == :unwatched)
  claim (result == :clear) == (@outcome() == :clear)
  claim if result is some(verdict) { @count(verdict) > 0 }
  claim every trouble: Verdict {
    if trouble != :clear and result is some(shown) {
      @count(trouble) < @count(shown)
        or (@count(trouble) == @count(shown) and Int(shown) <= Int(trouble))
    }
  }

  match @outcome() {
    :unwatched => none
    :clear => :clear
    :lost if @blocked >= max(@too_dim, @turned_away) => :blocked
    :lost => if @too_dim >= @turned_away { :too_dim } else { :turned_away }
  }
}

// The kinds of trouble that anyone reported.
pub fn Tally.troubles(self) -> List<Verdict> {
  claim every verdict: Verdict {
    result.has(verdict) == (verdict != :clear and @count(verdict) > 0)
  }

  Verdict.all.filter(verdict => verdict != :clear and @count(verdict) > 0)
}

// What was reported of one of a moment's stagings, from one section.
pub data Sighting { staging: Int, section_id: Text, tally: Tally }
