// Phrases that several screens use.
import ../../share/board { Section }
import ../../share/findings { Journey }
import ../../share/house { SectionDetails }
import ../../share/runs { Run }
import ../../share/verdicts { Outcome }

// As in "5–8". People count moments from 1.
pub fn span_of(run: Run) -> Text {
  if run.size() == 1 { "{run.end}" } else { "{run.start + 1}–{run.end}" }
}

// As in "moments 2, 5–8".
pub fn moments_where(journey: Journey, wanted: Outcome) -> Text {
  stretches = runs.stretches(journey.outcomes, wanted)
  noun = if journey.count(wanted) == 1 { "moment" } else { "moments" }
  "{noun} {stretches.map(span_of).join(", ")}"
}

pub fn moment_count(count: Int) -> Text { count.with_noun("moment", "moments") }

// As in "Balcony, left to right".
pub fn place_of(section: SectionDetails) -> Text {
  (from, to) = (section.from.label.lower_ascii(), section.to.label.lower_ascii())
  if from == to { "{section.tier.label}, {from}" } else { "{section.tier.label}, {from} to {to}" }
}

pub fn names_of(sections: [Section]) -> Text {
  sections.map(section => Text(section.details.name)).join(", ")
}
