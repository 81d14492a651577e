// One of a play's rehearsals. A play is always in its latest, and the others are closed for good.
import ./staging { Label }

// `since` isn't known for the first rehearsal of a play that was saved before there were any.
pub data Rehearsal { key number: Int = 1, label: Label = "", since: Moment? = none }

// As in "Rehearsal 2: Tech run".
pub fn Rehearsal.name(self) -> Text {
  if @label.is_blank() { "Rehearsal {@number}" } else { "Rehearsal {@number}: {@label}" }
}
