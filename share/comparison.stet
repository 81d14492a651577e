// Whether a restaging helped.
import ./board { SignedMoment }
import ./verdicts { Sighting, Tally }

// The moment with its previous staging's tallies, or none if that staging's reports weren't kept.
pub fn as_it_was(moment: SignedMoment, sightings: [Sighting]) -> SignedMoment? {
  claim (result is not none) == (moment.earlier.last()?.has_history == true)

  past = try moment.earlier.last()
  if not past.has_history { return none }

  // The sightings are fetched apart from the moment, so they may be a restaging behind it.
  current = sightings.filter(it => it.staging == past.staging.number)
  tallies = Map.of(current, it => (copy it.section_id, it.tally))
  SignedMoment { ..moment, staging: past.staging, tallies }
}

pub fn is_fixed(before: Tally, now: Tally) -> Bool {
  claim result == (before.outcome() == :lost and now.outcome() == :clear)

  // A director is never told that a section is fixed while it's unwatched, or has any trouble.
  claim if result {
    now.total() > 0 and now.total() == now.clear and before.total() > before.clear
  }

  (before.outcome(), now.outcome()) == (:lost, :clear)
}
