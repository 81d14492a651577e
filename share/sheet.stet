// What was found in one rehearsal. It's the same for the whole company, and names nobody.
import ./board { Section }
import ./findings { Coverage }
import ./names { Signer }
import ./rehearsal { Rehearsal }
import ./staging { MomentDetails }
import ./verdicts { Sighting, Verdict }

// `number` is its place in the story, and `staging` is the number of its current one.
pub data SheetMoment {
  key id: Text,
  number: Int,
  details: MomentDetails,
  signers: List<Signer>,
  staging: Int,
  sightings: List<Sighting>,  // those that had a report, by staging and then in the house's order
}

pub data Sheet {
  rehearsal: Rehearsal,
  sections: List<Section>,     // from front to back, and then from left to right
  moments: List<SheetMoment>,  // in the order of the story
}

// A sightline that was watched on two stagings counts once.
pub fn Sheet.coverage(self) -> Coverage {
  watched = @moments.sum(moment => {
    @sections.count(section => moment.sightings.any(it => it.section_id == section.id))
  })

  Coverage { watched, sightlines: @moments.size * @sections.size }
}

pub fn Sheet.section_name(self, id: Str) -> Text {
  @sections.first_where(it => it.id == id)?.details.name else panic("a sheet has all its sections")
}

// In the order that they first sign, and spelled as they are there.
pub fn Sheet.signers(self) -> List<Signer> {
  var found = Map<Text, Signer>()
  for moment in @moments {
    for signer in moment.signers { _ = found.get_or_insert(signer.id, signer) }
  }

  found.values()
}

// An empty `signer_key` stands for every signer.
pub data Narrowing { signer_key: Text, is_for_lighting: Bool }

pub fn Narrowing.has_moment(self, moment: SheetMoment) -> Bool {
  @signer_key.is_empty() or moment.signers.any(it => it.id == @signer_key)
}

pub fn Narrowing.has_verdict(self, verdict: Verdict) -> Bool {
  if @is_for_lighting { verdict == :too_dim } else { verdict != :clear }
}

// The kinds of trouble to list for a sighting.
pub fn Narrowing.troubles(self, sighting: Sighting) -> List<Verdict> {
  claim every verdict: Verdict {
    is_wanted = if @is_for_lighting { verdict == :too_dim } else { verdict != :clear }
    result.has(verdict) == (is_wanted and sighting.tally.count(verdict) > 0)
  }

  sighting.tally.troubles().filter(verdict => @has_verdict(verdict))
}

// The moments to list, in the order of the story.
pub fn Sheet.troubled(self, narrowing: Narrowing) -> List<SheetMoment> {
  claim every moment in result { @moments.has(moment) }
  claim every moment in @moments {
    has_trouble = any seen in moment.sightings {
      if narrowing.is_for_lighting { seen.tally.too_dim > 0 } else { seen.tally.outcome() == :lost }
    }

    is_theirs = any signer in moment.signers { signer.id == narrowing.signer_key }
    result.has(moment) == (has_trouble and (narrowing.signer_key == "" or is_theirs))
  }

  @moments.filter(moment => {
    narrowing.has_moment(moment)
      and moment.sightings.any(it => not narrowing.troubles(it).is_empty())
  })
}
