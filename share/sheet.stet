// What was found in one rehearsal. It's the same for the whole company, and names nobody.
import ./board { Section }
import ./findings { Coverage }
import ./rehearsal { Rehearsal }
import ./staging { MomentDetails }
import ./verdicts { Sighting, Verdict }

// `number` is its place in the story, and `staging` is the number of its current one. Two moments
// have the same `signer_key` just when their signers' names read the same.
pub data SheetMoment {
  key id: Text,
  number: Int,
  details: MomentDetails,
  signer_key: Text,
  staging: Int,
  sightings: List<Sighting>,  // those that had a report, by staging and then in the house's order
}

pub data Sheet {
  rehearsal: Rehearsal,
  sections: List<Section>,     // from front to back, and then from left to right
  moments: List<SheetMoment>,  // in the order of the story
}

// A sightline that was watched on two stagings counts once.
pub fn Sheet.coverage(self) -> Coverage {
  watched = @moments.sum(moment => {
    @sections.count(section => moment.sightings.any(it => it.section_id == section.id))
  })

  Coverage { watched, sightlines: @moments.size * @sections.size }
}

pub fn Sheet.section_name(self, id: Str) -> Text {
  @sections.first_where(it => it.id == id)?.details.name else panic("a sheet has all its sections")
}

// `name` is spelled as it is in the first of their moments.
pub data Signer { key id: Text, name: Text }

// In the order that they first sign.
pub fn Sheet.signers(self) -> List<Signer> {
  var found = List<Signer>()
  for moment in @moments {
    if moment.signer_key.is_empty() or found.any(it => it.id == moment.signer_key) { continue }
    found.push(Signer { id: moment.signer_key, name: moment.details.signer })
  }

  found
}

// An empty `signer_key` stands for every signer.
pub data Narrowing { signer_key: Text, is_for_lighting: Bool }

pub fn Narrowing.has_moment(self, moment: SheetMoment) -> Bool {
  @signer_key.is_empty() or moment.signer_key == @signer_key
}

pub fn Narrowing.has_verdict(self, verdict: Verdict) -> Bool {
  if @is_for_lighting { verdict == :too_dim } else { verdict != :clear }
}

// The kinds of trouble to list for a sighting.
pub fn Narrowing.troubles(self, sighting: Sighting) -> List<Verdict> {
  claim every verdict: Verdict {
    is_wanted = if @is_for_lighting { verdict == :too_dim } else { verdict != :clear }
    result.has(verdict) == (is_wanted and sighting.tally.count(verdict) > 0)
  }

  sighting.tally.troubles().filter(verdict => @has_verdict(verdict))
}

// The moments to list, in the order of the story.
pub fn Sheet.troubled(self, narrowing: Narrowing) -> List<SheetMoment> {
  claim every moment in result { @moments.has(moment) }
  claim every moment in @moments {
    has_trouble = any seen in moment.sightings {
      if narrowing.is_for_lighting { seen.tally.too_dim > 0 } else { seen.tally.outcome() == :lost }
    }

    result.has(moment)
      == (has_trouble and (narrowing.signer_key == "" or narrowing.signer_key == moment.signer_key))
  }

  @moments.filter(moment => {
    narrowing.has_moment(moment)
      and moment.sightings.any(it => not narrowing.troubles(it).is_empty())
  })
}
