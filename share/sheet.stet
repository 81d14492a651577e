// What was found in one rehearsal. It's the same for the whole company, and names nobody.
import ./board { Section }
import ./findings { Coverage }
import ./rehearsal { Rehearsal }
import ./staging { MomentDetails }
import ./verdicts { Sighting }

// `number` is its place in the story, and `staging` is the number of its current one.
pub data SheetMoment {
  key id: Text,
  number: Int,
  details: MomentDetails,
  staging: Int,
  sightings: List<Sighting>,  // those that had a report, by staging and then in the house's order
}

pub data Sheet {
  rehearsal: Rehearsal,
  sections: List<Section>,     // from front to back, and then from left to right
  moments: List<SheetMoment>,  // in the order of the story
}

// A sightline that was watched on two stagings counts once.
pub fn Sheet.coverage(self) -> Coverage {
  watched = @moments.sum(moment => {
    @sections.count(section => moment.sightings.any(it => it.section_id == section.id))
  })

  Coverage { watched, sightlines: @moments.size * @sections.size }
}

pub fn Sheet.section_name(self, id: Str) -> Text {
  @sections.first_where(it => it.id == id)?.details.name else panic("a sheet has all its sections")
}
