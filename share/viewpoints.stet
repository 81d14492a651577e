// Where and when a watcher is watching from.

// A stay in one section, in one rehearsal. `placing` is the one that the watcher is sitting in.
pub data Sitting { play_id: Text, section_id: Text, placing: Int, rehearsal: Int }

// A sitting and one moment. It doesn't nest a Sitting, since open pages send these five names and
// browsers have them stored. Go from one to the other with the two functions below.
pub data Viewpoint {
  play_id: Text,
  moment_id: Text,
  section_id: Text,
  placing: Int,
  rehearsal: Int,
}

pub fn Sitting.viewpoint(self, moment_id: Str) -> Viewpoint {
  claim result.sitting() == self and result.moment_id == moment_id

  Viewpoint {
    play_id: @play_id,
    moment_id,
    section_id: @section_id,
    placing: @placing,
    rehearsal: @rehearsal,
  }
}

pub fn Viewpoint.sitting(self) -> Sitting {
  Sitting { play_id: @play_id, section_id: @section_id, placing: @placing, rehearsal: @rehearsal }
}
