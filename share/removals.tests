import ./rehearsal { Rehearsal }
import ./staging { Staging }

// The server limits a request's size, and nothing limits a play's.
test "asking to remove a play takes no more bytes for all that's in it" (
  details: PlayDetails,
  seating: List<SectionDetails>,
  story: List<(MomentDetails, Staging)>,
) {
  empty = Board {
    id: "play",
    details,
    rehearsal: Rehearsal {},
    closed: [],
    sections: [],
    moments: [],
    may_direct: true,
  }

  sections = seating.map(it => Section { id: "section", details: it, placing: 1, history_count: 0 })
  moments = story.map(((words, staging)) => SignedMoment {
    id: "moment",
    number: 1,
    details: words,
    staging,
    earlier: [],
    tallies: Map(),
    history_count: 0,
  })

  full = Board { ..empty, sections, moments }
  expect json.encode(PlayRemoval(full)).size == json.encode(PlayRemoval(empty)).size
}
