// Reads "?" as unwatched, and anything else as lost.
fn unwatched_in(marks: Str) -> Text {
  details = SectionDetails { name: "A", seats: 1, tier: :front, from: :left, to: :left }
  outcomes = marks.bytes.map(mark => if mark == '?' { Outcome.unwatched } else { :lost })
  journey = Journey {
    section: Section { id: "", details, placing: 1, history_count: 0 },
    outcomes,
    missed: runs.longest_missed(outcomes),
    possible: runs.longest_possible(outcomes),
  }

  moments_where(journey, :unwatched)
}

test unwatched_in {
  "?"          => "moment 1"
  "xx?"        => "moment 3"
  "???"        => "moments 1–3"
  "?x?"        => "moments 1, 3"
  "x?xx????x?" => "moments 2, 5–8, 10"
}
