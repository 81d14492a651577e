import ./house { SeatCount, SectionDetails }
import ./play { PlayDetails }
import ./rehearsal { Rehearsal }
import ./staging { MomentDetails, Staging }
import ./verdicts { Tally }

fn section_of(id: Str, seats: SeatCount) -> Section {
  Section {
    id,
    details: SectionDetails { name: "A", seats, tier: :front, from: :left, to: :left },
    placing: 1,
    history_count: 0,
  }
}

fn tally_for(mark: u8) -> Tally {
  match mark {
    '.' => Tally { clear: 1 }
    'b' => Tally { clear: 2, blocked: 1 }
    'd' => Tally { too_dim: 1 }
    else => Tally {}
  }
}

// Each text is a moment, with a mark for the small, the medium and the large section.
fn play_of(story: [Str]) -> Board {
  sections: List<Section> = [
    section_of("small", 10), section_of("medium", 20), section_of("large", 40),
  ]
  moments = List.filled_by(story.size, i => SignedMoment {
    id: "{i}",
    number: i + 1,
    details: MomentDetails { title: "A", scene: "", signer: "", cue: "" },
    staging: Staging { spot: :center, since: Moment.epoch() },
    earlier: [],
    tallies: Map.of([0, 1, 2], at => (sections[at].id, tally_for(story[i][at]))),
    history_count: 0,
  })

  Board {
    id: "",
    details: PlayDetails { title: "A", venue: "" },
    rehearsal: Rehearsal {},
    closed: [],
    sections,
    moments,
    may_direct: false,
  }
}

test "the moments to restage are ranked by seats, and not by sections" {
  show = play_of(["bb.", "...", "?.d", "???", "db?"])
  expect to_restage(show).map(moment => moment.number) == [3, 1, 5]
  expect show.moments.map(moment => seats_where(show, moment, :lost)) == [30, 0, 40, 0, 30]
  expect troubles(show, show.moments[4]) == [:blocked, :too_dim]
  expect coverage(show) == Coverage { watched: 10, sightlines: 15 }
    and coverage(show).percent() == 66
}

test "a moment isn't clear while a section is unwatched, or if there are no sections" {
  show = play_of(["...", "..?"])
  expect show.moments.map(moment => standing(show, moment)) == [:clear, :unwatched]
  expect standing(Board { ..show, sections: [] }, show.moments[0]) == :unwatched
}

test "the worst journey has the longest run, and not the most lost moments" {
  expect worst_journey(play_of(["b..", "b.b", "...", "..b", "...", "..b"]))?.section.id == "small"
  expect worst_journey(play_of(["bb.", "bb."]))?.section.id == "medium"
  expect worst_journey(play_of([".?."])) is none and worst_journey(play_of([])) is none
}

test "the section with the most unwatched moments needs watching first" {
  expect to_watch(play_of(["?.?", "b.?"])).map(it => copy it.section.id) == ["large", "small"]
}
