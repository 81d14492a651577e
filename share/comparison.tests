import ./staging { MomentDetails, PastStaging, Staging }

fn restaged_twice(has_history: Bool) -> SignedMoment {
  first = Staging { spot: :center, since: Moment.epoch() }
  SignedMoment {
    id: "vow",
    number: 1,
    details: MomentDetails { title: "Vow", scene: "", signer: "", cue: "" },
    staging: Staging { ..first, number: 3 },
    earlier: [
      PastStaging { staging: first, lost_in: [] },
      PastStaging { staging: Staging { ..first, number: 2 }, lost_in: [], has_history },
    ],
    tallies: Map.of(["left"], id => (Text(id), Tally { clear: 1 })),
    history_count: 1,
  }
}

test "only the staging just before the current one is compared, and only if it was kept" {
  seen = Sighting { staging: each(1..=3), section_id: "left", tally: Tally { blocked: 1 } }
  before = as_it_was(restaged_twice(true), [seen]) else panic("that staging was kept")
  expect before.staging.number == 2
  expect before.tallies.get("left") == if seen.staging == 2 { some(seen.tally) } else { none }
  expect as_it_was(restaged_twice(false), [seen]) is none
}
