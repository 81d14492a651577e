test "one report of trouble outweighs any number of clear ones" {
  expect Tally([:clear, :clear]).outcome() == :clear
  expect Tally([:clear, :clear, each(Verdict.blocked, :too_dim, :turned_away), :clear]).outcome()
    == :lost
}

test "a section that nobody has watched from is neither clear nor lost" {
  expect Tally([]).outcome() == :unwatched and Tally([]).headline() is none
}

test "a drawing shows the trouble that was reported most" {
  expect Tally([:clear, :clear, :too_dim]).headline() == :too_dim
  expect Tally([:blocked, :turned_away, :turned_away]).headline() == :turned_away
  expect Tally([:turned_away, :too_dim]).headline() == :too_dim
  expect Tally([:too_dim, :blocked]).headline() == :blocked
  expect Tally([:turned_away, :clear, :blocked]).troubles() == [:blocked, :turned_away]
}
