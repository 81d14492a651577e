// Reads "x" as lost, "." as clear and "?" as unwatched.
fn story(marks: Str) -> List<Outcome> {
  marks.bytes.map(mark => match mark {
    'x' => Outcome.lost
    '.' => :clear
    else => :unwatched
  })
}

test "the longest run may be at the start, in the middle or at the end" {
  expect longest_missed(story("xxx.xx")) == Run { start: 0, end: 3 }
  expect longest_missed(story("x.xx.x")) == Run { start: 2, end: 4 }
  expect longest_missed(story("xx.xxx")) == Run { start: 3, end: 6 }
}

test "of two equal runs, the earlier is shown" {
  expect longest_missed(story(".xx.xx")) == Run { start: 1, end: 3 }
}

test "nothing is missed in an empty, a clear or an unwatched play" {
  expect longest_missed(story(each("", "...", "???"))).size() == 0
}

test "an unwatched moment ends a run, but could join two" {
  expect longest_missed(story(".x?xx.")) == Run { start: 3, end: 5 }
  expect longest_possible(story(".x?xx.")) == Run { start: 1, end: 5 }
}

test "however the unwatched moments turn out, the run is between the two that are shown" (
  moments: List<(Outcome, Bool)>,
) {
  known = moments.map(it => it.0)
  later = moments.map(((outcome, is_lost)) => {
    if outcome != :unwatched { outcome } else if is_lost { :lost } else { :clear }
  })

  expect longest_missed(known).size()
    <= longest_missed(later).size()
    <= longest_possible(known).size()
}
