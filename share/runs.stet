// Stretches of the story that a section misses, or that nobody has watched from it.
import ./verdicts { Outcome }

// The moments from index `start` up to `end`, which isn't one of them.
pub data Run { start: Size, end: Size } where start <= end

pub fn Run.size(self) -> Size { @end - @start }
pub fn Run.has(self, index: Int) -> Bool { @start <= index < @end }

// The longest stretch in which every moment was lost. It's empty if none was.
pub fn longest_missed(outcomes: [Outcome]) -> Run {
  claim result.end <= outcomes.size
  claim every i in result.start..result.end { outcomes[i] == :lost }
  claim has_no_run_over(outcomes, result.size(), outcomes.size)

  // Of two equal runs, this is the earlier.
  claim result.size() == 0 or has_no_run_over(outcomes, result.size() - 1, result.end - 1)

  var longest = Run { start: 0, end: 0 }, start: Size = 0
  for index, outcome in outcomes {
    // `start` is where the latest run began.
    invariant start == 0 or outcomes[start - 1] != :lost

    // No run so far is longer than `longest`.
    invariant has_no_run_over(outcomes, longest.size(), index)
    invariant longest.size() == 0 or has_no_run_over(outcomes, longest.size() - 1, longest.end - 1)

    if outcome != :lost {
      start = index + 1
    } else if index + 1 - start > longest.size() {
      longest = Run { start, end: index + 1 }
    }
  }

  longest
}

// Among the first `count` moments, no more than `limit` in a row were lost.
spec fn has_no_run_over(outcomes: [Outcome], limit: Int, count: Int) -> Bool {
  every from in 0..count {
    every to in from..=count {
      to - from <= limit or any i in from..to { outcomes.get(i) != :lost }
    }
  }
}

// What `longest_missed` would be if every unwatched moment turned out to be lost.
pub fn longest_possible(outcomes: [Outcome]) -> Run {
  claim result.end <= outcomes.size
  claim every i in result.start..result.end { outcomes[i] != :clear }

  // Any longer stretch has a clear moment in it, so no later verdict on the others can make it a
  // run.
  claim every from in 0..outcomes.size {
    every to in from..=outcomes.size {
      to - from <= result.size() or any i in from..to { outcomes[i] == :clear }
    }
  }

  longest_missed(outcomes.map(outcome => if outcome == :clear { Outcome.clear } else { :lost }))
}

// Each unbroken stretch of moments that have this outcome, in the order of the story.
pub fn stretches(outcomes: [Outcome], wanted: Outcome) -> List<Run> {
  claim every run in result { run.start < run.end <= outcomes.size }
  claim every i, outcome in outcomes {
    (outcome == wanted) == any run in result { run.has(i) }
  }

  // Two that touched would be one stretch.
  claim every i in 1..result.size { result[i - 1].end < result[i].start }

  var found = List<Run>()
  for index, outcome in outcomes {
    invariant every run in found { run.start < run.end <= index }
    invariant every i in 0..index {
      (outcomes[i] == wanted) == any run in found { run.has(i) }
    }

    invariant every i in 1..found.size { found[i - 1].end < found[i].start }

    if outcome != wanted { continue }
    start = if found.last()?.end == index { found.pop()?.start else index } else { index }
    found.push(Run { start, end: index + 1 })
  }

  found
}
