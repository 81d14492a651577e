// What the verdicts add up to, across the house and through the story.
import ./board { Board, Section, SignedMoment }
import ./runs { Run }
import ./verdicts { Outcome, Verdict }

// ## One moment, across the house

pub fn sections_where(play: Board, moment: SignedMoment, outcome: Outcome) -> List<Section> {
  claim every section in result {
    play.sections.has(section) and moment.tally(section).outcome() == outcome
  }

  claim every section in play.sections {
    if moment.tally(section).outcome() == outcome { result.has(section) }
  }

  claim result.size == play.sections.count(section => moment.tally(section).outcome() == outcome)

  play.sections.filter(section => moment.tally(section).outcome() == outcome)
}

pub fn seats_where(play: Board, moment: SignedMoment, outcome: Outcome) -> Int {
  claim result == seats_with(play, moment, outcome)

  sections_where(play, moment, outcome).sum(section => Int(section.details.seats))
}

spec fn seats_with(play: Board, moment: SignedMoment, outcome: Outcome) -> Int {
  play.sections.sum(section => {
    if moment.tally(section).outcome() == outcome { Int(section.details.seats) } else { 0 }
  })
}

// No seat is left out of the counts, or counted twice.
pub proof fn every_seat_counts_once(play: Board, moment: SignedMoment) {
  claim seats_where(play, moment, :clear)
      + seats_where(play, moment, :lost)
      + seats_where(play, moment, :unwatched)
    == play.sections.sum(section => Int(section.details.seats))
}

// A moment is lost, and needs restaging, if any section loses it.
pub fn standing(play: Board, moment: SignedMoment) -> Outcome {
  claim (result == :lost)
    == any section in play.sections { moment.tally(section).outcome() == :lost }

  // The company is never told that a moment works while there are seats that it hasn't tried.
  claim (result == :clear)
    == (not play.sections.is_empty()
      and every section in play.sections { moment.tally(section).outcome() == :clear })

  outcomes = play.sections.map(section => moment.tally(section).outcome())
  if outcomes.has(:lost) { return :lost }
  if outcomes.is_empty() or outcomes.has(:unwatched) { :unwatched } else { :clear }
}

// Those that lose the most seats come first, and then those that are earlier in the story.
pub fn to_restage(play: Board) -> List<SignedMoment> {
  claim is_permutation(result, play.moments.filter(moment => standing(play, moment) == :lost))
  claim every i in 1..result.size {
    seats_with(play, result[i - 1], :lost) >= seats_with(play, result[i], :lost)
  }

  lost = play.moments.filter(moment => standing(play, moment) == :lost)
  lost.sorted_by(moment => -seats_where(play, moment, :lost))
}

// The kinds of trouble that were reported from anywhere.
pub fn troubles(play: Board, moment: SignedMoment) -> List<Verdict> {
  claim every verdict: Verdict {
    result.has(verdict)
      == (verdict != :clear
        and any section in play.sections { moment.tally(section).count(verdict) > 0 })
  }

  Verdict.all.filter(verdict => {
    play.sections.any(section => moment.tally(section).troubles().has(verdict))
  })
}

// ## One section, through the story

pub data Journey { section: Section, outcomes: List<Outcome>, missed: Run, possible: Run }

pub fn Journey.new(play: Board, section: Section) -> Journey {
  claim result.section == section
  claim result.outcomes == play.moments.map(moment => moment.tally(section).outcome())
  claim result.missed == runs.longest_missed(result.outcomes)
  claim result.possible == runs.longest_possible(result.outcomes)

  outcomes = play.moments.map(moment => moment.tally(section).outcome())
  (missed, possible) = (runs.longest_missed(outcomes), runs.longest_possible(outcomes))
  Journey { section, outcomes, missed, possible }
}

pub fn Journey.count(self, outcome: Outcome) -> Int {
  claim result == @outcomes.count_of(outcome)

  @outcomes.count(it => it == outcome)
}

pub fn journeys(play: Board) -> List<Journey> {
  claim result.size == play.sections.size
  claim every i, journey in result { journey == Journey(play, play.sections[i]) }

  play.sections.map(section => Journey(play, section))
}

// The section that misses the longest run, if any misses one. In a tie, it's the one with more
// seats.
pub fn worst_journey(play: Board) -> Journey? {
  claim (result is none) == every section in play.sections { not has_any(play, section, :lost) }
  claim if result is some(worst) {
    play.sections.has(worst.section) and worst == Journey(play, worst.section)
  }

  claim if result is some(worst) {
    every section in play.sections {
      (Journey(play, section).missed.size(), section.details.seats)
        <= (worst.missed.size(), worst.section.details.seats)
    }
  }

  with_a_run = journeys(play).filter(journey => journey.missed.size() > 0)
  with_a_run.min_by(journey => (-Int(journey.missed.size()), -Int(journey.section.details.seats)))
}

spec fn has_any(play: Board, section: Section, outcome: Outcome) -> Bool {
  any moment in play.moments { moment.tally(section).outcome() == outcome }
}

// The sections that still need watching, beginning with the one that needs it most.
pub fn to_watch(play: Board) -> List<Journey> {
  claim is_permutation(result, journeys(play).filter(it => has_any(play, it.section, :unwatched)))
  claim every i in 1..result.size {
    result[i - 1].count(:unwatched) >= result[i].count(:unwatched)
  }

  unfinished = journeys(play).filter(journey => journey.count(:unwatched) > 0)
  prove every journey in journeys(play) {
    (journey.count(:unwatched) > 0) == has_any(play, journey.section, :unwatched)
  }

  unfinished.sorted_by(journey => -journey.count(:unwatched))
}

// ## The whole play

// A sightline is one moment, from one section.
pub data Coverage { watched: Int, sightlines: Int }

pub fn coverage(play: Board) -> Coverage {
  claim result.sightlines == play.moments.size * play.sections.size
  claim result.watched == play.moments.sum(moment => {
    play.sections.count(section => moment.tally(section).total() > 0)
  })

  // The company is never told that everything has been watched while something hasn't.
  claim (result.watched == result.sightlines)
    == every section in play.sections { not has_any(play, section, :unwatched) }

  sightlines = play.moments.size * play.sections.size
  unwatched = play.moments.sum(moment => sections_where(play, moment, :unwatched).size)
  Coverage { watched: sightlines - unwatched, sightlines }
}

// This rounds down, so that it's only 100 when nothing is left.
pub fn Coverage.percent(self) -> Int {
  claim if 0 <= @watched <= @sightlines and @sightlines > 0 {
    result * @sightlines <= @watched * 100 < (result + 1) * @sightlines
      and (result == 100) == (@watched == @sightlines)
  }

  if @sightlines == 0 { 0 } else { @watched * 100 / @sightlines }
}
