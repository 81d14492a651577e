// What the verdicts add up to, across the house and through the story.
import ./board { Board, Section, SignedMoment }
import ./runs { Run }
import ./verdicts { Outcome, Verdict }

// ## One moment, across the house

pub fn sections_where(play: Board, moment: SignedMoment, outcome: Outcome) -> List<Section> {
  play.sections.filter(section => moment.tally(section).outcome() == outcome)
}

pub fn seats_where(play: Board, moment: SignedMoment, outcome: Outcome) -> Int {
  sections_where(play, moment, outcome).sum(section => Int(section.details.seats))
}

// A moment is lost, and needs restaging, if any section loses it.
pub fn standing(play: Board, moment: SignedMoment) -> Outcome {
  claim (result == :lost)
    == any section in play.sections { moment.tally(section).outcome() == :lost }

  // The company is never told that a moment works while there are seats that it hasn't tried.
  claim (result == :clear)
    == (not play.sections.is_empty()
      and every section in play.sections { moment.tally(section).outcome() == :clear })

  outcomes = play.sections.map(section => moment.tally(section).outcome())
  if outcomes.has(:lost) { return :lost }
  if outcomes.is_empty() or outcomes.has(:unwatched) { :unwatched } else { :clear }
}

// Those that lose the most seats come first, and then those that are earlier in the story.
pub fn to_restage(play: Board) -> List<SignedMoment> {
  claim is_permutation(result, play.moments.filter(moment => standing(play, moment) == :lost))

  lost = play.moments.filter(moment => standing(play, moment) == :lost)
  lost.sorted_by(moment => -seats_where(play, moment, :lost))
}

// The kinds of trouble that were reported from anywhere.
pub fn troubles(play: Board, moment: SignedMoment) -> List<Verdict> {
  Verdict.all.filter(verdict => {
    play.sections.any(section => moment.tally(section).troubles().has(verdict))
  })
}

// ## One section, through the story

pub data Journey { section: Section, outcomes: List<Outcome>, missed: Run, possible: Run }

pub fn Journey.new(play: Board, section: Section) -> Journey {
  claim result.outcomes == play.moments.map(moment => moment.tally(section).outcome())
  claim result.missed == runs.longest_missed(result.outcomes)

  outcomes = play.moments.map(moment => moment.tally(section).outcome())
  (missed, possible) = (runs.longest_missed(outcomes), runs.longest_possible(outcomes))
  Journey { section, outcomes, missed, possible }
}

pub fn Journey.count(self, outcome: Outcome) -> Int { @outcomes.count(it => it == outcome) }

pub fn journeys(play: Board) -> List<Journey> {
  play.sections.map(section => Journey(play, section))
}

// The section that misses the longest run, if any misses one. In a tie, it's the one with more
// seats.
pub fn worst_journey(play: Board) -> Journey? {
  with_a_run = journeys(play).filter(journey => journey.missed.size() > 0)
  with_a_run.min_by(journey => (-Int(journey.missed.size()), -Int(journey.section.details.seats)))
}

// The sections that still need watching, beginning with the one that needs it most.
pub fn to_watch(play: Board) -> List<Journey> {
  unfinished = journeys(play).filter(journey => journey.count(:unwatched) > 0)
  unfinished.sorted_by(journey => -journey.count(:unwatched))
}

// ## The whole play

// A sightline is one moment, from one section.
pub data Coverage { watched: Int, sightlines: Int }

pub fn coverage(play: Board) -> Coverage {
  sightlines = play.moments.size * play.sections.size
  unwatched = play.moments.sum(moment => sections_where(play, moment, :unwatched).size)
  Coverage { watched: sightlines - unwatched, sightlines }
}

// This rounds down, so that it's only 100 when nothing is left.
pub fn Coverage.percent(self) -> Int {
  if @sightlines == 0 { 0 } else { @watched * 100 / @sightlines }
}
