// How a moment's verdicts are drawn, on the screens that show them.
import ../../share/board { Board, Section, SignedMoment }
import ../../share/findings
import ./diagram { Diagram, Shading }
import ./tones { tone_of, word_for }

// With `has_links`, each section leads to its own screen.
pub view MomentDiagram(
  board: Board,
  moment: SignedMoment,
  has_links: Bool = false,
  is_enlarged: Bool = false,
) {
  <Diagram
    label="Who can see {moment.details.title}"
    signer_at={moment.staging.spot}
    is_enlarged={is_enlarged}
    shadings={board.sections.map(section => shading_for(board, moment, section, has_links))}
  />
}

fn shading_for(board: Board, moment: SignedMoment, section: Section, has_link: Bool) -> Shading {
  // A section is drawn as clear, or as unwatched, just when it is.
  claim result.section == section
  claim (result.tone == :clear) == (moment.tally(section).outcome() == :clear)
  claim (result.caption == "Clear") == (moment.tally(section).outcome() == :clear)
  claim (result.tone == :unwatched) == (moment.tally(section).outcome() == :unwatched)
  claim if moment.tally(section).headline() is some(verdict) { result.tone.name == verdict.name }

  tally = moment.tally(section)
  (word, more) = (word_for(tally.headline()), tally.troubles().size - 1)
  Shading {
    section,
    tone: tone_of(tally.headline()),
    caption: if more > 0 { "{word} +{more}" } else { word },
    link: if has_link { some("/plays/{board.id}/sections/{section.id}") } else { none },
  }
}

pub view StandingBadge(board: Board, moment: SignedMoment) {
  live lost_seats = findings.seats_where(board, moment, :lost)
  live unwatched = findings.sections_where(board, moment, :unwatched).size

  match findings.standing(board, moment) {
    :lost => <span class="badge danger">
      "Needs restaging: {@lost_seats.with_noun("seat", "seats")}"
    </span>
    :clear => <span class="badge success">"Clear everywhere"</span>
    :unwatched if board.sections.is_empty() => <span class="badge">"No sections yet"</span>
    :unwatched => <span class="badge">
      "{@unwatched.with_noun("section", "sections")} unwatched"
    </span>
  }
}
