// One moment: its diagram, and what each section reported.
import icons { Icon }
import extra/zoomable { Zoom, Zoomable }
import ../../share/board { Board, Section, SignedMoment }
import ../../share/comparison
import ../../share/findings
import ../../share/verdicts { Tally, Verdict }
import ../../src/plays
import ../../src/reports
import ../../src/restaging
import ./comparison_table { ComparisonTable }
import ./moment_heading { MomentHeading }
import ./moment_parts { MomentDiagram, StandingBadge }
import ./on_stage_bar { CallButton }
import ./play_header { PlayHeader }
import ./reports_table { ReportsTable }
import ./restaging_panel { RestageButton, StagingHistory }
import ./shell { Shell }
import ./tones { TallyChips }

view MomentScreen(id: Text, moment_id: Text) at "/plays/{id}/moments/{moment_id}" in Shell {
  live board = await Server.plays.one(id)
  live signed = await Server.reports.on_moment(id, moment_id)
  live previous = await Server.restaging.previous(id, moment_id)

  <PlayHeader board={@board} current={:moments}/>
  if @board.moment(moment_id) is some(moment) {
    <title>"{moment.details.title} · {@board.details.title}"</title>
    <Heading board={@board} moment={moment}/>
    <div class="beside-diagram">
      <div class="stack">
        <ZoomableDiagram board={@board} moment={moment}/>
        <SeatCounts board={@board} moment={moment}/>
      </div>
      <div class="stack">
        <Remedies troubles={findings.troubles(@board, moment)}/>
        <ul class="list by-section">
          for section in @board.sections {
            <SectionRow play_id={id} section={section} tally={moment.tally(section)}/>
          }
        </ul>
      </div>
    </div>
    if comparison.as_it_was(moment, @previous) is some(before) and @board.is_set_up() {
      <ComparisonTable board={@board} before={before} now={moment}/>
    }
    if not @signed.is_empty() {
      <ReportsTable board={@board} moment={moment} signed={@signed}/>
    }
    if not moment.earlier.is_empty() { <StagingHistory moment={moment}/> }
  } else {
    <p class="empty">"That moment has been removed."</p>
  }
}

view Heading(board: Board, moment: SignedMoment) {
  <div class="row">
    <MomentHeading number={moment.number} details={moment.details} spot={moment.staging.spot}>
      view title(text) {
        <div class="row"><h2>{text}</h2><StandingBadge board={board} moment={moment}/></div>
      }
      if not moment.details.cue.is_blank() { <p>{moment.details.cue}</p> }
    </MomentHeading>
    <div class="row">
      if board.may_direct {
        <CallButton board={board} moment={moment} label="Put on stage"/>
        <RestageButton play_id={board.id} moment={moment}/>
      }
      <Neighbors board={board} moment={moment}/>
    </div>
  </div>
}

view Neighbors(board: Board, moment: SignedMoment) {
  <nav class="row actions" aria-label="Other moments">
    // A moment's number is one more than its index.
    if board.moments.get(moment.number - 2) is some(previous) {
      <a
        class="button icon"
        href="/plays/{board.id}/moments/{previous.id}"
        aria-label="Previous moment"
        data-tip={previous.details.title}
      >
        <Icon name={icons.chevron_left}/>
      </a>
    }
    if board.moments.get(moment.number) is some(next) {
      <a
        class="button icon"
        href="/plays/{board.id}/moments/{next.id}"
        aria-label="Next moment"
        data-tip={next.details.title}
      >
        <Icon name={icons.chevron_right}/>
      </a>
    }
  </nav>
}

view ZoomableDiagram(board: Board, moment: SignedMoment) {
  var zoom = Zoom.new()

  <Zoomable class="enlargeable" label="Seating diagram" zoom={edit @zoom}>
    <MomentDiagram board={board} moment={moment} has_links is_enlarged={@zoom.scale > 1.0}/>
  </Zoomable>
}

view SeatCounts(board: Board, moment: SignedMoment) {
  <dl class="stats seat-counts">
    <div><dt>"Seats lost"</dt><dd>{findings.seats_where(board, moment, :lost)}</dd></div>
    <div><dt>"Seats clear"</dt><dd>{findings.seats_where(board, moment, :clear)}</dd></div>
    <div><dt>"Unwatched"</dt><dd>{findings.seats_where(board, moment, :unwatched)}</dd></div>
  </dl>
}

view Remedies(troubles: List<Verdict>) {
  if not troubles.is_empty() {
    <div class="card stack remedies">
      <h3>"What to try"</h3>
      for trouble in troubles {
        <p><strong>"{trouble.label}. "</strong>{trouble.remedy}</p>
      }
    </div>
  }
}

view SectionRow(play_id: Str, section: Section, tally: Tally) {
  <li>
    <div><a href="/plays/{play_id}/sections/{section.id}">{section.details.name}</a></div>
    <TallyChips tally={tally}/>
  </li>
}
