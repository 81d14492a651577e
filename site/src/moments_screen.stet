// A seating diagram for every moment, in the order of the story.
import ../../share/board { Board, SignedMoment }
import ../../share/findings
import ../../src/plays
import ./moment_heading { MomentHeading }
import ./moment_parts { MomentDiagram, StandingBadge }
import ./on_stage_bar { CallButton }
import ./play_header { NotSetUp, PlayHeader }
import ./shell { Shell }

table Filter   | label: Str   | if_empty: Str {
  every_moment | "All"        | ""
  to_restage   | "To restage" | "No trouble has been reported."
  to_watch     | "To watch"   | "Every moment has been watched from every section."
}

fn Filter.apply(self, board: Board) -> List<SignedMoment> {
  // A moment that needs restaging may still need watching.
  claim every moment in board.moments {
    has_gap = any section in board.sections { moment.tally(section).outcome() == :unwatched }
    if self == :to_watch { result.has(moment) == has_gap }
  }

  board.moments.filter(moment => match self {
    :every_moment => true
    :to_restage => findings.standing(board, moment) == :lost
    :to_watch => not findings.sections_where(board, moment, :unwatched).is_empty()
  })
}

view MomentsScreen(id: Text, edit show: Filter = :every_moment) at "/plays/{id}/moments" in Shell {
  live board = await Server.plays.one(id)
  live shown = @show.apply(@board)

  <PlayHeader board={@board} current={:moments}/>
  if @board.is_set_up() {
    <div class="row">
      <div class="segmented" role="group" aria-label="Which moments">
        for filter in Filter.all {
          <button aria-pressed={filter == @show} on.click={@show = filter}>
            "{filter.label} ({filter.apply(@board).size})"
          </button>
        }
      </div>
      if @board.may_direct and @board.moment_on_stage() is none {
        <div class="end">
          <CallButton board={@board} moment={@board.moments[0]} label="Start a run-through"/>
        </div>
      }
    </div>
    if @shown.is_empty() { <p class="empty">{@show.if_empty}</p> }
    <ol class="cards">
      for moment in @shown { <MomentCard board={@board} moment={moment}/> }
    </ol>
  } else {
    <NotSetUp board={@board}/>
  }
}

view MomentCard(board: Board, moment: SignedMoment) {
  <li class="card linked-card" class.on-stage={moment.id == board.on_stage_id}>
    <MomentHeading number={moment.number} details={moment.details}>
      view title(text) {
        <h2><a href="/plays/{board.id}/moments/{moment.id}">{text}</a></h2>
      }
    </MomentHeading>
    <MomentDiagram board={board} moment={moment}/>
    <div class="row">
      <StandingBadge board={board} moment={moment}/>
      if moment.staging.number > 1 {
        <small class="muted end">"Staging {moment.staging.number}"</small>
      }
    </div>
  </li>
}
