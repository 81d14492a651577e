// Follows one section through the play, as someone who sat there would get the story.
import ../../share/board { Board }
import ../../share/findings { Journey }
import ../../src/plays
import ./diagram { Diagram, Shading }
import ./play_header { PlayHeader }
import ./shell { Shell }
import ./tones { TallyChips }
import ./wording { moment_count, span_of }

view SectionScreen(id: Text, section_id: Text) at "/plays/{id}/sections/{section_id}" in Shell {
  live board = await Server.plays.one(id)

  <PlayHeader board={@board} current={:overview}/>
  if @board.section(section_id) is some(section) {
    journey = Journey(@board, section)
    <title>"{section.details.name} · {@board.details.title}"</title>
    <div class="beside-diagram">
      <div class="stack">
        <h2>"The story from {section.details.name}"</h2>
        <Summary board={@board} journey={journey}/>
        <Story board={@board} journey={journey}/>
      </div>
      <div class="stack">
        <Diagram
          label="Follow another section"
          shadings={findings.journeys(@board).map(it => shading_for(id, it, section_id))}
        />
        <a class="button" href="/plays/{id}/watch/{section_id}">"Watch from here"</a>
      </div>
    </div>
  } else {
    <p class="empty">"That section has been removed."</p>
  }
}

fn shading_for(play_id: Str, journey: Journey, chosen_id: Str) -> Shading {
  Shading {
    section: journey.section,
    tone: if journey.section.id == chosen_id { :chosen } else { :plain },
    caption: journey.section.details.seats.with_noun("seat", "seats"),
    link: some("/plays/{play_id}/sections/{journey.section.id}"),
  }
}

view Summary(board: Board, journey: Journey) {
  live (missed, possible) = (journey.missed, journey.possible)

  <div class="summary">
    <p>
      if board.moments.is_empty() {
        "No moments yet."
      } else {
        "{journey.count(:clear)} clear, {journey.count(:lost)} lost and {journey.count(:unwatched)} unwatched."
      }
    </p>
    if @missed.size() > 0 {
      first = board.moments[@missed.start].details.title
      last = board.moments[@missed.end - 1].details.title
      <p>
        <strong>"The longest run that it misses is {moment_count(@missed.size())}"</strong>
        if @missed.size() == 1 { ", “{first}”." } else { ", from “{first}” to “{last}”." }
      </p>
    }
    if @possible.size() > @missed.size() {
      <p>
        "If what's unwatched is lost too, it misses {moment_count(@possible.size())} at a stretch ({span_of(@possible)})."
      </p>
    }
  </div>
}

view Story(board: Board, journey: Journey) {
  <ol class="story">
    for index, moment in board.moments {
      <li class.in-run={journey.missed.has(index)}>
        <span class="moment-number">{moment.number}</span>
        <div>
          <a href="/plays/{board.id}/moments/{moment.id}">{moment.details.title}</a>
          <small class="muted">{moment.byline()}</small>
        </div>
        <TallyChips tally={moment.tally(journey.section)}/>
      </li>
    }
  </ol>
}
