// A play's first screen: what needs restaging, who misses the most, and what's left to watch.
import ../../share/board { Board }
import ../../share/findings
import ../../src/plays
import ./journey_table { JourneyTable }
import ./play_header { NotSetUp, PlayHeader }
import ./shell { Shell }
import ./tones { VerdictChip }
import ./wording { moment_count, moments_where, names_of, span_of }

view OverviewScreen(id: Text) at "/plays/{id}" in Shell {
  live board = await Server.plays.one(id)

  <PlayHeader board={@board} current={:overview}/>
  if @board.is_set_up() {
    <Headlines board={@board}/>
    <ToRestage board={@board}/>
    <section class="stack">
      <h2>"Each section, through the play"</h2>
      <JourneyTable board={@board}/>
    </section>
    <ToWatch board={@board}/>
  } else {
    <NotSetUp board={@board}/>
  }
}

view Headlines(board: Board) {
  live clear = board.moments.count(moment => findings.standing(board, moment) == :clear)
  live coverage = findings.coverage(board)

  <dl class="stats headlines">
    <div>
      <dt>"To restage"</dt>
      <dd>{moment_count(findings.to_restage(board).size)}</dd>
      <dd>"{@clear} of {board.moments.size} clear everywhere"</dd>
    </div>
    <div>
      <dt>"Longest run missed"</dt>
      if findings.worst_journey(board) is some(journey) {
        <dd>{moment_count(journey.missed.size())}</dd>
        <dd>"{journey.section.details.name} loses {span_of(journey.missed)}"</dd>
      } else {
        <dd>"None so far"</dd>
      }
    </div>
    <div>
      <dt>"Watched"</dt>
      <dd>"{@coverage.percent()}%"</dd>
      <dd>"{@coverage.watched} of {@coverage.sightlines} sightlines"</dd>
    </div>
  </dl>
}

view ToRestage(board: Board) {
  live lost = findings.to_restage(board)

  <section class="stack to-restage">
    <h2>"Needs restaging"</h2>
    if @lost.is_empty() { <p class="empty">"No trouble has been reported."</p> }
    <ol class="list">
      for moment in @lost {
        <li>
          <span class="moment-number">{moment.number}</span>
          <div>
            <a href="/plays/{board.id}/moments/{moment.id}">{moment.details.title}</a>
            seats = findings.seats_where(board, moment, :lost).with_noun("seat", "seats")
            <small>"{seats}: {names_of(findings.sections_where(board, moment, :lost))}"</small>
          </div>
          <span class="chips">
            for trouble in findings.troubles(board, moment) { <VerdictChip verdict={trouble}/> }
          </span>
        </li>
      }
    </ol>
  </section>
}

view ToWatch(board: Board) {
  live unfinished = findings.to_watch(board)

  <section class="stack to-watch">
    <h2>"Where nobody has watched yet"</h2>
    if @unfinished.is_empty() {
      <p class="empty">"Every moment has been watched from every section."</p>
    }
    <ol class="list">
      for journey in @unfinished key journey.section.id {
        name = journey.section.details.name
        <li>
          <div>
            <strong>{name}</strong><small>"Unwatched: {moments_where(journey, :unwatched)}"</small>
          </div>
          <a
            class="button small"
            href="/plays/{board.id}/watch/{journey.section.id}"
            aria-label="Sit here, in {name}"
          >
            "Sit here"
          </a>
        </li>
      }
    </ol>
  </section>
}
