// Where a watcher marks each moment. Their eyes belong on the stage, so a verdict takes one tap on
// a large button. Other people's verdicts aren't shown here, where they'd sway this one.
import icons { Icon }
import widgets/relative_time { RelativeTime }
import ../../share/board { Board, Section, SignedMoment }
import ../../share/viewpoints { Sitting, Viewpoint }
import ../../src/plays
import ../../src/reports { OwnReport }
import ./diagram { Diagram, Shading }
import ./mark_rest { MarkRest }
import ./moment_heading { MomentHeading }
import ./on_stage_bar { OnStageBar }
import ./shell { Shell }
import ./tap_sender
import ./verdict_buttons { Target, VerdictButtons }
import ./wording { place_of }

view WatchScreen(id: Text, section_id: Text) at "/plays/{id}/watch/{section_id}" in Shell {
  live board = await Server.plays.one(id)
  live mine = await Server.reports.mine(id, section_id)
  live section_name = @board.section(section_id)?.details.name else ""

  <title>"Watching from {@section_name}"</title>
  <div class="watching">
    <div class="seat-bar">
      <div class="row">
        <hgroup>
          <h1>{@section_name}</h1>
          <p class="rehearsal" role="status">{@board.rehearsal.name()}</p>
          <p role="status">
            "{@mine.size} of {@board.moments.size} marked · {@board.details.title}"
          </p>
        </hgroup>
        <a class="button small end" href="/plays/{id}/watch">"Change seat"</a>
      </div>
      <progress
        aria-label="Moments marked"
        value={@mine.size}
        max={max(1, @board.moments.size)}
      ></progress>
    </div>
    if @board.section(section_id) is some(section) {
      <Marking key={section.id} board={@board} section={section} mine={@mine}/>
    }
    <a href="/plays/{id}">"See what everyone found"</a>
  </div>
  <OnStageBar board={@board} is_marking/>
}

view Marking(board: Board, section: Section, mine: List<OwnReport>) {
  // The place that the watcher sat in, and the staging that they've watched of each moment, by its
  // id. These don't follow a move or a restaging by themselves. If they did, a tap that was meant
  // for the old seats or the old staging would be counted for the new.
  var placing = remembered("sat in {section.id}") else section.placing
  var watched = Map.of(board.moments, moment => (moment.id, last_watched(board, moment)))

  live moment_ids = board.moments.map(moment => copy moment.id)
  live sitting = Sitting {
    play_id: board.id,
    section_id: section.id,
    placing: @placing,
    rehearsal: board.rehearsal.number,
  }

  // A tap that's on its way counts as a mark.
  live unmarked = board.moments.filter(moment => {
    match Server.reports.mark.pending_for(@sitting.viewpoint(moment.id)) {
      some(tap) => tap.verdict is none
      none => not mine.any(report => report.moment_id == moment.id)
    }
  })

  task remember_placing {
    restart on @placing

    remember("sat in {section.id}", @placing)
  }

  // This leaves alone what's already remembered, since another tab may have a later answer.
  task remember_new_moments {
    restart on @moment_ids

    for moment in board.moments {
      if not @watched.has(moment.id) { @watched[moment.id] = last_watched(board, moment) }
      if remembered("watched {moment.id}") is none and @watched.get(moment.id) is some(staging) {
        remember("watched {moment.id}", staging)
      }
    }
  }

  fn note_watched(moment: SignedMoment) {
    @watched[moment.id] = moment.staging.number
    remember("watched {moment.id}", moment.staging.number)
  }

  task hear_of_marks {
    restart on mine

    tap_sender.catch_up(@sitting, mine)
  }

  if @placing != section.placing {
    <NewPlace board={board} section={section} on.sit={@placing = section.placing}/>
  } else {
    <ol>
      for moment in board.moments {
        staging = @watched.get(moment.id) else continue
        <MomentCard
          at={@sitting.viewpoint(moment.id)}
          section_name={section.details.name}
          moment={moment}
          is_watched={staging == moment.staging.number}
          is_on_stage={moment.id == board.on_stage_id}
          report={mine.first_where(report => report.moment_id == moment.id)}
          on.watch={note_watched(moment)}
        />
      }
    </ol>
    <MarkRest sitting={@sitting} story={board.moments} unmarked={@unmarked} watched={@watched}/>
    <p class="muted">"Each tap is saved. Skip any moment that you didn't watch."</p>
  }
}

view NewPlace(board: Board, section: Section, on.sit) {
  <div class="question stack">
    <p role="alert">
      <strong>"This section has been moved, so its verdicts were cleared."</strong>
      " Its place is now: {place_of(section.details)}."
    </p>
    <Diagram
      label="Where {section.details.name} is now"
      shadings={board.sections.map(it => Shading {
        section: it,
        tone: if it.id == section.id { :chosen } else { :plain },
        caption: if it.id == section.id { "Now here" } else { "" },
      })}
    />
    <button on.click={on.sit()}>"I'm sitting there"</button>
  </div>
}

view MomentCard(
  at: Viewpoint,
  section_name: Str,
  moment: SignedMoment,
  is_watched: Bool,
  is_on_stage: Bool,
  report: OwnReport?,
  on.watch,
) {
  <li class="card stack" class.on-stage={is_on_stage} id="moment-{moment.id}" tabindex="-1">
    <MomentHeading number={moment.number} details={moment.details}>
      view title(text) { <h2>{text}</h2> }
    </MomentHeading>
    if not moment.details.cue.is_blank() { <p>{moment.details.cue}</p> }
    if moment.staging.number > 1 {
      <p class="restaged">
        <Icon name={icons.refresh_cw}/>
        <span>
          <strong>"Restaged " <RelativeTime at={moment.staging.since} is_past/> ". "</strong>
          {moment.staging.change}
        </span>
      </p>
    }
    if is_watched {
      <VerdictButtons
        target={Target {
          at,
          staging: moment.staging.number,
          title: moment.details.title,
          notice_detail: "Moment {moment.number}, from {section_name}, in rehearsal {at.rehearsal}.",
        }}
        report={report}
      />
    } else {
      <div class="question stack" role="alert">
        <strong>"This has been restaged, so its verdicts were cleared."</strong>
        <button on.click={on.watch()}>"I've watched the new staging"</button>
      </div>
    }
  </li>
}

fn last_watched(board: Board, moment: SignedMoment) -> Int {
  remembered("watched {moment.id}") else moment.staging.taken_as_seen(board.rehearsal.since)
}

// The browser keeps these for each account, since a phone may reload the page at any time.
fn remembered(name: Str) -> Int? { Storage.get(:local, name)?.to_int() }

// If the browser refuses, marking still works, and the view remembers for as long as it's drawn.
fn remember(name: Str, number: Int) { _ = Storage.set(:local, name, "{number}") }
