// Where a watcher marks each moment. Their eyes belong on the stage, so a verdict takes one tap on
// a large button. Other people's verdicts aren't shown here, where they'd sway this one.
import icons { Icon }
import widgets/relative_time { RelativeTime }
import ../../share/board { SignedMoment }
import ../../share/verdicts { Verdict }
import ../../src/plays
import ../../src/reports { OwnReport, Viewpoint }
import ./note_editor { NoteEditor }
import ./on_stage_bar { OnStageBar }
import ./shell { Shell }
import ./tones { VerdictIcon, tone_of }

view WatchScreen(id: Text, section_id: Text) at "/plays/{id}/watch/{section_id}" in Shell {
  live board = await Server.plays.one(id)
  live mine = await Server.reports.mine(id, section_id)
  live section_name = @board.section(section_id)?.details.name else ""

  <title>"Watching from {@section_name}"</title>
  <div class="watching">
    <div class="seat-bar">
      <div class="row">
        <hgroup>
          <h1>{@section_name}</h1>
          <p role="status">
            "{@mine.size} of {@board.moments.size} marked · {@board.details.title}"
          </p>
        </hgroup>
        <a class="button small end" href="/plays/{id}/watch">"Change seat"</a>
      </div>
      <progress
        aria-label="Moments marked"
        value={@mine.size}
        max={max(1, @board.moments.size)}
      ></progress>
    </div>
    <ol>
      for moment in @board.moments {
        <MomentCard
          at={Viewpoint { play_id: id, moment_id: moment.id, section_id }}
          moment={moment}
          is_on_stage={moment.id == @board.on_stage_id}
          report={@mine.first_where(report => report.moment_id == moment.id)}
        />
      }
    </ol>
    <p class="muted">"Each tap is saved. Skip any moment that you didn't watch."</p>
    <a href="/plays/{id}">"See what everyone found"</a>
  </div>
  <OnStageBar board={@board} is_marking/>
}

view MomentCard(at: Viewpoint, moment: SignedMoment, is_on_stage: Bool, report: OwnReport?) {
  // This doesn't follow a restaging by itself. If it did, a tap that was meant for the old staging
  // would be counted for the new one.
  var watched = moment.staging.number

  <li class="card stack" class.on-stage={is_on_stage} id="moment-{moment.id}" tabindex="-1">
    <div class="moment-heading">
      <span class="moment-number">{moment.number}</span>
      <hgroup>
        <h2>{moment.details.title}</h2>
        <p>{moment.byline()}</p>
      </hgroup>
    </div>
    if not moment.details.cue.is_blank() { <p>{moment.details.cue}</p> }
    if moment.staging.number > 1 {
      <p class="restaged">
        <Icon name={icons.refresh_cw}/>
        <span>
          <strong>"Restaged " <RelativeTime at={moment.staging.since} is_past/> ". "</strong>
          {moment.staging.change}
        </span>
      </p>
    }
    if @watched == moment.staging.number {
      <VerdictButtons at={at} title={moment.details.title} staging={@watched} report={report}/>
    } else {
      <div class="just-restaged stack" role="alert">
        <strong>"This has just been restaged, so its verdicts were cleared."</strong>
        <button on.click={@watched = moment.staging.number}>"I've watched the new staging"</button>
      </div>
    }
  </li>
}

view VerdictButtons(at: Viewpoint, title: Str, staging: Int, report: OwnReport?) {
  live pending = Server.reports.mark.pending_for(at)
  live chosen = if @pending is some(call) and call.staging == staging {
    call.verdict
  } else {
    report?.verdict
  }

  var is_writing = false

  <div class="verdicts" role="group" aria-label="Could you see the signing in {title}?">
    for verdict in Verdict.all {
      <button
        class="plain tone-{tone_of(verdict).name}"
        aria-label="{verdict.label}: {title}"
        aria-pressed={@chosen == verdict}
        on.click={Server.reports.mark(at, staging, verdict)}
      >
        <VerdictIcon verdict={verdict}/>
        {verdict.label}
      </button>
    }
  </div>
  if @is_writing and report is some(own) {
    <NoteEditor at={at} staging={staging} note={own.note} on.close={@is_writing = false}/>
  } else {
    note = report?.note else ""
    if not note.is_blank() { <blockquote class="note">{note}</blockquote> }
    <div class="row after-verdict">
      <small class="muted">
        if @pending is not none {
          "Saving…"
        } else if report is none {
          "Not marked"
        } else {
          "Saved"
        }
      </small>
      if report is not none {
        verb = if note.is_blank() { "Add a note" } else { "Edit note" }
        <button class="link end" aria-label="{verb} on {title}" on.click={@is_writing = true}>
          {verb}
        </button>
        <button
          class="link"
          aria-label="Take back {title}"
          on.click={Server.reports.mark(at, staging, none)}
        >
          "Take back"
        </button>
      }
    </div>
  }
}
