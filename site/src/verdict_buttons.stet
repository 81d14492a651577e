// The buttons with which a watcher gives a verdict on one moment, adds a note, or takes both back.
import page
import widgets/dialog
import ../../share/verdicts { Verdict }
import ../../share/viewpoints { Viewpoint }
import ../../src/reports { OwnReport }
import ./lost_taps
import ./note_editor { NoteEditor }
import ./taps { Tap }
import ./tones { VerdictIcon, tone_of }

// A tap shows at once, and goes back by itself if it's lost. `place` is for the notice of that.
pub view VerdictButtons(at: Viewpoint, title: Str, place: Str, staging: Int, report: OwnReport?) {
  live pending = Server.reports.mark.pending_for(at)
  live chosen = if @pending is some(call) and call.staging == staging {
    call.verdict
  } else {
    report?.verdict
  }

  <div class="verdicts" role="group" aria-label="Could you see the signing in {title}?">
    for verdict in Verdict.all {
      <button
        class="plain tone-{tone_of(verdict).name}"
        aria-label="{verdict.label}: {title}"
        aria-pressed={@chosen == verdict}
        on.click={
          before: List<Verdict?> = [report?.verdict]
          lost_taps.send(Tap { id: page.uuid(), at, staging, verdict, title, place, before })
        }
      >
        <VerdictIcon verdict={verdict}/>
        {verdict.label}
      </button>
    }
  </div>
  if report is some(own) {
    <AfterVerdict
      at={at}
      title={title}
      place={place}
      staging={staging}
      report={own}
      is_saving={@pending is not none}
    />
  } else {
    <div class="row after-verdict">
      <small class="muted">
        if @pending is none { "Not marked" } else { "Saving…" }
      </small>
    </div>
  }
}

view AfterVerdict(
  at: Viewpoint,
  title: Str,
  place: Str,
  staging: Int,
  report: OwnReport,
  is_saving: Bool,
) {
  live has_note = not report.note.is_blank()
  live verb = if @has_note { "Edit note" } else { "Add a note" }
  var is_writing = false

  if @is_writing {
    <NoteEditor at={at} staging={staging} note={report.note} on.close={@is_writing = false}/>
  } else {
    if @has_note { <blockquote class="note">{report.note}</blockquote> }
    <div class="row after-verdict">
      <small class="muted">
        if is_saving { "Saving…" } else { "Saved" }
      </small>
      <button class="link end" aria-label="{@verb} on {title}" on.click={@is_writing = true}>
        {@verb}
      </button>
      <button
        class="link"
        aria-label="Take back {title}"
        on.click={
          if not @has_note or await confirm_losing_note() {
            before: List<Verdict?> = [report.verdict]
            lost_taps.send(Tap {
              id: page.uuid(),
              at,
              staging,
              verdict: none,
              title,
              place,
              before,
            })
          }
        }
      >
        "Take back"
      </button>
    </div>
  }
}

fn confirm_losing_note() -> Bool {
  await dialog.confirm(
    "Take back your verdict?",
    detail: "Your note will be deleted too.",
    accept: "Take both back",
    is_destructive: true,
  )
}
