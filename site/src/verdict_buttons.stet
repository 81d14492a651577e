// The buttons with which a watcher gives a verdict on one moment, adds a note, or takes both back.
import page
import widgets/dialog
import ../../share/verdicts { Verdict }
import ../../share/viewpoints { Viewpoint }
import ../../src/reports { OwnReport }
import ./note_editor { NoteEditor }
import ./tap_sender
import ./tones { VerdictIcon, tone_of }
import ./unsaved_taps { Tap }

// What one card's buttons give a verdict on, and the words that would name a lost tap on them.
pub data Target { at: Viewpoint, staging: Int, title: Text, notice_detail: Text }

fn Target.tap(self, verdict: Verdict?, showing: Verdict?) {
  Target { at, staging, title, notice_detail } = self
  would_replace: List<Verdict?> = [showing]
  tap_sender.send(Tap {
    id: page.uuid(),
    at,
    staging,
    verdict,
    title,
    notice_detail,
    would_replace,
  })
}

// A tap shows at once, and goes back by itself if it's lost.
pub view VerdictButtons(target: Target, report: OwnReport?) {
  live pending = Server.reports.mark.pending_for(target.at)
  live chosen = if @pending is some(call) and call.staging == target.staging {
    call.verdict
  } else {
    report?.verdict
  }

  <div class="verdicts" role="group" aria-label="Could you see the signing in {target.title}?">
    for verdict in Verdict.all {
      <button
        class="plain tone-{tone_of(verdict).name}"
        aria-label="{verdict.label}: {target.title}"
        aria-pressed={@chosen == verdict}
        on.click={target.tap(verdict, report?.verdict)}
      >
        <VerdictIcon verdict={verdict}/>
        {verdict.label}
      </button>
    }
  </div>
  if report is some(own) {
    <AfterVerdict target={target} report={own} is_saving={@pending is not none}/>
  } else {
    <div class="row after-verdict">
      <small class="muted">
        if @pending is none { "Not marked" } else { "Saving…" }
      </small>
    </div>
  }
}

view AfterVerdict(target: Target, report: OwnReport, is_saving: Bool) {
  live has_note = not report.note.is_blank()
  live verb = if @has_note { "Edit note" } else { "Add a note" }
  var is_writing = false

  if @is_writing {
    <NoteEditor
      at={target.at}
      staging={target.staging}
      note={report.note}
      on.close={@is_writing = false}
    />
  } else {
    if @has_note { <blockquote class="note">{report.note}</blockquote> }
    <div class="row after-verdict">
      <small class="muted">
        if is_saving { "Saving…" } else { "Saved" }
      </small>
      <button class="link end" aria-label="{@verb} on {target.title}" on.click={@is_writing = true}>
        {@verb}
      </button>
      <button
        class="link"
        aria-label="Take back {target.title}"
        on.click={
          if not @has_note or await confirm_losing_note() { target.tap(none, report.verdict) }
        }
      >
        "Take back"
      </button>
    </div>
  }
}

fn confirm_losing_note() -> Bool {
  await dialog.confirm(
    "Take back your verdict?",
    detail: "Your note will be deleted too.",
    accept: "Take both back",
    is_destructive: true,
  )
}
