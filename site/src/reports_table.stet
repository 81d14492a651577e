// Who reported what about a moment. The server sends a watcher only their own reports.
import extra/data_table { column }
import widgets/dialog
import widgets/relative_time { RelativeTime }
import ../../share/board { Board, SignedMoment }
import ../../share/viewpoints { Viewpoint }
import ../../src/people
import ../../src/reports { SignedReport }
import ./tones { VerdictChip }

pub view ReportsTable(board: Board, moment: SignedMoment, signed: List<SignedReport>) {
  live title = if board.may_direct { "Who reported what" } else { "What you reported" }
  live has_buttons = signed.any(report => may_take_back(board, report))
  live columns = [
    column("section", "Section"),
    column("watcher", "Watcher"),
    column("verdict", "Verdict"),
    column("note", "Note", cell_class: "wrap"),
    column("rehearsal", "Rehearsal"),
    column("at", "When"),
    data_table.actions_column("Changes", width: 110),
  ].filter(it => @has_buttons or not it.is_actions)
  live table = data_table.table(signed, report => report.id, @columns, default_sort: "-verdict")

  <section class="stack reports">
    <h2>{@title}</h2>
    <data_table.Table table={@table} label={@title}>
      view cell(report, field) {
        match field {
          "watcher" => <WatcherName report={report} is_for_director={board.may_direct}/>
          "verdict" => <VerdictChip verdict={report.verdict}/>
          "at" => <RelativeTime at={report.at} is_past/>
          "actions" => if may_take_back(board, report) {
            <TakeBackButton board={board} moment={moment} report={report}/>
          }
          else => "{@table.cell_text(report, field)}"
        }
      }
    </data_table.Table>
    if @table.page_count > 1 { <data_table.Footer table={@table}/> }
  </section>
}

pub view WatcherName(report: SignedReport, is_for_director: Bool) {
  <span>
    {report.watcher}
    if is_for_director { <NamesakesAddress watcher_id={report.watcher_id}/> }
  </span>
}

// Only a director may ask for addresses. The rows that make this call share one request.
view NamesakesAddress(watcher_id: Text) {
  live namesakes = Server.people.namesakes()

  if @namesakes?.get(watcher_id) is some(address) {
    " "
    <small class="muted">{address}</small>
  }
}

// One from the current rehearsal is taken back on the marking screen.
fn may_take_back(board: Board, report: SignedReport) -> Bool {
  report.is_own and report.rehearsal < board.rehearsal.number
}

view TakeBackButton(board: Board, moment: SignedMoment, report: SignedReport) {
  section = board.section(report.section_id) else return
  at = Viewpoint {
    play_id: board.id,
    moment_id: moment.id,
    section_id: section.id,
    placing: section.placing,
    rehearsal: report.rehearsal,
  }

  <button
    class="small"
    aria-label="Take back {report.section}, rehearsal {report.rehearsal}"
    on.click={
      if await confirm_taking_back(report) {
        await Server.reports.take_back(at, moment.staging.number)
      }
    }
  >
    "Take back"
  </button>
}

fn confirm_taking_back(report: SignedReport) -> Bool {
  what_goes = if report.note.is_blank() { "It" } else { "It and your note" }
  await dialog.confirm(
    "Take back “{report.verdict.label}” from {report.section}?",
    detail: "{what_goes} will leave the sheet of rehearsal {report.rehearsal}, and can't be put back.",
    accept: "Take it back",
    is_destructive: true,
  )
}
