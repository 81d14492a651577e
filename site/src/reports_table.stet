// Who reported what about a moment. The server sends a watcher only their own reports.
import extra/data_table { column }
import widgets/relative_time { RelativeTime }
import ../../src/reports { SignedReport }
import ./tones { VerdictChip }

pub view ReportsTable(signed: List<SignedReport>, is_everyones: Bool) {
  live title = if is_everyones { "Who reported what" } else { "What you reported" }
  live columns = [
    column("section", "Section"),
    column("watcher", "Watcher"),
    column("verdict", "Verdict"),
    column("note", "Note", cell_class: "wrap"),
    column("at", "When"),
  ]
  live table = data_table.table(signed, report => report.id, @columns, default_sort: "-verdict")

  <section class="stack reports">
    <h2>{@title}</h2>
    <data_table.Table table={@table} label={@title}>
      view cell(report, field) {
        match field {
          "verdict" => <VerdictChip verdict={report.verdict}/>
          "at" => <RelativeTime at={report.at} is_past/>
          else => "{@table.cell_text(report, field)}"
        }
      }
    </data_table.Table>
    if @table.page_count > 1 { <data_table.Footer table={@table}/> }
  </section>
}
