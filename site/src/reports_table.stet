// Who reported what about a moment. The server sends a watcher only their own reports.
import extra/data_table { column }
import widgets/relative_time { RelativeTime }
import ../../src/people
import ../../src/reports { SignedReport }
import ./tones { VerdictChip }

pub view ReportsTable(signed: List<SignedReport>, is_everyones: Bool) {
  if is_everyones {
    <EveryonesReports signed={signed}/>
  } else {
    <Reports title="What you reported" signed={signed} addresses={Map()}/>
  }
}

// Only a director may ask for addresses.
view EveryonesReports(signed: List<SignedReport>) {
  live namesakes = Server.people.namesakes()

  <Reports title="Who reported what" signed={signed} addresses={@namesakes else Map()}/>
}

view Reports(title: Str, signed: List<SignedReport>, addresses: Map<Text, Text>) {
  live columns = [
    column("section", "Section"),
    column("watcher", "Watcher"),
    column("verdict", "Verdict"),
    column("note", "Note", cell_class: "wrap"),
    column("rehearsal", "Rehearsal"),
    column("at", "When"),
  ]
  live table = data_table.table(signed, report => report.id, @columns, default_sort: "-verdict")

  <section class="stack reports">
    <h2>{title}</h2>
    <data_table.Table table={@table} label={title}>
      view cell(report, field) {
        match field {
          "watcher" => <span>
            {report.watcher}
            if addresses.get(report.watcher_id) is some(address) {
              " "
              <small class="muted">{address}</small>
            }
          </span>
          "verdict" => <VerdictChip verdict={report.verdict}/>
          "at" => <RelativeTime at={report.at} is_past/>
          else => "{@table.cell_text(report, field)}"
        }
      }
    </data_table.Table>
    if @table.page_count > 1 { <data_table.Footer table={@table}/> }
  </section>
}
