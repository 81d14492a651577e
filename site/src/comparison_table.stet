// Each section's result on a moment's previous staging, beside its result now.
import fields
import extra/data_table { column }
import ../../share/board { Board, SignedMoment }
import ../../share/comparison
import ../../share/findings
import ./tones { VerdictChip }

data Row { id: Text, name: Text }

Row is fields.Fields

pub view ComparisonTable(board: Board, before: SignedMoment, now: SignedMoment) {
  live rows = board.sections.map(section => Row { id: section.id, name: section.details.name })
  live columns = [
    column("name", "Section", sortable: false),
    column("before", "Before", has_data: false),
    column("now", "Now", has_data: false),
  ]
  live table = data_table.table(@rows, row => row.id, @columns)

  <section class="stack comparison">
    <h2>"Did the restaging help?"</h2>
    <dl class="stats">
      <SeatsLost board={board} moment={before} when="before"/>
      <SeatsLost board={board} moment={now} when="now"/>
    </dl>
    <data_table.Table table={@table} label="Before and now" cards={false}>
      view cell(row, field) {
        section = board.section(row.id) else return
        match field {
          "before" => <VerdictChip verdict={before.tally(section).headline()}/>
          "now" => <span class="chips">
            <VerdictChip verdict={now.tally(section).headline()}/>
            if comparison.is_fixed(before.tally(section), now.tally(section)) {
              <span class="badge success">"Fixed"</span>
            }
          </span>
          else => <span class="name">{row.name}</span>
        }
      }
    </data_table.Table>
  </section>
}

// A staging that few have watched loses few seats, so this also says how many are unwatched.
view SeatsLost(board: Board, moment: SignedMoment, when: Str) {
  live unwatched = findings.seats_where(board, moment, :unwatched)

  <div>
    <dt>"Seats lost {when}"</dt>
    <dd>{findings.seats_where(board, moment, :lost)}</dd>
    <dd>"Staging {moment.staging.number}, {@unwatched} unwatched"</dd>
  </div>
}
