// A row for each section, which shows what it sees of each moment.
import fields
import extra/data_table { column }
import ../../share/board { Board }
import ../../share/findings { Journey }
import ../../share/verdicts { Verdict }
import ./tones { VerdictChip, VerdictIcon, tone_of, word_for }

data Row { id: Text, name: Text, lost: Int, run: Int, unwatched: Int }

Row is fields.Fields

fn Row.new(journey: Journey) -> Row {
  Row {
    id: journey.section.id,
    name: journey.section.details.name,
    lost: journey.count(:lost),
    run: journey.missed.size(),
    unwatched: journey.count(:unwatched),
  }
}

pub view JourneyTable(board: Board) {
  live journeys = findings.journeys(board)
  live columns = [
    column("name", "Section", cell_class: "wrap"),
    column("story", "Moment by moment", cell_class: "wrap", has_data: false),
    column("run", "Longest run"),
    column("lost", "Lost", cell_class: "wide-only"),
    column("unwatched", "Unwatched", cell_class: "wide-only"),
  ]
  live table = data_table.table(@journeys.map(journey => Row(journey)), row => row.id, @columns)

  <data_table.Table table={@table} label="Sections" class="journeys">
    view cell(row, field) {
      journey = @journeys.first_where(it => it.section.id == row.id) else return
      match field {
        "name" => <a href="/plays/{board.id}/sections/{row.id}">{row.name}</a>
        "story" => <Strip board={board} journey={journey}/>
        "run" => <RunLength journey={journey}/>
        else => "{@table.cell_text(row, field)}"
      }
    }
  </data_table.Table>
  <Legend/>
}

view RunLength(journey: Journey) {
  live (missed, possible) = (journey.missed.size(), journey.possible.size())

  <span class="run-length">
    <strong>{@missed}</strong>
    if @possible > @missed { <small class="muted">" could be {@possible}"</small> }
  </span>
}

view Strip(board: Board, journey: Journey) {
  <ol class="strip">
    for index, moment in board.moments {
      verdict = moment.tally(journey.section).headline()
      label = "{moment.number}. {moment.details.title}: {word_for(verdict)}"
      <li class.in-run={journey.missed.has(index)}>
        <a
          class="tone-{tone_of(verdict).name}"
          href="/plays/{board.id}/moments/{moment.id}"
          aria-label="{label} from {journey.section.details.name}"
          data-tip={label}
        >
          <VerdictIcon verdict={verdict}/>
          {moment.number}
        </a>
      </li>
    }
  </ol>
}

view Legend() {
  <p class="chips">
    for verdict in Verdict.all { <VerdictChip verdict={verdict}/> }
    <VerdictChip verdict={none}/>
    <span class="run-key">"The longest run that a section misses"</span>
  </p>
}
