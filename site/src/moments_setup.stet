// The list of a play's signed moments, which a director adds to and drags into order.
import calls
import icons { Icon }
import extra/sortable { Sortable }
import ../../share/board { Board, SignedMoment }
import ../../share/removals { MomentRemoval }
import ../../src/moments
import ./moment_forms { EditMoment, NewMoment }
import ./row_buttons { RowButtons }

pub view MomentsSetup(board: Board) {
  live in_order = with_pending_moves(
    board.moments,
    Server.moments.move.pending.map(call => (call.args.id, call.args.before)),
  )
  var is_adding = false
  var edited_id: Text? = none

  <section class="stack running-order">
    <header class="row">
      <h2>"Key signed moments"</h2>
      <button class="end" on.click={@is_adding = true}>
        <Icon name={icons.plus}/>"Add a moment"
      </button>
    </header>
    if board.moments.is_empty() {
      <p class="empty">
        "List the moments that the story can't do without, in the order that they're signed."
      </p>
    }
    <Sortable
      items={@in_order}
      id={moment => moment.id}
      name={moment => moment.details.title}
      label="Running order"
      by_handle_only
      on.move={Server.moments.move(board.id, value.id, value.before)}
    >
      view row(moment) {
        <MomentRow board={board} moment={moment} on.edit={@edited_id = moment.id}/>
      }
    </Sortable>
    if @is_adding { <NewMoment board={board} on.close={@is_adding = false}/> }
    if board.moments.first_where(moment => moment.id == @edited_id) is some(moment) {
      <EditMoment play_id={board.id} moment={moment} on.close={@edited_id = none}/>
    }
  </section>
}

// A dropped row stays where it was put while the server is told. Each move has a moment's id, and
// the id of the one that it goes before.
fn with_pending_moves(saved: [SignedMoment], moves: [(Text, Text?)]) -> List<SignedMoment> {
  var order = saved.list()
  for (id, before) in moves {
    moved = order.remove(order.find_where(moment => moment.id == id) else continue)
    order.insert(order.find_where(moment => moment.id == before) else order.size, moved)
  }

  order
}

view MomentRow(board: Board, moment: SignedMoment, on.edit) {
  live decision = calls.deciding_on(MomentRemoval(moment))

  <div class="setup-row">
    <span class="moment-number">{moment.number}</span>
    <div>
      <strong>{moment.details.title}</strong>
      <small>{moment.byline()}</small>
    </div>
    <RowButtons
      name={moment.details.title}
      report_count={moment.report_count()}
      on.edit={on.edit()}
      on.remove={await Server.moments.remove(board.id, @decision.seen)}
    />
  </div>
}
