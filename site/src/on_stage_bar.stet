// Says which moment is being rehearsed. It floats, so that it never moves a button that someone is
// about to tap.
import icons { Icon }
import ../../share/board { Board, SignedMoment }
import ../../src/run_through

// While someone is marking, the link leads to the moment's card and not to its diagram.
pub view OnStageBar(board: Board, is_marking: Bool = false) {
  if board.moment_on_stage() is some(moment) {
    <aside class="on-stage-bar">
      <div role="status">
        <small>"On stage now"</small>
        <a href={link_to(board, moment, is_marking)}>"{moment.number}. {moment.details.title}"</a>
      </div>
      if board.may_direct {
        if board.moments.get(moment.number) is some(next) {
          <button
            aria-label="Call the next moment"
            on.click={await Server.run_through.call(board.id, next.id)}
          >
            "Next"
          </button>
        }
        <button
          class="icon"
          aria-label="End the run-through"
          on.click={await Server.run_through.call(board.id, none)}
        >
          <Icon name={icons.x}/>
        </button>
      }
    </aside>
  }
}

fn link_to(board: Board, moment: SignedMoment, is_marking: Bool) -> Href {
  if is_marking { "#moment-{moment.id}" } else { "/plays/{board.id}/moments/{moment.id}" }
}

pub view CallButton(board: Board, moment: SignedMoment, label: Str) {
  <button
    data-tip="Shows every watcher which moment is on stage"
    on.click={await Server.run_through.call(board.id, moment.id)}
  >
    <Icon name={icons.spotlight}/>
    {label}
  </button>
}
