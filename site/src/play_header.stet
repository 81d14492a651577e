// The top of each of a play's screens, with its title and the links to the others.
import icons { Icon }
import ../../share/board { Board }

pub table Page | label: Str {
  setup        | "Set up"
}

pub view PlayHeader(board: Board, current: Page) {
  <title>"{current.label} · {board.details.title}"</title>
  <div class="play-header">
    <hgroup>
      <h1>{board.details.title}</h1>
      <p>{board.details.venue}</p>
    </hgroup>
    <nav aria-label="This play">
      if board.may_direct {
        <a href="/plays/{board.id}/setup" aria-current={if current == :setup { "page" }}>
          <Icon name={icons.pencil_ruler}/>"Set up"
        </a>
      }
    </nav>
  </div>
}
