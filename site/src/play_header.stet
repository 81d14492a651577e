// The top of each of a play's screens, with its title and the links to the others.
import icons { Icon }
import ../../share/board { Board }
import ./on_stage_bar { OnStageBar }

pub table Page | label: Str {
  overview     | "Overview"
  moments      | "Moments"
  watch        | "Watch"
  rehearsals   | "Rehearsals"
  setup        | "Set up"
}

pub view PlayHeader(board: Board, current: Page) {
  <title>"{current.label} · {board.details.title}"</title>
  <div class="play-header">
    <hgroup>
      <h1>{board.details.title}</h1>
      <p>{board.details.venue}</p>
    </hgroup>
    <nav aria-label="This play">
      for page in Page.all if page != :setup or board.may_direct {
        <a href={address_of(page, board.id)} aria-current={if page == current { "page" }}>
          <Icon name={icon_for(page)}/>
          {page.label}
        </a>
      }
    </nav>
  </div>
  <OnStageBar board={board}/>
}

fn address_of(page: Page, id: Str) -> Href {
  if page == :overview { "/plays/{id}" } else { "/plays/{id}/{page.name}" }
}

fn icon_for(page: Page) -> icons.Drawing {
  match page {
    :overview => icons.rows_3
    :moments => icons.layout_grid
    :watch => icons.eye
    :rehearsals => icons.clipboard_list
    :setup => icons.pencil_ruler
  }
}

pub view NotSetUp(board: Board) {
  <div class="empty">
    <Icon name={icons.armchair}/>
    <p>"This play needs its seating sections and its signed moments before anyone can watch."</p>
    if board.may_direct {
      <a class="button primary" href="/plays/{board.id}/setup">"Set it up"</a>
    }
  </div>
}
