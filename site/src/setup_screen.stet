// Where a director lays out the seating and lists the signed moments.
import calls
import editing { Draft }
import router
import ../../share/board { Board }
import ../../share/removals { PlayRemoval }
import ../../src/plays
import ./layout { Field }
import ./moments_setup { MomentsSetup }
import ./play_header { PlayHeader }
import ./row_buttons { confirm_removal }
import ./seating_setup { SeatingSetup }
import ./shell { Shell }

view SetupScreen(id: Text) at "/plays/{id}/setup" in Shell {
  live board = await Server.plays.one(id)

  <PlayHeader board={@board} current={:setup}/>
  if @board.may_direct {
    <div class="columns spaced">
      <SeatingSetup board={@board}/>
      <MomentsSetup board={@board}/>
    </div>
    <PlaySettings board={@board}/>
  } else {
    <p class="empty">"Only a director can set up a play."</p>
  }
}

view PlaySettings(board: Board) {
  live decision = calls.deciding_on(PlayRemoval(board))
  var draft = Draft.of(board.details)

  <section class="stack">
    <h2>"The play"</h2>
    <form
      class="short-form"
      edits={edit @draft}
      key={board.id}
      on.submit={await Server.plays.update(board.id, form)}
    >
      <Field label="Play's title" value={edit @draft.title} required/>
      <Field label="Venue" value={edit @draft.venue}/>
      <div class="row">
        <button>"Save details"</button>
        <button
          type="button"
          class="ghost danger end"
          on.click={
            if await confirm_removal(board.details.title, board.report_count()) {
              await Server.plays.remove(@decision.seen)
              router.replace("/")
            }
          }
        >
          "Remove this play"
        </button>
      </div>
    </form>
  </section>
}
