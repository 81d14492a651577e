// A play's rehearsals, newest first, and the form with which a director starts the next.
import calls { Seen }
import icons { Icon }
import locale
import widgets/dialog
import ../../share/board { Board }
import ../../share/rehearsal { Rehearsal }
import ../../src/plays
import ../../src/rehearsals
import ./layout { DialogButtons, Field }
import ./play_header { PlayHeader }
import ./shell { Shell }

view RehearsalsScreen(id: Text) at "/plays/{id}/rehearsals" in Shell {
  live board = await Server.plays.one(id)

  <PlayHeader board={@board} current={:rehearsals}/>
  <section class="stack rehearsals">
    <header class="row">
      <h2>"Rehearsals"</h2>
      if @board.may_direct { <StartButton board={@board}/> }
    </header>
    <ol class="list">
      for rehearsal in (@board.closed + [@board.rehearsal]).reversed() {
        <li>
          <div>
            <a href="/plays/{id}/rehearsals/{rehearsal.number}">{rehearsal.name()}</a>
            <Began rehearsal={rehearsal}/>
          </div>
          if rehearsal == @board.rehearsal { <span class="badge primary">"Current"</span> }
        </li>
      }
    </ol>
  </section>
}

pub view Began(rehearsal: Rehearsal) {
  if rehearsal.since is some(since) {
    <small class="muted">"Began {locale.date_time(since)}"</small>
  }
}

view StartButton(board: Board) {
  // This doesn't follow the board. If it did, a director who was confirming while another started a
  // rehearsal would close that new one.
  var closing: Rehearsal? = none

  <button class="primary end" on.click={@closing = board.rehearsal}>
    <Icon name={icons.plus}/>"Start the next rehearsal"
  </button>
  if @closing is some(closing) {
    <dialog.Dialog aria-label="Next rehearsal" on.close={@closing = none}>
      <form
        on.submit={
          // allow(unchecked-edit): this is the number that the question gave, and no refresh changes it.
          await Server.rehearsals.start(board.id, Seen.of(closing.number), form)
          if @closing == closing { @closing = none }
        }
      >
        <h2>"Start rehearsal {closing.number + 1}?"</h2>
        <Field label="Label (optional)" name="label" autocomplete="off" autofocus/>
        <p class="alert warning">
          "This closes rehearsal {closing.number} for good, and ends “On stage now”. Its reports stay, and still count. Any more that come in for it will be refused."
        </p>
        <DialogButtons accept="Close and start" on.cancel={@closing = none}/>
      </form>
    </dialog.Dialog>
  }
}
