// The first screen, which lists the company's plays.
import icons { Icon }
import router
import widgets/dialog
import ../../share/board { Board }
import ../../src/account
import ../../src/plays
import ../../src/sample
import ./layout { DialogButtons, Field }
import ./shell { Shell }

view PlaysScreen() at "/" in Shell {
  live all_plays = await Server.plays.list()
  live me = await Server.account.me()
  var is_adding = false

  <header>
    <hgroup>
      <h1>"Plays"</h1>
      <p>"Which seats lose which signed moments, and which moments need restaging."</p>
    </hgroup>
    if @me.is_director {
      <button class="primary" on.click={@is_adding = true}>
        <Icon name={icons.plus}/>"New play"
      </button>
    }
  </header>
  if @all_plays.is_empty() {
    <div class="empty">
      <Icon name={icons.drama}/>
      <p>"There are no plays yet."</p>
      if @me.is_director {
        <button on.click={_ = await Server.sample.add()}>"Load a sample play"</button>
      }
    </div>
  }
  <ul class="cards">
    for play in @all_plays { <PlayCard play={play}/> }
  </ul>
  if @is_adding { <NewPlayDialog on.close={@is_adding = false}/> }
}

view PlayCard(play: Board) {
  <li class="card stack">
    <hgroup>
      <h2>{play.details.title}</h2>
      <p>{play.details.venue}</p>
    </hgroup>
  </li>
}

view NewPlayDialog(on.close) {
  <dialog.Dialog aria-label="New play" on.close={on.close()}>
    <form
      on.submit={
        id = await Server.plays.add(form)
        router.push("/plays/{id}/setup")
      }
    >
      <h2>"New play"</h2>
      <Field label="Title" name="title" required autofocus/>
      <Field label="Venue" name="venue"/>
      <DialogButtons accept="Add play" on.cancel={on.close()}/>
    </form>
  </dialog.Dialog>
}
