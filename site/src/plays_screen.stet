// The first screen, which lists the company's plays.
import icons { Icon }
import router
import widgets/dialog
import ../../share/board { Board }
import ../../share/findings { Journey }
import ../../src/account
import ../../src/plays
import ../../src/sample
import ./diagram { Diagram, Shading }
import ./layout { DialogButtons, Field }
import ./shell { Shell }

view PlaysScreen() at "/" in Shell {
  live all_plays = await Server.plays.list()
  live me = await Server.account.me()
  var is_adding = false

  <header>
    <hgroup>
      <h1>"Plays"</h1>
      <p>"Which seats lose which signed moments, and which moments need restaging."</p>
    </hgroup>
    if @me.is_director {
      <button class="primary" on.click={@is_adding = true}>
        <Icon name={icons.plus}/>"New play"
      </button>
    }
  </header>
  if @all_plays.is_empty() {
    <div class="empty">
      <Icon name={icons.drama}/>
      <p>"There are no plays yet."</p>
      if @me.is_director {
        <button on.click={_ = await Server.sample.add()}>"Load a sample play"</button>
      }
    </div>
  }
  <ul class="cards">
    for play in @all_plays { <PlayCard play={play}/> }
  </ul>
  if @is_adding { <NewPlayDialog on.close={@is_adding = false}/> }
}

view PlayCard(play: Board) {
  live to_restage = findings.to_restage(play).size
  live coverage = findings.coverage(play)

  <li class="card linked-card">
    <hgroup>
      <h2><a href="/plays/{play.id}">{play.details.title}</a></h2>
      <p>{play.details.venue}</p>
    </hgroup>
    if play.is_set_up() {
      <Diagram
        label="Moments lost by each section"
        shadings={findings.journeys(play).map(shading_for)}
      />
      <div class="row">
        if @to_restage > 0 { <span class="badge danger">"{@to_restage} to restage"</span> }
        <span class="badge">"{@coverage.percent()}% watched"</span>
      </div>
    } else {
      <p class="muted">"It isn't set up yet."</p>
    }
  </li>
}

fn shading_for(journey: Journey) -> Shading {
  (section, lost, unwatched) = (journey.section, journey.count(:lost), journey.count(:unwatched))
  if lost > 0 {
    return Shading { section, tone: :losing, caption: "Loses {lost}" }
  }

  if unwatched > 0 {
    return Shading { section, tone: :unwatched, caption: "{unwatched} unwatched" }
  }

  Shading { section, tone: :clear, caption: "All clear" }
}

view NewPlayDialog(on.close) {
  <dialog.Dialog aria-label="New play" on.close={on.close()}>
    <form
      on.submit={
        id = await Server.plays.add(form)
        router.push("/plays/{id}/setup")
      }
    >
      <h2>"New play"</h2>
      <Field label="Title" name="title" required autofocus/>
      <Field label="Venue" name="venue"/>
      <DialogButtons accept="Add play" on.cancel={on.close()}/>
    </form>
  </dialog.Dialog>
}
