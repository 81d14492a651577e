// A watcher says which section they're in, and is shown where they'd help most.
import ../../share/findings { Journey }
import ../../src/plays
import ./diagram { Diagram, Shading }
import ./play_header { NotSetUp, PlayHeader }
import ./shell { Shell }

view ChooseSeatScreen(id: Text) at "/plays/{id}/watch" in Shell {
  live board = await Server.plays.one(id)
  live journeys = findings.journeys(@board)
  live neediest = findings.to_watch(@board).first()?.section

  <PlayHeader board={@board} current={:watch}/>
  if @board.is_set_up() {
    <section class="stack">
      <hgroup>
        <h2>"Where are you sitting?"</h2>
        <p>
          if @neediest is some(section) {
            "If you're free to choose, you'd help most in {section.details.name}."
          } else {
            "Every moment has been watched from every section. A second look is still welcome."
          }
        </p>
      </hgroup>
      <div class="beside-diagram">
        <Diagram
          label="Choose your section"
          shadings={@journeys.map(
            journey => shading_for(id, journey, is_suggested: journey.section.id == @neediest?.id)
          )}
        />
        <ul class="list">
          for journey in @journeys key journey.section.id {
            <li>
              <div>
                <strong>{journey.section.details.name}</strong>
                <small>{need_of(journey)}</small>
              </div>
              <a
                class="button"
                href="/plays/{id}/watch/{journey.section.id}"
                aria-label="Sit here, in {journey.section.details.name}"
              >
                "Sit here"
              </a>
            </li>
          }
        </ul>
      </div>
    </section>
  } else {
    <NotSetUp board={@board}/>
  }
}

fn need_of(journey: Journey) -> Text {
  count = journey.count(:unwatched)
  if count == 0 { "All watched" } else { "{count} unwatched" }
}

fn shading_for(play_id: Str, journey: Journey, is_suggested: Bool) -> Shading {
  Shading {
    section: journey.section,
    tone: if is_suggested { :chosen } else { :plain },
    caption: need_of(journey),
    link: some("/plays/{play_id}/watch/{journey.section.id}"),
  }
}
