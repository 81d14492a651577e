// Where a director lays out the seating and lists the signed moments.
import ../../src/plays
import ./play_header { PlayHeader }
import ./seating_setup { SeatingSetup }
import ./shell { Shell }

view SetupScreen(id: Text) at "/plays/{id}/setup" in Shell {
  live board = await Server.plays.one(id)

  <PlayHeader board={@board} current={:setup}/>
  if @board.may_direct {
    <div class="columns setup">
      <SeatingSetup board={@board}/>
    </div>
  } else {
    <p class="empty">"Only a director can set up a play."</p>
  }
}
