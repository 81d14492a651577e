import test_tabs { becomes_true, css }
import server/scenarios { move_clock }
import ./company { unwatched_play }
import ./main { play }
import ./people { watcher }

with scenarios

test "a watcher's screen follows the director through a run-through" with test_tabs {
  play(() => {
    show = unwatched_play()
    phone = show.open(watcher("ann"), :marking("Left"))
    desk = show.open(show.dee, :moments)
    desk.click("Start a run-through")
    expect becomes_true(15s, () => phone.texts(css(".on-stage-bar a")) == ["1. Storm"])
    desk.click("Call the next moment")
    expect becomes_true(15s, () => phone.texts(css(".on-stage h2")) == ["Secret"])
    expect not phone.is_visible("Call the next moment")

    desk.click("Pardon")
    desk.click("Put on stage")
    expect desk.is_visible("5. Pardon") and not desk.is_visible("Call the next moment")
    desk.click("End the run-through")
    expect becomes_true(15s, () => phone.count(css(".on-stage-bar, .on-stage")) == 0)
  })
}

test "a call that was left on lapses after three hours" {
  play(() => {
    show = unwatched_play()
    show.dee.send(Server.run_through.call(show.id, show.moment("Vow").id))
    move_clock(179m)
    expect show.board().moment_on_stage()?.details.title == "Vow"
    move_clock(2m)
    expect show.board().moment_on_stage() is none
  })
}

test "only a director calls a moment, and a removed one isn't on stage" {
  play(() => {
    show = unwatched_play()
    calling = Server.run_through.call(show.id, show.moment("Vow").id)
    expect watcher("ann").send(calling) fails e and e.kind is :forbidden
    show.dee.send(calling)
    show.remove_moment("Vow")
    expect show.board().moment_on_stage() is none
    expect show.dee.send(calling) fails e and e.message == "That moment has been removed."
  })
}
