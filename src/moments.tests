import tasks
import server/scenarios
import ./company { Show, moment_called, unwatched_play }
import ./main { play }
import ./people { director }

with scenarios

fn running_order(show: Show) -> Text {
  show.board().moments.map(it => "{it.number} {it.details.title}").join(", ")
}

test "a moment can be moved to the start, the middle or the end" {
  play(() => {
    show = unwatched_play()
    (storm, vow) = (show.moment("Storm").id, show.moment("Vow").id)
    expect running_order(show) == "1 Storm, 2 Secret, 3 Vow, 4 Feast, 5 Pardon"
    show.dee.send(Server.moments.move(show.id, vow, storm))
    expect running_order(show) == "1 Vow, 2 Storm, 3 Secret, 4 Feast, 5 Pardon"
    show.dee.send(Server.moments.move(show.id, storm, none))
    expect running_order(show) == "1 Vow, 2 Secret, 3 Feast, 4 Pardon, 5 Storm"
    show.dee.send(Server.moments.move(show.id, vow, storm))
    show.dee.send(Server.moments.move(show.id, vow, vow))
    expect running_order(show) == "1 Secret, 2 Feast, 3 Pardon, 4 Vow, 5 Storm"
  })
}

test "removing a moment closes the gap, and a new one goes last" {
  play(() => {
    show = unwatched_play()
    show.remove_moment("Storm")
    show.remove_moment("Vow")
    _ = show.dee.send(Server.moments.add(show.id, moment_called("Bows"), :center))
    expect running_order(show) == "1 Secret, 2 Feast, 3 Pardon, 4 Bows"
  })
}

test "a move from an old screen is refused if either moment has gone" {
  play(() => {
    show = unwatched_play()
    (storm, vow) = (show.moment("Storm").id, show.moment("Vow").id)
    show.remove_moment("Storm")
    expect show.dee.send(Server.moments.move(show.id, vow, storm)) fails e
      and e.message.contains("Move it again.")
    expect show.dee.send(Server.moments.move(show.id, storm, vow)) fails e
      and e.message == "That moment has been removed."
  })
}

test "a rewording from an old screen doesn't overwrite a newer one" {
  play(() => {
    show = unwatched_play()
    seen = show.moment("Vow")
    _ = show.dee.send(
      Server.moments.update(show.id, seen.id, Edit.of(seen.details, moment_called("Oath")))
    )
    late = Edit.of(seen.details, moment_called("Promise"))
    expect show.dee.send(Server.moments.update(show.id, seen.id, late)) fails e
      and e.code == "changed_elsewhere"
    expect show.moment("Oath").id == seen.id
  })
}

test "two moves and a new moment at once all take effect" {
  play(() => {
    (show, eve, flo) = (unwatched_play(), director("eve"), director("flo"))
    ids = show.board().moments.map(it => copy it.id)
    simulate(only: [], () => {
      _ = tasks.all(
        () => show.dee.send(Server.moments.move(show.id, ids[4], ids[0])),
        () => eve.send(Server.moments.move(show.id, ids[1], ids[3])),
        () => flo.send(Server.moments.add(show.id, moment_called("Bows"), :center)),
      )
    })

    expect running_order(show) == "1 Pardon, 2 Storm, 3 Vow, 4 Secret, 5 Feast, 6 Bows"
  })
}
