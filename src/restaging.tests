import tasks
import server/scenarios { kill, start }
import ../share/verdicts { Tally }
import ./company { unwatched_play }
import ./main { play }
import ./moments
import ./people { director, watcher }
import ./reports

with scenarios

test "restaging clears that moment's verdicts from every section, and no other moment's" {
  play(() => {
    (show, ann) = (unwatched_play(), watcher("ann"))
    show.mark(ann, "Vow", "Left", :blocked)
    show.mark(ann, "Vow", "Right", :clear)
    show.mark(ann, "Feast", "Left", :too_dim)
    show.mark(show.dee, "Storm", "Left", :clear)
    show.restage("Vow")

    vow = show.moment("Vow")
    expect vow.verdict_count() == 0 and vow.staging.number == 2 and vow.staging.spot == :down_center
    expect vow.earlier.size == 1 and vow.earlier[0].lost_in == ["Left"]
    expect show.tally("Feast", "Left") == Tally { too_dim: 1 }
    expect show.tally("Storm", "Left") == Tally { clear: 1 }
  })
}

test "a report on the earlier staging is refused, even after a restart" {
  play(() => {
    (show, ann) = (unwatched_play(), watcher("ann"))
    at = show.viewpoint("Vow", "Left")
    show.restage("Vow")
    kill()
    start([])
    expect ann.send(Server.reports.mark(at, 1, :clear)) fails e
      and e.message.starts_with("“Vow” has been restaged")
    expect show.tally("Vow", "Left") == Tally {}

    // Nor can taking back the old verdict remove a new one.
    ann.send(Server.reports.mark(at, 2, :blocked))
    expect ann.send(Server.reports.mark(at, 1, none)) fails e and e.kind is :invalid
    expect show.tally("Vow", "Left") == Tally { blocked: 1 }
  })
}

test "a report that's sent again after a restaging doesn't come back" {
  play(() => {
    (show, ann) = (unwatched_play(), watcher("ann").with_header("idempotency-key", "k1"))
    marking = Server.reports.mark(show.viewpoint("Vow", "Left"), 1, :clear)
    ann.send(marking)
    show.restage("Vow")
    ann.send(marking)
    expect show.tally("Vow", "Left") == Tally {}
  })
}

test "a report that races a restaging never counts for the new staging" {
  play(() => {
    (show, ann) = (unwatched_play(), watcher("ann"))
    at = show.viewpoint("Vow", "Left")
    simulate(only: [], () => {
      _ = tasks.all(
        () => ann.post_call(Server.reports.mark(at, 1, :clear)),
        () => show.dee.send(Server.restaging.restage(show.id, at.moment_id, Seen.of(1), :left, "")),
      )
    })

    expect show.moment("Vow").staging.number == 2 and show.tally("Vow", "Left") == Tally {}
  })
}

test "a second director can't repeat a restaging, and so clear the new verdicts" {
  play(() => {
    show = unwatched_play()
    repeat = Server.restaging.restage(show.id, show.moment("Vow").id, Seen.of(1), :left, "")
    show.restage("Vow")
    show.mark(show.dee, "Vow", "Left", :clear)
    expect director("eve").send(repeat) fails e and e.message == already_restaged
    expect show.tally("Vow", "Left") == Tally { clear: 1 }
  })
}

test "of two directors who restage at once, one is refused" {
  play(() => {
    show = unwatched_play()
    (directors, id) = ([copy show.dee, director("eve")], copy show.moment("Vow").id)
    spots = [Spot.left, :right]
    var statuses = List<Int>()
    simulate(only: [], () => {
      statuses = tasks.map_index(2, i => {
        restaging = Server.restaging.restage(show.id, id, Seen.of(1), spots[i], "")
        Int(directors[i].post_call(restaging).status())
      })
    })

    vow = show.moment("Vow")
    expect statuses.sorted() == [200, 400] and vow.staging.number == 2 and vow.earlier.size == 1
    expect vow.staging.spot == spots[statuses.find(200) else panic("neither was accepted")]
  })
}

test "rewording or moving a moment keeps its verdicts" {
  play(() => {
    show = unwatched_play()
    show.mark(show.dee, "Vow", "Left", :blocked)
    vow = show.moment("Vow")
    rewording = calls.Edit.of(vow.details, company.moment_called("Oath"))
    _ = show.dee.send(Server.moments.update(show.id, vow.id, rewording))
    show.dee.send(Server.moments.move(show.id, vow.id, none))
    expect show.tally("Oath", "Left") == Tally { blocked: 1 }
  })
}
