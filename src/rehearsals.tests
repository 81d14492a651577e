import tasks
import test_tabs { css, wait }
import server/scenarios { kill, start }
import ./company { unwatched_play, watched_play }
import ./main { play }
import ./people { director, watcher }
import ./reports
import ./run_through

with scenarios, test_tabs

test "starting a rehearsal ends the run-through, and changes no section's result" {
  play(() => {
    show = watched_play()
    show.dee.send(Server.run_through.call(show.id, show.moment("Secret").id))
    before = show.board()
    tab = show.open(show.dee, :overview)
    tab.click("Rehearsals")
    tab.click("Start the next rehearsal")
    tab.click("Cancel")
    expect show.board() == before and tab.count(css(".on-stage-bar")) == 1

    wait(24h)
    show.dee.send(Server.run_through.call(show.id, show.moment("Secret").id))
    tab.click("Start the next rehearsal")
    tab.type("Label (optional)", "Tech run")
    tab.click("Close and start")
    expect tab.texts(css(".rehearsals li a")) == ["Rehearsal 2: Tech run", "Rehearsal 1"]
    expect tab.texts(css(".rehearsals li small")).map(it => Text(it.first_bytes(17)))
      == ["Began Mar 2, 2027", "Began Mar 1, 2027"]
    expect tab.texts(css(".rehearsals li:first-child .badge")) == ["Current"]
    expect tab.count(css("dialog, .on-stage-bar")) == 0 and show.board().moments == before.moments

    tab.click("Overview")
    expect tab.is_visible("11 of 15 sightlines")
    expect tab.texts(css(".to-restage a")) == ["Vow", "Pardon", "Secret"]
    expect tab.texts(css(".to-restage small"))
      == ["50 seats: Left, Balcony", "30 seats: Left, Right", "10 seats: Left"]
  })
}

test "a label may have 60 characters, and no more" {
  play(() => {
    show = unwatched_play()
    tab = show.open(show.dee, :rehearsals)
    tab.click("Start the next rehearsal")
    tab.type("Label (optional)", "é".repeat(61))
    tab.click("Close and start")
    expect tab.is_visible("Keep this to 60 characters.") and show.board().closed.is_empty()
    tab.type("Label (optional)", "é".repeat(60))
    tab.click("Close and start")
    kill()
    start([])
    expect show.board().rehearsal.name() == "Rehearsal 2: {"é".repeat(60)}"
  })
}

test "a director who was confirming the same close is refused, however often they press" {
  play(() => {
    show = unwatched_play()
    tab = show.open(director("eve"), :rehearsals)
    tab.click("Start the next rehearsal")
    show.start_rehearsal("Tech run")
    wait(each(0s, 20s))
    for _ in 0..2 {
      tab.click("Close and start")
      expect tab.has_text(css("dialog"), already_closed) and show.board().rehearsal.number == 2
      wait(2s)
    }
  })
}

test "of two directors who close a rehearsal at once, one is refused" {
  play(() => {
    show = unwatched_play()
    directors = [copy show.dee, director("eve")]
    var statuses = List<Int>()
    simulate(only: [], () => {
      statuses = tasks.map_index(2, i => {
        Int(directors[i].post_call(Server.rehearsals.start(show.id, Seen.of(1), "")).status())
      })
    })

    expect statuses.sorted() == [200, 400] and show.board().rehearsal.number == 2
  })
}

test "a watcher sees the rehearsals, and can't start one" {
  play(() => {
    (show, ann) = (unwatched_play(), watcher("ann"))
    tab = show.open(ann, :rehearsals)
    expect tab.is_visible("Rehearsal 1") and not tab.is_visible("Start the next rehearsal")
    expect ann.send(Server.rehearsals.start(show.id, Seen.of(1), "")) fails e
      and e.kind is :forbidden
  })
}

test "a verdict that races a start is either in the closed rehearsal or refused" {
  play(() => {
    (show, ann) = (unwatched_play(), watcher("ann"))
    at = show.viewpoint("Vow", "Left")
    var status = 0
    simulate(only: [], () => {
      (status, _) = tasks.all(
        () => Int(ann.post_call(Server.reports.mark(at, 1, :clear)).status()),
        () => show.dee.send(Server.rehearsals.start(show.id, Seen.of(1), "")),
      )
    })

    saved_in = ann.send(Server.reports.on_moment(show.id, at.moment_id)).map(it => it.rehearsal)
    expect (status == 200 and saved_in == [1]) or (status == 400 and saved_in == [])
  })
}
