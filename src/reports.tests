import tasks
import server/scenarios { anonymous, power_loss, start }
import ../share/verdicts { Tally }
import ./account { joined, signed_in }
import ./company { unwatched_play }
import ./main { play }
import ./people { watcher }

with scenarios

test "a verdict counts for its own moment and section, and for no other" {
  play(() => {
    (show, ann, bo) = (unwatched_play(), watcher("ann"), watcher("bo"))
    show.mark(ann, "Vow", "Left", :clear)
    show.mark(bo, "Vow", "Left", :too_dim)
    show.mark(ann, "Vow", "Right", :clear)
    expect show.tally("Vow", "Left") == Tally { clear: 1, too_dim: 1 }
    expect show.tally("Vow", "Right") == Tally { clear: 1 }
    expect show.tally("Vow", "Balcony") == Tally {} and show.tally("Storm", "Left") == Tally {}
    mine = bo.send(Server.reports.mine(show.id, show.section("Left").id))
    expect mine == [OwnReport { moment_id: show.moment("Vow").id, verdict: :too_dim, note: "" }]
  })
}

test "a watcher can change or take back their own verdict, and nobody else's" {
  play(() => {
    (show, ann, bo) = (unwatched_play(), watcher("ann"), watcher("bo"))
    show.mark(ann, "Vow", "Left", :blocked)
    show.mark(bo, "Vow", "Left", :blocked)
    show.mark(ann, "Vow", "Left", :clear)
    expect show.tally("Vow", "Left") == Tally { clear: 1, blocked: 1 }
    show.mark(ann, "Vow", "Left", none)
    show.mark(show.dee, "Vow", "Left", none)
    expect show.tally("Vow", "Left") == Tally { blocked: 1 }
  })
}

test "nobody reports until they've been let in" {
  play(() => {
    marking = Server.reports.mark(unwatched_play().viewpoint("Vow", "Left"), 1, :blocked)
    expect joined("new").send(marking) fails e and e.message.contains("Ask a director")
    expect anonymous().send(marking) fails e and e.kind is :signed_out
  })
}

test "a report can't name another play's section, or a staging that's yet to come" {
  play(() => {
    show = unwatched_play()
    other_section = company.play_directed_by(show.dee).section("Left")
    at = show.viewpoint("Vow", "Left")
    mixed = Viewpoint { ..at, section_id: other_section.id }
    expect show.dee.send(Server.reports.mark(mixed, 1, :clear)) fails e and e.kind is :not_found
    expect show.dee.send(Server.reports.mark(at, 2, :clear)) fails e and e.kind is :invalid
  })
}

test "verdicts that are given at once are all kept, even through a power cut" {
  play(() => {
    (show, watchers) = (unwatched_play(), [watcher("ann"), watcher("bo"), watcher("cy")])
    at = show.viewpoint("Vow", "Left")
    simulate(only: [], () => {
      _ = tasks.map_index(3, i => watchers[i].send(Server.reports.mark(at, 1, Verdict.all[i])))
    })

    power_loss()
    start([])
    expect show.tally("Vow", "Left") == Tally { clear: 1, blocked: 1, too_dim: 1 }
  })
}

test "removing a moment or a section removes its reports, and no others" {
  play(() => {
    (show, ann) = (unwatched_play(), watcher("ann"))
    for title in ["Storm", "Vow"] {
      for name in ["Left", "Right"] { show.mark(ann, title, name, :blocked) }
    }

    show.remove_moment("Storm")
    show.remove_section("Left")
    expect scenarios.stored_rows("reports").size == 1
    expect show.tally("Vow", "Right") == Tally { blocked: 1 }
  })
}

test "a note needs a verdict on the current staging, and is cleared with it" {
  play(() => {
    (show, ann) = (unwatched_play(), watcher("ann"))
    noting = Server.reports.set_note(show.viewpoint("Vow", "Left"), 1, Edit.of("", "The mast"))
    expect ann.send(noting) fails e and e.message == "Give your verdict before you add a note."
    show.mark(ann, "Vow", "Left", :blocked)
    _ = ann.send(noting)

    show.restage("Vow")
    show.mark(ann, "Vow", "Left", :clear)
    expect ann.send(noting) fails e and e.message.contains("has been restaged")
    expect ann.send(Server.reports.mine(show.id, show.section("Left").id))[0].note == ""
  })
}

test "a note and a verdict each stay when the other changes, and so do the watcher's other reports" {
  play(() => {
    (show, ann) = (unwatched_play(), watcher("ann"))
    (storm, vow) = (show.viewpoint("Storm", "Left"), show.viewpoint("Vow", "Left"))
    show.mark(ann, "Storm", "Left", :too_dim)
    show.mark(ann, "Vow", "Left", :blocked)
    _ = ann.send(Server.reports.set_note(storm, 1, Edit.of("", "No spot")))
    _ = ann.send(Server.reports.set_note(vow, 1, Edit.of("", "The mast")))
    show.mark(ann, "Vow", "Left", :turned_away)
    expect ann.send(Server.reports.set_note(vow, 1, Edit.of("", "From an old screen"))) fails e
      and e.code == "changed_elsewhere"

    expect ann.send(Server.reports.mine(show.id, vow.section_id)) == [
      OwnReport { moment_id: storm.moment_id, verdict: :too_dim, note: "No spot" },
      OwnReport { moment_id: vow.moment_id, verdict: :turned_away, note: "The mast" },
    ]
  })
}

test "a watcher can ask for their own verdict, until its section is moved" {
  play(() => {
    (show, ann, bo) = (company.watched_play(), signed_in("ann"), signed_in("bo"))
    (vow, feast) = (show.viewpoint("Vow", "Left"), show.viewpoint("Feast", "Right"))
    show.start_rehearsal()
    show.restage("Vow")
    expect ann.send(Server.reports.given(vow, 1)) == :blocked
    expect bo.send(Server.reports.given(vow, 1)) == :clear
    expect ann.send(Server.reports.given(vow, 2)) is none
    expect bo.send(Server.reports.given(feast, 1)) == :clear
    expect ann.send(Server.reports.given(feast, 1)) is none

    show.move_section("Left", :rear)
    expect ann.send(Server.reports.given(vow, 1)) fails e and e.kind is :not_found
  })
}
