// The call that marks the rest clear. model.tests checks which moments it marks.
import tasks
import server/scenarios { anonymous, power_loss, start, stored_rows }
import ../share/verdicts { Tally }
import ./account { joined, signed_in }
import ./company { anns_note, noted_play, unwatched_play }
import ./main { play }
import ./reports

with scenarios

test "nobody marks the rest until they've been let in, even if that's no moments" {
  play(() => {
    show = unwatched_play()
    watched = if each(true, false) { show.stagings() } else { Map() }
    marking = Server.reports.mark_rest_clear(show.sitting("Left"), watched)
    expect joined("new").send(marking) fails e and e.message.contains("Ask a director")
    expect anonymous().send(marking) fails e and e.kind is :signed_out
  })
}

table Change | reason: Str {
  restaging  | "“Pardon” has been restaged, so nothing was marked."
  move       | "“Balcony” has been moved, so nothing was marked."
  closing    | "Rehearsal 1 has been closed, so nothing was marked."
  removal    | "That section has been removed."
}

test "a call that's too late for its staging, its place or its rehearsal marks nothing" {
  play(() => {
    (show, change) = (noted_play(), each(Change.all))
    marking = Server.reports.mark_rest_clear(show.sitting("Balcony"), show.stagings())
    match change {
      :restaging => show.restage("Pardon")
      :move => {
        show.move_section("Balcony", :rear)
        show.move_section("Balcony", :balcony)
      }
      :closing => show.start_rehearsal()
      :removal => show.remove_section("Balcony")
    }

    before = stored_rows("reports")
    expect signed_in("ann").send(marking) fails e and e.message.starts_with(change.reason)
    expect stored_rows("reports") == before
  })
}

test "a moment that has been removed, or is another play's, is skipped" {
  play(() => {
    show = unwatched_play()
    var watched = show.stagings()
    watched[company.play_directed_by(show.dee).moment("Vow").id] = 1
    show.remove_moment("Secret")
    expect show.dee.send(Server.reports.mark_rest_clear(show.sitting("Left"), watched)) == 4
    expect stored_rows("reports").size == 4
  })
}

test "whichever comes first, a tap is kept and each of the rest is marked once" {
  play(() => {
    (show, ann, bo) = (noted_play(), signed_in("ann"), signed_in("bo"))
    marking = Server.reports.mark_rest_clear(show.sitting("Left"), show.stagings())
    tapping = Server.reports.mark(show.viewpoint("Feast", "Left"), 1, :blocked)
    simulate(only: [], () => {
      counts = tasks.map_index(4, i => match i {
        0 => {
          ann.send(tapping)
          0
        }
        1 => ann.send(marking)
        else => bo.send(marking)
      })

      expect counts[1] <= 1 and counts[2] + counts[3] == 3
    })

    power_loss()
    start([])
    expect show.tally("Feast", "Left") == Tally { clear: 1, blocked: 1 }
    expect show.tally("Secret", "Left") == Tally { clear: 1, too_dim: 1 }
    mine = ann.send(Server.reports.mine(show.id, show.section("Left").id))
    expect mine.map(it => it.verdict) == [:clear, :too_dim, :blocked, :blocked, :blocked]
    expect mine[2].note == anns_note
  })
}
