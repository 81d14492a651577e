import calls { Edit }
import server/access_test { Customer }
import server/scenarios { TestClient, anonymous }
import server/two_worlds
import ../share/house { SectionName, Side }
import ../share/viewpoints { Viewpoint }
import ./account { joined, signed_in }
import ./company { play_directed_by, section_at, unwatched_play }
import ./main { play }
import ./people { director, invited, watcher }
import ./rehearsals
import ./reports
import ./restaging
import ./sections

// The whole company works on the same plays, so this tests the roles. It finds each export by
// itself, so one that's added later is tested too.
test "each route refuses those whose role doesn't allow it" with scenarios {
  set_time_limit(5m)
  access_test.run(play, set_up_users, [:shared("/*")])
}

// This plays a scene twice, changing only a secret, and fails if any route then sends an outsider
// something different.
test "only directors can tell what a member's email address is" with scenarios {
  set_time_limit(20m)
  two_worlds.run(play, worlds => {
    (admin, (bo, _)) = (signed_in("admin"), invited("bo"))
    _ = worlds.secretly_either(
      owner: admin,
      outsiders: [bo, anonymous()],
      () => admin.post_call(Server.people.invite("Ann", "ann@example.com", :watcher)),
      () => admin.post_call(Server.people.invite("Ann", "amy@example.com", :watcher)),
    )
  })
}

test "a watcher can't tell the address of someone who shares their name" with scenarios {
  set_time_limit(5m)
  two_worlds.run(play, worlds => {
    (show, admin, sam) = (unwatched_play(), signed_in("admin"), watcher("sam"))
    show.mark(sam, "Vow", "Left", :blocked)
    _ = worlds.secretly_either(
      owner: admin,
      outsiders: [copy sam],
      () => admin.post_call(Server.people.invite("Sam", "sam1@example.com", :watcher)),
      () => admin.post_call(Server.people.invite("Sam", "sam2@example.com", :watcher)),
    )
    look_for_reports(sam, show.viewpoint("Vow", "Left"))
    _ = sam.send(Server.reports.mark_rest_clear(show.sitting("Left"), show.stagings()))

    // The test can't make this call by itself, since a section's ends have to agree.
    left = show.section("Left")
    change = Edit.of(left.details, left.details)
    _ = sam.post_call(Server.sections.update(show.id, left.id, calls.Seen.of(0), change))
  })
}

test "another watcher can't tell what a note says" with scenarios {
  set_time_limit(5m)
  two_worlds.run(play, worlds => {
    (show, ann, bo) = (unwatched_play(), watcher("ann"), watcher("bo"))
    at = show.viewpoint("Vow", "Left")
    for person in [copy ann, copy bo] { show.mark(person, "Vow", "Left", :blocked) }
    _ = worlds.secretly_either(
      owner: ann,
      outsiders: [copy bo, joined("new"), anonymous()],
      () => ann.post_call(Server.reports.set_note(at, 1, Edit.of("", "Kit was in the way"))),
      () => ann.post_call(Server.reports.set_note(at, 1, Edit.of("", "The mast"))),
    )
    look_for_reports(bo, at)
    _ = bo.send(Server.reports.mark_rest_clear(show.sitting("Left"), show.stagings()))
    show.restage("Vow")
    look_for_reports(bo, at)
  })
}

test "another watcher can't tell who gave a verdict" with scenarios {
  set_time_limit(5m)
  two_worlds.run(play, worlds => {
    (show, ann, bo, cy) = (unwatched_play(), watcher("ann"), watcher("bo"), watcher("cy"))
    at = show.viewpoint("Vow", "Left")
    marking = Server.reports.mark(at, 1, :blocked)
    _ = worlds.secretly_either(
      owner: ann,
      outsiders: [copy cy],
      () => ann.post_call(marking),
      () => bo.post_call(marking),
    )
    look_for_reports(cy, at)
    _ = cy.send(Server.reports.mark_rest_clear(show.sitting("Left"), show.stagings()))
    show.restage("Vow")
    look_for_reports(cy, at)
  })
}

fn look_for_reports(outsider: TestClient, at: Viewpoint) {
  _ = outsider.send(Server.reports.mine(at.play_id, at.section_id))
  _ = outsider.send(Server.reports.given(at, 1))
  _ = outsider.send(Server.reports.on_moment(at.play_id, at.moment_id))
  _ = outsider.send(Server.reports.on_sheet(at.play_id, at.rehearsal))
  _ = outsider.send(Server.rehearsals.sheet(at.play_id, at.rehearsal))
  _ = outsider.send(Server.restaging.previous(at.play_id, at.moment_id))
}

// Each of these lists what a role may use after `except`, so that a new route is refused too.
const for_any_account =
  "/_calls/account/* /_calls/reset/* /_calls/session /_calls/sign_out /_calls/live"

const for_watchers = """
  /_calls/plays/list /_calls/plays/one /_calls/reports/* /_calls/restaging/previous
  /_calls/rehearsals/sheet
  """

const only_for_admins = """
  /_calls/people/* except /_calls/people/list /_calls/people/invite /_calls/people/withdraw
  /_calls/people/set_disabled /_calls/people/let_in /_calls/people/namesakes
  """

// This is called twice, on one server.
fn set_up_users(name: Str) -> Customer {
  (admin, boss) = (signed_in("admin"), director("director-{name}"))
  (member, newcomer, signed_out) = (watcher(name), joined("new-{name}"), watcher("old-{name}"))
  (leaver, leaver_id) = invited("left-{name}", :director)
  expect signed_out.post("/_calls/sign_out", "").status() == 204
  admin.send(Server.people.set_disabled(leaver_id, true))
  show = play_directed_by(boss)

  // The test can't find these by itself, since a section's ends have to agree.
  for side in [Side.center, :far_right] {
    _ = boss.send(Server.sections.add(show.id, section_at(SectionName(side.label), 5, :rear, side)))
  }

  show.mark(member, "Vow", "Left", :blocked)
  _ = member.send(
    Server.reports.set_note(show.viewpoint("Vow", "Left"), 1, Edit.of("", "By {name}"))
  )
  _ = member.send(Server.reports.mark_rest_clear(show.sitting("Right"), show.stagings()))
  Customer {
    people: [admin, copy boss, copy member],
    refused: [
      (signed_out, "/_calls/account/me /_calls/plays/*"),
      (leaver, "/_calls/account/me /_calls/plays/* /_calls/people/*"),
      (newcomer, "/_calls/* except {for_any_account}"),
      (member, "/_calls/* except {for_any_account} {for_watchers}"),
      (boss, only_for_admins),
    ],
  }
}
