// Scenes in which something changes while a director is being asked whether to remove it.
import calls { Edit }
import test_tabs { css, wait }
import server/scenarios
import ../share/house { SectionDetails }
import ../share/play { PlayDetails, Remark, Title }
import ../share/staging { Label, MomentDetails }
import ./company { Show, moment_called, play_directed_by, section_at, tempest }
import ./main
import ./people { director }
import ./plays
import ./sections
import ./moments

with scenarios, test_tabs

// Each kind of work, and whether removing Left or Vow would delete it. Removing the play always
// would.
table Work       | is_in_section: Bool | is_in_moment: Bool {
  edit_play      | false               | false
  add_section    | false               | false
  edit_section   | true                | false
  add_moment     | false               | false
  reword_moment  | false               | true
  restage        | false               | true
  next_rehearsal | false               | false
  report         | true                | true
}

fn Work.carry_out(self, show: Show) {
  (dee, left, vow) = (copy show.dee, show.section("Left"), show.moment("Vow"))
  match self {
    :edit_play => {
      change = Edit.of(tempest, PlayDetails { ..tempest, venue: "Studio" })
      _ = dee.send(Server.plays.update(show.id, change))
    }
    :add_section => _ = dee.send(Server.sections.add(show.id, section_at("Pit", 5, :rear, :left)))
    :edit_section => show.edit_section("Left", SectionDetails { ..left.details, seats: 11 })
    :add_moment => _ = dee.send(Server.moments.add(show.id, moment_called("Bows"), :center))
    :reword_moment => {
      change = Edit.of(vow.details, moment_called("Oath"))
      _ = dee.send(Server.moments.update(show.id, vow.id, change))
    }
    :restage => show.restage("Vow")
    :next_rehearsal => show.start_rehearsal()
    :report => show.mark(dee, "Vow", "Left", :blocked)
  }
}

fn row_count() -> Int {
  ["plays", "sections", "moments"].sum(table_name => scenarios.stored_rows(table_name).size)
}

test "a removal is stopped just when it would delete work that was done since it was asked for" {
  set_time_limit(3m)
  main.play(() => {
    (dee, tab) = (director(), director("eve").open_tab("/account"))
    button = each("Remove this play", "Remove Left", "Remove Vow")

    // A page that's offline doesn't hear of the work, so then it's the server that has to notice.
    is_offline = each(false, true)
    for work in Work.all {
      show = play_directed_by(dee)
      tab.visit(show.address(:setup))
      tab.click(button)

      if is_offline { tab.set_network(:offline) }
      work.carry_out(show)
      wait(2s)
      before = row_count()
      tab.click("Remove")
      tab.set_network(:ok)
      wait(10s)
      would_delete_it = match button {
        "Remove Left" => work.is_in_section
        "Remove Vow" => work.is_in_moment
        else => true
      }

      expect (work, row_count() == before) == (work, would_delete_it)
    }
  })
}

test "a director's own changes don't stop them from removing the play" {
  main.play(() => {
    show = company.unwatched_play()
    tab = show.open(show.dee, :setup)
    for step in each(["Remove Vow", "Remove"], ["Remove Left", "Remove"]) { tab.click(step) }
    wait(5s)
    tab.click("Remove this play")
    tab.click("Remove")
    expect row_count() == 0
  })
}

// These letters take four bytes each.
test "a very large play's removal is stopped once by a rewording, and then leaves nothing" {
  set_time_limit(10m)
  main.play(() => {
    dee = director()
    show = Show { dee, id: dee.send(Server.plays.add(tempest)) }
    longest = MomentDetails {
      title: Title("🤟".repeat(100)),
      scene: Label("🤟".repeat(60)),
      signer: Label("🤟".repeat(60)),
      cue: Remark("🤟".repeat(500)),
    }

    var last_id = ""
    for _ in 0..3_000 {
      last_id = dee.send(Server.moments.add(show.id, longest, :center))
    }

    tab = show.open(director("eve"), :setup)
    tab.click("Remove this play")
    _ = dee.send(Server.moments.update(show.id, last_id, Edit.of(longest, moment_called("Bows"))))
    wait(2s)
    tab.click("Remove")
    expect row_count() == 3_001

    wait(2s)
    tab.click("Remove this play")
    tab.click("Remove")
    expect tab.texts(css("[role=alert]")) == []
    scenarios.kill()
    scenarios.start([])
    expect row_count() == 0
  })
}
