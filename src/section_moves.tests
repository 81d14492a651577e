// Scenes in which a director moves a section that has been watched from.
import calls { Edit, Seen }
import tasks
import test_tabs { BrowserTab, css, wait }
import server/scenarios { kill, start }
import ../share/house { SectionDetails }
import ./account { signed_in }
import ./company { Show, unwatched_play, watched_play }
import ./main { play }
import ./people { watcher }
import ./reports
import ./sections

with scenarios, test_tabs

test "seats that nobody has sat in aren't shown as clear" {
  play(() => {
    show = unwatched_play()
    show.remove_section("Balcony")
    show.mark(watcher("ann"), "Vow", "Left", :clear)
    balcony = SectionDetails {
      name: "Balcony",
      seats: 300,
      tier: :balcony,
      from: :left,
      to: :right,
    }

    show.edit_section("Left", balcony)
    tab = show.open(show.dee, :moment("Vow"))
    expect tab.texts(css(".diagram .caption")) == ["Unwatched", "Unwatched"]
    expect tab.texts(css(".seat-counts dd")) == ["0", "0", "320"]
  })
}

// Opens the section's form, changes one field, and saves.
fn save_edit(show: Show, name: Str, field: Str, choice: Str) -> BrowserTab {
  tab = show.open(show.dee, :setup)
  tab.click("Edit {name}")
  tab.type(field, choice)
  tab.click("Save")
  tab
}

fn warns_of(tab: BrowserTab, reports: Str) -> Bool {
  tab.is_visible("Its {reports} will be deleted, and it will be unwatched for every moment.")
}

// Gives the number from each section, in the order of the house.
fn report_counts(show: Show) -> List<Text> {
  board = show.board()
  board.sections.map(it => "{it.details.name} {board.reports_from(it)}")
}

test "a director is told what a move will clear, and can cancel it" {
  play(() => {
    show = watched_play()
    before = show.board()
    tab = save_edit(show, "Left", "Tier", "Middle")
    expect warns_of(tab, "6 reports")
    tab.click(css("dialog:not([aria-label='Edit section']) button", text: "Cancel"))
    expect show.board() == before
    expect show.open(show.dee, :overview).is_visible("11 of 15 sightlines")

    tab.click("Save")
    tab.click("Move and clear")
    expect tab.count(css("dialog")) == 0 and tab.is_visible("Middle, left · 10 seats")
    if each(false, true) {
      kill()
      start([])
    }

    tab.visit(show.address(:overview))
    expect tab.texts(css(".headlines dd")) == [
      "2 moments", "0 of 5 clear everywhere",
      "1 moment", "Balcony loses 3",
      "46%", "7 of 15 sightlines",
    ]

    expect tab.texts(css(".to-restage a")) == ["Vow", "Pardon"]
    expect tab.texts(css(".to-restage small")) == ["40 seats: Balcony", "20 seats: Right"]
    expect tab.texts(css(".to-watch strong")).first() == "Left"
    expect tab.texts(css(".to-watch small")).first() == "Unwatched: moments 1–5"
    expect show.board().moments.all(it => it.staging.number == 1)
  })
}

test "a correction and a refused move keep a section's reports, and narrowing it doesn't" {
  play(() => {
    show = watched_play()
    tab = show.open(show.dee, :setup)
    tab.click("Edit Left")
    tab.type("Name", "House left")
    tab.type("Seats", "12")
    show.mark(show.dee, "Feast", "Left", each(none, :clear))  // A new report doesn't stop it.
    count = show.board().reports_from(show.section("Left"))
    tab.click("Save")
    expect tab.count(css("dialog")) == 0 and tab.is_visible("Front, left · 12 seats")
    expect count >= 6 and report_counts(show) == ["House left {count}", "Right 4", "Balcony 3"]

    before = show.board()
    widening = save_edit(show, "House left", "Across to", "Right")
    widening.click("Move and clear")
    expect widening.has_text(css("dialog"), "That overlaps Right.") and show.board() == before

    tab.click("Edit Balcony")
    for field in ["From", "Across to"] { tab.type(field, "Center") }
    tab.click("Save")
    expect warns_of(tab, "3 reports")
    tab.click("Move and clear")
    expect report_counts(show) == ["House left {count}", "Right 4", "Balcony 0"]
  })
}

test "a move is stopped once if a report comes in while the director is being asked" {
  play(() => {
    show = watched_play()
    tab = save_edit(show, "Left", "Tier", "Middle")
    expect warns_of(tab, "6 reports")

    // A page that's offline doesn't hear of the report.
    if each(false, true) { tab.set_network(:offline) }
    show.mark(signed_in("ann"), "Feast", "Left", :clear)
    wait(2s)
    tab.click("Move and clear")
    tab.set_network(:ok)
    wait(10s)
    expect tab.has_text(
      css("dialog"),
      "Its number of reports has just changed, so it wasn't moved.",
    )
    expect report_counts(show) == ["Left 7", "Right 4", "Balcony 3"]

    tab.click("Save")
    expect warns_of(tab, "7 reports")
    tab.click("Move and clear")
    expect report_counts(show) == ["Right 4", "Left 0", "Balcony 3"]
  })
}

test "a section with no reports moves with no question, unless its first is on the way" {
  play(() => {
    show = unwatched_play()
    tab = save_edit(show, "Left", "Tier", "Middle")
    expect tab.count(css("dialog")) == 0 and show.section("Left").details.tier == :middle

    tab.click("Edit Left")
    tab.type("Tier", "Rear")
    tab.set_network(:late_request(1s))
    tab.click("Save")
    show.mark(show.dee, "Vow", "Left", :blocked)
    wait(10s)
    expect show.section("Left").details.tier == :middle
    tab.click("Save")
    expect warns_of(tab, "1 report")
  })
}

test "a director who agrees to a move doesn't undo one that another has just made" {
  play(() => {
    show = watched_play()
    tab = save_edit(show, "Left", "Tier", "Middle")
    show.move_section("Left", :rear)
    for title in ["Storm", "Secret", "Vow"] {
      for person in [copy show.dee, signed_in("ann")] { show.mark(person, title, "Left", :clear) }
    }

    before = show.board()
    wait(each(0s, 5s))
    tab.click("Move and clear")
    expect show.board() == before
  })
}

test "a move clears the section's notes, and leaves the history of earlier stagings" {
  play(() => {
    show = watched_play()
    show.restage("Vow")
    (ann, at) = (signed_in("ann"), show.viewpoint("Secret", "Left"))
    _ = ann.send(Server.reports.set_note(at, 1, Edit.of("", "No spot")))
    show.move_section("Left", :rear)
    show.mark(ann, "Secret", "Left", :clear)
    expect ann.send(Server.reports.mine(show.id, at.section_id)).map(it => Text(it.note)) == [""]
    expect show.moment("Vow").staging.number == 2
    expect show.moment("Vow").earlier.map(it => it.lost_in.join(", ")) == ["Left, Balcony"]
  })
}

test "of a verdict and a move that race, just one goes through" {
  play(() => {
    (show, ann) = (unwatched_play(), watcher("ann"))
    left = show.section("Left")
    marking = Server.reports.mark(show.viewpoint("Vow", "Left"), 1, :clear)
    change = Edit.of(left.details, SectionDetails { ..left.details, tier: :rear })
    moving = Server.sections.update(show.id, left.id, Seen.of(0), change)
    var statuses = (0, 0)
    simulate(only: [], () => {
      statuses = tasks.all(
        () => Int(ann.post_call(marking).status()),
        () => Int(show.dee.post_call(moving).status()),
      )
    })

    (is_marked, is_moved) = (statuses.0 == 200, statuses.1 == 200)
    expect is_marked != is_moved
    expect (show.section("Left").details.tier == :rear) == is_moved
    expect show.tally("Vow", "Left").total() == if is_marked { 1 } else { 0 }
  })
}
