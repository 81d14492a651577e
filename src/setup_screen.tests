// Scenes in which a director sets up a play on the page.
import test_tabs { css, wait }
import server/scenarios
import ./company { unwatched_play }
import ./main { play }
import ./people { director, watcher }
import ./moments

with scenarios, test_tabs

test "a director adds a section, which starts in the first free place" {
  play(() => {
    show = unwatched_play()
    tab = show.open(show.dee, :setup)
    tab.click("Add a section")
    tab.type("Name", "Pit")
    tab.type("Seats", "0")
    tab.click("Add section")
    expect tab.is_visible("Enter a number of seats from 1 to 9,999.")
    tab.type("Seats", "12")
    tab.type("Across to", "Left")
    tab.click("Add section")
    expect tab.is_visible("A section has to start at its left end.")
    tab.type("Across to", "Right")
    tab.click("Add section")
    expect tab.has_text(css("dialog"), "That overlaps Right.")
    tab.type("Across to", "Center")
    tab.click("Add section")
    expect tab.texts(css(".diagram .name")) == ["Left", "Pit", "Right", "Balcony"]
    expect tab.texts(css(".seating li small")) == [
      "Front, left · 10 seats",
      "Front, center · 12 seats",
      "Front, right · 20 seats",
      "Balcony, left to right · 40 seats",
    ]
  })
}

test "a director renames a section, and is told what removing it will delete" {
  play(() => {
    show = unwatched_play()
    show.mark(show.dee, "Vow", "Left", :blocked)
    show.mark(show.dee, "Feast", "Left", :clear)
    show.mark(show.dee, "Feast", "Right", :clear)
    tab = show.open(show.dee, :setup)
    tab.click("Edit Left")
    tab.type("Name", "Aisle")
    tab.click("Save")
    tab.click("Remove Aisle")
    expect tab.is_visible("Its 2 reports will be deleted too.")
    tab.click("Remove")
    expect tab.texts(css(".seating li strong")) == ["Right", "Balcony"]
  })
}

test "a watcher isn't offered the setup" {
  play(() => {
    tab = unwatched_play().open(watcher("ann"), :setup)
    expect tab.is_visible("Only a director can set up a play.") and not tab.is_visible("Set up")
  })
}

test "a director adds, rewords, drags and removes moments" {
  play(() => {
    show = unwatched_play()
    tab = show.open(show.dee, :setup)
    tab.click("Add a moment")
    expect tab.value("Scene") == "Act 1"
    tab.type("Title", "Bows")
    tab.click("Downstage left")
    tab.click("Add moment")
    expect show.moment("Bows").staging.spot == :down_left

    tab.click("Edit Bows")
    tab.type("Who signs", "Everyone")
    tab.click("Save")
    expect tab.texts(css(".running-order small")).last() == "Act 1 · Everyone"

    tab.click("Remove Secret")
    tab.click("Remove")
    tab.set_network(:late_request(5s))
    for key in ["space", "up", "space"] { tab.press_in("Move Vow", key) }
    expected: List<Text> = ["Vow", "Storm", "Feast", "Pardon", "Bows"]
    expect tab.texts(css(".running-order strong")) == expected
    wait(6s)
    expect show.board().moments.map(it => Text(it.details.title)) == expected
  })
}

test "a director renames a play and removes it, which leaves only the other play's rows" {
  play(() => {
    show = unwatched_play()
    other = company.play_directed_by(show.dee)
    for each_show in [copy show, other] { each_show.mark(show.dee, "Vow", "Left", :blocked) }
    tab = show.open(show.dee, :setup)
    tab.type("Play's title", "Caliban")
    tab.click("Save details")
    expect tab.texts(css("h1")) == ["Caliban"]
    tab.click("Remove this play")
    expect tab.is_visible("Its 1 report will be deleted too.")
    tab.click("Remove")
    expect tab.texts(css(".cards h2")) == ["The Tempest"]
    expect ["sections", "moments", "reports"].map(it => scenarios.stored_rows(it).size) == [3, 5, 1]
    tab.visit(show.address(:setup))
    expect tab.is_visible("That play has been removed.")
  })
}

test "a play isn't removed along with a moment that another director has just added" {
  play(() => {
    show = unwatched_play()
    tab = show.open(director("eve"), :setup)
    tab.click("Remove this play")
    _ = show.dee.send(Server.moments.add(show.id, company.moment_called("Bows"), :center))
    tab.click("Remove")
    expect scenarios.stored_rows("moments").size == 6
  })
}
