// Scenes in which a watcher marks the rest clear. company.tests lays out the verdicts before that.
import test_tabs { BrowserTab, css, wait }
import server/scenarios { TestClient, stored_rows }
import ../share/verdicts { Tally }
import ./account { signed_in }
import ./company { Show, anns_note, noted_rehearsal }
import ./main { play }

with scenarios, test_tabs

const button = "Mark the rest clear"

fn seated(show: Show, section_name: Str) -> BrowserTab {
  signed_in("ann").open_tab("/plays/{show.id}/watch/{show.section(section_name).id}")
}

fn asked(show: Show, section_name: Str) -> BrowserTab {
  tab = seated(show, section_name)
  tab.click(button)
  tab
}

fn choose(tab: BrowserTab, first: Str, last: Str) {
  tab.type("From", first)
  tab.type("To", last)
}

fn asks_about(tab: BrowserTab, moments: Str) -> Bool {
  tab.is_visible("{moments} that you haven't marked will be marked clear.")
}

fn has_marked(tab: BrowserTab, share: Str) -> Bool {
  tab.is_visible("{share} marked · The Tempest")
}

// As in "Vow Blocked", for each moment that has a verdict.
fn marks(tab: BrowserTab) -> List<Text> {
  parts = tab.texts(css("li:has([aria-pressed=true]) :is(h2, [aria-pressed=true])"))
  var found = List<Text>()
  for pair in parts.chunks(2) { found.push(pair.join(" ")) }
  found
}

// How much the overview says was watched, and then what it says to restage.
fn overview(show: Show) -> Text {
  tab = show.dee.open_tab("/plays/{show.id}")
  lost = tab.texts(css(".to-restage :is(a, small)")).map(it => Text(it.cut(':').0))
  "{tab.texts(css(".headlines dd")).last() else ""}: {lost.join(" ")}"
}

fn sheet(show: Show, number: Int) -> List<Text> {
  tab = show.dee.open_tab("/plays/{show.id}/rehearsals/{number}")
  tab.texts(css(".sheet :is(.watched, h3, li strong)"))
}

test "cancelling marks nothing, and confirming leaves the watcher's verdicts and note alone" {
  play(() => {
    show = noted_rehearsal()
    before = stored_rows("reports")
    tab = asked(show, "Left")
    expect asks_about(tab, "1 moment")
    tab.click("Cancel")
    expect has_marked(tab, "4 of 5") and stored_rows("reports") == before

    tab.click(button)
    tab.click("Mark clear")
    expect tab.is_visible("Marked 1 moment clear.") and tab.count(css("dialog")) == 0
    expect has_marked(tab, "5 of 5") and not tab.is_visible(button)
    expect marks(tab)
      == ["Storm Clear", "Secret Too dim", "Vow Blocked", "Feast Clear", "Pardon Blocked"]
    expect tab.texts(css(".note")) == [anns_note]
    expect overview(show) == "12 of 15 sightlines: Vow 50 seats Pardon 30 seats Secret 10 seats"
  })
}

test "the rest are ordinary verdicts, whatever anyone else has said" {
  play(() => {
    show = noted_rehearsal()
    tab = asked(show, "Balcony")
    tab.click("Mark clear")
    expect tab.is_visible("Marked 4 moments clear.")
    expect show.tally("Vow", "Balcony") == Tally { clear: 1, too_dim: 1 }
    expect overview(show) == "13 of 15 sightlines: Vow 50 seats Pardon 30 seats Secret 10 seats"
    expect sheet(show, 1)[0] == "13 of 15 sightlines watched"
    feast = show.dee.open_tab("/plays/{show.id}/moments/{show.moment("Feast").id}")
    expect feast.texts(css(".reports td:not(:last-child)"))
      == ["Balcony", "ann", "Clear", "", "1", "Right", "bo", "Clear", "", "1"]

    tab.click("Blocked: Feast")
    expect not tab.is_visible(button)
    tab.click("Take back Pardon")
    expect tab.is_visible(button)
    expect overview(show)
      == "12 of 15 sightlines: Vow 50 seats Feast 40 seats Pardon 30 seats Secret 10 seats"

    // A note on a "clear" stays off the sheet.
    tab.click("Add a note on Secret")
    tab.type(css("textarea"), "Only just")
    tab.click("Save note")
    expect tab.texts(css(".note")) == ["Only just"]
    expect not show.dee.open_tab("/plays/{show.id}/rehearsals/1").screen().contains("Only just")
  })
}

test "only the chosen moments are marked, and the choice starts as the whole play each time" {
  play(() => {
    show = noted_rehearsal()
    tab = asked(show, "Right")
    choose(tab, "1. Storm", "1. Storm")
    expect tab.is_disabled("Mark clear")
      and tab.is_visible("There's nothing to mark in those moments.")
    choose(tab, "3. Vow", "2. Secret")
    expect tab.is_disabled("Mark clear")
      and tab.is_visible("The first moment comes after the last.")
    choose(tab, "2. Secret", "3. Vow")
    expect asks_about(tab, "2 moments")
    tab.click("Mark clear")
    expect has_marked(tab, "3 of 5") and marks(tab) == ["Storm Clear", "Secret Clear", "Vow Clear"]
    expect overview(show).starts_with("12 of 15 sightlines")

    tab.click(button)
    expect (tab.value("From"), tab.value("To")) == ("1", "5") and asks_about(tab, "2 moments")
  })
}

test "in a new rehearsal, the rest go on its sheet and outweigh no earlier trouble" {
  play(() => {
    show = noted_rehearsal()
    show.start_rehearsal()
    tab = seated(show, "Left")
    tab.click("Turned away: Pardon")
    tab.click(button)
    expect asks_about(tab, "4 moments")
    tab.click("Mark clear")
    expect tab.is_visible("Marked 4 moments clear.")
    expect sheet(show, 2) == ["5 of 15 sightlines watched", "Pardon", "Left"]
    expect sheet(show, 1)[0] == "11 of 15 sightlines watched"

    desk = show.dee.open_tab("/plays/{show.id}")
    expect desk.texts(css(".to-restage a")) == ["Vow", "Pardon", "Secret"]
    expect desk.texts(css(".to-restage small"))
      == ["50 seats: Left, Balcony", "30 seats: Left, Right", "10 seats: Left"]
    expect desk.is_visible("Left loses 2–3")
  })
}

test "a verdict from a second phone stays, whether or not the first has heard of it" {
  play(() => {
    (show, has_heard) = (noted_rehearsal(), each(true, false))
    tab = asked(show, "Balcony")
    expect asks_about(tab, "4 moments")
    if not has_heard { tab.set_network(:offline) }
    show.mark(signed_in("ann"), "Feast", "Balcony", :blocked)
    wait(5s)
    expect asks_about(tab, if has_heard { "3 moments" } else { "4 moments" })
    tab.click("Mark clear")
    tab.set_network(:ok)
    wait(3s)
    expect tab.is_visible("Marked 3 moments clear.")
    expect marks(tab)
      == ["Storm Clear", "Secret Clear", "Vow Clear", "Feast Blocked", "Pardon Clear"]
  })
}
