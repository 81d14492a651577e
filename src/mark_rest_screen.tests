// Scenes in which a watcher marks the rest clear. company.tests lays out the verdicts before that.
import test_tabs { BrowserTab, becomes_true, css, in_row, wait }
import server/scenarios { kill, start, stored_rows }
import ../share/verdicts { Tally }
import ./account { signed_in }
import ./company { Show, anns_note, moment_called, noted_play }
import ./main { play }
import ./moments
import ./people { director, watcher }
import ./plays
import ./run_through
import ./screens { asked, asks_about, has_marked, marks, overview, rest_button, seated }
import ./sections

with scenarios, test_tabs

fn choose(tab: BrowserTab, first: Str, last: Str) {
  tab.type("From", first)
  tab.type("To", last)
}

// How much a sheet says was watched, and then its moments and sections.
fn outline(sheet: BrowserTab) -> List<Text> {
  sheet.texts(css(".sheet :is(.watched, h3, li strong)"))
}

test "cancelling marks nothing, and confirming leaves the watcher's verdicts and note alone" {
  play(() => {
    show = noted_play()
    before = stored_rows("reports")
    tab = asked(show, "Left")
    expect asks_about(tab, "1 moment")
    tab.click("Cancel")
    expect has_marked(tab, "4 of 5") and stored_rows("reports") == before

    tab.click(rest_button)
    tab.click("Mark clear")
    expect tab.is_visible("Marked 1 moment clear.") and tab.count(css("dialog")) == 0
    expect has_marked(tab, "5 of 5") and not tab.is_visible(rest_button)
    expect marks(tab)
      == ["Storm Clear", "Secret Too dim", "Vow Blocked", "Feast Clear", "Pardon Blocked"]
    expect tab.texts(css(".note")) == [anns_note]
    expect overview(show) == "12 of 15 sightlines: Vow 50 seats Pardon 30 seats Secret 10 seats"
  })
}

test "the rest are ordinary verdicts, whatever anyone else has said" {
  play(() => {
    show = noted_play()
    tab = asked(show, "Balcony")
    tab.click("Mark clear")
    expect tab.is_visible("Marked 4 moments clear.")
    expect show.tally("Vow", "Balcony") == Tally { clear: 1, too_dim: 1 }
    expect overview(show) == "13 of 15 sightlines: Vow 50 seats Pardon 30 seats Secret 10 seats"
    expect outline(show.open(show.dee, :sheet(1)))[0] == "13 of 15 sightlines watched"
    feast = show.open(show.dee, :moment("Feast"))
    expect feast.texts(css(".reports td:not(:last-child)"))
      == ["Balcony", "ann", "Clear", "", "1", "Right", "bo", "Clear", "", "1"]

    tab.click("Blocked: Feast")
    expect not tab.is_visible(rest_button)
    tab.click("Take back Pardon")
    expect tab.is_visible(rest_button)
    expect overview(show)
      == "12 of 15 sightlines: Vow 50 seats Feast 40 seats Pardon 30 seats Secret 10 seats"

    // A note on a "clear" stays off the sheet.
    tab.click("Add a note on Secret")
    tab.type(css("textarea"), "Only just")
    tab.click("Save note")
    expect tab.texts(css(".note")) == ["Only just"]
    expect not show.open(show.dee, :sheet(1)).screen().contains("Only just")
  })
}

test "only the chosen moments are marked, and the choice starts as the whole play each time" {
  play(() => {
    show = noted_play()
    tab = asked(show, "Right")
    choose(tab, "1. Storm", "1. Storm")
    expect tab.is_disabled("Mark clear")
      and tab.is_visible("There's nothing to mark in those moments.")
    choose(tab, "3. Vow", "2. Secret")
    expect tab.is_disabled("Mark clear")
      and tab.is_visible("The first moment comes after the last.")
    choose(tab, "2. Secret", "3. Vow")
    expect asks_about(tab, "2 moments")
    tab.click("Mark clear")
    expect has_marked(tab, "3 of 5") and marks(tab) == ["Storm Clear", "Secret Clear", "Vow Clear"]
    expect overview(show).starts_with("12 of 15 sightlines")

    tab.click(rest_button)
    expect (tab.value("From"), tab.value("To")) == ("1", "5") and asks_about(tab, "2 moments")
  })
}

test "in a new rehearsal, the rest go on its sheet and outweigh no earlier trouble" {
  play(() => {
    show = noted_play()
    show.start_rehearsal()
    tab = seated(show, "Left")
    tab.click("Turned away: Pardon")
    tab.click(rest_button)
    expect asks_about(tab, "4 moments")
    tab.click("Mark clear")
    expect tab.is_visible("Marked 4 moments clear.")
    expect outline(show.open(show.dee, :sheet(2)))
      == ["5 of 15 sightlines watched", "Pardon", "Left"]
    expect outline(show.open(show.dee, :sheet(1)))[0] == "11 of 15 sightlines watched"

    desk = show.open(show.dee, :overview)
    expect desk.texts(css(".to-restage a")) == ["Vow", "Pardon", "Secret"]
    expect desk.texts(css(".to-restage small"))
      == ["50 seats: Left, Balcony", "30 seats: Left, Right", "10 seats: Left"]
    expect desk.is_visible("Left loses 2–3")
  })
}

test "a verdict from a second phone stays, whether or not the first has heard of it" {
  play(() => {
    (show, has_heard) = (noted_play(), each(true, false))
    tab = asked(show, "Balcony")
    expect asks_about(tab, "4 moments")
    if not has_heard { tab.set_network(:offline) }
    show.mark(signed_in("ann"), "Feast", "Balcony", :blocked)
    wait(5s)
    expect asks_about(tab, if has_heard { "3 moments" } else { "4 moments" })
    tab.click("Mark clear")
    tab.set_network(:ok)
    wait(3s)
    expect tab.is_visible("Marked 3 moments clear.")
    expect marks(tab)
      == ["Storm Clear", "Secret Clear", "Vow Clear", "Feast Blocked", "Pardon Clear"]
  })
}

// ## When the play changes

test "a restaged moment is left out, by name, until the watcher says that they've seen it" {
  play(() => {
    show = noted_play()
    tab = signed_in("ann").open_tab("/account")
    is_storage_full = each(false, true)
    tab.set_storage_full(is_storage_full)
    tab.visit(show.address(:marking("Balcony")))

    // One is restaged before she's asked, and one while she is.
    show.restage("Vow")
    wait(5s)
    if not is_storage_full { tab.reload() }
    tab.click(rest_button)
    show.restage("Feast")
    wait(5s)
    left_out = "Left out until you say that you've watched the new staging:"
    expect asks_about(tab, "2 moments") and tab.is_visible("{left_out} 3. Vow, 4. Feast")
    choose(tab, "4. Feast", "4. Feast")
    expect tab.is_disabled("Mark clear") and tab.is_visible("{left_out} 4. Feast")
    choose(tab, "1. Storm", "5. Pardon")
    tab.click("Mark clear")
    expect marks(tab) == ["Storm Clear", "Secret Clear", "Pardon Clear"]

    tab.click(in_row("Vow", "I've watched the new staging"))
    tab.click(rest_button)
    tab.click("Mark clear")
    expect marks(tab) == ["Storm Clear", "Secret Clear", "Vow Clear", "Pardon Clear"]
  })
}

test "a first visit asks about a restaging in this rehearsal, so nobody fixes what they didn't see" {
  play(() => {
    show = noted_play()
    show.restage("Vow")
    address = show.address(:marking("Left"))
    tab = watcher("cy").open_tab(address)
    answer = in_row("Vow", "I've watched the new staging")
    expect tab.is_visible(answer)
    tab.reload()
    tab.click(rest_button)
    expect asks_about(tab, "4 moments")
      and tab.is_visible("Left out until you say that you've watched the new staging: 3. Vow")
    tab.click("Mark clear")
    desk = show.open(show.dee, :moment("Vow"))
    expect show.tally("Vow", "Left") == Tally {} and not desk.is_visible("Fixed")

    wait(1s)
    tab.click(answer)
    tab.click(rest_button)
    expect asks_about(tab, "1 moment")
    tab.click("Mark clear")
    expect becomes_true(5s, () => desk.is_visible("Fixed"))

    show.start_rehearsal()
    eves = watcher("eve").open_tab(address)
    expect eves.is_visible("Clear: Vow")
    eves.click(rest_button)
    expect asks_about(eves, "5 moments")
  })
}

test "a restaging that overtakes the call stops it, and the others can then be marked" {
  play(() => {
    show = noted_play()
    tab = asked(show, "Balcony")
    tab.set_network(:late_request(5s))
    tab.click("Mark clear")
    show.restage("Feast")
    wait(15s)
    expect tab.has_text(css("dialog"), "“Feast” has been restaged, so nothing was marked.")
    expect marks(tab) == ["Storm Clear"] and asks_about(tab, "3 moments")
    tab.click("Mark clear")
    expect marks(tab) == ["Storm Clear", "Secret Clear", "Vow Clear", "Pardon Clear"]
  })
}

test "a question that was asked in one rehearsal marks nothing in the next" {
  play(() => {
    show = noted_play()
    (tab, before) = (asked(show, "Balcony"), stored_rows("reports"))
    show.start_rehearsal()
    wait(5s)
    tab.click("Mark clear")
    expect tab.has_text(css("dialog"), "Rehearsal 1 has been closed, so nothing was marked.")
    expect stored_rows("reports") == before

    tab.click("Cancel")
    tab.click(rest_button)
    tab.click("Mark clear")
    expect has_marked(tab, "5 of 5")
  })
}

test "a move withdraws the question and the button, until the watcher is sitting there" {
  play(() => {
    show = noted_play()
    tab = asked(show, "Balcony")
    show.move_section("Balcony", :rear)
    wait(5s)
    expect tab.texts(css("main button")) == ["I'm sitting there"]
    tab.click("I'm sitting there")
    expect tab.count(css("dialog")) == 0
    tab.click(rest_button)
    tab.click("Mark clear")
    expect tab.is_visible("Marked 5 moments clear.")
  })
}

test "a moment that's added, moved in or taken back while she's being asked isn't marked" {
  play(() => {
    show = noted_play()
    tab = asked(show, "Balcony")
    choose(tab, "1. Storm", "4. Feast")
    added = show.dee.send(Server.moments.add(show.id, moment_called("Masque"), :center))
    for id in [added, show.moment("Pardon").id] {
      show.dee.send(Server.moments.move(show.id, id, show.moment("Feast").id))
    }

    show.remove_moment("Vow")
    show.mark(signed_in("ann"), "Storm", "Balcony", none)
    wait(5s)
    expect asks_about(tab, "2 moments")
    tab.click("Mark clear")
    expect marks(tab) == ["Secret Clear", "Feast Clear"]

    // The next question follows the new order.
    tab.click(rest_button)
    choose(tab, "3. Masque", "5. Feast")
    tab.click("Mark clear")
    expect marks(tab) == ["Secret Clear", "Masque Clear", "Pardon Clear", "Feast Clear"]
  })
}

test "a play with no moments has no button" {
  play(() => {
    show = noted_play()
    for moment in show.board().moments { show.remove_moment(moment.details.title) }
    tab = seated(show, "Left")
    expect has_marked(tab, "0 of 0") and not tab.is_visible(rest_button)
  })
}

// ## On a bad network

test "a tap of trouble that's on its way never becomes clear, even if it's then dropped" {
  play(() => {
    (show, is_dropped) = (noted_play(), each(false, true))
    tab = seated(show, "Balcony")
    tab.set_network(:offline)
    tab.click("Blocked: Vow")
    tab.click(rest_button)
    expect asks_about(tab, "3 moments")
    if is_dropped { wait(1m) }
    tab.set_network(:ok)
    tab.click("Mark clear")
    wait(15s)
    expect has_marked(tab, if is_dropped { "4 of 5" } else { "5 of 5" })
    expect show.tally("Vow", "Balcony") == Tally { blocked: Int(not is_dropped), too_dim: 1 }
  })
}

test "a call that's sent twice says how many it marked, and doesn't undo a later taking back" {
  play(() => {
    show = noted_play()
    tab = asked(show, "Balcony")
    tab.set_network(each(:lost_reply(1), :late_request(20s), :repeat(20s)))
    tab.click("Mark clear")
    expect becomes_true(10s, () => tab.is_visible("Marked 4 moments clear."))
    wait(1s)
    tab.click("Take back Pardon")
    wait(30s)
    expect has_marked(tab, "4 of 5") and show.tally("Pardon", "Balcony") == Tally {}
  })
}

test "147 moments are dropped together with no signal, and then saved together, on a phone" {
  set_time_limit(5m)
  play(() => {
    dee = director()
    show = Show { dee, id: dee.send(Server.plays.add(company.tempest)) }
    _ = dee.send(Server.sections.add(show.id, company.section_at("Left", 10, :front, :left)))
    for number in 1..=150 {
      _ = dee.send(Server.moments.add(show.id, moment_called("Beat {number}"), :center))
    }

    dee.send(Server.run_through.call(show.id, show.moment("Beat 150").id))
    tab = show.open(watcher("ann"), :marking("Left"))
    tab.resize(390, 800)
    for number in [1, 75, 150] { tab.click("Blocked: Beat {number}") }

    tab.scroll_by(css("main"), 0.0, 100000.0)
    wait(1s)
    (box, bar) = (tab.bounding_box(rest_button), tab.bounding_box(css(".on-stage-bar")))
    last_card = tab.bounding_box(css(".on-stage"))
    expect last_card.y + last_card.height <= box.y and 0.0 < box.y and box.y + box.height < bar.y
    tab.click(rest_button)
    expect asks_about(tab, "147 moments") and not tab.overflows_horizontally(css("dialog"))

    tab.set_network(:offline)
    tab.click("Mark clear")
    wait(2m)
    tab.set_network(:ok)
    wait(30s)
    expect tab.texts(css("[role=alert]")) == ["The server can't be reached. Please try again."]
    expect has_marked(tab, "3 of 150") and stored_rows("reports").size == 3

    tab.click("Mark clear")
    expect tab.is_visible("Marked 147 moments clear.") and tab.count(css("[role=alert]")) == 0
    expect has_marked(tab, "150 of 150")

    kill()
    start([])
    tab.reload()
    expect has_marked(tab, "150 of 150") and not tab.is_visible(rest_button)
    expect marks(tab).filter(it => not it.ends_with("Clear"))
      == ["Beat 1 Blocked", "Beat 75 Blocked", "Beat 150 Blocked"]
  })
}
