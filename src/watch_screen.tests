// Scenes in which watchers mark moments on the page.
import test_tabs { BrowserTab, becomes_true, css, in_row, wait }
import server/scenarios { TestClient }
import ../share/house { Tier }
import ../share/verdicts { Tally }
import ./account { signed_in }
import ./company { Show, unwatched_play }
import ./main { play }
import ./moments
import ./people { watcher }
import ./reports
import ./screens { held_back }

with scenarios, test_tabs

fn pressed(tab: BrowserTab) -> List<Text> { tab.texts(css(".verdicts [aria-pressed=true]")) }

test "a watcher is sent where they'd help most, and marks moments from there" {
  play(() => {
    show = unwatched_play()
    for title in ["Storm", "Vow"] { show.mark(show.dee, title, "Left", :clear) }
    show.mark(show.dee, "Storm", "Balcony", :blocked)
    tab = show.open(watcher("ann"), :choose_seat)
    expect tab.is_visible("If you're free to choose, you'd help most in Right.")
    expect tab.texts(css("main li small")) == ["3 unwatched", "5 unwatched", "4 unwatched"]

    tab.click("Left: 3 unwatched")
    expect pressed(tab).is_empty()
    tab.click("Too dim: Secret")
    tab.click("Blocked: Vow")
    tab.click("Turned away: Vow")
    tab.click("Clear: Pardon")
    tab.click("Take back Pardon")
    tab.reload()
    expect pressed(tab) == ["Too dim", "Turned away"]
    expect tab.is_visible("2 of 5 marked · The Tempest")
    expect show.tally("Vow", "Left") == Tally { clear: 1, turned_away: 1 }

    tab.click("Change seat")
    tab.click("Sit here, in Balcony")
    expect pressed(tab).is_empty()
  })
}

test "after a restaging, a watcher has to say that they've seen it before they mark it" {
  play(() => {
    show = unwatched_play()
    tab = show.open(watcher("ann"), :marking("Left"))
    tab.click("Blocked: Vow")
    show.restage("Vow")
    expect becomes_true(15s, () => not tab.is_visible("Clear: Vow"))
    wait(5m)
    expect tab.texts(css(".restaged")) == ["Restaged 5 minutes ago. Ariel comes forward."]
    tab.click("I've watched the new staging")
    expect pressed(tab).is_empty()
    tab.click("Clear: Vow")
    expect show.tally("Vow", "Left") == Tally { clear: 1 }
  })
}

test "a reload doesn't say for a watcher that they've seen the new staging" {
  play(() => {
    show = unwatched_play()
    tab = show.open(watcher("ann"), :marking("Left"))
    show.restage("Vow")
    expect becomes_true(15s, () => tab.is_visible("I've watched the new staging"))
    tab.reload()
    expect tab.is_visible("I've watched the new staging") and not tab.is_visible("Clear: Vow")
  })
}

type Absence = reload | back | other_seat | new_tab | locked_phone

// Takes a watcher away from their screen, and returns the tab in which they come back to one.
fn Absence.take_place(
  self,
  show: Show,
  person: TestClient,
  tab: BrowserTab,
  meanwhile: fn(),
) -> BrowserTab {
  match self {
    :reload => {}
    :back | :other_seat => tab.visit("/account")
    :new_tab => tab.close()
    :locked_phone => tab.hide()
  }

  meanwhile()
  match self {
    :reload => tab.reload()
    :back => tab.back()
    :other_seat => tab.visit(show.address(:marking("Right")))
    :new_tab => return show.open(person, :marking("Left"))
    :locked_phone => tab.show()
  }

  wait(5s)
  copy tab
}

test "however a watcher leaves and comes back, only they can say that they've seen a staging" {
  set_time_limit(3m)
  play(() => {
    (show, ann, absence) = (unwatched_play(), watcher("ann"), each(Absence.all))
    var tab = show.open(ann, :marking("Left"))

    // One moment is restaged before they leave, and another while they're away.
    show.restage("Vow")
    wait(5s)
    tab = absence.take_place(show, ann, tab, () => show.restage("Feast"))
    expect held_back(tab) == ["Vow", "Feast"]

    // Their word is kept, and it's only for that staging of that moment.
    tab.click(in_row("Vow", "I've watched the new staging"))
    tab = absence.take_place(show, ann, tab, () => {})
    expect held_back(tab) == ["Feast"]
    tab.click("Clear: Vow")
    expect show.moment("Vow").report_count() == 1
    tab = absence.take_place(show, ann, tab, () => show.restage("Vow"))
    expect held_back(tab) == ["Vow", "Feast"]
  })
}

test "a watcher whose browser can't store anything is still asked, and can still answer" {
  play(() => {
    show = unwatched_play()
    tab = watcher("ann").open_tab("/account")
    tab.set_storage_full(true)
    tab.visit(show.address(:marking("Left")))
    show.restage("Vow")
    expect becomes_true(15s, () => held_back(tab) == ["Vow"])
    wait(1s)
    tab.click("I've watched the new staging")
    tab.click("Clear: Vow")
    expect show.tally("Vow", "Left") == Tally { clear: 1 }
  })
}

test "a tap that arrives after a restaging is refused, and the watcher is told why" {
  play(() => {
    show = unwatched_play()
    tab = show.open(watcher("ann"), :marking("Left"))
    tab.set_network(:late_request(5s))
    tab.click("Clear: Vow")
    expect pressed(tab) == ["Clear"] and tab.is_visible("Saving…")
    show.restage("Vow")
    expect becomes_true(
      20s,
      () => tab.screen().contains("“Vow” has been restaged, so that wasn't saved."),
    )
    wait(10s)  // By now both the tap and the page's repeat of it have arrived.
    expect show.tally("Vow", "Left") == Tally {}
  })
}

test "on a bad network, the last tap is the one that counts" {
  play(() => {
    show = unwatched_play()
    tab = show.open(watcher("ann"), :marking("Left"))
    tab.set_network(each(:lost_reply(1), :late_request(5s), :offline))
    tab.click("Clear: Vow")
    wait(1s)
    tab.set_network(:ok)
    tab.click("Blocked: Vow")
    wait(40s)
    expect show.tally("Vow", "Left") == Tally { blocked: 1 } and pressed(tab) == ["Blocked"]
  })
}

test "a watcher whose section is removed is told so" {
  play(() => {
    show = unwatched_play()
    tab = show.open(watcher("ann"), :marking("Left"))
    show.remove_section("Left")
    expect becomes_true(15s, () => tab.is_visible("That section has been removed."))
  })
}

test "a note reaches the director with its writer's name, and no other watcher" {
  play(() => {
    show = unwatched_play()
    tab = show.open(watcher("ann"), :marking("Left"))
    tab.click("Too dim: Vow")
    tab.click("Add a note on Vow")
    tab.type(css("textarea"), "Kit stood in front.")
    tab.click("Save note")
    tab.click("Blocked: Vow")
    expect tab.texts(css(".note")) == ["Kit stood in front."]

    bo = watcher("bo")
    show.mark(bo, "Vow", "Right", :clear)
    address = show.address(:moment("Vow"))
    cells = css(".reports td:not(:last-child)")
    expect show.dee.open_tab(address).texts(cells)
      == ["Left", "ann", "Blocked", "Kit stood in front.", "1", "Right", "bo", "Clear", "", "1"]
    bos_tab = bo.open_tab(address)
    expect bos_tab.texts(cells) == ["Right", "bo", "Clear", "", "1"]
    expect not bos_tab.received_text().contains("Kit stood")
  })
}

test "taking back a verdict asks first if that would delete a note" {
  play(() => {
    show = unwatched_play()
    tab = show.open(watcher("ann"), :marking("Left"))
    tab.click("Blocked: Vow")
    tab.click("Add a note on Vow")
    tab.type(css("textarea"), "The mast.")
    tab.click("Save note")
    tab.click("Take back Vow")
    expect show.tally("Vow", "Left") == Tally { blocked: 1 }
    tab.click("Take both back")
    expect show.tally("Vow", "Left") == Tally {} and tab.count(css(".note")) == 0
  })
}

test "someone who sits down after a restaging in an earlier rehearsal can mark it at once" {
  play(() => {
    show = unwatched_play()
    show.restage("Vow")
    show.start_rehearsal()
    show.open(watcher("ann"), :marking("Left")).click("Too dim: Vow")
    expect show.tally("Vow", "Left") == Tally { too_dim: 1 }
  })
}

test "a tap that arrives after its section was moved and moved back is refused" {
  play(() => {
    show = unwatched_play()
    tab = show.open(watcher("ann"), :marking("Left"))
    tab.set_network(:late_request(5s))
    tab.click("Clear: Feast")
    show.move_section("Left", :middle)
    show.move_section("Left", :front)
    wait(10s)  // By now both the tap and the page's repeat of it have arrived.
    expect show.tally("Feast", "Left") == Tally {}
    expect tab.screen().contains("“Left” has been moved, so that wasn't saved.")
  })
}

test "a watcher whose section is moved can't go on marking from their old seat" {
  play(() => {
    show = company.watched_play()
    (tab, bos_tab) =
      (show.open(signed_in("ann"), :marking("Left")), show.open(signed_in("bo"), :marking("Right")))
    show.move_section("Left", :rear)
    expect becomes_true(15s, () => not tab.is_visible("Clear: Vow"))
    tab.reload()
    tab.click("Change seat")
    tab.click("Sit here, in Left")
    expect tab.texts(css("main button")) == ["I'm sitting there"]
    expect tab.screen().contains("Its place is now: Rear, left.")
    expect tab.texts(css(".diagram .tone-chosen text")) == ["Left", "Now here"]

    tab.click("I'm sitting there")
    expect pressed(tab).is_empty()
    for title in ["Storm", "Vow"] {
      tab.click("Clear: {title}")
      expect show.tally(title, "Left") == Tally { clear: 1 }
    }

    expect may_mark(bos_tab) and not bos_tab.is_visible("I'm sitting there")
  })
}

fn may_mark(tab: BrowserTab) -> Bool { tab.is_visible("Clear: Storm") }

test "however a watcher leaves and comes back, only they can say that they're in the new place" {
  set_time_limit(3m)
  play(() => {
    (show, ann, absence) = (unwatched_play(), watcher("ann"), each(Absence.all))
    var tab = show.open(ann, :marking("Left"))
    address = tab.address()

    // The section is moved before they leave, moved back while they're away, or left alone.
    moves: List<(Tier?, Tier?)> = [(:rear, none), (none, :front), (none, none)]
    for (before, meanwhile) in moves {
      if before is some(tier) { show.move_section("Left", tier) }
      wait(5s)
      tab = absence.take_place(show, ann, tab, () => {
        if meanwhile is some(tier) { show.move_section("Left", tier) }
      })

      if absence == :other_seat {
        expect may_mark(tab)
        tab.visit(address)
      }

      is_moved = (before else meanwhile) is not none
      expect may_mark(tab) != is_moved
      if is_moved { tab.click("I'm sitting there") }
      tab.click("Clear: Storm")
      expect show.tally("Storm", "Left") == Tally { clear: 1 }
    }
  })
}

test "a move and a restaging are each asked about, even if the browser can't store anything" {
  play(() => {
    show = unwatched_play()
    tab = watcher("ann").open_tab("/account")
    tab.set_storage_full(each(false, true))
    tab.visit(show.address(:marking("Left")))
    show.move_section("Left", :rear)
    expect becomes_true(15s, () => not may_mark(tab))
    show.restage("Vow")
    wait(5s)
    tab.click("I'm sitting there")
    expect held_back(tab) == ["Vow"]
    tab.click("Clear: Storm")
    expect show.tally("Storm", "Left") == Tally { clear: 1 }
  })
}

test "a moment that's added while the screen is open is asked about once it's restaged" {
  play(() => {
    (show, is_moved, is_storage_full) = (unwatched_play(), each(false, true), each(false, true))
    tab = watcher("ann").open_tab("/account")
    tab.set_storage_full(is_storage_full)
    tab.visit(show.address(:marking("Left")))
    if is_moved { show.move_section("Left", :rear) }
    _ = show.dee.send(Server.moments.add(show.id, company.moment_called("Masque"), :center))
    wait(5s)
    expect tab.is_visible("Clear: Masque") != is_moved

    // A first visit wouldn't ask about this restaging, since it's not in the current rehearsal.
    show.restage("Masque")
    show.start_rehearsal()
    wait(5s)
    if not is_storage_full { tab.reload() }
    if is_moved { tab.click("I'm sitting there") }
    expect held_back(tab) == ["Masque"]
  })
}

test "an answer about a restaging isn't undone by another tab that's still asking" {
  play(() => {
    (show, ann) = (unwatched_play(), watcher("ann"))
    (tab, other) = (show.open(ann, :marking("Left")), show.open(ann, :marking("Right")))
    for title in ["Vow", "Feast"] { show.restage(title) }
    wait(5s)
    tab.click(in_row("Vow", "I've watched the new staging"))
    other.click(in_row("Feast", "I've watched the new staging"))
    _ = show.dee.send(Server.moments.add(show.id, company.moment_called("Masque"), :center))
    wait(5s)
    expect held_back(tab) == ["Feast"] and held_back(other) == ["Vow"]
    tab.reload()
    expect held_back(tab) == []
  })
}

test "nobody is asked about a correction, or about a move from before they sat down" {
  play(() => {
    show = unwatched_play()
    show.move_section("Left", :rear)
    tab = show.open(watcher("ann"), :marking("Left"))
    show.edit_section("Left", company.section_at("Aisle", 12, :rear, :left))
    expect becomes_true(15s, () => tab.texts(css("h1")) == ["Aisle"])
    tab.click("Too dim: Vow")
    expect show.tally("Vow", "Aisle") == Tally { too_dim: 1 }
  })
}

test "an open marking screen names the new rehearsal, and starts blank" {
  play(() => {
    show = company.noted_play()
    tab = show.open(signed_in("ann"), :marking("Left"))
    expect tab.texts(css(".seat-bar p")) == ["Rehearsal 1", "4 of 5 marked · The Tempest"]
    show.start_rehearsal("Tech run")
    wait(5s)
    expect tab.texts(css(".seat-bar p")) == ["Rehearsal 2: Tech run", "0 of 5 marked · The Tempest"]
    expect pressed(tab).is_empty() and tab.count(css(".note")) == 0

    // Her note stays with her earlier verdict, and taking this one back leaves both.
    tab.click("Clear: Vow")
    expect pressed(tab) == ["Clear"] and tab.count(css(".note")) == 0
    expect show.tally("Vow", "Left") == Tally { clear: 2, blocked: 1 }
    tab.click("Take back Vow")
    expect show.tally("Vow", "Left") == Tally { clear: 1, blocked: 1 }
  })
}

type LateCall = verdict | note | taking_back

test "a tap or a note that arrives after its rehearsal has closed is refused, with the reason" {
  play(() => {
    show = company.noted_play()
    tab = show.open(signed_in("ann"), :marking("Left"))
    asking = Server.reports.on_moment(show.id, show.moment("Vow").id)
    before = show.dee.send(asking)
    tab.set_network(:late_request(5s))
    match each(LateCall.all) {
      :verdict => tab.click("Clear: Vow")
      :note => {
        tab.click("Edit note on Vow")
        tab.type(css("textarea"), "It was the rigging")
        tab.click("Save note")
      }
      :taking_back => {
        tab.click("Take back Vow")
        tab.click("Take both back")
      }
    }

    show.start_rehearsal()
    wait(15s)  // By now both the call and the page's repeat of it have arrived.
    expect tab.screen().contains("Rehearsal 1 has been closed, so that wasn't saved.")
    expect pressed(tab).is_empty() and show.dee.send(asking) == before
  })
}

test "a question that was asked in one rehearsal doesn't take back a verdict in the next" {
  play(() => {
    (show, ann) = (company.noted_play(), signed_in("ann"))
    tab = show.open(ann, :marking("Left"))
    tab.click("Take back Vow")

    // Her card goes straight from one verdict to the other. If it were blank in between, the page
    // would withdraw the question.
    show.start_rehearsal()
    show.mark(ann, "Vow", "Left", :too_dim)
    wait(5s)
    tab.click("Take both back")
    expect show.tally("Vow", "Left") == Tally { clear: 1, blocked: 1, too_dim: 1 }
    expect tab.screen().contains("Rehearsal 1 has been closed, so that wasn't saved.")
  })
}
