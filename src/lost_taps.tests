// Scenes in which a watcher's tap never reaches the server, or its reply never comes back.
// company.tests lays out the verdicts before that.
import json
import test_tabs { BrowserTab, becomes_true, css, wait }
import server/scenarios
import ../share/verdicts { Tally }
import ./account { sign_in_by_form, signed_in }
import ./company { noted_play }
import ./main { play }
import ./people { id_of }
import ./screens {
  asked, asks_about, has_marked, held_back, lose, marks, named, overview, rest_button, seated,
}

with scenarios, test_tabs

const left_out = "Left out, since you tapped trouble that hasn't been saved:"
const unseen = "Left out until you say that you've watched the new staging:"
const lost_feast = "“Blocked” on Feast wasn't saved."
const doubted_feast = "“Blocked” on Feast may not have been saved."

test "a lost tap of trouble is named, and stays out of the rest until it's marked again" {
  play(() => {
    show = noted_play()
    tab = seated(show, "Balcony")
    tab.set_network(:offline)
    tab.click("Blocked: Feast")
    wait(2m)
    expect named(tab) == [lost_feast]
    expect tab.texts(css(".lost-taps small")) == ["Moment 4, from Balcony, in rehearsal 1."]

    tab.set_network(:ok)
    wait(15s)
    tab.click("Dismiss the unsaved taps")
    tab.reload()
    expect named(tab) == []
    tab.click(rest_button)
    expect asks_about(tab, "3 moments") and tab.is_visible("{left_out} 4. Feast")
    tab.click("Mark clear")
    expect has_marked(tab, "4 of 5") and show.tally("Feast", "Balcony") == Tally {}
    expect overview(show).starts_with("12 of 15 sightlines")

    tab.click("Blocked: Feast")
    expect overview(show)
      == "13 of 15 sightlines: Vow 50 seats Feast 40 seats Pardon 30 seats Secret 10 seats"
  })
}

test "taps that were unsent when their tab was closed are each named on the next visit" {
  play(() => {
    (show, ann) = (noted_play(), signed_in("ann"))
    closed = seated(show, "Balcony")
    closed.set_network(:offline)
    for label in ["Clear: Secret", "Blocked: Feast", "Too dim: Pardon"] { closed.click(label) }
    wait(5s)
    closed.close()

    tab = ann.open_tab("/")
    tab.set_network(:ok)
    tab.visit(show.address(:marking("Balcony")))
    expect named(tab).size == 3
    tab.click(rest_button)
    expect asks_about(tab, "2 moments") and tab.is_visible("{left_out} 4. Feast, 5. Pardon")
    wait(15s)
    expect marks(tab) == ["Storm Clear"]
    expect named(tab)
      == ["“Clear” on Secret wasn't saved.", lost_feast, "“Too dim” on Pardon wasn't saved."]

    right = asked(show, "Right")
    expect asks_about(right, "4 moments") and right.count(css("dialog .alert")) == 0
    show.start_rehearsal()
    expect asks_about(asked(show, "Balcony"), "5 moments")
  })
}

test "a lost change leaves the verdict as it was, and a tap that only lost its reply isn't named" {
  play(() => {
    show = noted_play()
    tab = seated(show, "Left")
    lose(tab, ["Blocked: Storm"])
    lost_storm = "“Blocked” on Storm wasn't saved."
    expect named(tab) == [lost_storm] and marks(tab)[0] == "Storm Clear"

    tab.visit(show.address(:marking("Balcony")))
    tab.set_network(each(:lost_reply(1), :late_reply(5s)))
    tab.click("Blocked: Feast")
    tab.reload()
    for _ in 0..20 {
      expect marks(tab) == ["Storm Clear", "Feast Blocked"] and named(tab) == [lost_storm]
      wait(1s)
    }
  })
}

type WayBack = same_page | reload | sign_out

test "a tap that's lost with its session is named once its watcher has signed in again" {
  play(() => {
    (show, admin, way) = (noted_play(), signed_in("admin"), each(WayBack.all))
    tab = seated(show, "Balcony")
    address = tab.address()
    tab.set_network(:offline)
    tab.click("Blocked: Feast")
    if way == :sign_out {
      tab.click("Your account")
      tab.click("Sign out")
      wait(1m)
    } else {
      for is_disabled in [true, false] {
        admin.send(Server.people.set_disabled(id_of(admin, "ann"), is_disabled))
      }
    }

    tab.set_network(:ok)
    wait(15s)
    if way != :same_page { tab.visit(address) }
    expect named(tab) == []
    sign_in_by_form(tab, "ann", "a-password")
    wait(15s)
    expect named(tab) == [lost_feast]
    tab.click(rest_button)
    expect asks_about(tab, "3 moments") and tab.is_visible("{left_out} 4. Feast")
  })
}

test "a tap that's still on its way when its page is reloaded is called lost only if it never arrives" {
  set_time_limit(2m)
  play(() => {
    (show, delay) = (noted_play(), each(5s, 9s, 20s))
    tab = seated(show, "Balcony")
    tab.set_network(:late_request(delay))
    tab.click("Blocked: Feast")
    tab.reload()
    expect named(tab) == [doubted_feast]
    was_called_lost = becomes_true(40s, () => named(tab) == [lost_feast])
    wait(40s)
    is_saved = delay < 10s
    expect show.tally("Feast", "Balcony") == Tally { blocked: Int(is_saved) }
    expect was_called_lost != is_saved and named(tab).is_empty() == is_saved
  })
}

test "a tap with no reply is told from a lost one, whatever has happened to the play since" {
  set_time_limit(2m)
  play(() => {
    (show, is_saved) = (noted_play(), each(true, false))
    closed = seated(show, "Balcony")
    closed.set_network(if is_saved { :lost_reply(1) } else { :lost_request(1) })
    closed.click("Blocked: Feast")
    closed.close()

    // The last two leave nothing to tell them apart by.
    var expected: List<Text> = if is_saved { [] } else { [lost_feast] }
    match each(0..4) {
      0 => show.restage("Feast")
      1 => show.start_rehearsal()
      2 => {
        show.move_section("Balcony", :rear)
        expected = [doubted_feast]
      }
      else => {
        show.mark(signed_in("ann"), "Feast", "Balcony", :clear)
        expected = [doubted_feast]
      }
    }

    tab = signed_in("ann").open_tab("/")
    wait(15s)
    expect named(tab) == expected
  })
}

test "quick taps and a taking back are each named, and only to their own watcher" {
  play(() => {
    show = noted_play()
    tab = seated(show, "Balcony")
    lose(tab, ["Take back Storm", "Clear: Feast", "Blocked: Feast"])
    expect named(tab)
      == ["“Take back” on Storm wasn't saved.", "“Clear” on Feast wasn't saved.", lost_feast]

    tab.click("Your account")
    tab.click("Sign out")
    sign_in_by_form(tab, "bo", "a-password")
    expect tab.is_visible("The Tempest") and named(tab) == []
  })
}

test "trouble that's lost after the question is asked, even in another tab, is left out of it" {
  play(() => {
    show = noted_play()
    (tab, other) = (asked(show, "Balcony"), seated(show, "Balcony"))
    other.set_network(:offline)
    other.click("Blocked: Feast")
    wait(each(1s, 1m))
    other.close()
    tab.set_network(:ok)
    expect asks_about(tab, "3 moments") and tab.is_visible("{left_out} 4. Feast")
    tab.click("Mark clear")
    wait(30s)
    expect has_marked(tab, "4 of 5") and named(tab) == [lost_feast]
  })
}

test "a second tab doesn't call a tap lost while the first is still sending it" {
  play(() => {
    show = noted_play()
    (tab, other) = (seated(show, "Balcony"), seated(show, "Left"))
    tab.set_network(:offline)
    tab.click("Blocked: Feast")
    wait(20s)
    tab.set_network(:ok)
    expect not becomes_true(1m, () => named(other).has(lost_feast))
    expect named(other) == [] and show.tally("Feast", "Balcony") == Tally { blocked: 1 }
  })
}

test "a mark from another phone ends the leaving out, but the lost tap is still named" {
  play(() => {
    show = noted_play()
    tab = seated(show, "Balcony")
    lose(tab, ["Blocked: Feast"])
    show.mark(signed_in("ann"), "Feast", "Balcony", :clear)
    wait(5s)
    expect named(tab) == [lost_feast]
    tab.click("Take back Feast")
    tab.click(rest_button)
    expect asks_about(tab, "4 moments")
  })
}

test "a browser that can't store anything still minds a lost tap while its page is open" {
  play(() => {
    show = noted_play()
    tab = seated(show, "Balcony")
    tab.set_storage_full(true)
    lose(tab, ["Blocked: Feast"])
    tab.click("Too dim: Vow")
    expect named(tab) == [lost_feast]
    tab.click(rest_button)
    expect asks_about(tab, "2 moments") and tab.is_visible("{left_out} 4. Feast")
  })
}

test "a lost taking back is named until it's made again, even if a restaging has overtaken it" {
  play(() => {
    show = noted_play()
    tab = seated(show, "Left")
    lose(tab, ["Take back Storm", "Take back Secret"])
    show.restage("Secret")
    wait(5s)
    tab.click("Take back Storm")
    expect named(tab) == ["“Take back” on Secret wasn't saved."]
  })
}

test "every quick touch counts, even on a button whose last one is still being saved" {
  play(() => {
    show = noted_play()
    tab = seated(show, "Balcony")
    tab.set_network(:offline)
    for label in ["Blocked: Feast", "Clear: Feast", "Blocked: Feast", "Too dim: Vow"] {
      tab.tap(label)
    }

    tab.set_network(:ok)
    wait(15s)
    expect marks(tab) == ["Storm Clear", "Vow Too dim", "Feast Blocked"] and named(tab) == []
  })
}

test "a restaging ends a lost tap's hold on the rest, though the tap is still named" {
  play(() => {
    show = noted_play()
    tab = seated(show, "Balcony")
    lose(tab, ["Blocked: Feast", "Too dim: Pardon"])
    both: List<Text> = [lost_feast, "“Too dim” on Pardon wasn't saved."]
    expect named(tab) == both
    show.restage("Feast")
    wait(5s)
    tab.click(rest_button)
    expect asks_about(tab, "2 moments") and named(tab) == both
    expect tab.texts(css("dialog .alert")) == ["{unseen} 4. Feast", "{left_out} 5. Pardon"]

    tab.click("Cancel")
    tab.click("I've watched the new staging")
    tab.click(rest_button)
    expect asks_about(tab, "3 moments") and named(tab) == both
    expect tab.texts(css("dialog .alert")) == ["{left_out} 5. Pardon"]
  })
}

test "a tap that the server doesn't have is in doubt for 12 seconds" {
  play(() => {
    tab = seated(noted_play(), "Balcony")
    tab.set_network(:lost_request(1))
    tab.click("Blocked: Feast")
    tab.reload()
    wait(11s)
    expect named(tab) == [doubted_feast]
    wait(2s)
    expect named(tab) == [lost_feast]
  })
}

// This spells out what a browser keeps, so that a later release can't come to keep it another way.
test "a lost tap and a question that an earlier release left in the browser are still there" {
  play(() => {
    show = noted_play()
    (feast, vow, balcony) = (show.moment("Feast"), show.moment("Vow"), show.section("Balcony"))
    show.restage("Vow")
    show.restage("Secret")
    tab = signed_in("ann").open_tab("/account")
    tab.store(:local, "watched {vow.id}", "1")
    tab.store(:local, "watched {show.moment("Secret").id}", "2")  // She answered for this one.
    taps: json.Template<(Text, Text, Text)> = `
      {"all":[{"id":"1","at":{"play_id":?,"moment_id":?,"section_id":?,"placing":1,"rehearsal":1},
      "staging":1,"verdict":"blocked","title":"Feast","place":"Moment 4, from Balcony, in rehearsal 1.",
      "before":[null],"fate":{"lost":""},"is_dismissed":false,"is_marked_elsewhere":false}]}
      `
    tab.store(:unsent, "taps", json.fill(taps, show.id, feast.id, balcony.id))

    tab.visit(show.address(:marking("Balcony")))
    expect named(tab) == [lost_feast] and held_back(tab) == ["Vow"]
    expect tab.texts(css(".lost-taps small")) == ["Moment 4, from Balcony, in rehearsal 1."]
    tab.click(rest_button)
    expect asks_about(tab, "2 moments")
    expect tab.texts(css("dialog .alert")) == ["{unseen} 3. Vow", "{left_out} 4. Feast"]
  })
}
