// Scenes that measure the marking screen's notices on a phone. test/dark_screen.py has their
// colors.
import test_tabs { BrowserTab, css, wait }
import server/scenarios
import ../share/verdicts { Verdict }
import ./account { signed_in }
import ./company { moment_called, noted_play }
import ./main { play }
import ./moments
import ./run_through
import ./screens { lose, named, rest_button, seated }

with scenarios, test_tabs

// From the top of the highest notice to the foot of the lowest is a quarter of the screen at most,
// and all of that is above the bar.
fn expect_room(tab: BrowserTab, screen_height: Int) {
  boxes = tab.bounding_boxes(css(".lost-taps, #notices:has(p), .toasts:has(.toast)"))
  top = boxes.map(box => box.y).min() else panic("there's always one")
  foot = boxes.map(box => box.y + box.height).max() else panic("there's always one")
  expect 0.0 <= top and foot - top <= F64(screen_height) / 4.0
  expect foot <= tab.bounding_box(css(".on-stage-bar")).y
  for i, box in boxes { expect boxes[..i].filter(other => box.overlaps(other)) == [] }
}

test "14 lost taps and the message after the rest leave “On stage now” to be read and pressed" {
  set_time_limit(5m)
  play(() => {
    show = noted_play()
    var labels = List<Text>()
    for number in 6..=19 {
      _ = show.dee.send(Server.moments.add(show.id, moment_called("Beat {number}"), :center))
      labels.push("Blocked: Beat {number}")
    }

    show.dee.send(Server.run_through.call(show.id, show.moment("Vow").id))
    tab = seated(show, "Balcony")
    tab.resize(390, 800)
    tab.set_dark_mode(each(false, true))
    tab.set_network(:offline)
    tab.click(labels[0])
    wait(1m)
    expect_room(tab, 800)
    lose(tab, labels[1..])
    expect_room(tab, 800)
    tab.click("3. Vow")
    expect tab.is_focused(css(".on-stage"))

    // The last is out of sight until the list is scrolled.
    expect named(tab).size == 14 and named(tab)[13] == "“Blocked” on Beat 19 wasn't saved."
    tab.scroll_by(css(".lost-taps"), 0.0, 2000.0)
    wait(1s)
    expect tab.bounding_box(css(".lost-taps li:last-child"))
      .overlaps(tab.bounding_box(css(".lost-taps")))

    tab.click(rest_button)
    tab.click("Mark clear")
    expect tab.is_visible("Marked 4 moments clear.")
    expect_room(tab, 800)
  })
}

fn expect_room_on_any_screen(tab: BrowserTab, showing: [Str]) {
  for selector in showing { expect tab.is_visible(css(selector)) }
  for (width, height) in [(320, 568), (800, 390), (1280, 800), (390, 800)] {
    tab.resize(width, height)
    expect_room(tab, height)
  }
}

// A director's bar is higher up on a phone, over her menu.
test "any mix of notices keeps to a quarter of the screen, above the bar" {
  set_time_limit(10m)
  play(() => {
    show = noted_play()
    show.dee.send(Server.run_through.call(show.id, show.moment("Vow").id))
    person = if each(false, true) { copy show.dee } else { signed_in("ann") }
    tab = show.open(person, :marking("Right"))

    // Stet's own notices come first, then lost taps, and then a message.
    tab.set_network(:offline)
    for verdict in Verdict.all { tab.click("{verdict.label}: Feast") }
    wait(10s)
    expect_room_on_any_screen(tab, ["#notices p"])
    wait(30s)
    expect_room_on_any_screen(tab, ["#notices p", ".lost-taps"])

    tab.click("Clear: Storm")
    tab.set_network(:ok)
    wait(15s)
    expect_room_on_any_screen(tab, [".lost-taps"])
    tab.click(rest_button)
    tab.click("Mark clear")
    tab.set_network(:offline)
    tab.click("Blocked: Storm")
    tab.hover(css(".toast"))  // This keeps it there.
    wait(10s)
    expect_room_on_any_screen(tab, ["#notices p", ".lost-taps", ".toast"])
  })
}
