// Scenes in which a verdict from a closed rehearsal still counts, until its watcher takes it back.
import test_tabs { BrowserTab, css, wait }
import server/scenarios { TestClient }
import ../share/verdicts { Tally }
import ../share/viewpoints { Viewpoint }
import ./account { joined, signed_in }
import ./company { Show, noted_play }
import ./main { play }
import ./reports

with scenarios, test_tabs

// Gives each row's section, watcher, verdict and rehearsal.
fn rows(tab: BrowserTab) -> List<Text> {
  cells = tab.texts(css(".reports td:is(:nth-child(-n + 3), :nth-child(5))"))
  var found = List<Text>()
  for row in cells.chunks(4) { found.push(row.join(" ")) }
  found.sorted()
}

test "Monday's trouble outweighs Tuesday's clear, until its watcher takes it back" {
  play(() => {
    (show, ann) = (noted_play(), signed_in("ann"))
    show.start_rehearsal()
    show.mark(ann, "Secret", "Left", :clear)
    expect show.tally("Secret", "Left") == Tally { clear: 1, too_dim: 1 }
    expect show.open(ann, :overview).is_visible("Left loses 2–3")

    desk = show.open(show.dee, :moment("Secret"))
    expect rows(desk)
      == ["Balcony bo Clear 1", "Left ann Clear 2", "Left ann Too dim 1", "Right bo Clear 1"]
    expect desk.count(css(".reports td button")) == 0

    // The director's call can only name a report of the director's own.
    at = Viewpoint { ..show.viewpoint("Secret", "Left"), rehearsal: 1 }
    show.dee.send(Server.reports.take_back(at, 1))

    phone = show.open(ann, :moment("Secret"))
    expect rows(phone) == ["Left ann Clear 2", "Left ann Too dim 1"]
    expect phone.count(css(".reports td button")) == 1
    phone.click("Take back Left, rehearsal 1")
    phone.click("Cancel")
    expect show.tally("Secret", "Left") == Tally { clear: 1, too_dim: 1 }
    phone.click("Take back Left, rehearsal 1")
    phone.click("Take it back")
    expect rows(phone) == ["Left ann Clear 2"] and phone.is_visible("Clear everywhere")
  })
}

test "a director takes back their own verdict in the list of everyone's" {
  play(() => {
    show = noted_play()
    show.mark(show.dee, "Secret", "Right", :blocked)
    show.note(show.dee, "Secret", "Right", "A pillar")
    tab = show.open(show.dee, :moment("Secret"))
    expect tab.count(css(".reports td button")) == 0
    show.start_rehearsal()
    wait(5s)
    expect tab.count(css(".reports td button")) == 1
    tab.click("Take back Right, rehearsal 1")
    expect tab.has_text(css("dialog"), "It and your note will leave the sheet of rehearsal 1")
    tab.click("Take it back")
    expect show.tally("Secret", "Right") == Tally { clear: 1 }
  })
}

test "a taking back is refused for an open rehearsal, an earlier place or an earlier staging" {
  play(() => {
    (show, ann) = (noted_play(), signed_in("ann"))
    taking_back = Server.reports.take_back(show.viewpoint("Secret", "Left"), 1)
    expect ann.send(taking_back) fails e and e.message.contains("hasn't been closed")
    show.start_rehearsal()
    expect joined("new").send(taking_back) fails e and e.kind is :forbidden
    show.restage("Secret")
    expect ann.send(taking_back) fails e and e.message.contains("has been restaged")
    show.move_section("Left", :rear)
    expect ann.send(taking_back) fails e and e.message.contains("has been moved")
  })
}

test "a verdict from a section's new place can be taken back once its rehearsal has closed" {
  play(() => {
    (show, ann) = (noted_play(), signed_in("ann"))
    show.move_section("Left", :middle)
    show.mark(ann, "Storm", "Left", :blocked)
    show.start_rehearsal()
    tab = show.open(ann, :moment("Storm"))
    expect tab.texts(css(".seat-counts dd")) == ["10", "60", "0"]
    tab.click("Take back Left, rehearsal 1")
    tab.click("Take it back")
    expect tab.texts(css(".seat-counts dd")) == ["0", "60", "10"]
    expect show.open(ann, :sheet(1)).is_visible("7 of 15 sightlines watched")
  })
}
