// Scenes that read back the diagrams, and the figures beside them.
import test_tabs { BrowserTab, becomes_true, css, role, wait }
import server/scenarios
import ./company { Show, unwatched_play }
import ./main { play }
import ./people { director, watcher }

with scenarios, test_tabs

// Returns each section's name and color, as the diagram draws them.
fn shadings(tab: BrowserTab) -> List<Text> {
  var found = List<Text>()
  for tone in ["clear", "blocked", "too_dim", "turned_away", "unwatched"] {
    for name in tab.texts(css(".diagram .tone-{tone} .name")) { found.push("{name} {tone}") }
  }

  found
}

test "every moment has a diagram, and the filters pick the right ones" {
  play(() => {
    show = company.watched_play()
    tab = show.open(watcher("cy"), :moments)
    expect tab.count(css(".diagram")) == 5
    expect tab.texts(css(".cards .badge")) == [
      "Clear everywhere",
      "Needs restaging: 10 seats",
      "Needs restaging: 50 seats",
      "2 sections unwatched",
      "Needs restaging: 30 seats",
    ]

    tab.click("To restage (3)")
    expect tab.texts(css(".cards h2")) == ["Secret", "Vow", "Pardon"]
    tab.click("To watch (3)")
    expect tab.texts(css(".cards h2")) == ["Vow", "Feast", "Pardon"]
  })
}

test "a moment's screen shows each section's verdicts, and one trouble outweighs a clear" {
  play(() => {
    show = company.watched_play()
    tab = show.open(watcher("cy"), :moments)
    tab.click("Vow")
    expect shadings(tab) == ["Left blocked", "Balcony too_dim", "Right unwatched"]
    expect tab.texts(css(".diagram .caption")) == ["Blocked", "Unwatched", "Too dim"]
    expect tab.texts(css(".seat-counts dd")) == ["50", "0", "20"]
    expect tab.texts(css(".by-section .chips > *"))
      == ["Blocked × 1", "though 1 saw it", "Unwatched", "Too dim × 1"]
    expect tab.texts(css(".remedies strong")) == ["Blocked.", "Too dim."]

    tab.click("Next moment")
    expect shadings(tab) == ["Right clear", "Left unwatched", "Balcony unwatched"]
    expect tab.texts(css(".seat-counts dd")) == ["0", "20", "50"]
    tab.click("Next moment")
    expect tab.texts(css(".diagram .caption")) == ["Blocked +1", "Turned away", "Unwatched"]
    expect not tab.is_visible("Next moment")
    tab.click("Previous moment")
    expect tab.texts(css("h2")).first() == "Feast"
  })
}

test "a diagram follows the verdicts as they come in" {
  play(() => {
    show = unwatched_play()
    tab = show.open(show.dee, :moment("Vow"))
    show.mark(watcher("ann"), "Vow", "Right", :turned_away)
    expect becomes_true(15s, () => shadings(tab).has("Right turned_away"))
    show.remove_moment("Vow")
    expect becomes_true(15s, () => tab.is_visible("That moment has been removed."))
  })
}

test "a director restages a moment, and its diagram starts over" {
  play(() => {
    show = company.watched_play()
    address = show.address(:moment("Vow"))
    expect not watcher("cy").open_tab(address).is_visible(role(:button, "Restage"))

    tab = show.dee.open_tab(address)
    expect tab.attribute(css(".signer"), "transform") == "translate(0 54)"
    tab.click("Restage")
    expect tab.has_text(css("dialog .alert"), "This clears its 3 verdicts, from every rehearsal.")
    tab.type(css("textarea"), "The mast is struck first.")
    tab.click("Downstage left")
    tab.set_network(:lost_reply(1))
    tab.click("Restage and clear")
    expect becomes_true(30s, () => not tab.is_visible("Restage and clear"))

    expect shadings(tab) == ["Left unwatched", "Right unwatched", "Balcony unwatched"]
    expect tab.texts(css(".stagings strong"))
      == ["Staging 2: Downstage left", "Staging 1: Center stage"]
    expect tab.is_visible("The mast is struck first.")
      and tab.is_visible("Was lost in Left, Balcony")

    // Stage left is on the audience's right.
    expect tab.attribute(css(".signer"), "transform") == "translate(108 82)"
  })
}

test "a director whose form was open during another's restaging is stopped" {
  play(() => {
    show = unwatched_play()
    tab = show.open(director("eve"), :moment("Vow"))
    tab.click("Restage")
    show.restage("Vow")
    wait(each(0s, 20s))
    tab.click("Restage and clear")
    expect tab.is_visible("Restage and clear") and show.moment("Vow").staging.number == 2
  })
}

test "the diagram draws each section where it is in the house" {
  play(() => {
    show = unwatched_play()
    tab = show.open(show.dee, :moment("Vow"))
    stage = tab.bounding_box(css(".stage"))
    [left, right, balcony] = tab.bounding_boxes(css(".diagram .name")) else panic("three sections")
    expect left.x < balcony.x < right.x and stage.y + stage.height < left.y < balcony.y
  })
}

test "a restaging leaves the signer where they were, unless the director moves them" {
  play(() => {
    show = unwatched_play()
    show.restage("Vow")
    tab = show.open(show.dee, :moment("Vow"))
    tab.click("Restage")
    tab.click("Restage and clear")
    expect tab.texts(css(".stagings strong")).first() == "Staging 3: Downstage center"
  })
}

test "a moment in a play with no sections says so" {
  play(() => {
    show = unwatched_play()
    for name in ["Left", "Right", "Balcony"] { show.remove_section(name) }
    tab = show.open(show.dee, :moment("Vow"))
    expect tab.texts(css(".moment-heading .badge")) == ["No sections yet"]
  })
}

test "no screen of a play that lacks sections or moments says how much has been watched" {
  play(() => {
    show = unwatched_play()
    (vow, left) = (copy show.moment("Vow").id, copy show.section("Left").id)
    (has_sections, has_moments) = each((false, true), (true, false), (false, false))
    board = show.board()
    for it in board.sections {
      if not has_sections { show.remove_section(it.details.name) }
    }

    for it in board.moments {
      if not has_moments { show.remove_moment(it.details.title) }
    }

    tab = show.dee.open_tab("/")
    screens: List<Text> = [
      "",
      "/moments",
      "/moments/{vow}",
      "/sections/{left}",
      "/watch",
      "/watch/{left}",
      "/setup",
    ]
    for address in screens.map(it => "/plays/{show.id}{it}") + ["/"] {
      tab.visit(address)
      remarks = tab.texts(css("main :is(p, small, .badge, .caption)")).map(it => it.lower_ascii())
      expect remarks.filter(it => it.contains("watched") or it.contains("clear")) == []
    }
  })
}
