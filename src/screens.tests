// What the scenes of several files do on a screen, and read back from it. `Show.open`, in
// company.tests, opens one.
import test_tabs { BrowserTab, css, wait }
import ./account { signed_in }
import ./company { Show }

// ## The marking screen

pub const rest_button = "Mark the rest clear"

// Ann's marking screen.
pub fn seated(show: Show, section_name: Str) -> BrowserTab {
  show.open(signed_in("ann"), :marking(section_name))
}

// The same, once she has been asked which of the rest she watched.
pub fn asked(show: Show, section_name: Str) -> BrowserTab {
  tab = seated(show, section_name)
  tab.click(rest_button)
  tab
}

pub fn asks_about(tab: BrowserTab, moments: Str) -> Bool {
  tab.is_visible("{moments} that you haven't marked will be marked clear.")
}

pub fn has_marked(tab: BrowserTab, share: Str) -> Bool {
  tab.is_visible("{share} marked · The Tempest")
}

// As in "Vow Blocked", for each moment that has a verdict.
pub fn marks(tab: BrowserTab) -> List<Text> {
  parts = tab.texts(css("li:has([aria-pressed=true]) :is(h2, [aria-pressed=true])"))
  var found = List<Text>()
  for pair in parts.chunks(2) { found.push(pair.join(" ")) }
  found
}

// The moments that can't be marked until the watcher says that they've seen a new staging.
pub fn held_back(tab: BrowserTab) -> List<Text> { tab.texts(css("li:not(:has(.verdicts)) h2")) }

// Presses these with no signal, for long enough that the page gives up.
pub fn lose(tab: BrowserTab, labels: [Text]) {
  tab.set_network(:offline)
  for label in labels { tab.click(label) }
  wait(2m)
  tab.set_network(:ok)
  wait(15s)
}

// The taps that the notice of lost ones names.
pub fn named(tab: BrowserTab) -> List<Text> { tab.texts(css(".lost-taps strong")) }

// ## The results

// How much the overview says was watched, and then what it says to restage.
pub fn overview(show: Show) -> Text {
  tab = show.open(show.dee, :overview)
  lost = tab.texts(css(".to-restage :is(a, small)")).map(it => Text(it.cut(':').0))
  "{tab.texts(css(".headlines dd")).last() else ""}: {lost.join(" ")}"
}

// Gives each section's name, its result before a restaging and its result now.
pub fn compared(tab: BrowserTab) -> List<Text> {
  var found = List<Text>()
  for row in 1..=tab.count(css(".comparison tbody tr")) {
    cells = ".comparison tbody tr:nth-child({row}) :is(td:first-child, .verdict, .badge)"
    found.push(tab.texts(css(cells)).join(", "))
  }

  found
}

// All that a sheet says of how much was watched and what was wrong, but not who reported it.
pub fn counts(sheet: BrowserTab) -> Text {
  parts = ".sheet :is(.watched, .empty, h3, h4 span, li strong, .verdict)"
  sheet.texts(css(parts)).join(" | ")
}
