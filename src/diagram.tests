// Scenes that measure the lettering of a diagram in a real browser.
import test_tabs { BrowserTab, css }
import server/scenarios
import ./company { rehearsal, section_at }
import ./main { play }

with scenarios, test_tabs

// Returns the labels that reach past the box around their wedge.
fn spilling(tab: BrowserTab, kind: Str) -> List<Text> {
  wedges = tab.bounding_boxes(css(".diagram .floor"))
  labels = tab.texts(css(".diagram .{kind}"))
  var found = List<Text>()
  for index, box in tab.bounding_boxes(css(".diagram .{kind}")) {
    wedge = wedges[index]
    if box.x < wedge.x or box.x + box.width > wedge.x + wedge.width { found.push(labels[index]) }
  }

  found
}

test "names in capitals stay inside their wedges, on a laptop and on a phone" {
  play(() => {
    show = rehearsal()
    show.edit_section("Left", section_at("HOUSE LEFT", 10, :front, :left))
    show.edit_section("Balcony", section_at("WHEELCHAIR ROW", 4, :front, :center))
    show.edit_section("Right", section_at("WOMEN'S BOX", 20, :front, :right))
    tab = show.dee.open_tab("/plays/{show.id}/moments/{show.moment("Vow").id}")
    tab.resize(each(1280, 390), 800)
    expect tab.texts(css(".diagram .name")) == ["HOUSE LEFT", "WHEELCHAIR ROW", "WOMEN'S BOX"]
    expect spilling(tab, "name") == []
    [left, center, right] = tab.bounding_boxes(css(".diagram .name")) else panic("three sections")
    expect not left.overlaps(center) and not center.overlaps(right)
  })
}
