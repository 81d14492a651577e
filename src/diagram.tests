// Scenes that measure the lettering of a diagram in a real browser.
import test_tabs { BrowserTab, becomes_true, css }
import server/scenarios
import ../share/house { SectionDetails, SectionName, Side }
import ./company { rehearsal, section_at }
import ./main { play }

with scenarios, test_tabs

// Returns the labels that reach past the box around their wedge.
fn spilling(tab: BrowserTab, kind: Str) -> List<Text> {
  wedges = tab.bounding_boxes(css(".diagram .floor"))
  labels = tab.texts(css(".diagram .{kind}"))
  var found = List<Text>()
  for index, box in tab.bounding_boxes(css(".diagram .{kind}")) {
    wedge = wedges[index]
    if box.x < wedge.x or box.x + box.width > wedge.x + wedge.width { found.push(labels[index]) }
  }

  found
}

test "names in capitals stay inside their wedges, on a laptop and on a phone" {
  play(() => {
    show = rehearsal()
    show.edit_section("Left", section_at("HOUSE LEFT", 10, :front, :left))
    show.edit_section("Balcony", section_at("WHEELCHAIR ROW", 4, :front, :center))
    show.edit_section("Right", section_at("WOMEN'S BOX", 20, :front, :right))
    tab = show.dee.open_tab("/plays/{show.id}/moments/{show.moment("Vow").id}")
    tab.resize(each(1280, 390), 800)
    expect tab.texts(css(".diagram .name")) == ["HOUSE LEFT", "WHEELCHAIR ROW", "WOMEN'S BOX"]
    expect spilling(tab, "name") == []
    [left, center, right] = tab.bounding_boxes(css(".diagram .name")) else panic("three sections")
    expect not left.overlaps(center) and not center.overlaps(right)
  })
}

// Whether a label's corners are inside the only wedge, which has to face the stage squarely.
fn is_inside(tab: BrowserTab, kind: Str) -> Bool {
  (wedge, label) = (tab.bounding_box(css(".floor")), tab.bounding_box(css(".diagram .{kind}")))
  outline = tab.attribute(css(".floor"), "d") else panic("a wedge has an outline")
  [_, _, _, _, _, _, _, front_x, _, back_x, _, radius, ..] =
    outline.words().list().filter_map(word => word.to_float()) else panic("an outline has two arcs")

  scale = wedge.width / 2.0 / back_x
  half_width = label.width / 2.0 / scale
  depth = radius - (wedge.y + wedge.height - label.y - label.height) / scale
  half_width <= front_x and half_width * half_width + depth * depth <= radius * radius
}

test "no name leaves its wedge, whatever its letters and its length, or the wedge's width" {
  set_time_limit(5m)
  play(() => {
    show = rehearsal()
    for name in ["Right", "Balcony"] { show.remove_section(name) }
    tab = show.dee.open_tab("/plays/{show.id}/moments/{show.moment("Vow").id}")
    tab.resize(each(1280, 390), 800)
    (from, to) = each((Side.center, Side.center), (:left, :right), (:far_left, :far_right))
    var spilled = List<Text>()
    for letter in ["i", "g", "m", "H", "W", "@", "Ж", "—", "席", "🎭", "﷽"] {
      for count in [2, 9, 15, 40] {
        name = SectionName(letter.repeat(count))
        was = show.board().sections[0].details.name
        show.edit_section(was, SectionDetails { name, seats: 1, tier: :front, from, to })
        expect becomes_true(15s, () => tab.is_visible("{name}: Unwatched"))
        if not is_inside(tab, "name") or not is_inside(tab, "caption") {
          spilled.push("{count} {letter}")
        }
      }
    }

    expect spilled == []
  })
}
