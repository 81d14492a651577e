// Scenes that measure the lettering of a diagram in a real browser.
import test_tabs { BrowserTab, becomes_true, css, wait }
import server/scenarios
import ../share/house { SectionDetails, SectionName, Side, Tier }
import ./company { section_at, unwatched_play }
import ./main { play }
import ./sections

with scenarios, test_tabs

// Returns the labels that reach past the box around their wedge.
fn spilling(tab: BrowserTab, kind: Str) -> List<Text> {
  wedges = tab.bounding_boxes(css(".diagram .floor"))
  labels = tab.texts(css(".diagram .{kind}"))
  var found = List<Text>()
  for index, box in tab.bounding_boxes(css(".diagram .{kind}")) {
    wedge = wedges[index]
    if box.x < wedge.x or box.x + box.width > wedge.x + wedge.width { found.push(labels[index]) }
  }

  found
}

test "names in capitals stay inside their wedges, on a laptop and on a phone" {
  play(() => {
    show = unwatched_play()
    show.edit_section("Left", section_at("HOUSE LEFT", 10, :front, :left))
    show.edit_section("Balcony", section_at("WHEELCHAIR ROW", 4, :front, :center))
    show.edit_section("Right", section_at("WOMEN'S BOX", 20, :front, :right))
    tab = show.open(show.dee, :moment("Vow"))
    tab.resize(each(1280, 390), 800)
    expect tab.texts(css(".diagram .name")) == ["HOUSE LEFT", "WHEELCHAIR ROW", "WOMEN'S BOX"]
    expect spilling(tab, "name") == []
    [left, center, right] = tab.bounding_boxes(css(".diagram .name")) else panic("three sections")
    expect not left.overlaps(center) and not center.overlaps(right)
  })
}

// Whether a label's corners are inside the only wedge, which has to face the stage squarely.
fn is_inside(tab: BrowserTab, kind: Str) -> Bool {
  (wedge, label) = (tab.bounding_box(css(".floor")), tab.bounding_box(css(".diagram .{kind}")))
  outline = tab.attribute(css(".floor"), "d") else panic("a wedge has an outline")
  [_, _, _, _, _, _, _, front_x, _, back_x, _, radius, ..] =
    outline.words().list().filter_map(word => word.to_float()) else panic("an outline has two arcs")

  scale = wedge.width / 2.0 / back_x
  half_width = label.width / 2.0 / scale
  depth = radius - (wedge.y + wedge.height - label.y - label.height) / scale
  half_width <= front_x and half_width * half_width + depth * depth <= radius * radius
}

test "no name leaves its wedge, whatever its letters and its length, or the wedge's width" {
  set_time_limit(5m)
  play(() => {
    show = unwatched_play()
    for name in ["Right", "Balcony"] { show.remove_section(name) }
    tab = show.open(show.dee, :moment("Vow"))
    tab.resize(each(1280, 390), 800)
    (from, to) = each((Side.center, Side.center), (:left, :right), (:far_left, :far_right))
    var spilled = List<Text>()
    for letter in ["i", "g", "m", "H", "W", "@", "Ж", "—", "席", "🎭", "﷽"] {
      for count in [2, 9, 15, 40] {
        name = SectionName(letter.repeat(count))
        was = show.board().sections[0].details.name
        show.edit_section(was, SectionDetails { name, seats: 1, tier: :front, from, to })
        expect becomes_true(15s, () => tab.is_visible("{name}: Unwatched"))
        if not is_inside(tab, "name") or not is_inside(tab, "caption") {
          spilled.push("{count} {letter}")
        }
      }
    }

    expect spilled == []
  })
}

// Drags the diagram with a finger until this name is as near its middle as it will go.
fn bring_into_view(tab: BrowserTab, name: Str) {
  frame = css(".zoomable-frame")
  for _ in 0..8 {
    (box, label) = (tab.bounding_box(frame), tab.bounding_box(css(".diagram .name", text: name)))
    (x, y) = (box.width / 2.0, box.height / 2.0)
    across = (box.x + x - label.x - label.width / 2.0).clamp(-150.0, 150.0)
    down = (box.y + y - label.y - label.height / 2.0).clamp(-80.0, 80.0)
    if across.abs() + down.abs() < 40.0 { return }
    tab.finger_down(frame, x, y)
    tab.finger_move(frame, x + across, y + down)
    wait(1s)
    tab.finger_up()
  }
}

test "on a phone, an enlarged diagram has whole names that can be read, and a tap chooses one" {
  set_time_limit(3m)
  play(() => {
    show = unwatched_play()
    for name in ["Left", "Right", "Balcony"] { show.remove_section(name) }
    for tier in Tier.all {
      for side in Side.all {
        name = SectionName("{tier.label} mezzanine {side.label.lower_ascii()}")
        _ = show.dee.send(Server.sections.add(show.id, section_at(name, 10, tier, side)))
      }
    }

    tab = show.open(show.dee, :moment("Vow"))
    tab.resize(390, 800)
    buttons = tab.bounding_box("Zoom in")
    expect not tab.bounding_boxes(css(".floor")).any(wedge => wedge.overlaps(buttons))
    for _ in 0..2 {
      tab.click("Zoom in")
      wait(1s)
    }

    expect tab.texts(css(".diagram .name"))
      == show.board().sections.map(it => Text(it.details.name))
    expect spilling(tab, "name") == []

    name = each("Rear mezzanine far left", "Rear mezzanine far right")
    bring_into_view(tab, name)
    target = css(".diagram .name", text: name)
    (frame, label) = (tab.bounding_box(css(".zoomable-frame")), tab.bounding_box(target))
    expect frame.x <= label.x and label.x + label.width <= frame.x + frame.width
    expect frame.y <= label.y and label.y + label.height <= frame.y + frame.height

    // The names' letters are then about as large as the page's own, which are 15 pixels.
    size = tab.attribute(target, "font-size")?.to_float() else panic("a name has a size")
    units =
      tab.attribute(css(".diagram"), "viewBox")?.words().list()[2].to_float() else panic("a box")
    expect size * tab.bounding_box(css(".diagram")).width / units >= 15.0

    if each(true, false) { tab.tap(target) } else { tab.click(target) }
    expect becomes_true(5s, () => tab.is_visible("The story from {name}"))
  })
}

test "dragging an enlarged diagram with a mouse moves it, and doesn't choose a section" {
  play(() => {
    show = unwatched_play()
    tab = show.open(show.dee, :moment("Vow"))
    (address, frame, balcony) = (tab.address(), css(".zoomable-frame"), "Balcony: Unwatched")
    tab.click("Zoom in")
    wait(1s)
    (box, before) = (tab.bounding_box(frame), tab.bounding_box(balcony))
    tab.point_at(frame, box.width / 2.0, box.height - 5.0)
    tab.pointer_down()
    for up in [50.0, 150.0] { tab.point_at(frame, box.width / 2.0, box.height - up) }
    tab.pointer_up()
    wait(1s)
    expect tab.address() == address and tab.bounding_box(balcony).y < before.y - 100.0
  })
}
