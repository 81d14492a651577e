// The geometry of a seating diagram. The stage is at the top, with the middle of its back wall at
// (0, 0), and the tiers fan out below it as arcs around one point.
import unicode
import ../../share/house { SectionDetails, Side, Tier }

const focus_y = -480.0
const first_radius = 622.0
const tier_depth = 84.0
const tier_gap = 9.0
const aisle_width = 9.0

pub data Point { x: F64, y: F64 }

fn point_at(radius: F64, angle: F64) -> Point {
  Point { x: radius * angle.sin(), y: focus_y + radius * angle.cos() }
}

fn Point.text(self) -> Text { "{@x.to_fixed(1)} {@y.to_fixed(1)}" }

// Only the tiers that have seats are drawn, and the far sides only if there are seats at either, so
// that a small house fills its diagram.
pub type Fan { tiers: List<Tier>, has_far_sides: Bool }

pub fn Fan.new(sections: [SectionDetails]) -> Fan {
  Fan {
    tiers: Tier.all.filter(tier => sections.any(section => section.tier == tier)),
    has_far_sides: sections.any(section => section.from == :far_left or section.to == :far_right),
  }
}

// In radians. Five sections abreast need a wider fan, or their names wouldn't fit.
fn Fan.half_angle(self) -> F64 {
  if @has_far_sides { 0.54 } else { 0.37 }
}

pub fn Fan.view_box(self) -> Text {
  radius = first_radius + F64(max(1, @tiers.size)) * (tier_depth + tier_gap)
  half_width = point_at(radius, @half_angle()).x
  "{(-half_width).to_fixed(0)} -4 {(2.0 * half_width).to_fixed(0)} {(focus_y + radius + 4.0).to_fixed(0)}"
}

// The angle of a side's left edge, or of its right edge if `edge` is 1.
fn Fan.angle_of(self, side: Side, edge: F64) -> F64 {
  columns = if @has_far_sides { 5.0 } else { 3.0 }
  (F64(Int(side) - Int(Side.center)) + edge - 0.5) / columns * 2.0 * @half_angle()
}

// The part of the fan that one section covers.
pub type Wedge { inner: F64, left: F64, right: F64 }

pub fn Fan.wedge(self, section: SectionDetails) -> Wedge {
  tiers_ahead = @tiers.count(tier => Int(tier) < Int(section.tier))
  inner = first_radius + F64(tiers_ahead) * (tier_depth + tier_gap)
  margin = aisle_width / 2.0 / inner
  Wedge {
    inner,
    left: @angle_of(section.from, 0.0) + margin,
    right: @angle_of(section.to, 1.0) - margin,
  }
}

pub fn Wedge.center(self) -> Point { point_at(@inner + tier_depth / 2.0, (@left + @right) / 2.0) }

// In a straight line, between its front corners.
pub fn Wedge.width(self) -> F64 { 2.0 * @inner * ((@right - @left) / 2.0).sin() }

pub fn Wedge.outline(self) -> Text {
  outer = @inner + tier_depth
  "M {arc(@inner, @left, @right)} L {arc(outer, @right, @left)} Z"
}

// The first and the last row, which are drawn as dotted lines.
pub fn Wedge.rows(self) -> Text {
  margin = 12.0 / @inner
  (left, right) = (@left + margin, @right - margin)
  "M {arc(@inner + 10.0, left, right)} M {arc(@inner + tier_depth - 10.0, left, right)}"
}

// How far to turn a label, in degrees, so that it lies along its rows.
pub fn Wedge.tilt(self) -> F64 { -(@left + @right) / 2.0 * 57.3 }

fn arc(radius: F64, from: F64, to: F64) -> Text {
  sweep = if from < to { 0 } else { 1 }
  "{point_at(radius, from).text()} A {radius} {radius} 0 0 {sweep} {point_at(radius, to).text()}"
}

// The diagram stretches or squeezes a label to `width`, since the reader's font isn't known here.
pub data Lettering { text: Text, size: F64, width: F64 }

// Shrinks a label to fit its wedge, and cuts it short if it would be too small to read. Someone who
// has enlarged the diagram can enlarge it further, so then nothing is cut.
pub fn Wedge.fit(self, text: Str, largest: F64, is_enlarged: Bool = false) -> Lettering {
  (room, smallest) = (@room(), 14.0)
  shown = if is_enlarged { Text(text) } else { cut_short(text, room / smallest) }
  ems = ems_of(shown)
  size = if ems * largest > room { room / ems } else { largest }
  Lettering { text: shown, size, width: ems * size }
}

// A label is straight, so in a wide wedge its ends would cross the back edge before the sides.
fn Wedge.room(self) -> F64 {
  (outer, foot) = (@inner + tier_depth, @inner + tier_depth / 2.0 + 4.0)
  min(@width(), 2.0 * (outer * outer - foot * foot).sqrt()) - 8.0
}

fn cut_short(text: Str, most_ems: F64) -> Text {
  if ems_of(text) <= most_ems { return text }
  var kept = "", ems = letter_ems('…')
  for letter in text.chars {
    ems += letter_ems(letter)
    if ems > most_ems { break }
    kept.push_char(letter)
  }

  "{kept}…"
}

fn ems_of(text: Str) -> F64 {
  var ems = 0.0
  for letter in text.chars { ems += letter_ems(letter) }
  ems
}

// About how wide a letter is in a sans-serif font of size 1.
fn letter_ems(letter: Char) -> F64 {
  match letter {
    'i' | 'j' | 'l' | 'I' | ' ' | '\'' | '.' | ',' => 0.28
    'f' | 'r' | 't' | '-' | '(' | ')' => 0.35
    'm' | 'w' | 'M' | 'W' | '…' => 0.88
    'A'..='Z' => 0.7
    else => 0.57 * F64(unicode.char_width(letter))
  }
}
