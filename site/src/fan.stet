// The geometry of a seating diagram. The stage is at the top, with the middle of its back wall at
// (0, 0), and the tiers fan out below it as arcs around one point.
import ../../share/house { SectionDetails, Side, Tier }

const focus_y = -480.0
const first_radius = 622.0
const tier_depth = 84.0
const tier_gap = 9.0
const aisle_width = 9.0

pub data Point { x: F64, y: F64 }

fn point_at(radius: F64, angle: F64) -> Point {
  Point { x: radius * angle.sin(), y: focus_y + radius * angle.cos() }
}

fn Point.text(self) -> Text { "{@x.to_fixed(1)} {@y.to_fixed(1)}" }

// Only the tiers that have seats are drawn, and the far sides only if there are seats at either, so
// that a small house fills its diagram.
pub type Fan { tiers: List<Tier>, has_far_sides: Bool }

pub fn Fan.new(sections: [SectionDetails]) -> Fan {
  Fan {
    tiers: Tier.all.filter(tier => sections.any(section => section.tier == tier)),
    has_far_sides: sections.any(section => section.from == :far_left or section.to == :far_right),
  }
}

// In radians. Five sections abreast need a wider fan, or their names wouldn't fit.
fn Fan.half_angle(self) -> F64 {
  if @has_far_sides { 0.54 } else { 0.37 }
}

pub fn Fan.view_box(self) -> Text {
  radius = first_radius + F64(max(1, @tiers.size)) * (tier_depth + tier_gap)
  half_width = point_at(radius, @half_angle()).x
  "{(-half_width).to_fixed(0)} -4 {(2.0 * half_width).to_fixed(0)} {(focus_y + radius + 4.0).to_fixed(0)}"
}

// The angle of a side's left edge, or of its right edge if `edge` is 1.
fn Fan.angle_of(self, side: Side, edge: F64) -> F64 {
  columns = if @has_far_sides { 5.0 } else { 3.0 }
  (F64(Int(side) - Int(Side.center)) + edge - 0.5) / columns * 2.0 * @half_angle()
}

// The part of the fan that one section covers.
pub type Wedge { inner: F64, left: F64, right: F64 }

pub fn Fan.wedge(self, section: SectionDetails) -> Wedge {
  tiers_ahead = @tiers.count(tier => Int(tier) < Int(section.tier))
  inner = first_radius + F64(tiers_ahead) * (tier_depth + tier_gap)
  margin = aisle_width / 2.0 / inner
  Wedge {
    inner,
    left: @angle_of(section.from, 0.0) + margin,
    right: @angle_of(section.to, 1.0) - margin,
  }
}

pub fn Wedge.center(self) -> Point { point_at(@inner + tier_depth / 2.0, (@left + @right) / 2.0) }

pub fn Wedge.width(self) -> F64 { @inner * (@right - @left) }

pub fn Wedge.outline(self) -> Text {
  outer = @inner + tier_depth
  "M {arc(@inner, @left, @right)} L {arc(outer, @right, @left)} Z"
}

// The first and the last row, which are drawn as dotted lines.
pub fn Wedge.rows(self) -> Text {
  margin = 12.0 / @inner
  (left, right) = (@left + margin, @right - margin)
  "M {arc(@inner + 10.0, left, right)} M {arc(@inner + tier_depth - 10.0, left, right)}"
}

// How far to turn a label, in degrees, so that it lies along its rows.
pub fn Wedge.tilt(self) -> F64 { -(@left + @right) / 2.0 * 57.3 }

fn arc(radius: F64, from: F64, to: F64) -> Text {
  sweep = if from < to { 0 } else { 1 }
  "{point_at(radius, from).text()} A {radius} {radius} 0 0 {sweep} {point_at(radius, to).text()}"
}

pub data Lettering { text: Text, size: F64 }

// Shrinks a label to fit its wedge, and cuts it short if it would be too small to read.
pub fn Wedge.fit(self, text: Str, largest: F64) -> Lettering {
  (room, smallest, letter_width) = (@width() - 8.0, 14.0, 0.56)
  size = room / letter_width / F64(max(1, text.char_count()))
  if size >= smallest { return Lettering { text, size: min(size, largest) } }

  letters = (room / letter_width / smallest).to_int_clamped(1, 100)
  Lettering { text: "{text.first_chars(letters - 1)}…", size: smallest }
}
