// The seating. The house is a grid of tiers and sides, and a section covers part of one tier.

// These go back from the stage.
pub table Tier | label: Str {
  front        | "Front"
  middle       | "Middle"
  rear         | "Rear"
  balcony      | "Balcony"
}

// Left and right are the audience's, as they face the stage.
pub table Side | label: Str {
  far_left     | "Far left"
  left         | "Left"
  center       | "Center"
  right        | "Right"
  far_right    | "Far right"
}

pub type SectionName = Text
  where not it.is_blank() and it.char_count() <= 40, "Enter a name of up to 40 characters."

pub type SeatCount = Int where 1 <= it <= 9_999, "Enter a number of seats from 1 to 9,999."

pub data SectionDetails { name: SectionName, seats: SeatCount, tier: Tier, from: Side, to: Side }
  where Int(from) <= Int(to), "A section has to start at its left end."

pub fn SectionDetails.covers(self, tier: Tier, side: Side) -> Bool {
  @tier == tier and Int(@from) <= Int(side) <= Int(@to)
}

pub fn SectionDetails.overlaps(self, other: SectionDetails) -> Bool {
  claim result == any side: Side { @covers(@tier, side) and other.covers(@tier, side) }

  @tier == other.tier and Int(@from) <= Int(other.to) and Int(other.from) <= Int(@to)
}

// An edit that keeps a section's place is a correction, and any other is a move.
pub fn SectionDetails.has_same_place(self, other: SectionDetails) -> Bool {
  claim result == every tier: Tier {
    every side: Side { @covers(tier, side) == other.covers(tier, side) }
  }

  (@tier, @from, @to) == (other.tier, other.from, other.to)
}
