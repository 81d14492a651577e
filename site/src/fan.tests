fn section(tier: Tier, side: Side) -> SectionDetails {
  SectionDetails { name: "A", seats: 1, tier, from: side, to: side }
}

test "left is drawn on the left, and the balcony is farthest from the stage" {
  house = [section(:front, :left), section(:front, :right), section(:balcony, :center)]
  centers = house.map(it => Fan(house).wedge(it).center())
  expect centers[0].x < 0.0 and centers[1].x == -centers[0].x
  expect centers[2].x.abs() < 0.01 and centers[2].y > centers[0].y + tier_depth
}

test "sections that don't overlap in the house don't in the diagram" (
  a: SectionDetails,
  b: SectionDetails,
) {
  if a.overlaps(b) { return }
  (first, second) = (Fan([a, b]).wedge(a), Fan([a, b]).wedge(b))
  half_angle = Fan([a, b]).half_angle()
  expect -half_angle < first.left < first.right < half_angle
  expect (first.inner - second.inner).abs() > tier_depth
    or first.right < second.left
    or second.right < first.left
}

test "a long name is cut short, and a short one isn't" {
  house = [section(:front, :far_left)]
  wedge = Fan(house).wedge(house[0])
  box = wedge.fit("Box", 20.0)
  expect box.text == "Box" and box.size == 20.0
  expect wedge.fit("The wheelchair bay by the door", 20.0).text == "The wheelchair…"
}

test "any name is given no more than its wedge's width, at a size that can be read" (
  details: SectionDetails,
) {
  wedge = Fan([details]).wedge(details)
  lettering = wedge.fit(details.name, 22.0)
  expect lettering.width < wedge.width() and 14.0 <= lettering.size <= 22.0
}
