import ./helpers { Patch, Spot, at, day_in_long_grass, land_with, lurker }
import ./hunter { Hunter, Prey }

test "the ground is red just where a hunter would notice her" (
  patches: List<Patch>,
  lair: Spot,
  tail: Tail,
  is_leaving: Bool,
) {
  var today = day_in_long_grass()
  today.land = land_with(patches, each(:long_grass, :short_grass))
  today.hunters = [lurker(lair.cell())]
  if is_leaving { today.hunters[0].retreat() }
  known = Outlook.new(today)
  for cell in grid.all_cells.filter(cell => cell.distance_squared(lair.cell()) < 64) {
    var hunter = Hunter { ..today.hunters[0], heading_for: lair.cell() }
    _ = hunter.act(today.land, [Prey { at: cell, tail }])
    expect (shade_at(known, cell, tail) is :watched) == (hunter.quarry() == cell)
  }
}

test "the ground is bright where she can be seen from, and not where she can see" {
  // She's at the edge of the long grass, at (5, 8).
  var today = day_in_long_grass()
  for x in 6..=8 { today.land.set(at(x, 8), :short_grass) }
  known = Outlook.new(today)
  expect shade_at(known, at(8, 8), :lowered) is :unlit
    and shade_at(known, at(8, 8), :raised) is :lit
}
