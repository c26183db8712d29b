import ./app { App }
import ./hunter { Hunter, Prey }
import ./testing/helpers { Patch, Spot, at, day_in_long_grass, land_with, lurker }
import ./testing/screens { first_map_row, is_red, press, red_ground, square, style_at }

test "the ground is red just where a hunter would notice her" (
  patches: List<Patch>,
  lair: Spot,
  tail: Tail,
  is_leaving: Bool,
) {
  var today = day_in_long_grass()
  today.land = land_with(patches, each(:long_grass, :short_grass))
  today.hunters = [lurker(lair.cell())]
  if is_leaving { today.hunters[0].retreat() }
  known = Outlook.new(today)
  for cell in grid.all_cells.filter(cell => cell.distance_squared(lair.cell()) < 64) {
    var hunter = Hunter { ..today.hunters[0], heading_for: lair.cell() }
    _ = hunter.act(today.land, [Prey { at: cell, tail }])
    expect (shade_at(known, cell, tail) is :watched) == (hunter.quarry() == cell)
  }
}

test "the ground is bright where she can be seen from, and not where she can see" {
  // She's at the edge of the long grass, at (5, 8).
  var today = day_in_long_grass()
  for x in 6..=8 { today.land.set(at(x, 8), :short_grass) }
  known = Outlook.new(today)
  expect shade_at(known, at(8, 8), :lowered) is :unlit
    and shade_at(known, at(8, 8), :raised) is :lit
}

// A screen with nothing but the map. The rest can't be drawn if thorns have closed off the burrow.
fn drawn(today: Day, tail: Tail) -> Frame {
  var map = Frame.new((80, 17)), screen = Frame.new((80, 24))
  draw(edit map, Outlook.new(today), tail)
  screen.put_frame(0, first_map_row, map)
  screen
}

test "a stop is red while a hunter watches it" {
  var today = day_in_long_grass()
  today.land.set(at(8, 8), each(Ground.roots, Ground.water, Ground.burrow))
  expect not is_red(style_at(drawn(today, :raised), at(8, 8)))
  today.hunters = [lurker(at(11, 8))]
  expect is_red(style_at(drawn(today, :raised), at(8, 8)))
}

test "ground of every kind is drawn red just where a hunter would see her" (
  patches: List<Patch>,
  lair: Spot,
  tail: Tail,
) {
  var today = day_in_long_grass([])
  today.land = land_with(patches, each(Ground.all.filter(ground => ground is not :thorns)))
  today.hunters = [lurker(lair.cell())]
  red = red_ground(drawn(today, tail))
  for cell in grid.all_cells.filter(cell => cell.distance_squared(lair.cell()) < 64) {
    if cell == lair.cell() or not today.land.is_walkable(cell) { continue }
    expect red.has(cell) == sight.sees(today.land, lair.cell(), cell, tail)
  }
}

// The letters of the family that are on red ground.
fn family_on_red(screen: Frame, today: Day) -> List<Text> {
  family = [today.mother] + today.piglets.map(piglet => piglet.at)
  family.filter(cell => red_ground(screen).has(cell)).map(cell => square(screen, cell)).sorted()
}

test "red ground shows under the piglets, for the tail that she has chosen" {
  var state = App.new(5)
  raised = press(edit state, "DD")
  expect state.journey.today.mother == at(18, 5)
  expect square(raised, at(17, 5)) == "R!" and square(raised, at(16, 5)) == "F!"
  expect family_on_red(raised, state.journey.today) == ["F!", "R!"]
  lowered = press(edit state, "_")
  expect family_on_red(lowered, state.journey.today).is_empty()
}

test "on red ground, a following piglet, one on its own and a hunter each have their own colors" {
  var today = day_in_long_grass([:fig, :moss])
  today.land = land_with([], each(:long_grass, :short_grass))
  today.hunters = [lurker(at(5, 10))]
  (today.piglets[0].at, today.piglets[1].at) = (at(4, 8), at(6, 8))
  today.piglets[1].place_in_line = none
  frame = drawn(today, :raised)
  (following, alone, hunter) =
    (style_at(frame, at(4, 8)), style_at(frame, at(6, 8)), style_at(frame, at(5, 10)))
  expect is_red(following) and is_red(alone)

  // The piglets are pink and yellow, and the hunter is white on a brighter red.
  expect (following.color, alone.color, hunter.color)
    == (:numbered(213), :numbered(226), :numbered(231))
  expect hunter == palette.hunter and not is_red(hunter)
}
