import ./land { Ground }
import ./testing/helpers { Patch, Spot, at, land_of, land_with }

// Whether the first cell of a row can see the last.
fn sees_along(row: Str, tail: Tail) -> Bool {
  sees(land_of([row]), at(0, 0), at(row.size - 1, 0), tail)
}

test "on open ground anything shows from six squares" {
  tail = each(Tail.all)
  expect sees_along(".......", tail)
  expect not sees_along("........", tail)
}

test "a raised tail shows over four squares of long grass" {
  expect sees_along("'''''", :raised) and not sees_along("''''''", :raised)
  expect sees_along("..''''.", :raised) and not sees_along(".'''''.", :raised)
}

test "in long grass a raised tail shows in a circle" {
  expect sees(Land.new(), at(0, 0), at(4, 2), :raised)
  expect not sees(Land.new(), at(0, 0), at(4, 3), :raised)
}

test "one square of long grass hides a lowered tail, except from the next square" {
  expect not sees_along(each("..'", ".'.", "'''"), :lowered)
  expect sees_along("''", :lowered) and sees(Land.new(), at(0, 0), at(1, 1), :lowered)
}

test "an animal at the edge of the grass sees out without being seen" {
  expect sees_along("'....", :lowered) and not sees_along("....'", :lowered)
}

test "thorns hide even a raised tail" { expect not sees_along(".#.", each(Tail.all)) }

test "on open ground anything shows in a circle" {
  open = land_with([], :short_grass)
  tail = each(Tail.all)
  expect sees(open, at(0, 0), at(5, 4), tail) and not sees(open, at(0, 0), at(6, 3), tail)
}

test "a slanting view is blocked only by the squares that it passes through" {
  expect not sees(land_of(["....", ".#..", "...."]), at(0, 0), at(3, 2), :raised)
  expect sees(land_of([".###", "#..#", "###."]), at(0, 0), at(3, 2), :raised)
}

test "roots, water and a burrow hide nothing" {
  var land = land_of(["..."])
  land.set(at(each(1, 2), 0), each(Ground.roots, Ground.water, Ground.burrow))
  expect sees(land, at(0, 0), at(2, 0), :lowered)
}

test "lowering a tail never gives it away" (patches: List<Patch>, eye: Spot, target: Spot) {
  land = land_with(patches, :short_grass)
  if sees(land, eye.cell(), target.cell(), :lowered) {
    expect sees(land, eye.cell(), target.cell(), :raised)
  }
}

test "on like ground, sight goes both ways" (patches: List<Patch>, a: Spot, b: Spot, tail: Tail) {
  land = land_with(patches, each(:short_grass, :long_grass))
  if land.at(a.cell()) == land.at(b.cell()) {
    expect sees(land, a.cell(), b.cell(), tail) == sees(land, b.cell(), a.cell(), tail)
  }
}
