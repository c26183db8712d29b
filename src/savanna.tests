import ./day { Day }
import ./helpers { at, stops, visit }
import ./piglet { Name }

fn from_seed(seed: Int) -> Savanna {
  var rng = random.new(seed)
  generate(edit rng, [:hyena, :leopard, :cheetah, :hyena])
}

test "thorns never close off any ground" (seed: Int) {
  Savanna { land, start, .. } = from_seed(seed)
  routes = land.routes_to(start)
  expect grid.all_cells.all(cell => land.is_walkable(cell) == (routes.steps_from(cell) is not none))
}

// This is why none is ever closed off, and a seed shows it far more often.
test "no thicket touches another, even at a corner" (seed: Int) {
  land = from_seed(seed).land
  for cell in grid.all_cells.filter(cell => cell.x > 0 and cell.y > 0) {
    (west, north) = (at(cell.x - 1, cell.y), at(cell.x, cell.y - 1))
    corner = at(cell.x - 1, cell.y - 1)
    expect (land.is_walkable(cell) or land.is_walkable(corner))
      == (land.is_walkable(west) or land.is_walkable(north))
  }
}

test "a day lasts 90 steps longer than the shortest walk from west to east" (seed: Int) {
  Savanna { land, start, daylight, .. } = from_seed(seed)
  way = [start] + stops(land)
  expect way.size == 4
  lengths =
    List.filled_by(3, i => land.routes_to(way[i]).steps_from(way[i + 1]) else panic("it's open"))
  expect daylight == lengths.sum() + 90
}

test "each stop is there, and most of the grass is long" (seed: Int) {
  Savanna { land, start, roots, water, burrow, .. } = from_seed(seed)
  expect land.is_walkable(start)
  expect land.at(roots) is :roots and land.at(water) is :water and land.at(burrow) is :burrow
  expect grid.all_cells.count(cell => land.at(cell) is :long_grass) > grid.all_cells.size / 2
}

test "a seed always gives the same country, and another seed gives another" {
  expect from_seed(1) == from_seed(1) and from_seed(1) != from_seed(2)
}

test "hunters start clear of thorns, and out of sight of the family" (seed: Int) {
  Savanna { land, start, hunters, .. } = from_seed(seed)
  expect hunters.size == 4
  for hunter in hunters {
    expect land.is_walkable(hunter.at) and hunter.at.x - start.x >= 10
  }
}

test "with no hunters, a raised tail brings everyone home well before dark" (seed: Int) {
  place = Savanna { ..from_seed(seed), hunters: [] }
  var today = Day.new(place, Name.all, day.full_strength)
  for stop in [place.roots, place.water].sorted_by(cell => cell.x) { visit(edit today, stop) }
  visit(edit today, place.burrow)
  expect Name.all.all(name => today.fate(name) is :safe)
  expect today.daylight - today.steps_taken >= 60
}
