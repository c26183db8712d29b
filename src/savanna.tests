import ./day { Day }
import ./piglet { Name }
import ./testing/helpers { at, stops, visit }

fn from_seed(seed: Int) -> Savanna {
  var rng = random.new(seed)
  generate(edit rng, [:hyena, :leopard, :cheetah, :hyena])
}

test "thorns never close off any ground" (seed: Int) {
  Savanna { land, start, .. } = from_seed(seed)
  routes = land.routes_to(start)
  expect grid.all_cells.all(cell => land.is_walkable(cell) == (routes.steps_from(cell) is not none))
}

// This is why none is ever closed off, and a seed shows it far more often.
test "no thicket touches another, even at a corner" (seed: Int) {
  land = from_seed(seed).land
  for cell in grid.all_cells.filter(cell => cell.x > 0 and cell.y > 0) {
    (west, north) = (at(cell.x - 1, cell.y), at(cell.x, cell.y - 1))
    corner = at(cell.x - 1, cell.y - 1)
    expect (land.is_walkable(cell) or land.is_walkable(corner))
      == (land.is_walkable(west) or land.is_walkable(north))
  }
}

test "a day lasts 90 steps longer than the shortest walk from west to east" (seed: Int) {
  Savanna { land, start, daylight, .. } = from_seed(seed)
  way = [start] + stops(land)
  expect way.size == 4
  lengths =
    List.filled_by(3, i => land.routes_to(way[i]).steps_from(way[i + 1]) else panic("it's open"))
  expect daylight == lengths.sum() + 90
}

test "each stop is there, and most of the grass is long" (seed: Int) {
  Savanna { land, start, roots, water, burrow, .. } = from_seed(seed)
  expect land.is_walkable(start)
  expect land.at(roots) is :roots and land.at(water) is :water and land.at(burrow) is :burrow
  expect grid.all_cells.count(cell => land.at(cell) is :long_grass) > grid.all_cells.size / 2
}

test "a seed always gives the same country, and another seed gives another" {
  expect from_seed(1) == from_seed(1) and from_seed(1) != from_seed(2)
}

test "hunters start clear of thorns, and out of sight of the family" (seed: Int) {
  Savanna { land, start, hunters, .. } = from_seed(seed)
  expect hunters.size == 4
  for hunter in hunters {
    expect land.is_walkable(hunter.at) and hunter.at.x - start.x >= 10
  }
}

test "with no hunters, a raised tail brings everyone home well before dark" (seed: Int) {
  place = Savanna { ..from_seed(seed), hunters: [] }
  var today = Day.new(place, Name.all, day.full_strength)
  for stop in [place.roots, place.water].sorted_by(cell => cell.x) { visit(edit today, stop) }
  visit(edit today, place.burrow)
  expect Name.all.all(name => today.fate(name) is :safe)
  expect today.daylight - today.steps_taken >= 60
}

fn with_lions(seed: Int, count: Size) -> Savanna {
  var rng = random.new(seed)
  generate(edit rng, List.filled(count, Species.lion) + [:hyena, :leopard, :cheetah, :hyena])
}

test "lions come after the other hunters, and change nothing else but the daylight" (seed: Int) {
  (plain, place) = (from_seed(seed), with_lions(seed, 2))
  lions = place.hunters[4..]
  expect lions.size <= 2 and lions.all(lion => lion.is_lying())
  expect place == Savanna {
    ..plain,
    hunters: plain.hunters + lions,
    daylight: plain.daylight + 20 * lions.size,
  }
}

// What follows is a slow model of where a lair can be, which is written from NOTES.md.
fn is_seen_from(place: Savanna, lair: Cell, cell: Cell) -> Bool {
  sight.sees(place.land, lair, cell, :raised)
}

fn is_on_line(cell: Cell, from: Cell, to: Cell) -> Bool {
  (across, down) = (to.x - from.x, to.y - from.y)
  length = max(across.abs(), down.abs())
  for along in 0..=length {
    x = F64(from.x) + F64(across * along) / F64(length)
    y = F64(from.y) + F64(down * along) / F64(length)
    if x.round() == F64(cell.x) and y.round() == F64(cell.y) { return true }
  }

  false
}

// Follows every walk at once, noting which of the stops each has been to.
fn can_creep_home(place: Savanna, lairs: [Cell], steps: Int) -> Bool {
  is_safe = grid.all_cells.map(cell => not lairs.any(lair => is_seen_from(place, lair, cell)))
  var front: List<(Cell, Bool, Bool)> = [(place.start, false, false)]
  var reached = Set.of(front)
  for _ in 0..steps {
    var further = List<(Cell, Bool, Bool)>()
    for (cell, is_fed, is_watered) in front {
      for next in place.land.within_a_step(cell) {
        state = (next, is_fed or next == place.roots, is_watered or next == place.water)
        if not is_safe[next.index()] or reached.has(state) { continue }
        reached.add(state)
        further.push(state)
      }
    }

    front = further
  }

  is_safe[place.start.index()] and reached.has((place.burrow, true, true))
}

// The squares where one more lion could lie.
fn fit_lairs(place: Savanna) -> List<Cell> {
  others = place.hunters.filter(hunter => hunter.species is :lion).map(lion => lion.at)
  way = [place.start] + stops(place.land)
  by_the_stops = grid.all_cells.filter(cell => way.any(stop => stop.touches(cell)))
  on_the_lines = grid.all_cells.filter(cell => {
    place.land.is_walkable(cell) and [1, 2, 3].any(i => is_on_line(cell, way[i - 1], way[i]))
  })

  grid.all_cells.filter(lair => {
    0 < lair.x < 39
      and 0 < lair.y < 16
      and not by_the_stops.any(cell => is_seen_from(place, lair, cell))
      and on_the_lines.any(cell => is_seen_from(place, lair, cell))
      and grid.all_cells.all(cell => match max((cell.x - lair.x).abs(), (cell.y - lair.y).abs()) {
        0..=1 => place.land.at(cell) is :long_grass
        2 => place.land.at(cell) is not :short_grass
        else => true
      })
      and others.all(other => other.distance_squared(lair) >= 10 * 10)
      and can_creep_home(place, others + [lair], place.daylight + 20 - 90)
  })
}

test "each lair is drawn from just the squares that will do, or left out if none will" (seed: Int) {
  for count in 0..2 {
    (before, after) = (with_lions(seed, count), with_lions(seed, count + 1))
    lairs = fit_lairs(before)
    expect grid.all_cells.filter(cell => before.suits_a_lion(cell)) == lairs
    expect if lairs.is_empty() {
      after == before
    } else {
      lairs.any(lair => after.hunters == before.hunters + [Hunter.lion(lair)])
    }
  }
}

test "a lion is left out of a country with no long grass, and adds no daylight" {
  var place = from_seed(1), rng = random.new(1)
  for cell in grid.all_cells {
    if place.land.at(cell) is :long_grass { place.land.set(cell, :short_grass) }
  }

  before = copy place
  place.add_lion(edit rng)
  expect place == before
}

test "any square that will do may be drawn" {
  place = from_seed(1)
  lairs = fit_lairs(place)
  var rng = random.new(1), drawn = Set<Cell>()
  for _ in 0..lairs.size * 10 {
    var trial = copy place
    trial.add_lion(edit rng)
    drawn.extend(trial.lairs())
  }

  expect lairs.size > 1 and drawn == Set.of(lairs)
}

test "the walk around a lion has to leave all 90 steps, and may take either stop first" {
  // The lion sees four squares each way, so passing it along row 8 takes 35 + 10 steps.
  (roots, water) = each((at(8, 8), at(30, 8)), (at(30, 8), at(8, 8)))
  place = Savanna {
    land: Land.new(),
    start: at(2, 8),
    roots,
    water,
    burrow: at(37, 8),
    daylight: 45 + 90,
    hunters: [Hunter.lion(at(20, 8))],
  }

  expect place.leaves_a_safe_walk()
  expect not Savanna { ..place, daylight: 44 + 90 }.leaves_a_safe_walk()
  wall = [Hunter.lion(at(20, 4)), Hunter.lion(at(20, 13))]
  expect not Savanna { ..place, daylight: 1000, hunters: wall }.leaves_a_safe_walk()
}
