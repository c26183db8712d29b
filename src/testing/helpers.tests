// Ways to set a scene, which the other tests share.
import random { Rng }
import ../day { Day, Move }
import ../grid { Cell, Direction }
import ../hunter { Hunter, Species }
import ../land { Ground, Land }
import ../piglet { Name }
import ../savanna { Savanna }
import ../sight { Tail }

pub fn at(x: grid.Column, y: grid.Row) -> Cell { Cell { x, y } }

// Draws the top left of a land, whose other cells are long grass. `.` is short grass, `#` is
// thorns, and anything else is long grass.
pub fn land_of(picture: [Str]) -> Land {
  var result = Land.new()
  for y, line in picture {
    for x, symbol in line.bytes {
      if symbol == '.' { result.set(at(x, y), :short_grass) }
      if symbol == '#' { result.set(at(x, y), :thorns) }
    }
  }

  result
}

// A patch of ground, from which a test with generated inputs builds a land. They crowd into one
// corner, so that things are often near enough to matter.
pub data Patch { spot: Spot, ground: Ground }
pub data Spot { x: Near, y: Near }
pub type Near = Int where 0 <= it < 12

pub fn Spot.cell(self) -> Cell { at(@x, @y) }

pub fn land_with(patches: [Patch], base: Ground) -> Land {
  var result = Land.new()
  for cell in grid.all_cells { result.set(cell, base) }
  for patch in patches { result.set(patch.spot.cell(), patch.ground) }
  result
}

// The mother starts at (5, 8).
pub fn day_in_long_grass(litter: [Name] = Name.all) -> Day {
  Day.new(long_grass(), litter, day.full_strength)
}

fn long_grass() -> Savanna {
  var country = Land.new()
  country.set(at(15, 2), :roots)
  country.set(at(25, 14), :water)
  country.set(at(37, 8), :burrow)
  Savanna {
    land: country,
    daylight: 150,
    start: at(5, 8),
    roots: at(15, 2),
    water: at(25, 14),
    burrow: at(37, 8),
  }
}

// A small and thorny country, with three kinds of hunter. Lines break and animals meet far more
// often there than on a real savanna.
pub fn tangle(edit rng: Rng) -> Savanna {
  start = at(6, 6)
  var country = land_with([], :thorns)
  for cell in grid.all_cells.filter(cell => cell.x < 13 and cell.y < 13) {
    country.set(cell, match rng.below(10) {
      0..=1 if not cell.touches(start) => :thorns
      2..=4 => :short_grass
      else => :long_grass
    })
  }

  // As on a real savanna, everything is on ground that can be reached.
  routes = country.routes_to(start)
  var places = grid.all_cells.filter(cell => routes.steps_from(cell) is not none)
  rng.shuffle(edit places)
  (roots, water, burrow) = (places[0], places[1], places[2])
  country.set(roots, :roots)
  country.set(water, :water)
  country.set(burrow, :burrow)
  hunters = List.filled_by(3, i => Hunter {
    ..Hunter.new(Species.all[i], places[3 + i], places[6 + i]),
    // They wake at different times, so that the piglets can scatter first.
    mood: :retreating(rng.between(1, 30)),
  })

  Savanna { land: country, start, roots, water, burrow, daylight: 60, hunters }
}

// The small letter that the player presses to walk that way.
pub table walking_key(direction: Direction) -> Str {
  :north => "w"
  :east  => "d"
  :south => "s"
  :west  => "a"
}

fn move_for(key: Str) -> Move {
  if key == "." { return :wait }
  :walk(Direction.all.first_where(way => walking_key(way) == key) else panic("it's one of wasd"))
}

// Plays a day's moves with no screen. They're spelled as the player's keys are: `wasd`, and `.`.
pub fn walk(edit day: Day, keys: Str, tail: Tail) {
  for key in keys.chars { day.play(move_for("{key}"), tail) }
}

// A hunter that lies where it is until it notices something.
pub fn lurker(cell: Cell) -> Hunter {
  Hunter { ..Hunter.new(:leopard, cell, at(39, 0)), mood: :resting(1000) }
}

// The move that takes the mother toward `goal`, or waits there.
pub fn move_toward(day: Day, goal: Cell) -> Move {
  next = day.land.step_toward(day.mother, goal)
  direction = Direction.all.first_where(direction => day.mother.neighbor(direction) == next)
  if direction is some(way) { :walk(way) } else { :wait }
}

// Walks to `goal` with the tail up, and waits there for long enough to gather a file of five.
pub fn visit(edit day: Day, goal: Cell) {
  while day.ending is none and day.mother != goal {
    day.play(move_toward(day, goal), :raised)
    if day.is_charge_refused { day.play(:wait, :raised) }
  }

  walk(edit day, "......", :raised)
}

// Clears the hunters away, and takes the piglets to every stop.
pub fn finish_day(edit day: Day) {
  day.hunters = []
  for stop in stops(day.land) { visit(edit day, stop) }
}

// The roots, the water and the burrow, from west to east.
pub fn stops(country: Land) -> List<Cell> {
  grid.all_cells
    .filter(cell => country.at(cell) is :roots | :water | :burrow)
    .sorted_by(cell => cell.x)
}

// Nothing but long grass near the mother, who starts at (2, 8), and a lion in each of these lairs.
pub fn day_with_lions(lairs: [Cell]) -> Day {
  place = Savanna { ..long_grass(), start: at(2, 8), hunters: lairs.map(lair => Hunter.lion(lair)) }

  Day.new(place, Name.all, day.full_strength)
}

// A tangle whose hunters are two lions, which lie anywhere but beside the start.
pub fn lions_tangle(edit rng: Rng) -> Savanna {
  place = tangle(edit rng)
  routes = place.land.routes_to(place.start)
  lairs = grid.all_cells.filter(cell => {
    routes.steps_from(cell) is not none and not cell.touches(place.start)
  })

  Savanna { ..place, hunters: rng.sample(lairs, 2).map(lair => Hunter.lion(lair)) }
}
