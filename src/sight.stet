// The one rule of sight, which the mother, the piglets and the hunters all use.
import ./grid { Cell }
import ./land { Land }

// How an animal carries its tail. A hunter always keeps low.
pub type Tail = raised | lowered

// Distances are squared, so these are about six and a half squares, and four and a half.
const sight_range = 42
const raised_tail_range_in_grass = 20

// Whether an animal at `eye` can see one at `target`, which carries its tail this way.
pub fn sees(land: Land, eye: Cell, target: Cell, tail: Tail) -> Bool {
  // The whole rule. The numbers are written out, so that a change to the constants is noticed.
  claim result
    == (eye.touches(target)
      or (eye.distance_squared(target) <= 42
        and not has_thorns_between(land, eye, target)
        and shows_over_grass(land, eye, target, tail)))

  // These follow from it. They stay because they don't lean on the sums that it shares with the
  // code, so a slip that was made in both would still be caught.

  // Nothing shows from seven squares away, whatever `distance_squared` says.
  claim if (eye.x - target.x).abs() >= 7 or (eye.y - target.y).abs() >= 7 { not result }

  // However the grass is counted, it hides a lowered tail in it beyond the next square, and never
  // hides a raised one within four and a half.
  claim if tail is :lowered and land.at(target) is :long_grass { result == eye.touches(target) }
  claim if tail is :raised and eye.distance_squared(target) <= 20 {
    result or has_thorns_between(land, eye, target)
  }

  if eye.touches(target) { return true }
  distance = eye.distance_squared(target)
  if distance > sight_range { return false }

  // The viewer's own square hides nothing, so it can look out from the edge of the grass.
  length = max((eye.x - target.x).abs(), (eye.y - target.y).abs())
  var grass = if land.at(target) is :long_grass { 1 } else { 0 }
  for along in 1..length {
    ground = land.at(point_on_line(eye, target, along, length))
    if ground is :thorns { return false }
    if ground is :long_grass { grass += 1 }
  }

  match tail {
    :lowered => grass == 0
    // The grass covers `grass / length` of the distance.
    :raised => grass * grass * distance <= raised_tail_range_in_grass * length * length
  }
}

// The cells on the straight line between two others.
pub fn line_between(from: Cell, to: Cell) -> List<Cell> {
  length = max((from.x - to.x).abs(), (from.y - to.y).abs())
  var cells = List<Cell>()
  for along in 1..length { cells.push(point_on_line(from, to, along, length)) }
  cells
}

// The cell that's `along / length` of the way. It's the same whichever end the line starts from.
fn point_on_line(from: Cell, to: Cell, along: Int, length: Int) -> Cell {
  require 0 < along < length < grid.columns
  claim is_nearest(result.x, from.x * length + (to.x - from.x) * along, length)
  claim is_nearest(result.y, from.y * length + (to.y - from.y) * along, length)

  Cell {
    x: (from.x * (length - along) + to.x * along + length / 2) / length,
    y: (from.y * (length - along) + to.y * along + length / 2) / length,
  }
}

// Whether `whole` is the nearest whole number to `top / bottom`. A half rounds up.
spec fn is_nearest(whole: Int, top: Int, bottom: Int) -> Bool {
  -bottom <= 2 * (top - whole * bottom) < bottom
}

// The number of squares from one cell to another, where a diagonal counts as one.
spec fn span(eye: Cell, target: Cell) -> Int {
  max((eye.x - target.x).abs(), (eye.y - target.y).abs())
}

// Whether there are thorns on the straight line between two cells. The two ends don't count.
spec fn has_thorns_between(land: Land, eye: Cell, target: Cell) -> Bool {
  length = span(eye, target)
  any along in 1..length {
    land.at(point_on_line(eye, target, along, length)) is :thorns
  }
}

// How many squares of long grass are on that line. The target's own square counts too.
spec fn grass_in_the_way(land: Land, eye: Cell, target: Cell) -> Int {
  length = span(eye, target)
  between = range_list(1, length).count(along => {
    land.at(point_on_line(eye, target, along, length)) is :long_grass
  })

  between + if land.at(target) is :long_grass { 1 } else { 0 }
}

// Any long grass hides a lowered tail, and more than four and a half squares of it hide a raised
// one.
spec fn shows_over_grass(land: Land, eye: Cell, target: Cell, tail: Tail) -> Bool {
  (grass, length) = (grass_in_the_way(land, eye, target), span(eye, target))
  match tail {
    :lowered => grass == 0
    :raised => grass * grass * eye.distance_squared(target) <= 20 * length * length
  }
}
