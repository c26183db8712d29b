// The one rule of sight, which the mother, the piglets and the hunters all use.
import ./grid { Cell }
import ./land { Land }

// How an animal carries its tail. A hunter always keeps low.
pub type Tail = raised | lowered

// Distances are squared, so these are about six and a half squares, and four and a half.
const sight_range = 42
const raised_tail_range_in_grass = 20

// Whether an animal at `eye` can see one at `target`, which carries its tail this way.
pub fn sees(land: Land, eye: Cell, target: Cell, tail: Tail) -> Bool {
  // Nothing can hide from the next square, and nothing shows from seven squares away.
  claim if eye.touches(target) { result }
  claim if (eye.x - target.x).abs() >= 7 or (eye.y - target.y).abs() >= 7 { not result }

  // With its tail down, an animal in long grass is hidden from everywhere else.
  claim if tail is :lowered and land.at(target) is :long_grass { result == eye.touches(target) }

  if eye.touches(target) { return true }
  distance = eye.distance_squared(target)
  if distance > sight_range { return false }

  // The viewer's own square hides nothing, so it can look out from the edge of the grass.
  length = max((eye.x - target.x).abs(), (eye.y - target.y).abs())
  var grass = if land.at(target) is :long_grass { 1 } else { 0 }
  for along in 1..length {
    ground = land.at(point_on_line(eye, target, along, length))
    if ground is :thorns { return false }
    if ground is :long_grass { grass += 1 }
  }

  match tail {
    :lowered => grass == 0
    // The grass covers `grass / length` of the distance.
    :raised => grass * grass * distance <= raised_tail_range_in_grass * length * length
  }
}

// The cell that's `along / length` of the way. It's the same whichever end the line starts from.
fn point_on_line(from: Cell, to: Cell, along: Int, length: Int) -> Cell {
  require 0 < along < length < grid.columns

  Cell {
    x: (from.x * (length - along) + to.x * along + length / 2) / length,
    y: (from.y * (length - along) + to.y * along + length / 2) / length,
  }
}
