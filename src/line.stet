// The line of piglets, which is formed afresh at every step from who can see whose tail.
import ./grid { Cell }
import ./land { Land }
import ./piglet { Formation, Leader, Piglet, can_follow }
import ./sight { Tail }

// Moves the piglets, once their mother has stepped from `came_from` to `mother`.
pub fn advance(edit piglets: [Piglet], land: Land, mother: Cell, came_from: Cell, tail: Tail) {
  formation: Formation = if mother == came_from { :huddle } else { :file }
  for edit piglet in piglets { piglet.place_in_line = none }

  // Each piglet that joins adds a tail, which may bring another into the line.
  var line: List<Leader> = [Leader { at: mother, came_from, seen_at: mother }]
  while next_to_join(piglets, land, line, tail, formation) is some(index) {
    stood_at = piglets[index].at
    piglets[index].follow(land, line, tail, formation)
    line.push(Leader { at: piglets[index].at, came_from: stood_at, seen_at: stood_at })
  }

  for edit piglet in piglets {
    if not piglet.is_following() { piglet.act_alone(land) }
  }
}

// Of the piglets that see a tail in the line, the nearest is the next to join it. A file grows from
// its end, and a huddle from the mother, so that a latecomer takes nobody's place.
fn next_to_join(
  piglets: [Piglet],
  land: Land,
  line: [Leader],
  tail: Tail,
  formation: Formation,
) -> Size? {
  require line.size > 0

  end = if formation is :file { line[line.size - 1].seen_at } else { line[0].seen_at }
  var nearest: Size? = none
  for index, piglet in piglets {
    if piglet.is_following() { continue }
    if not line.any(leader => can_follow(land, piglet.at, leader.seen_at, tail)) { continue }
    distance = piglet.at.distance_squared(end)
    if nearest is some(other) and piglets[other].at.distance_squared(end) <= distance { continue }
    nearest = index
  }

  nearest
}
