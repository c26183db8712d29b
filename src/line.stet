// The line of piglets, which is formed afresh at every step from who can see whose tail.
import ./grid { Cell }
import ./land { Land }
import ./piglet { Formation, Leader, Piglet, can_follow }
import ./sight { Tail }

// Moves the piglets, once their mother has stepped from `came_from` to `mother`.
pub fn advance(edit piglets: [Piglet], land: Land, mother: Cell, came_from: Cell, tail: Tail) {
  // A piglet follows only if it can see its mother's tail, or that of a sibling who is ahead of it
  // in the line. So a ring of lost piglets can't lead one another.
  claim every i in 0..piglets.size {
    if piglets[i].place_in_line is some(place) {
      can_follow(land, (old piglets)[i].at, mother, tail) or any j in 0..piglets.size {
        piglets[j].place_in_line is some(ahead)
          and ahead < place
          and can_follow(land, (old piglets)[i].at, (old piglets)[j].at, tail)
      }
    }
  }

  // A piglet that can see such a tail always follows.
  claim every i in 0..piglets.size {
    if not piglets[i].is_following() {
      not can_follow(land, (old piglets)[i].at, mother, tail) and every j in 0..piglets.size {
        not piglets[j].is_following()
          or not can_follow(land, (old piglets)[i].at, (old piglets)[j].at, tail)
      }
    }
  }

  // One that can see its mother's tail never walks out of sight of the line ahead of it.
  claim every i in 0..piglets.size {
    if can_follow(land, (old piglets)[i].at, mother, tail) {
      can_follow(land, piglets[i].at, mother, tail) or any j in 0..piglets.size {
        piglets[j].is_ahead_of(piglets[i]) and can_follow(land, piglets[i].at, piglets[j].at, tail)
      }
    }
  }

  // A piglet with no tail to follow acts on its nature, once, as if there were nobody else about.
  claim every i in 0..piglets.size {
    piglets[i].name == (old piglets)[i].name
      and (piglets[i].is_following() or piglets[i] == (old piglets)[i].left_alone(land))
  }

  // Nobody outruns their pace, or goes through thorns.
  claim every i in 0..piglets.size {
    if (old piglets)[i].has_true_footprints(land) {
      piglets[i].has_walked_from((old piglets)[i], land)
    }
  }

  formation: Formation = if mother == came_from { :huddle } else { :file }

  // For the proof, `order` lists the piglets in the line, by their positions in `piglets`.
  spec before = piglets
  spec var order = List<Int>()
  for edit piglet in piglets { piglet.place_in_line = none }

  // Each piglet that joins adds a tail, which may bring another into the line.
  var line: List<Leader> = [Leader { at: mother, came_from, seen_at: mother, is_mother: true }]
  while next_to_join(piglets, land, line, tail, formation) is some(index) {
    invariant line.size > 0
      and line[0].seen_at == mother
      and piglets.size == before.size
      and order.size + 1 == line.size
    invariant every k in 0..order.size {
      0 <= order[k] < piglets.size
        and piglets[order[k]].place_in_line == k + 1
        and line[k + 1].seen_at == before[order[k]].at
    }

    invariant every i in 0..piglets.size {
      if piglets[i].place_in_line is some(place) {
        1 <= place < line.size
          and line[place].seen_at == before[i].at
          and any k in 0..place { can_follow(land, before[i].at, line[k].seen_at, tail) }
      } else {
        piglets[i] == Piglet { ..before[i], place_in_line: none }
      }
    }

    invariant every k in 0..order.size { line[k + 1].at == piglets[order[k]].at }

    // Nobody moves twice, so a tail that a piglet kept in sight is still there at the end.
    invariant every i in 0..piglets.size {
      if piglets[i].place_in_line is some(place) and can_follow(land, before[i].at, mother, tail) {
        any k in 0..place { can_follow(land, piglets[i].at, line[k].at, tail) }
      }
    }

    stood_at = piglets[index].at
    piglets[index].follow(land, line, tail, formation)
    line.push(Leader { at: piglets[index].at, came_from: stood_at, seen_at: stood_at })
    spec order = order + [index]
  }

  for edit piglet in piglets {
    if not piglet.is_following() { piglet.act_alone(land) }
  }
}

// The piglets as `advance` would leave them, for claims to name.
pub fn advanced(
  piglets: [Piglet],
  land: Land,
  mother: Cell,
  came_from: Cell,
  tail: Tail,
) -> List<Piglet> {
  var moved = copy piglets
  advance(edit moved, land, mother, came_from, tail)
  moved
}

// Of the piglets that see a tail in the line, the nearest is the next to join it. A file grows from
// its end, and a huddle from the mother, so that a latecomer takes nobody's place.
fn next_to_join(
  piglets: [Piglet],
  land: Land,
  line: [Leader],
  tail: Tail,
  formation: Formation,
) -> Size? {
  require line.size > 0
  claim if result is some(index) {
    index < piglets.size
      and not piglets[index].is_following()
      and sees_a_tail(piglets[index], land, line, tail)
  } else {
    every piglet in piglets {
      piglet.is_following() or not sees_a_tail(piglet, land, line, tail)
    }
  }

  end = if formation is :file { line[line.size - 1].seen_at } else { line[0].seen_at }
  var nearest: Size? = none
  for index, piglet in piglets {
    if piglet.is_following() { continue }
    if not sees_a_tail(piglet, land, line, tail) { continue }
    distance = piglet.at.distance_squared(end)
    if nearest is some(other) and piglets[other].at.distance_squared(end) <= distance { continue }
    nearest = index
  }

  nearest
}

fn sees_a_tail(piglet: Piglet, land: Land, line: [Leader], tail: Tail) -> Bool {
  line.any(leader => can_follow(land, piglet.at, leader.seen_at, tail))
}
