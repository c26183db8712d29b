// One piglet: which tails it can follow, how it keeps up with one, and what it does without one.
import ./grid { Cell }
import ./land { Land, Routes }
import ./sight { Tail }

// What a piglet does when it sees no tail.
pub type Nature =
  | freezes
  | backtracks(steps: Size)  // goes back this far along its own footprints, and then lies still
  | heads_for_last_sighting

pub table Name | title: Str | nature: Nature {
  fig          | "Fig"      | :freezes
  moss         | "Moss"     | :freezes
  burr         | "Burr"     | :backtracks(3)
  rue          | "Rue"      | :backtracks(6)
  dash         | "Dash"     | :heads_for_last_sighting
}

pub data Piglet {
  name: Name,
  at: Cell,
  // 1 for the piglet that's right behind the mother, and none for one that has no tail to follow.
  place_in_line: Size? = none,
  // The squares that it has come through, oldest first.
  footprints: List<Cell> = [],
  // How far it has gone back since it last saw a tail.
  steps_retraced: Size = 0,
  // Where it last saw a tail. Of several, it remembers the one nearest the front of the line.
  last_sighting: Cell,
}

// A warthog in the line, which has just taken its step. The piglets all look at the same moment,
// after their mother's step and before their own, and `seen_at` is where its tail was then.
pub data Leader { at: Cell, came_from: Cell, seen_at: Cell, is_mother: Bool = false }

// Piglets walk in single file, and huddle around a mother who stands still.
pub type Formation = file | huddle

// A following piglet's move, of up to two squares. With only one, a gap in the line would stay open
// for as long as the mother kept walking.
data Trot { via: Cell, to: Cell }

pub fn Piglet.new(name: Name, at: Cell) -> Piglet { Piglet { name, at, last_sighting: at } }

pub fn Piglet.is_following(self) -> Bool { @place_in_line is not none }

pub spec fn Piglet.is_ahead_of(self, other: Piglet) -> Bool {
  @place_in_line is some(ahead) and other.place_in_line is some(behind) and ahead < behind
}

// A piglet in the line copies its mother's tail, and one on its own keeps low.
pub fn Piglet.tail(self, mothers: Tail) -> Tail {
  if @is_following() { mothers } else { :lowered }
}

// Whether a piglet at `eye` can see the tail of a warthog at `leader`. Even from the next square,
// long grass hides a lowered tail, though not the animal that it belongs to.
pub fn can_follow(land: Land, eye: Cell, leader: Cell, tail: Tail) -> Bool {
  // It follows only what it can see, and in long grass only a raised tail.
  claim if result { sight.sees(land, eye, leader, tail) }
  claim if land.at(eye) is :long_grass or land.at(leader) is :long_grass {
    result == (tail is :raised and sight.sees(land, eye, leader, :raised))
  } else {
    // On open ground it can follow any tail that it sees.
    result == sight.sees(land, eye, leader, tail)
  }

  is_in_the_open = land.at(eye) is not :long_grass and land.at(leader) is not :long_grass
  (tail is :raised or is_in_the_open) and sight.sees(land, eye, leader, tail)
}

// Takes a step after one of the tails in `line`, which begins with the mother's.
pub fn Piglet.follow(edit self, land: Land, line: [Leader], tail: Tail, formation: Formation) {
  proved require line.any(leader => can_follow(land, @at, leader.seen_at, tail))
  claim @place_in_line == line.size and @name == old @name and @steps_retraced == 0

  // Its move is worked out from the tails that it could see, and from no other in the line.
  claim @at
    == trot_after(
      land,
      old @at,
      line.filter(leader => can_follow(land, old @at, leader.seen_at, tail)),
      tail,
      formation,
    ).to

  // If one of them stays in sight, it doesn't walk away from them all.
  claim every leader in line {
    if can_follow(land, old @at, leader.seen_at, tail)
        and can_follow(land, old @at, leader.at, tail) {
      has_tail_in_sight(land, @at, line, tail)
    }
  }

  // What it remembers is a tail that it saw, either before its step or after it.
  claim any leader in line {
    (@last_sighting == leader.seen_at and can_follow(land, old @at, leader.seen_at, tail))
      or (@last_sighting == leader.at and can_follow(land, @at, leader.at, tail))
  }

  // It covers two squares at most, clear of thorns, and leaves a footprint on each that it leaves.
  claim land.can_walk(old @at, @at, 2)
  claim if (old self).has_true_footprints(land) { @has_true_footprints(land) }

  in_sight = line.filter(leader => can_follow(land, @at, leader.seen_at, tail))
  trot = trot_after(land, @at, in_sight, tail, formation)
  @step_to(trot.via)
  @step_to(trot.to)
  @place_in_line = line.size
  @steps_retraced = 0

  // Its step may have brought a tail that's further ahead into view.
  front = line.first_where(other => can_follow(land, @at, other.at, tail))
  @last_sighting = front?.at else in_sight[0].seen_at
}

fn Piglet.step_to(edit self, next: Cell) {
  if next == @at { return }
  @footprints.push(@at)
  @at = next
}

// Takes a step with no tail to follow.
pub fn Piglet.act_alone(edit self, land: Land) {
  claim @place_in_line == old @place_in_line and @name == old @name

  // It does what its nature says, and nothing else.
  claim match @name.nature {
    :freezes => self == old self
    :backtracks(limit) => if old @steps_retraced < limit and (old @footprints).size > 0 {
      @footprints + [@at] == old @footprints and @steps_retraced == old @steps_retraced + 1
    } else {
      self == old self
    }
    :heads_for_last_sighting => self
      == Piglet { ..old self, at: land.step_toward(old @at, old @last_sighting) }
  }

  claim if (old self).has_true_footprints(land) {
    land.can_walk(old @at, @at, 1) and @has_true_footprints(land)
  }

  match @name.nature {
    :freezes => {}
    :backtracks(limit) => if @steps_retraced < limit and @footprints.pop() is some(footprint) {
      @at = footprint
      @steps_retraced += 1
    }
    :heads_for_last_sighting => @at = land.step_toward(@at, @last_sighting)
  }
}

// Whether a backtracker's footprints are a way back from where it is, a square at a time and clear
// of thorns. The other piglets never use theirs.
pub spec fn Piglet.has_true_footprints(self, land: Land) -> Bool {
  trail = @footprints + [@at]
  @name.nature is not :backtracks(_)
    or (land.is_walkable(@at) and every i in 1..trail.size { land.is_step(trail[i], trail[i - 1]) })
}

// Whether the piglet has come from `before` at its own pace, and can go back the same way.
pub spec fn Piglet.has_walked_from(self, before: Piglet, land: Land) -> Bool {
  @name == before.name
    and land.can_walk(before.at, @at, if @place_in_line is none { 1 } else { 2 })
    and @has_true_footprints(land)
}

// The piglet after a step out of the line, for claims to name.
pub fn Piglet.left_alone(self, land: Land) -> Piglet {
  var piglet = Piglet { ..self, place_in_line: none }
  piglet.act_alone(land)
  piglet
}

// Chooses a move after one of the tails in sight. A piglet squeezes past the rest of the line,
// since the way around them may be long, and out of their sight.
fn trot_after(
  land: Land,
  from: Cell,
  in_sight: [Leader],
  tail: Tail,
  formation: Formation,
) -> Trot {
  require in_sight.size > 0
  claim result.via == from or land.is_step(from, result.via)
  claim result.to == result.via or land.is_step(result.via, result.to)
  claim if has_tail_in_sight(land, from, in_sight, tail) {
    has_tail_in_sight(land, result.to, in_sight, tail)
  }

  leader = if formation is :file { in_sight[in_sight.size - 1] } else { in_sight[0] }
  routes = land.routes_to(leader.at)
  gap_now = formation.gap(from, leader, routes)

  // Standing still comes first, so it wins a tie.
  trots =
    land.within_a_step(from).flat_map(via => land.within_a_step(via).map(to => Trot { via, to }))
  best = trots.min_by(trot => {
    gap = formation.gap(trot.to, leader, routes)
    (
      // What matters most is to keep some tail in sight, and then to get nearer.
      not has_tail_in_sight(land, trot.to, in_sight, tail),
      (gap - gap_now).sign(),
      // It would rather still see this tail, and have a square to itself, than gain two squares.
      not can_follow(land, trot.to, leader.at, tail),
      in_sight.any(other => other.at == trot.to),
      gap,
      // It goes no further than it has to, and keeps to its leader's track.
      from.steps_to(trot.to),
      trot.to.distance_squared(leader.came_from),
    )
  })

  best else panic("it can always stand still")
}

// Whether a piglet at `eye` could follow anyone in the line, now that they have taken their steps.
fn has_tail_in_sight(land: Land, eye: Cell, line: [Leader], tail: Tail) -> Bool {
  line.any(leader => can_follow(land, eye, leader.at, tail))
}

// How far a piglet at `cell` is from its place, given the routes to its leader. A huddle is around
// the mother, so a piglet that sees only a sibling makes for that sibling's very square.
fn Formation.gap(self, cell: Cell, leader: Leader, routes: Routes) -> Size {
  steps = routes.steps_from(cell) else panic("the family set out together")
  match self {
    :file => max(steps - 1, 0)
    :huddle => if leader.is_mother and cell.touches(leader.at) { 0 } else { steps }
  }
}
