// Why the lions always leave a safe walk. None of this runs.
part of savanna

// Whether a walk by way of both stops leaves 90 steps to spare, and keeps out of the lions' sight.
pub spec fn Savanna.has_safe_walk(self) -> Bool {
  @is_safe(@start)
    and (@can_creep_by(@roots, @water, @steps_allowed())
      or @can_creep_by(@water, @roots, @steps_allowed()))
}

// Whether no lion would see a raised tail on a square from its lair.
pub spec fn Savanna.is_safe(self, cell: Cell) -> Bool {
  every hunter in @hunters {
    hunter.species is not :lion or not sight.sees(@land, hunter.heading_for, cell, :raised)
  }
}

// As `Land.can_walk`, but every step is onto a safe square.
pub spec fn Savanna.can_creep(self, from: Cell, to: Cell, steps: Int) -> Bool {
  if steps <= 0 { return from == to }
  @can_creep(from, to, steps - 1) or any via: Cell {
    @can_creep(from, via, steps - 1) and @land.is_step(via, to) and @is_safe(to)
  }
}

// As `can_tour`, but every step is onto a safe square.
pub spec fn Savanna.can_creep_by(self, first: Cell, second: Cell, steps: Int) -> Bool {
  any outward: Size {
    @can_creep(@start, first, outward) and any across: Size {
      @can_creep(first, second, across)
        and @can_creep(second, @burrow, steps - outward - across)
        and outward + across <= steps
    }
  }
}

// Whether every square that's open in `country` is open here too, and safe.
spec fn Savanna.is_safe_on(self, country: Land) -> Bool {
  every cell: Cell {
    if country.is_walkable(cell) { @land.is_walkable(cell) and @is_safe(cell) }
  }
}

// A tour of a country with only safe ground is a safe walk.
proof fn creeps_the_tour(place: Savanna, country: Land) {
  require place.is_safe_on(country)

  spec copied = Savanna { ..place, land: country }
  claim if country.is_walkable(place.start)
      and (copied.can_tour(place.roots, place.water, place.steps_allowed())
        or copied.can_tour(place.water, place.roots, place.steps_allowed())) {
    place.has_safe_walk()
  }

  prove every from: Cell {
    every to: Cell {
      every steps: Size {
        if country.can_walk(from, to, steps) { place.can_creep(from, to, steps) }
      }
    }
  } by {
    creeps(place, country, from, to, steps)
  }
}

proof fn creeps(place: Savanna, country: Land, from: Cell, to: Cell, steps: Int) {
  require place.is_safe_on(country), steps >= 0
  claim if country.can_walk(from, to, steps) { place.can_creep(from, to, steps) }
  decreases steps

  if steps == 0 { return }
  prove every via: Cell {
    if country.can_walk(from, via, steps - 1) { place.can_creep(from, via, steps - 1) }
  } by {
    creeps(place, country, from, via, steps - 1)
  }
}

// A safe walk is a walk.
proof fn walks_the_safe_walk(place: Savanna) {
  require place.has_safe_walk()
  claim place.can_tour(place.roots, place.water, place.steps_allowed())
    or place.can_tour(place.water, place.roots, place.steps_allowed())

  prove every from: Cell {
    every to: Cell {
      every steps: Size {
        if place.can_creep(from, to, steps) { place.land.can_walk(from, to, steps) }
      }
    }
  } by {
    walks(place, from, to, steps)
  }
}

proof fn walks(place: Savanna, from: Cell, to: Cell, steps: Int) {
  require steps >= 0
  claim if place.can_creep(from, to, steps) { place.land.can_walk(from, to, steps) }
  decreases steps

  if steps == 0 { return }
  prove every via: Cell {
    if place.can_creep(from, via, steps - 1) { place.land.can_walk(from, via, steps - 1) }
  } by {
    walks(place, from, via, steps - 1)
  }
}
