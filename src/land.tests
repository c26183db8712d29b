import ./testing/helpers { Patch, Spot, at, land_of, land_with }

test "thorns and the edge can't be walked into" {
  land = land_of([".#"])
  expect land.step(at(0, 0), each(Direction.north, Direction.east, Direction.west)) is none
  expect land.step(at(0, 0), :south) == at(0, 1)
}

test "a route goes around thorns" {
  land = land_of([".#.", ".#.", "..."])
  expect land.routes_to(at(2, 0)).steps_from(at(0, 0)) == 6
  expect land.walk_length(at(0, 0), at(2, 0)) == 6
  expect land.step_toward(at(0, 0), at(2, 0)) == at(0, 1)
}

test "of two equally short ways, the straighter is taken" {
  expect Land.new().step_toward(at(5, 5), at(6, 9)) == at(5, 6)
  expect Land.new().step_toward(at(5, 5), at(9, 6)) == at(6, 5)
}

test "there's no route out of a closed corner" {
  land = land_of([".#", "#."])
  expect land.routes_to(at(5, 5)).steps_from(at(0, 0)) is none
  expect land.find_walk_length(at(0, 0), at(5, 5)) is none
  expect land.step_toward(at(0, 0), at(5, 5)) == at(0, 0)
}

test "walking a route takes as many steps as it says" (patches: List<Patch>, from: Spot, to: Spot) {
  land = land_with(patches, :long_grass)
  var here = from.cell()
  steps = land.routes_to(to.cell()).steps_from(here) else return
  expect steps >= here.steps_to(to.cell())
  if not land.is_walkable(to.cell()) { return }
  for _ in 0..steps {
    next = land.step_toward(here, to.cell())
    expect next.steps_to(here) == 1 and land.is_walkable(next)
    here = next
  }

  expect here == to.cell()
}
