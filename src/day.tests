import ./helpers { at, day_in_long_grass, lurker, walk }

// The mother is at (15, 8), and Fig, Moss, Burr, Rue and Dash are in a file to the west of her.
fn on_the_march() -> Day {
  var day = day_in_long_grass()
  walk(edit day, "eeeeeeeeee", :raised)
  day.piglets.sort_by(piglet => -piglet.at.x)
  for place, name in Name.all { day.piglets[place].name = name }
  expect day.piglets.map(piglet => Int(piglet.at.x)) == [14, 13, 12, 11, 10]
  day
}

test "walking into thorns takes no time, and shows no tail" {
  var day = day_in_long_grass()
  day.land.set(at(6, 8), :thorns)
  before = copy day
  walk(edit day, "e", :lowered)
  expect day == before
}

test "a piglet's raised tail gives it away, though its mother is out of range" {
  var day = on_the_march()
  day.hunters = [lurker(at(9, 4))]
  walk(edit day, "e", :raised)
  expect day.hunters[0].quarry() == at(11, 8)
}

test "with the tail down, a hunter two squares away notices nobody" {
  var day = on_the_march()
  day.hunters = [lurker(at(13, 6))]
  walk(edit day, "..........", :lowered)
  expect day.hunters[0].mood is :resting(_) and day.piglets.size == 5
}

test "a hunter takes one piglet and leaves, and the mother knows if she saw it" {
  var day = on_the_march()
  day.hunters = [lurker(at(13, 10))]
  walk(edit day, "ee", :raised)
  expect day.news == [:saw_kill(:rue, :leopard)]
  expect day.piglets.size == 4 and day.sightings.size == 4
  walk(edit day, "eeeee", :raised)
  expect day.piglets.size == 4
}

test "of a kill that's out of sight, she only hears a squeal" {
  var day = on_the_march()
  day.hunters = [lurker(at(13, 9))]
  walk(edit day, "ee", :lowered)
  expect day.news == [:heard_squeal] and day.kills[0].victim is :moss
  expect day.piglets.size == 4 and day.sightings.size == 5
}

test "a charge drives a hunter off, and costs strength" {
  var day = on_the_march()
  day.hunters = [lurker(at(16, 8))]
  walk(edit day, "e", :raised)
  expect day.news == [:drove_off(:leopard)] and day.strength == 1
  expect not day.hunters[0].is_dangerous()
}

test "she fights off a hunter that reaches her, while she has the strength" {
  var day = day_in_long_grass([])
  day.hunters = [lurker(at(7, 8))]
  day.strength = 1
  walk(edit day, "..", :raised)
  expect day.strength == 0 and day.ending is none
  day.hunters = [lurker(at(7, 8))]
  walk(edit day, "..", :raised)
  expect day.ending == :killed(:leopard)
}

test "with no strength left, a charge is refused" {
  var day = on_the_march()
  (day.hunters, day.strength) = ([lurker(at(16, 8))], 0)
  before = copy day
  walk(edit day, "e", :raised)
  expect day == Day { ..before, news: [:too_weak_to_charge] }
}
