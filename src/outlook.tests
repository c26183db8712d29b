import ./helpers { at, day_in_long_grass, walk }

test "the head count falls when the tail drops, and comes back when it's raised" {
  var day = day_in_long_grass()
  walk(edit day, "eeeeeeee", :raised)
  expect Outlook.new(day).head_count() == 5
  walk(edit day, "ee", :lowered)
  expect Outlook.new(day).head_count() == 0 and Outlook.new(day).litter_size() == 5
  walk(edit day, "......", :raised)
  expect Outlook.new(day).head_count() == 5
}

test "a piglet that's lying low is counted from the next square" {
  var day = day_in_long_grass([:fig])
  walk(edit day, "eee", :raised)
  walk(edit day, ".", :lowered)
  expect Outlook.new(day).in_sight
    == [SeenPiglet { name: :fig, at: at(7, 8), tail: :lowered, is_following: false }]
}

test "a missing piglet is remembered where it was seen, and not where it is" {
  var day = day_in_long_grass([:rue])
  walk(edit day, "eeeeee", :raised)
  walk(edit day, "...", :lowered)
  expect day.piglets[0].at == at(7, 8)
  expect Outlook.new(day).missing
    == [MissingPiglet { name: :rue, last_seen: at(10, 8), steps_ago: 3 }]
}
