import ./testing/helpers { at, day_in_long_grass, lurker, walk }

test "the head count falls when the tail drops, and comes back when it's raised" {
  var day = day_in_long_grass()
  walk(edit day, "dddddddd", :raised)

  // The last of a file is following, but too far back to be seen.
  expect day.piglets.all(piglet => piglet.is_following()) and Outlook.new(day).head_count() == 4
  walk(edit day, "dd", :lowered)
  expect Outlook.new(day).head_count() == 0 and Outlook.new(day).litter().size == 5
  walk(edit day, "......", :raised)
  expect Outlook.new(day).head_count() == 5
}

test "a piglet that's lying low is counted from the next square" {
  var day = day_in_long_grass([:fig])
  walk(edit day, "ddd", :raised)
  walk(edit day, ".", :lowered)
  expect Outlook.new(day).in_sight
    == [SeenPiglet { name: :fig, at: at(7, 8), tail: :lowered, is_following: false }]
}

test "a missing piglet is remembered where it was seen, and not where it is" {
  var day = day_in_long_grass([:rue])
  walk(edit day, "dddddd", :raised)
  walk(edit day, "...", :lowered)
  expect day.piglets[0].at == at(7, 8)
  expect Outlook.new(day).missing
    == [MissingPiglet { name: :rue, last_seen: at(10, 8), steps_ago: 3 }]
}

test "the mark of a piglet that's following out of sight stays where she last saw it" {
  var day = day_in_long_grass()
  walk(edit day, "dddddddd", :raised)
  [mark] = Outlook.new(day).missing else panic("the last of the file is out of sight")
  walk(edit day, "ddd", :raised)
  expect day.piglets.all(piglet => piglet.is_following())
  expect Outlook.new(day).missing == [MissingPiglet { ..mark, steps_ago: mark.steps_ago + 3 }]
}

test "a hunter is seen from the next square, and heard from twelve" {
  var day = day_in_long_grass()
  day.hunters = [lurker(at(6, 8)), lurker(at(17, 8)), lurker(at(18, 8))]
  expect Outlook.new(day).threats == [
    Threat { at: at(6, 8), species: :leopard, alarm: :unaware, heading: none },
    Threat { at: at(17, 8), species: none, alarm: :unaware, heading: none },
  ]
}

test "the watched ground shrinks when the tail drops" {
  var day = day_in_long_grass()
  day.hunters = [lurker(at(15, 8))]
  known = Outlook.new(day)
  expect known.is_watched(at(11, 8), :raised) and not known.is_watched(at(10, 8), :raised)
  expect known.is_watched(at(14, 8), :lowered) and not known.is_watched(at(13, 8), :lowered)
}
