// What the mother knows, whom she gives up for dead, and that the screen tells no more than that.
import ./app { App }
import ./testing/helpers { at, day_in_long_grass, lurker, walk }
import ./testing/models
import ./testing/screens { game, in_long_grass, news_line, press, screen_of, status }
import ./testing/whole_days { Stretch, piglet_named, piglets_at_large, play_days }

test "the head count falls when the tail drops, and comes back when it's raised" {
  var day = day_in_long_grass()
  walk(edit day, "dddddddd", :raised)

  // The last of a file is following, but too far back to be seen.
  expect day.piglets.all(piglet => piglet.is_following()) and Outlook.new(day).head_count() == 4
  walk(edit day, "dd", :lowered)
  expect Outlook.new(day).head_count() == 0 and Outlook.new(day).litter().size == 5
  walk(edit day, "......", :raised)
  expect Outlook.new(day).head_count() == 5
}

test "a piglet that's lying low is counted from the next square" {
  var day = day_in_long_grass([:fig])
  walk(edit day, "ddd", :raised)
  walk(edit day, ".", :lowered)
  expect Outlook.new(day).in_sight
    == [SeenPiglet { name: :fig, at: at(7, 8), tail: :lowered, is_following: false }]
}

test "a missing piglet is remembered where it was seen, and not where it is" {
  var day = day_in_long_grass([:rue])
  walk(edit day, "dddddd", :raised)
  walk(edit day, "...", :lowered)
  expect day.piglets[0].at == at(7, 8)
  expect Outlook.new(day).missing
    == [MissingPiglet { name: :rue, last_seen: at(10, 8), steps_ago: 3 }]
}

test "the mark of a piglet that's following out of sight stays where she last saw it" {
  var day = day_in_long_grass()
  walk(edit day, "dddddddd", :raised)
  [mark] = Outlook.new(day).missing else panic("the last of the file is out of sight")
  walk(edit day, "ddd", :raised)
  expect day.piglets.all(piglet => piglet.is_following())
  expect Outlook.new(day).missing == [MissingPiglet { ..mark, steps_ago: mark.steps_ago + 3 }]
}

test "a hunter is seen from the next square, and heard from twelve" {
  var day = day_in_long_grass()
  day.hunters = [lurker(at(6, 8)), lurker(at(17, 8)), lurker(at(18, 8))]
  expect Outlook.new(day).threats == [
    Threat { at: at(6, 8), species: :leopard, alarm: :unaware, heading: none },
    Threat { at: at(17, 8), species: none, alarm: :unaware, heading: none },
  ]
}

test "the watched ground shrinks when the tail drops" {
  var day = day_in_long_grass()
  day.hunters = [lurker(at(15, 8))]
  known = Outlook.new(day)
  expect known.is_watched(at(11, 8), :raised) and not known.is_watched(at(10, 8), :raised)
  expect known.is_watched(at(14, 8), :lowered) and not known.is_watched(at(13, 8), :lowered)
}

test "the screen counts and draws only the piglets in sight" {
  var state = in_long_grass()
  together = press(edit state, "dddddddddd").text()
  expect together.contains("Head count 4 of 5") and together.contains("R!")
  scattered = press(edit state, "_ddd").text()
  expect scattered.contains("Head count 0 of 5") and scattered.contains("unseen for 3")
  expect scattered.contains("r?") and not scattered.contains("R_")
}

test "the head count includes a piglet that's in sight and on its own" {
  var state = game(day_in_long_grass([:fig]))
  screen = press(edit state, "ddd_.").text()
  expect screen.contains("Head count 1 of 1") and screen.contains("on its own")
}

test "a squeal stays beside the head count" {
  var state = in_long_grass()
  _ = press(edit state, "dddddddddd_ddd")
  fig = state.journey.today.piglets[0].at
  state.journey.today.hunters = [lurker(at(fig.x, fig.y + 1))]
  expect press(edit state, "dd").text().contains("A piglet squeals")
  expect press(edit state, "dd").text().contains("Head count 0 of 5 (1 squeal)")
}

const until_rue_and_dash_are_missing = "ddddsdsdsdsdsdsdsdsds...dwdwdwdwdwdwddww"

test "after one squeal, she gives up the one piglet that she can't see" {
  var state = App.new(85)
  unsure = press(edit state, until_rue_and_dash_are_missing)
  expect unsure.text().contains("Head count 3 of 5 (1 squeal)") and unsure.text().contains("d?")
  expect status(unsure, :rue) == "unseen for 1" and status(unsure, :dash) == "unseen for 1"
  sure = press(edit state, "d")
  expect sure.text().contains("Head count 4 of 4   Strength")
  expect status(sure, :dash) == "gone" and not sure.text().contains("d?")
  expect news_line(sure) == "You can see all the rest, so Dash must be dead."
}

test "neither the hint nor the end of the day waits for a piglet that she has given up" {
  var state = App.new(85)
  watered = press(edit state, "{until_rue_and_dash_are_missing}dwdwd..dd")
  expect news_line(watered) == "Everyone has eaten and drunk. Make for the burrow ()."
  _ = press(edit state, "ddddsdsdsdsdsdsds.")
  expect state.journey.stage() is :walking
  expect not Outlook.new(state.journey.today).is_at_her_side(:rue)
  night = press(edit state, ".")
  expect state.journey.stage() is :evening and night.text().count("safe") == 4
  expect status(night, :dash) == "lost to hyena" and night.text().contains("Dx")
}

test "a squeal that's accounted for doesn't count against the next piglet to go missing" {
  var state = App.new(45)
  unsure = press(edit state, "dddddssddddddssd_s")
  expect unsure.text().contains("Head count 0 of 5 (1 squeal)")
    and not unsure.text().contains("gone")
  sure = press(edit state, "_d")
  expect sure.text().contains("Head count 4 of 4   Strength") and status(sure, :fig) == "gone"
  later = press(edit state, "_w")
  expect later.text().contains("Head count 3 of 4   Strength")
  expect status(later, :burr) == "unseen for 1" and status(later, :fig) == "gone"
}

test "the journey ends when she has heard the last of them squeal" {
  var state = App.new(58)
  waiting = press(edit state, "dddwdwdwdwdwdwd_ddd{".".repeat(130)}")
  expect waiting.text().contains("Head count 0 of 4 (3 squeals)")
    and state.journey.stage() is :walking
  night = press(edit state, ".")
  expect state.journey.stage() is :lost
  expect night.text().contains("There's nobody left to follow your tail.")
  expect night.text().count("lost to hyena") == 5
}

test "she counts on every living piglet, and misses nobody once all of the missing are dead" (
  seed: Int,
  stretches: List<Stretch>,
) {
  play_days(seed, stretches, (_, after) => {
    known = Outlook.new(after)
    for piglet in after.piglets { expect known.litter().has(piglet.name) }
    if known.missing.is_empty() { return }
    expect known.missing.any(piglet => piglet_named(after, piglet.name) is not none)
  })
}

// Her diary: where and on which step she last saw each piglet that she believes alive.
data Diary { entries: Map<Name, (Cell, Int)> = Map(), squeals: Int = 0 }

// Crosses out the missing if there has been a squeal for each, and returns the news of it.
fn Diary.draw_conclusion(edit self, step: Int) -> List<News> {
  missing = Name.all.filter(name => @entries.get(name) is some((_, seen_on)) and seen_on < step)
  if @squeals == 0 or missing.size != @squeals { return [] }
  for name in missing { @entries.swap_remove(name) }
  @squeals = 0
  [:gave_up(missing)]
}

test "the mother knows just what she has seen and heard" (seed: Int, stretches: List<Stretch>) {
  var diary = Diary {}
  play_days(seed, stretches, (before, after) => {
    if before.steps_taken == 0 {
      diary = Diary { entries: Map.of(before.piglets, piglet => (piglet.name, (piglet.at, 0))) }
    }

    seen =
      piglets_at_large(before, after).filter(piglet => models.shows(after, piglet, after.mother))
    for piglet in seen { diary.entries[piglet.name] = (piglet.at, after.steps_taken) }

    var deaths = diary.draw_conclusion(after.steps_taken)
    for kill in after.kills[before.kills.size..] {
      if seen.any(piglet => piglet.name == kill.victim) {
        diary.entries.swap_remove(kill.victim)
        deaths.push(:saw_kill(kill.victim, kill.species))
      } else {
        diary.squeals += 1
        deaths.push(:heard_squeal)
      }
    }

    deaths += diary.draw_conclusion(after.steps_taken)

    known = Outlook.new(after)
    expect known.news.filter(item => item is not :drove_off(_)) == deaths
    expect known.squeals == diary.squeals
    expect known.in_sight
      == seen.filter(piglet => diary.entries.has(piglet.name)).map(piglet => SeenPiglet {
        name: piglet.name,
        at: piglet.at,
        tail: if piglet.place_in_line is none { :lowered } else { after.tail },
        is_following: piglet.place_in_line is not none,
      })

    expect known.missing == Name.all.filter_map(name => {
      (last_seen, step) = try diary.entries.get(name)
      if step == after.steps_taken { return none }
      some(MissingPiglet { name, last_seen, steps_ago: after.steps_taken - step })
    })
  })
}

test "the screen is the same wherever the unseen piglets are" (
  seed: Int,
  stretches: List<Stretch>,
) {
  play_days(seed, stretches, (_, after) => {
    if after.ending is not none or after.steps_taken % 5 != 0 { return }
    far_away = at(if after.mother.x < 20 { 39 } else { 0 }, 0)
    var moved = copy after
    for edit piglet in moved.piglets {
      if not after.can_see(piglet) { piglet = Piglet.new(piglet.name, far_away) }
    }

    expect screen_of(moved).runs() == screen_of(after).runs()
  })
}

test "the screen is the same whoever squealed, and counts only the piglets in sight" (
  seed: Int,
  stretches: List<Stretch>,
) {
  play_days(seed, stretches, (_, after) => {
    if after.ending is not none or not after.news.has(:heard_squeal) { return }

    // In the other day, the last of the dead lives, and another that's out of sight died instead.
    var other = copy after
    edit kill = other.kills.last_where(
      kill => not after.news.has(:saw_kill(kill.victim, kill.species))
    ) else panic("it squealed")
    (kill.at, kill.species) = (at(39, 16), if kill.species is :hyena { :leopard } else { :hyena })
    if edit other.piglets.first_where(piglet => not models.shows(after, piglet, after.mother))
        is some(piglet) {
      swap(edit piglet.name, edit kill.victim)
    }

    shown = screen_of(after)
    expect screen_of(other).runs() == shown.runs()
    expect screen_of(other, :confirm_turn_in).runs() == screen_of(after, :confirm_turn_in).runs()
    count = after.piglets.count(piglet => models.shows(after, piglet, after.mother))
    expect shown.text().lines()[0].contains("Head count {count} of")
  })
}
