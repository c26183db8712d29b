// The hint, as the player sees it.
import random
import ./app { App }
import ./day { Day }
import ./land { Ground }
import ./piglet { Name }
import ./testing/helpers { at }
import ./testing/models
import ./testing/screens { expect_line, news_line, press, screen_of, status }
import ./testing/whole_days { Stretch, at_peace, play_days, with_random_meals }

test "on the burrow, the hint names the stops that are needed" {
  var state = App.new(0)
  expect_line(
    press(edit state, "DD"),
    110,
    "Someone still needs the roots %% and the water ~~. Enter gives up on them.",
  )

  edit today = state.journey.today
  expect today.mother == today.burrow
  stop = each("the roots %%", "the water ~~")
  if stop == "the roots %%" { today.watered.extend(Name.all) } else { today.fed.extend(Name.all) }
  expect_line(press(edit state, ""), 110, "Someone still needs {stop}. Enter gives up on them.")
}

test "on the roots, the hint says to go and look if the only follower has eaten" {
  var state = App.new(46)
  screen = press(edit state, "D_d")
  today = state.journey.today
  expect today.mother == at(13, 13) and today.mother == today.roots
  expect screen.text().contains("Head count 1 of 5")
  expect status(screen, :rue) == "following" and today.fed.has(:rue)
  expect news_line(screen) == "You see no hungry piglet following. Go and look, with your tail up."
}

test "on the water, the hint says to wait only if she sees a thirsty piglet following" {
  var together = App.new(1), alone = App.new(1)
  expect news_line(press(edit together, "DD"))
    == "Wait here until each piglet has come to your side and drunk."
  screen = press(edit alone, "ddddd_DD_")
  expect alone.journey.today.mother == alone.journey.today.water
  expect screen.text().contains("Head count 0 of 5")
  expect news_line(screen) == "You see no thirsty piglet following. Go and look, with your tail up."
}

test "on the burrow, the hint says to wait only if she sees a piglet on its way" {
  var state = App.new(0)
  alone = press(edit state, "ddddwdwdwdwdwdwdwdwdwd...dddsdsdsdsdsdsdsdsdsds..._dddddddddwd")
  expect state.journey.today.mother == state.journey.today.burrow
  expect alone.text().contains("Head count 0 of 5")
  expect news_line(alone)
    == "You see nobody else following. Go and look, or press Enter to give up on them."
  followed = press(edit state, "_.")
  expect Name.all.count(name => status(followed, name) == "following") == 3
  expect news_line(followed)
    == "Wait here for them all, fed and watered, or press Enter to give up on the rest."
}

test "the hint asks for a stop that only an unseen piglet still needs" {
  (seed, keys) = each((16, "ddddddddddddwd..dddddddd"), (81, "ddddddddddwd..dddddddd"))
  var state = App.new(seed)
  screen = press(edit state, keys)
  today = state.journey.today
  served = if seed == 16 { today.fed } else { today.watered }
  expect Name.all.filter(name => not served.has(name)) == [:dash]
  expect status(screen, :dash).starts_with("unseen")
  expect news_line(screen).starts_with("Lead them to the roots %% and the water ~~.")
}

// `is_coming` is whether she sees a following piglet that needs to reach her on this ground.
table expected_hint(ground: Ground, is_hungry: Bool, is_thirsty: Bool, is_coming: Bool) -> Str {
  :roots  | true  | _     | true  => "You dig up roots. Wait here"
  :roots  | true  | _     | false => "You see no hungry piglet following. Go and look, with your tail up."
  :water  | _     | true  | true  => "Wait here until each piglet has come to your side and drunk."
  :water  | _     | true  | false => "You see no thirsty piglet following."
  :burrow | true  | true  | _     => "Someone still needs the roots %% and the water ~~. Enter"
  :burrow | true  | false | _     => "Someone still needs the roots %%. Enter"
  :burrow | false | true  | _     => "Someone still needs the water ~~. Enter"
  :burrow | false | false | true  => "Wait here for them all"
  :burrow | false | false | false => "You see nobody else following."
  _       | true  | true  | _     => "Lead them to the roots %% and the water ~~."
  _       | true  | false | _     => "Someone still needs the roots %%, before"
  _       | false | true  | _     => "Someone still needs the water ~~, before"
  _       | false | false | _     => "Everyone has eaten and drunk."
}

test "the hint asks for just the needed stops, and says to wait just for a piglet that's coming" (
  seed: Int,
  stretches: List<Stretch>,
) {
  var rng = random.new(seed)
  grounds = Ground.all.filter(ground => ground is not :thorns)
  play_days(seed, stretches, (_, after) => {
    if after.ending is not none or after.steps_taken % 3 != 0 { return }
    var today = Day { ..with_random_meals(at_peace(after), edit rng), daylight: 1000 }
    ground = grounds[rng.below(grounds.size)]
    today.land.set(today.mother, ground)
    (is_hungry, is_thirsty) = models.needs(today)
    is_coming = today.piglets.any(piglet => {
      piglet.place_in_line is not none
        and models.shows(today, piglet, today.mother)
        and match ground {
          :roots => not today.fed.has(piglet.name)
          :water => not today.watered.has(piglet.name)
          else => not piglet.at.touches(today.mother)
        }
    })

    said = news_line(screen_of(today))
    expect said.starts_with(expected_hint(ground, is_hungry, is_thirsty, is_coming))
  })
}
