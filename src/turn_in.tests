// The dialog that says who would be lost by turning in.
import random
import ./app { App }
import ./testing/helpers { at, visit }
import ./testing/screens { in_long_grass, press, screen_of }
import ./testing/whole_days { Stretch, play_days, with_random_meals }

test "turning in early says who would be lost, and asks first" {
  var state = in_long_grass()
  expect not press(edit state, "\r").text().contains("Turn in")
  for stop in [at(15, 2), at(37, 8)] { visit(edit state.journey.today, stop) }
  before = copy state
  expect press(edit state, "\r").text().contains("Fig hasn't drunk, and will be lost.")
  _ = press(edit state, "a._n")
  expect state == before
  expect press(edit state, "\ry").text().count("too thirsty") == 5
}

test "turning in warns of the piglets that are in sight, but not at her side" {
  var state = App.new(83)
  arrived = press(edit state, "dddddddddddwdwd...dddsdsdsdsdsdsdsdsds...dddddddwdwdwdwd")
  expect arrived.text().contains("Head count 5 of 5")
  dialog = press(edit state, "\r")
  for name in ["Fig", "Burr", "Rue"] {
    expect dialog.text().contains("{name} isn't here, and will be lost.")
  }

  expect dialog.text().count("will be lost") == 3
  _ = press(edit state, "y")
  expect state.journey.survivors() == [:moss, :dash]
}

test "the turn-in dialog names just the piglets that would be lost, and says why" (
  seed: Int,
  stretches: List<Stretch>,
) {
  var rng = random.new(seed)
  play_days(seed, stretches, (_, after) => {
    if after.ending is not none or after.steps_taken % 3 != 0 { return }

    // The burrow is put wherever she is, so that the piglets are caught in every formation.
    var today = Day { ..with_random_meals(after, edit rng), burrow: after.mother }
    dialog = screen_of(today, :confirm_turn_in).text()
    today.turn_in()
    warnings = Name.all.filter_map(name => {
      reason = match try today.fate(name) {
        :safe => return none
        :killed(_) if not after.sightings.has(name) => return none
        :killed(_) | :left_out => "isn't here"
        :hungry => "hasn't eaten"
        :thirsty => "hasn't drunk"
      }

      some("{name.title} {reason}, and will be lost.")
    })

    for warning in warnings { expect dialog.contains(warning) }
    expect dialog.count("will be lost") == warnings.size
  })
}
