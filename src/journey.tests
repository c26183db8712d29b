// How one day leads to the next, and how a journey ends.
import ./testing/helpers { finish_day, stops, visit }

test "a journey is won after five days" {
  var journey = Journey.new(1)
  for number in 1..=4 {
    expect journey.day_number == number and journey.stage() is :walking
    finish_day(edit journey.today)
    expect journey.stage() is :evening
    journey.sleep()
  }

  finish_day(edit journey.today)
  expect journey.stage() is :won and journey.survivors() == Name.all
}

test "only the survivors set out in the morning, and one wound has healed" {
  var journey = Journey.new(1)
  finish_day(edit journey.today)
  journey.today.fed.retain(name => name is not :rue)
  journey.today.strength = 0
  journey.sleep()
  expect journey.today.piglets.map(piglet => piglet.name) == [:fig, :moss, :burr, :dash]
  expect journey.today.strength == 1 and journey.today.fed.is_empty()
}

test "it's lost when no piglet comes through a day" {
  var journey = Journey.new(1)
  journey.today.hunters = []
  visit(edit journey.today, journey.today.burrow)
  journey.today.turn_in()
  expect journey.stage() is :lost
}

test "each day has its own country, which the seed decides" {
  expect dawn(7, 2, Name.all, 2).land == dawn(7, 2, [:fig], 0).land
  expect dawn(7, 2, Name.all, 2).land != dawn(7, 3, Name.all, 2).land
}

test "day 1 has no lion, days 2 to 4 have one, and day 5 has two" {
  days = List.filled_by(5, i => dawn(0, i + 1, Name.all, 2))
  expect days.map(today => today.hunters.map(hunter => hunter.species.name).join(" ")) == [
    "hyena",
    "cheetah lion",
    "hyena leopard lion",
    "cheetah hyena lion",
    "cheetah leopard hyena lion lion",
  ]
}

test "the lairs don't depend on how the earlier days went" (seed: Int, number: DayNumber) {
  expect dawn(seed, number, Name.all, 2).hunters == dawn(seed, number, [:fig], 0).hunters
}

test "a mother who walks straight on with her tail up loses most of her piglets" {
  var survivors = 0
  for seed in 0..10 {
    var trip = Journey.new(seed)
    loop {
      for stop in stops(trip.today.land) { visit(edit trip.today, stop) }
      trip.today.turn_in()
      if trip.stage() is not :evening { break }
      trip.sleep()
    }

    expect trip.stage() is :won | :lost
    survivors += trip.survivors().size
  }

  expect survivors <= 5
}
