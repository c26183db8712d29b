// What the map draws on each square, and in which colors, by day and in the evening.
import ./app { App }
import ./hunter { Hunter, Prey, Species }
import ./piglet { Name }
import ./testing/helpers { Patch, Spot, at, day_in_long_grass, land_with, lurker }
import ./testing/models
import ./testing/screens {
  first_map_row, game, in_long_grass, is_red, news_line, press, red_ground, screen_of, square,
  squares, status, style_at,
}
import ./testing/whole_days { Stretch, play_days }

test "the ground is red just where a hunter would notice her" (
  patches: List<Patch>,
  eye: Spot,
  tail: Tail,
  is_leaving: Bool,
) {
  var today = day_in_long_grass()
  today.land = land_with(patches, each(:long_grass, :short_grass))
  today.hunters = [lurker(eye.cell())]
  if is_leaving { today.hunters[0].retreat() }
  known = Outlook.new(today)
  for cell in grid.all_cells.filter(cell => cell.distance_squared(eye.cell()) < 64) {
    var hunter = Hunter { ..today.hunters[0], heading_for: eye.cell() }
    _ = hunter.act(today.land, [Prey { at: cell, tail }])
    expect (shade_at(known, cell, tail) is :watched) == (hunter.quarry() == cell)
  }
}

test "the ground is bright where she can be seen from, and not where she can see" {
  // She's at the edge of the long grass, at (5, 8).
  var today = day_in_long_grass()
  for x in 6..=8 { today.land.set(at(x, 8), :short_grass) }
  known = Outlook.new(today)
  expect shade_at(known, at(8, 8), :lowered) is :unlit
    and shade_at(known, at(8, 8), :raised) is :lit
}

// A screen with nothing but the map. The rest can't be drawn if thorns have closed off the burrow.
fn drawn(today: Day, tail: Tail) -> Frame {
  var map = Frame.new((80, 17)), screen = Frame.new((80, 24))
  draw(edit map, Outlook.new(today), tail)
  screen.put_frame(0, first_map_row, map)
  screen
}

test "a stop is red while a hunter watches it" {
  var today = day_in_long_grass()
  today.land.set(at(8, 8), each(Ground.roots, Ground.water, Ground.burrow))
  expect not is_red(style_at(drawn(today, :raised), at(8, 8)))
  today.hunters = [lurker(at(11, 8))]
  expect is_red(style_at(drawn(today, :raised), at(8, 8)))
}

test "ground of every kind is drawn red just where a hunter would see her" (
  patches: List<Patch>,
  eye: Spot,
  tail: Tail,
) {
  var today = day_in_long_grass([])
  today.land = land_with(patches, each(Ground.all.filter(ground => ground is not :thorns)))
  today.hunters = [lurker(eye.cell())]
  red = red_ground(drawn(today, tail))
  for cell in grid.all_cells.filter(cell => cell.distance_squared(eye.cell()) < 64) {
    if cell == eye.cell() or not today.land.is_walkable(cell) { continue }
    expect red.has(cell) == sight.sees(today.land, eye.cell(), cell, tail)
  }
}

// The letters of the family that are on red ground.
fn family_on_red(screen: Frame, today: Day) -> List<Text> {
  family = [today.mother] + today.piglets.map(piglet => piglet.at)
  family.filter(cell => red_ground(screen).has(cell)).map(cell => square(screen, cell)).sorted()
}

test "red ground shows under the piglets, for the tail that she has chosen" {
  var state = App.new(5)
  raised = press(edit state, "DD")
  expect state.journey.today.mother == at(18, 5)
  expect square(raised, at(17, 5)) == "R!" and square(raised, at(16, 5)) == "F!"
  expect family_on_red(raised, state.journey.today) == ["F!", "R!"]
  lowered = press(edit state, "_")
  expect family_on_red(lowered, state.journey.today).is_empty()
}

test "on red ground, a following piglet, one on its own and a hunter each have their own colors" {
  var today = day_in_long_grass([:fig, :moss])
  today.land = land_with([], each(:long_grass, :short_grass))
  today.hunters = [lurker(at(5, 10))]
  (today.piglets[0].at, today.piglets[1].at) = (at(4, 8), at(6, 8))
  today.piglets[1].place_in_line = none
  frame = drawn(today, :raised)
  (following, alone, hunter) =
    (style_at(frame, at(4, 8)), style_at(frame, at(6, 8)), style_at(frame, at(5, 10)))
  expect is_red(following) and is_red(alone)

  // The piglets are pink and yellow, and the hunter is white on a brighter red.
  expect (following.color, alone.color, hunter.color)
    == (:numbered(213), :numbered(226), :numbered(231))
  expect hunter == palette.hunter and not is_red(hunter)
}

test "a hunter shows as a rustle, which turns on a raised tail" {
  var state = in_long_grass()
  state.journey.today.hunters = [lurker(at(11, 8))]
  expect square(press(edit state, ""), at(11, 8)) == "* "
  spotted = press(edit state, "dd").text()
  expect spotted.contains("*!") and spotted.contains("A hunter has seen one of you!")
  fought = press(edit state, "dd").text()
  expect fought.contains("You drive off the leopard") and fought.contains("Strength ♥·")
}

test "a prowling hunter shows which way it's going" {
  var state = in_long_grass()
  state.journey.today.hunters = [Hunter.new(:hyena, at(14, 8), at(14, 0))]
  expect press(edit state, "").text().contains("*↑")
}

test "a piglet on its mother's square is drawn beside her" {
  var state = in_long_grass()
  expect press(edit state, "ddddd...._....").text().contains("@D")
}

test "two piglets that were last seen on one square both have a mark there" {
  // With the tail down, Rue backs away from her side, and Dash runs up to the same square.
  var state = in_long_grass()
  expect square(press(edit state, "dddddddddd_.....dd"), at(14, 8)) == "rd"
}

test "the evening shows both of the piglets that lie on one square" {
  var state = in_long_grass()
  night = press(edit state, "dddddddddd_{".".repeat(140)}")
  expect state.journey.today.piglets.count(piglet => piglet.at == at(8, 8)) == 2
  expect square(night, at(8, 8)) == "BR"
}

test "in the evening, the place of a kill doesn't hide the mother" {
  var state = game(day_in_long_grass([:fig]))
  state.journey.today.hunters = [lurker(at(2, 7))]
  _ = press(edit state, "..")
  state.journey.today.hunters = []
  state.journey.today.mother = state.journey.today.kills[0].at
  expect press(edit state, "").text().contains("@F")
}

// Each letter has to be on its square, which has room for two.
fn expect_on_map(shown: Frame, letters: [(Cell, Char)]) {
  for (cell, letter) in letters {
    if letters.count(other => other.0 == cell) <= 2 {
      expect square(shown, cell).contains("{letter}")
    }
  }
}

fn initial(title: Str) -> Char { Char(title.bytes[0]) }

fn letter_for(species: Species?) -> Char {
  match species {
    some(:lion) => 'Ω'
    some(other) => initial(other.title)
    none => '*'
  }
}

test "the map leaves out nothing that she knows, and in the evening nothing that happened" (
  seed: Int,
  stretches: List<Stretch>,
) {
  play_days(seed, stretches, (_, after) => {
    if after.ending is not none or after.steps_taken % 5 != 0 { return }
    known = Outlook.new(after)
    adults =
      [(after.mother, '@')] + known.threats.map(threat => (threat.at, letter_for(threat.species)))

    animals = adults + known.in_sight.map(piglet => (piglet.at, initial(piglet.name.title)))
    marks = known.missing
      .filter(piglet => not animals.any(animal => animal.0 == piglet.last_seen))
      .map(piglet => (piglet.last_seen, initial(piglet.name.title).lower_ascii()))
    expect_on_map(screen_of(after), animals + marks + uncovered(known.lairs, animals + marks))

    piglets = after.piglets.map(piglet => (piglet.at, initial(piglet.name.title)))
    kills = after.kills.map(kill => (kill.at, initial(kill.victim.title)))
    lions = after.hunters.filter(hunter => hunter.species is :lion)
    others = Outlook.new(Day {
      ..after,
      hunters: after.hunters.filter(hunter => hunter.species is not :lion),
    }).threats

    figures = [(after.mother, '@')]
      + others.map(threat => (threat.at, letter_for(threat.species)))
      + lions.map(lion => (lion.at, 'Ω'))
      + piglets
      + kills
    lairs = uncovered(lions.map(lion => lion.came_from), figures + marks)
    expect_on_map(screen_of(Day { ..after, ending: :benighted }), figures + lairs)
  })
}

// The marks of the lairs that have nothing else on their squares.
fn uncovered(lairs: [Cell], figures: [(Cell, Char)]) -> List<(Cell, Char)> {
  lairs.filter(lair => not figures.any(figure => figure.0 == lair)).map(lair => (lair, '^'))
}

fn is_red_ground(today: Day, cell: Cell, tail: Tail) -> Bool {
  today.land.is_walkable(cell) and today.hunters.any(hunter => {
    models.is_heard(today, hunter)
      and hunter.mood is not :retreating(_)
      and sight.sees(today.land, hunter.at, cell, tail)
  })
}

// Checks both halves of every square. Where there's a hunter or a kill, which have colors of their
// own, it checks just the letters of the family.
fn expect_true_red(today: Day, tail: Tail) {
  var state = App { ..game(today), tail }
  map = squares(press(edit state, ""))
  family = ['@'] + today.piglets.map(piglet => initial(piglet.name.title))
  covered = today.hunters.map(hunter => hunter.at) + today.kills.map(kill => kill.at)
  for cell in grid.all_cells {
    is_watched = is_red_ground(today, cell, tail)
    for half in map[cell.index()] {
      if covered.has(cell) and not family.has(half.letter) { continue }
      expect is_red(half.style) == is_watched
    }
  }
}

test "a square shows red just where a hunter that she hears would see her, whichever of us is on it" (
  seed: Int,
  stretches: List<Stretch>,
) {
  play_days(seed, stretches, (_, after) => {
    if after.ending is not none or after.steps_taken % 5 != 0 { return }
    for tail in Tail.all { expect_true_red(after, tail) }
    expect_true_red(Day { ..after, ending: :benighted }, after.tail)
  })
}

test "the map shows the last 20 squares of her track, under the piglets" {
  var state = App.new(0)
  screen = press(edit state, "DD")
  today = state.journey.today
  expect today.mother == at(37, 12) and today.track.has(at(16, 12))
  for x in 17..=31 { expect square(screen, at(x, 12)) == "::" }
  for x in 32..=36 { expect square(screen, at(x, 12)).ends_with("!") }
  expect today.land.at(at(16, 12)) is :long_grass | :short_grass
  expect look(today.land.at(at(16, 12))).glyphs.has(square(screen, at(16, 12)))
}

test "a grey hunter covers the red of a square that another hunter watches" {
  var state = App.new(0)
  night = press(edit state, "ddddwdwdwdwdwdwdwdwdwd...dddsdsdsdsdsdsdsdsdsds...dddddddddwd.._.")
  expect Name.all.all(name => status(night, name) == "safe") and state.tail is :lowered
  morning = press(edit state, "\r").text()
  expect morning.contains("Day 2 of 5") and morning.contains("TAIL UP")
  screen = press(edit state, "...DSwww")
  today = state.journey.today
  expect today.mother == at(23, 4) and news_line(screen) == "The lion carries off Rue."
  expect square(screen, at(23, 7)) == "*~" and style_at(screen, at(23, 7)) == palette.leaving
  expect is_red_ground(today, at(23, 7), :raised)
  expect red_ground(screen).has(at(22, 7)) and red_ground(screen).has(at(24, 7))
}
