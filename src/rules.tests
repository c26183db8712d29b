// Plays whole days with generated moves, and checks the rules in NOTES.md after every step.
import random { Rng }
import ./app { App }
import ./day { Day, Move }
import ./grid { Cell, Direction }
import ./hunter { Hunter }
import ./outlook { Outlook }
import ./sight { Tail }
import ./testing/helpers { move_toward, stops, walk, walking_key }
import ./testing/models
import ./testing/screens { game, news_line, press, screen_of }
import ./testing/whole_days { Stretch, play_days }

test "she knows of a lion just from the step that leaves it up and within her hearing" (
  seed: Int,
  stretches: List<Stretch>,
) {
  // Their places in the day's list of hunters.
  var found = Set<Int>()
  play_days(seed, stretches, (before, after) => {
    if before.steps_taken == 0 { found = Set() }
    found_before = found.size
    var heard = List<Cell>()
    for index, hunter in after.hunters {
      if after.mother.distance_squared(hunter.at) > 150 { continue }
      if hunter.species is :lion and not models.is_lying_lion(hunter) { found.add(index) }
      if hunter.species is not :lion or found.has(index) { heard.push(hunter.at) }
    }

    known = Outlook.new(after)
    expect known.threats.map(threat => threat.at) == heard
    expect Set.of(known.lairs) == Set.of(found.map(index => after.hunters[index].came_from))
    expect known.has_just_found_lion == (found.size > found_before)
    if known.has_just_found_lion and after.ending is none {
      expect news_line(screen_of(after)).starts_with("A lion!") == after.news.is_empty()
    }
  })
}

// Going by the screen, where news or another lion would take the place of the line about a search.
fn is_search_over(edit state: App) -> Bool {
  said = news_line(press(edit state, ""))
  state.journey.today.news.is_empty()
    and not ["A hunter", "A lion!"].any(words => said.starts_with(words))
}

fn move_away(today: Day, from: Cell) -> Move {
  ways = today.land.within_a_step(today.mother)
  move_toward(today, ways.max_by(cell => cell.distance_squared(from)) else panic("she can wait"))
}

test "if she does as the advice on lions says, nothing that she hears runs without a stare" (
  seed: Int,
  stretches: List<Stretch>,
) {
  play_days(seed, stretches, (_, after) => {
    lair = after.found_lions.keys().last() else return
    if after.ending is not none or after.found_lions[lair] != after.steps_taken { return }
    if not after.news.is_empty() { return }
    var state = game(after)

    // If the advice is reworded, have the rest of this test do what the new words say.
    expect news_line(press(edit state, "_"))
      == "A lion! Lower your tail, creep away, and keep it down until the search is over."
    while not is_search_over(edit state) {
      state.play(move_away(state.journey.today, lair))
      if state.journey.today.news == [:too_weak_to_charge] { state.play(:wait) }
      if state.journey.today.ending is not none { return }
    }

    hidden = copy state.journey.today
    _ = press(edit state, "_.")
    raised = state.journey.today
    for index, hunter in hidden.hunters {
      if models.is_heard(hidden, hunter) { expect raised.hunters[index].mood is not :chasing(_) }
    }
  })
}

test "the screen is the same wherever a lion lies that she hasn't found" (
  seed: Int,
  stretches: List<Stretch>,
) {
  var rng = random.new(seed)
  play_days(seed, stretches, (_, after) => {
    if after.ending is not none { return }
    var other = copy after
    for edit lion in other.hunters {
      if not models.is_lying_lion(lion) or after.found_lions.has(lion.at) { continue }

      // If she could walk into it, a refused charge would give it away.
      expect not lion.at.touches(after.mother)
      lair = grid.all_cells[rng.below(grid.all_cells.size)]
      if not after.found_lions.has(lair) { lion = Hunter.lion(lair) }
    }

    if other != after and after.steps_taken % 3 == 0 {
      expect screen_of(other).runs() == screen_of(after).runs()
    }
  })
}

// Whether a step brought the time to spare beyond a walk down to 20 steps.
fn grew_late(before: Day, after: Day, walk: fn(Day) -> Size) -> Bool {
  after.daylight - after.steps_taken <= walk(after) + 20
    and before.daylight - before.steps_taken > walk(before) + 20
}

// A slow model of a march: a careful player, who presses a small letter for each step.
fn march_by_hand(edit state: App, direction: Direction) {
  loop {
    before = copy state.journey.today
    next = before.mother.neighbor(direction) else return
    if before.land.at(next) is :thorns { return }
    for hunter in before.hunters.filter(hunter => models.is_heard(before, hunter)) {
      match hunter.mood {
        :staring(_) | :chasing(_) | :stalking(_) | :searching(_) => return
        :prowling | :resting(_) => if sight.sees(before.land, hunter.at, next, state.tail) {
          return
        }
        :retreating(_) => {}
      }
    }

    _ = press(edit state, walking_key(direction))
    after = state.journey.today
    if after.ending is not none or stops(after.land).has(after.mother) { return }
    if after.strength < before.strength or after.kills.size > before.kills.size { return }
    if after.sightings.size < before.sightings.size { return }
    if grew_late(before, after, models.steps_to_finish)
        or grew_late(before, after, models.steps_home) {
      return
    }

    for index, hunter in after.hunters {
      if models.is_heard(after, hunter) and not models.is_heard(before, before.hunters[index]) {
        return
      }
    }
  }
}

// The game at this point of a day, with either tail chosen.
fn game_at(today: Day, edit rng: Rng) -> App { App { ..game(today), tail: Tail.all[rng.below(2)] } }

test "a march key does just what a careful player would with the small letter" (
  seed: Int,
  stretches: List<Stretch>,
) {
  var rng = random.new(seed)
  play_days(seed, stretches, (_, after) => {
    if after.ending is not none or rng.below(8) != 0 { return }
    direction = Direction.all[rng.below(4)]
    var state = game_at(after, edit rng)
    var model = copy state
    _ = press(edit state, walking_key(direction).upper_ascii())
    march_by_hand(edit model, direction)
    expect state == model
  })
}

test "holding a march key never gets her into a fight, or sets a hunter running at her" (
  seed: Int,
  stretches: List<Stretch>,
) {
  var rng = random.new(seed)
  play_days(seed, stretches, (_, after) => {
    if after.ending is not none or rng.below(4) != 0 { return }
    direction = Direction.all[rng.below(4)]
    var state = game_at(after, edit rng)
    for _ in 0..5 { state.march(direction) }
    today = state.journey.today
    expect today.strength == after.strength and today.ending is not some(:killed(_))

    if today.steps_taken == after.steps_taken { return }
    expect today.hunters.all(hunter => hunter.mood != :chasing(today.mother))
  })
}
