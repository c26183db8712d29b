// The state of the interface, and what the player can do to it.
import ./day { Move }
import ./grid { Direction }
import ./journey { Journey }
import ./march
import ./sight { Tail }

// A random seed is kept short, so that it's easy to pass on.
const random_seeds = 1_000_000

// Something that covers the game, and takes the keys until it's closed.
pub type Overlay = help | more_help | confirm_turn_in | confirm_quit

pub data App {
  journey: Journey,
  // The player's choice for the next step. Nobody sees it until that step is taken, so changing it
  // costs no time.
  tail: Tail = :raised,
  overlay: Overlay? = none,
}

pub fn random_seed() -> Int { Random.below(random_seeds) }

pub fn App.new(seed: Int) -> App { App { journey: Journey.new(seed) } }

pub fn App.flip_tail(edit self) {
  @tail = if @tail is :raised { :lowered } else { :raised }
}

pub fn App.play(edit self, move: Move) { @journey.today.play(move, @tail) }

// Takes ordinary steps one way, until something needs the player.
pub fn App.march(edit self, direction: Direction) {
  // It leaves the game as one press of the walking key for each of its steps would.
  claim identical(self, (old self).after_walking(direction, App.play.calls.size))

  // She takes no step while a hunter that she hears is on the alert, or into the sight of one.
  claim before App.play(state, _) { march.is_calm(state.journey.today) }
  claim before App.play(state, move) { march.is_unseen_step(state.journey.today, move, state.tail) }

  // Nothing else keeps her from setting off, and if she doesn't, nothing changes.
  claim if march.is_calm(old @journey.today)
      and march.is_unseen_step(old @journey.today, :walk(direction), old @tail) {
    App.play called
  } else {
    identical(self, old self)
  }

  while march.may_step(@journey.today, direction, @tail) {
    before = copy @journey.today
    @play(:walk(direction))
    if march.is_last_step(before, @journey.today) { return }
  }
}

// The game after this many presses of a walking key.
spec fn App.after_walking(self, direction: Direction, presses: Int) -> App {
  if presses <= 0 { return self }
  @after_walking(direction, presses - 1).after_playing(:walk(direction))
}

// The game after one move, for claims to name.
fn App.after_playing(self, move: Move) -> App {
  var state = copy self
  state.play(move)
  state
}

// With everyone safe she turns in by herself, so to do it by hand is to give up on somebody.
pub fn App.ask_to_turn_in(edit self) {
  if @journey.today.mother == @journey.today.burrow { @overlay = :confirm_turn_in }
}

pub fn App.start_next_day(edit self) {
  // allow(slow-guard): it runs once a day, over five piglets
  @journey.sleep()
  @tail = :raised
}
