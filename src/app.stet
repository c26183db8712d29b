// The state of the interface, and what the player can do to it.
import ./day { Move }
import ./grid { Direction }
import ./journey { Journey }
import ./march
import ./outlook { Outlook }
import ./sight { Tail }

// A random seed is kept short, so that it's easy to pass on.
const random_seeds = 1_000_000

// Something that covers the game, and takes the keys until it's closed.
pub type Overlay = help | more_help | confirm_turn_in | confirm_quit

pub data App {
  journey: Journey,
  // The player's choice for the next step. Nobody sees it until that step is taken, so changing it
  // costs no time.
  tail: Tail = :raised,
  overlay: Overlay? = none,
}

pub fn random_seed() -> Int { Random.below(random_seeds) }

pub fn App.new(seed: Int) -> App { App { journey: Journey.new(seed) } }

pub fn App.flip_tail(edit self) {
  @tail = if @tail is :raised { :lowered } else { :raised }
}

pub fn App.play(edit self, move: Move) { @journey.today.play(move, @tail) }

// Takes ordinary steps one way, until something needs the player.
pub fn App.march(edit self, direction: Direction) {
  while march.may_step(Outlook.new(@journey.today), direction, @tail) {
    before = copy @journey.today
    @play(:walk(direction))
    if march.is_last_step(before, @journey.today) { return }
  }
}

// With everyone safe she turns in by herself, so to do it by hand is to give up on somebody.
pub fn App.ask_to_turn_in(edit self) {
  if @journey.today.mother == @journey.today.burrow { @overlay = :confirm_turn_in }
}

pub fn App.start_next_day(edit self) {
  // allow(slow-guard): it runs once a day, over five piglets
  @journey.sleep()
  @tail = :raised
}
