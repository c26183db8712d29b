// The state of the interface, and what the player can do to it.
import ./day { Day, Move }
import ./sight { Tail }

// `tail` is the player's choice for the next step. Nobody sees it until that step is taken, so
// changing it costs no time.
pub data App { today: Day, tail: Tail = :raised }

pub fn App.flip_tail(edit self) {
  @tail = if @tail is :raised { :lowered } else { :raised }
}

pub fn App.play(edit self, move: Move) { @today.play(move, @tail) }
