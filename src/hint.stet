// The hint, which has the news line when nothing is more urgent.
import ./outlook { Outlook, SeenPiglet }

// What the family still has to do today.
pub fn text(known: Outlook) -> Text {
  // It says to wait just when she sees a following piglet that needs to reach her there.
  claim result.contains("Wait")
    == any piglet in known.in_sight { piglet.is_following and needs_to_reach_her(known, piglet) }

  followers = known.in_sight.filter(piglet => piglet.is_following)
  match (known.land.at(known.mother), known.needed_stops()) {
    (:roots, :roots | :both) => if followers.any(piglet => not known.fed.has(piglet.name)) {
      "You dig up roots. Wait here until each piglet has come to your side and eaten."
    } else {
      "You see no hungry piglet following. Go and look, with your tail up."
    }
    (:water, :water | :both) => if followers.any(piglet => not known.watered.has(piglet.name)) {
      "Wait here until each piglet has come to your side and drunk."
    } else {
      "You see no thirsty piglet following. Go and look, with your tail up."
    }
    (:burrow, :neither) => if followers.any(piglet => not piglet.at.touches(known.mother)) {
      "Wait here for them all, fed and watered, or press Enter to give up on the rest."
    } else {
      "You see nobody else following. Go and look, or press Enter to give up on them."
    }
    (:burrow, :both) => "Someone still needs the roots %% and the water ~~. Enter gives up on them."
    (:burrow, :roots) => "Someone still needs the roots %%. Enter gives up on them."
    (:burrow, :water) => "Someone still needs the water ~~. Enter gives up on them."
    (_, :both) => "Lead them to the roots %% and the water ~~. Hunters can see the red ground."
    (_, :roots) => "Someone still needs the roots %%, before you make for the burrow ()."
    (_, :water) => "Someone still needs the water ~~, before you make for the burrow ()."
    (_, :neither) => "Everyone has eaten and drunk. Make for the burrow ()."
  }
}

// Whether a piglet would get something by coming to her side: its meal, its drink, or a place in
// the burrow once everyone has had both.
spec fn needs_to_reach_her(known: Outlook, piglet: SeenPiglet) -> Bool {
  match known.land.at(known.mother) {
    :roots => not known.fed.has(piglet.name)
    :water => not known.watered.has(piglet.name)
    :burrow => not piglet.at.touches(known.mother)
      and every name in known.litter() { known.fed.has(name) and known.watered.has(name) }
    :long_grass | :short_grass | :thorns => false
  }
}
