// What the dialog warns of, before she turns in without some of the piglets.
import ./day { Day }
import ./outlook { Outlook }
import ./piglet { Name }

// A line for each piglet that would be lost if the day ended now.
pub fn warnings(known: Outlook) -> List<Text> {
  claim every name in known.litter() {
    (known.is_at_her_side(name) and known.fed.has(name) and known.watered.has(name))
      or is_warned_of(result, name)
  }

  known.litter().filter_map(name => {
    if not known.is_at_her_side(name) { return some("{name.title} isn't here, and will be lost.") }
    if not known.fed.has(name) { return some("{name.title} hasn't eaten, and will be lost.") }
    if not known.watered.has(name) { return some("{name.title} hasn't drunk, and will be lost.") }
    none
  })
}

// The dialog has a line for each piglet that's lost by turning in, unless she knew that it was
// dead. Nothing calls this: its claim is the proof.
pub fn warns_of_every_loss(today: Day, name: Name) -> ProofOnly<Bool> {
  claim if today.has_true_tally() and today.ending is none and today.mother == today.burrow {
    result
  }

  known = Outlook.new(today)
  lines = warnings(known)
  var night = copy today
  night.turn_in()
  fate = night.fate(name) else return proof_only(true)
  prove if known.is_at_her_side(name) {
    any piglet in today.piglets { piglet.name == name and piglet.at.touches(today.mother) }
  }

  // She's counting on every piglet that isn't known to be dead, so it's warned of unless it's well.
  prove if today.has_true_tally() and fate is not :killed(_) { today.sightings.has(name) }
  prove if today.sightings.has(name) { known.litter().has(name) }
  prove if today.has_true_tally() and known.is_at_her_side(name) { fate is not :killed(_) }
  prove if night.ending == :in_burrow and known.is_at_her_side(name) { fate is not :left_out }

  is_known_dead = fate is :killed(_) and not today.sightings.has(name)
  proof_only(fate is :safe or is_known_dead or is_warned_of(lines, name))
}

spec fn is_warned_of(lines: [Text], name: Name) -> Bool {
  lines.has("{name.title} isn't here, and will be lost.")
    or lines.has("{name.title} hasn't eaten, and will be lost.")
    or lines.has("{name.title} hasn't drunk, and will be lost.")
}
