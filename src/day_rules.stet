// The terms in which a day's claims are written. None of this runs.
part of day

// The mother can always wait, and can walk anywhere but into thorns, off the map, or into a fight
// that she has no strength for.
pub spec fn Day.allows(self, move: Move) -> Bool {
  if @ending is not none { return false }
  :walk(direction) = move else return true
  to = @mother.neighbor(direction) else return false
  @land.at(to) is not :thorns
    and (@strength > 0 or every hunter in @hunters { hunter.at != to or not hunter.is_dangerous() })
}

// A piglet in the line holds its tail as its mother does, and one on its own keeps low.
pub spec fn Day.tail_of(self, piglet: Piglet) -> Tail {
  if piglet.place_in_line is none { :lowered } else { @tail }
}

pub spec fn Day.is_in_view(self, eye: Cell, piglet: Piglet) -> Bool {
  sight.sees(@land, eye, piglet.at, @tail_of(piglet))
}

// This is true at dawn, and each step keeps it so.
pub spec fn Day.has_true_footprints(self) -> Bool {
  every piglet in @piglets { piglet.has_true_footprints(@land) }
}

pub spec fn Day.is_alive(self, name: Name) -> Bool {
  any piglet in @piglets { piglet.name == name }
}

pub spec fn Day.is_missing(self, name: Name) -> Bool {
  @sightings.has(name) and not @sees_named(@piglets, name)
}

// Whether she's counting on every living piglet, and has a squeal for each dead one that she's
// counting on. This is true at dawn, and each step keeps it so.
pub spec fn Day.has_true_tally(self) -> Bool {
  @piglets.all_distinct(piglet => piglet.name)
    and every piglet in @piglets { @sightings.has(piglet.name) }
    and every kill in @kills { not @is_alive(kill.victim) }
    and @kills.count(kill => @sightings.has(kill.victim))
      == Name.all.count(name => @sightings.has(name) and not @is_alive(name))
}

// Whether one of the missing, if there are any, is still alive.
pub spec fn Day.misses_the_living(self) -> Bool {
  (every name: Name { not @is_missing(name) })
    or any name: Name { @is_missing(name) and @is_alive(name) }
}

// What stays the same while the hunters take their turns.
spec fn Day.has_same_setting(self, before: Day) -> Bool {
  @land == before.land
    and @mother == before.mother
    and @tail == before.tail
    and @steps_taken == before.steps_taken
    and @hunters.size == before.hunters.size
    and identical((@fed, @watered), (before.fed, before.watered))
}

// Whether the hunter's quarry, if it has one, is the mother or one of `piglets`, and shows from
// `eye`.
pub spec fn Day.is_quarry_fair(self, hunter: Hunter, eye: Cell, piglets: [Piglet]) -> Bool {
  cell = hunter.quarry() else return true
  (cell == @mother and sight.sees(@land, eye, @mother, @tail))
    or any piglet in piglets { piglet.at == cell and @is_in_view(eye, piglet) }
}

// Whether a hunter is retreating, or else sees none of the warthogs.
pub spec fn Day.is_blind(self, hunter: Hunter) -> Bool {
  not hunter.is_dangerous()
    or (not sight.sees(@land, hunter.at, @mother, @tail)
      and every piglet in @piglets { not @is_in_view(hunter.at, piglet) })
}

// Whether a hunter that went from `eye` to `end` saw the piglet and reached it, away from its
// mother.
pub spec fn Day.could_take(self, piglet: Piglet, eye: Cell, end: Cell) -> Bool {
  @is_in_view(eye, piglet) and end == piglet.at and end != @mother
}

// Whether the day's piglets are `piglets`, less some that the hunters could take. `hunters` has
// them as they were before their turns.
pub spec fn Day.has_lost_only_prey(self, piglets: [Piglet], hunters: [Hunter]) -> Bool {
  hunters.size == @hunters.size
    and every piglet in @piglets { piglets.has(piglet) }
    and every piglet in piglets {
      @piglets.has(piglet)
        or any i in 0..hunters.size { @could_take(piglet, hunters[i].at, @hunters[i].at) }
    }
}

// Whether the mother sees one of `piglets` that has this name.
pub spec fn Day.sees_named(self, piglets: [Piglet], name: Name) -> Bool {
  any piglet in piglets { piglet.name == name and @is_in_view(@mother, piglet) }
}

// Whether a sighting is as it was, unless she sees that piglet. Then it may be of here and now, or
// be dropped.
pub spec fn Day.is_noted_fairly(
  self,
  name: Name,
  piglets: [Piglet],
  earlier: Map<Name, Sighting>,
) -> Bool {
  @sightings.get(name) == earlier.get(name) or any piglet in piglets {
    piglet.name == name and @is_in_view(@mother, piglet) and match @sightings.get(name) {
      some(sighting) => sighting.at == piglet.at and sighting.step == @steps_taken
      none => true
    }
  }
}

pub spec fn Day.remembers_only_the_seen(
  self,
  piglets: [Piglet],
  earlier: Map<Name, Sighting>,
) -> Bool {
  every name: Name { @is_noted_fairly(name, piglets, earlier) }
}

// Whether she no longer counts on a piglet, and the news says that she gave it up.
pub spec fn Day.has_given_up(self, name: Name) -> Bool {
  not @sightings.has(name) and any item in @news { item is :gave_up(names) and names.has(name) }
}

// Whether the news, apart from what's in `earlier`, names only victims that she sees.
pub spec fn Day.names_only_the_seen(self, piglets: [Piglet], earlier: [News]) -> Bool {
  every item in @news {
    if item is :saw_kill(name, _) { earlier.has(item) or @sees_named(piglets, name) }
  }
}

// Whether only piglets that she sees have eaten or drunk since `before`.
pub spec fn Day.feeds_only_the_seen(self, piglets: [Piglet], before: Day) -> Bool {
  every name: Name {
    (@fed.has(name) == before.fed.has(name) and @watered.has(name) == before.watered.has(name))
      or @sees_named(piglets, name)
  }
}

// Whether a kill is on record, and the mother has learned just what she saw or heard of it.
spec fn Day.is_told_of_kill(self, victim: Piglet, species: Species, before: Day) -> Bool {
  @kills == before.kills + [Kill { victim: victim.name, at: victim.at, species }]
    and if @is_in_view(@mother, victim) {
      @news == before.news + [:saw_kill(victim.name, species)] and not @sightings.has(victim.name)
    } else {
      @news == before.news + [:heard_squeal] and identical(@sightings, before.sightings)
    }
}

// If two hunters' turns each tell her nothing of the unseen, nor do both together.
proof fn memory_adds_up(first: Day, second: Day, third: Day) {
  require third.has_same_setting(second)
  require every piglet in second.piglets { first.piglets.has(piglet) }
  require second.remembers_only_the_seen(first.piglets, first.sightings)
  require third.remembers_only_the_seen(second.piglets, second.sightings)
  claim third.remembers_only_the_seen(first.piglets, first.sightings)
}

// A kill keeps her tally true, whether she forgets the victim or not.
proof fn kill_keeps_the_tally(before: Day, after: Day, index: Size) {
  require index < before.piglets.size and after.piglets == before.piglets.without(index)
  require after.kills.size == before.kills.size + 1
  require after.kills == before.kills + [after.kills[before.kills.size]]
  require after.kills[before.kills.size].victim == before.piglets[index].name
  require every name: Name {
    name == before.piglets[index].name or after.sightings.has(name) == before.sightings.has(name)
  }

  claim if before.has_true_tally() { after.has_true_tally() }

  if not before.has_true_tally() { return }
  victim = before.piglets[index].name
  prove every name: Name {
    after.is_alive(name) == (before.is_alive(name) and name != victim)
  }

  prove before.is_alive(victim)
  count_same(
    before.kills,
    kill => before.sightings.has(kill.victim),
    kill => after.sightings.has(kill.victim),
  )
}
