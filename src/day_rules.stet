// The terms in which a day's claims are written. None of this runs.
part of day

// The mother can always wait, and can walk anywhere but into thorns, off the map, or into a fight
// that she has no strength for.
pub spec fn Day.allows(self, move: Move) -> Bool {
  if @ending is not none { return false }
  :walk(direction) = move else return true
  to = @mother.neighbor(direction) else return false
  @land.at(to) is not :thorns
    and (@strength > 0 or every hunter in @hunters { hunter.at != to or not hunter.is_dangerous() })
}

// A piglet in the line holds its tail as its mother does, and one on its own keeps low.
pub spec fn Day.tail_of(self, piglet: Piglet) -> Tail {
  if piglet.place_in_line is none { :lowered } else { @tail }
}

pub spec fn Day.is_in_view(self, eye: Cell, piglet: Piglet) -> Bool {
  sight.sees(@land, eye, piglet.at, @tail_of(piglet))
}

// This is true at dawn, and each step keeps it so.
pub spec fn Day.has_true_footprints(self) -> Bool {
  every piglet in @piglets { piglet.has_true_footprints(@land) }
}

pub spec fn Day.is_alive(self, name: Name) -> Bool {
  any piglet in @piglets { piglet.name == name }
}

pub spec fn Day.is_missing(self, name: Name) -> Bool {
  @sightings.has(name) and not @sees_named(@piglets, name)
}

// Whether she's counting on every living piglet, and has a squeal for each dead one that she's
// counting on. This is true at dawn, and each step keeps it so.
pub spec fn Day.has_true_tally(self) -> Bool {
  @piglets.all_distinct(piglet => piglet.name)
    and every piglet in @piglets { @sightings.has(piglet.name) }
    and every kill in @kills { not @is_alive(kill.victim) }
    and @squeals_pending() == Name.all.count(name => @sightings.has(name) and not @is_alive(name))
}

// Whether one of the missing, if there are any, is still alive.
pub spec fn Day.misses_the_living(self) -> Bool {
  (every name: Name { not @is_missing(name) })
    or any name: Name { @is_missing(name) and @is_alive(name) }
}

// Whether a hunter is the lion of this lair, and is within her hearing and not lying there. She
// hears about twelve squares, or 150 as a squared distance. That's written out, so that a change to
// `hearing_range` is noticed.
pub spec fn Day.is_given_away(self, hunter: Hunter, lair: Cell) -> Bool {
  hunter.species is :lion
    and hunter.heading_for == lair
    and @mother.distance_squared(hunter.at) <= 150
    and (hunter.at != lair or hunter.mood is not :prowling | :resting(_))
}

// Whether the lions that she has found are the `earlier` ones, and those that are given away now.
pub spec fn Day.has_found_the_risen(self, earlier: Map<Cell, Size>) -> Bool {
  every lair: Cell {
    if not earlier.has(lair) and any hunter in @hunters { @is_given_away(hunter, lair) } {
      @found_lions.get(lair) == @steps_taken
    } else {
      @found_lions.get(lair) == earlier.get(lair)
    }
  }
}

// What stays the same while the hunters take their turns.
spec fn Day.has_same_setting(self, before: Day) -> Bool {
  @land == before.land
    and @mother == before.mother
    and @tail == before.tail
    and @steps_taken == before.steps_taken
    and @hunters.size == before.hunters.size
    and identical((@fed, @watered), (before.fed, before.watered))
    and identical(@found_lions, before.found_lions)
}

// Whether the hunter's quarry, if it has one, is the mother or one of `piglets`, and shows from
// `eye`.
pub spec fn Day.is_quarry_fair(self, hunter: Hunter, eye: Cell, piglets: [Piglet]) -> Bool {
  cell = hunter.quarry() else return true
  (cell == @mother and sight.sees(@land, eye, @mother, @tail))
    or any piglet in piglets { piglet.at == cell and @is_in_view(eye, piglet) }
}

// The same, of every hunter. `hunters` has them as they were before their turns.
pub spec fn Day.has_only_fair_quarries(self, piglets: [Piglet], hunters: [Hunter]) -> Bool {
  hunters.size == @hunters.size
    and every i in 0..hunters.size { @is_quarry_fair(@hunters[i], hunters[i].at, piglets) }
}

// Whether a hunter is retreating, or else sees none of the warthogs.
pub spec fn Day.is_blind(self, hunter: Hunter) -> Bool {
  not hunter.is_dangerous()
    or (not sight.sees(@land, hunter.at, @mother, @tail)
      and every piglet in @piglets { not @is_in_view(hunter.at, piglet) })
}

// Whether a hunter that has ended its turn idle was blind `before` it, and did just what it would
// have done in an empty country. It asks nothing of one that isn't idle.
pub spec fn Day.is_idle_fairly(self, hunter: Hunter, before: Hunter) -> Bool {
  not hunter.is_idle() or (@is_blind(before) and hunter == before.left_alone(@land))
}

// The same, of every hunter. `hunters` has them as they were before their turns.
pub spec fn Day.has_only_fair_idlers(self, hunters: [Hunter]) -> Bool {
  hunters.size == @hunters.size
    and every i in 0..hunters.size { @is_idle_fairly(@hunters[i], hunters[i]) }
}

// Whether a hunter that went from `eye` to `end` saw the piglet and reached it, away from its
// mother.
pub spec fn Day.could_take(self, piglet: Piglet, eye: Cell, end: Cell) -> Bool {
  @is_in_view(eye, piglet) and end == piglet.at and end != @mother
}

// Whether the day's piglets are `piglets`, less some that the hunters could take. `hunters` has
// them as they were before their turns.
pub spec fn Day.has_lost_only_prey(self, piglets: [Piglet], hunters: [Hunter]) -> Bool {
  hunters.size == @hunters.size
    and every piglet in @piglets { piglets.has(piglet) }
    and every piglet in piglets {
      @piglets.has(piglet)
        or any i in 0..hunters.size { @could_take(piglet, hunters[i].at, @hunters[i].at) }
    }
}

// Whether the mother sees one of `piglets` that has this name.
pub spec fn Day.sees_named(self, piglets: [Piglet], name: Name) -> Bool {
  any piglet in piglets { piglet.name == name and @is_in_view(@mother, piglet) }
}

// Whether a sighting is as it was, unless she sees that piglet. Then it may be of here and now, or
// be dropped.
pub spec fn Day.is_noted_fairly(
  self,
  name: Name,
  piglets: [Piglet],
  earlier: Map<Name, Sighting>,
) -> Bool {
  @sightings.get(name) == earlier.get(name) or any piglet in piglets {
    piglet.name == name and @is_in_view(@mother, piglet) and match @sightings.get(name) {
      some(sighting) => sighting.at == piglet.at and sighting.step == @steps_taken
      none => true
    }
  }
}

pub spec fn Day.remembers_only_the_seen(
  self,
  piglets: [Piglet],
  earlier: Map<Name, Sighting>,
) -> Bool {
  every name: Name { @is_noted_fairly(name, piglets, earlier) }
}

pub spec fn Day.is_said_to_be_dead(self, name: Name) -> Bool {
  any item in @news { item is :gave_up(names) and names.has(name) }
}

// Whether she no longer counts on a piglet, and the news says that she gave it up.
pub spec fn Day.has_given_up(self, name: Name) -> Bool {
  not @sightings.has(name) and @is_said_to_be_dead(name)
}

// The squeals that she hasn't accounted for.
pub spec fn Day.squeals_pending(self) -> Int { @kills.count(kill => @sightings.has(kill.victim)) }

pub spec fn Day.squeals_in_news(self) -> Int { @news.count(item => item is :heard_squeal) }

// Whether, in the step since `before`, she gave up all of the missing if there had been a squeal
// for each, and otherwise nobody. `piglets` has them as they were once they had moved.
pub spec fn Day.goes_by_the_squeals(self, piglets: [Piglet], before: Day) -> Bool {
  missing = Name.all.count(name => before.sightings.has(name) and not @sees_named(piglets, name))
  is_sure = before.squeals_pending() + @squeals_in_news() == missing
  every name: Name {
    if before.sightings.has(name) and not @sees_named(piglets, name) {
      @sightings.has(name) == not is_sure and @is_said_to_be_dead(name) == is_sure
    } else {
      not @is_said_to_be_dead(name)
    }
  }
}

// Whether she has drawn her conclusion from what she knew `before`, and no other.
spec fn Day.has_concluded(self, before: Day) -> Bool {
  is_sure = before.squeals_pending() == Name.all.count(name => before.is_missing(name))
  @squeals_in_news() == before.squeals_in_news() and every name: Name {
    if is_sure and before.is_missing(name) {
      @has_given_up(name)
    } else {
      @sightings.has(name) == before.sightings.has(name)
        and @is_said_to_be_dead(name) == before.is_said_to_be_dead(name)
    }
  }
}

// Whether the same piglets are missing as `before`, and each new squeal is in the news.
spec fn Day.has_only_listened(self, before: Day) -> Bool {
  @squeals_pending() - before.squeals_pending() == @squeals_in_news() - before.squeals_in_news()
    and every name: Name {
      @is_missing(name) == before.is_missing(name)
        and (before.sightings.has(name) or not @sightings.has(name))
        and @is_said_to_be_dead(name) == before.is_said_to_be_dead(name)
    }
}

// Whether the news, apart from what's in `earlier`, names only victims that she sees.
pub spec fn Day.names_only_the_seen(self, piglets: [Piglet], earlier: [News]) -> Bool {
  every item in @news {
    if item is :saw_kill(name, _) { earlier.has(item) or @sees_named(piglets, name) }
  }
}

// Whether only piglets that she sees have eaten or drunk since `before`.
pub spec fn Day.feeds_only_the_seen(self, piglets: [Piglet], before: Day) -> Bool {
  every name: Name {
    (@fed.has(name) == before.fed.has(name) and @watered.has(name) == before.watered.has(name))
      or @sees_named(piglets, name)
  }
}

// Whether, since `before`, no piglet that's out of her sight has been marked, named as a hunter's
// victim or fed. She may forget one only by giving it up, which is in the news.
pub spec fn Day.learns_only_of_the_seen(self, piglets: [Piglet], before: Day) -> Bool {
  (every name: Name {
    @is_noted_fairly(name, piglets, before.sightings) or @has_given_up(name)
  })
    and @names_only_the_seen(piglets, [])
    and @feeds_only_the_seen(piglets, before)
}

// Whether a kill is on record, and the mother has learned just what she saw or heard of it.
spec fn Day.is_told_of_kill(self, victim: Piglet, species: Species, before: Day) -> Bool {
  @kills == before.kills + [Kill { victim: victim.name, at: victim.at, species }]
    and if @is_in_view(@mother, victim) {
      @news == before.news + [:saw_kill(victim.name, species)] and not @sightings.has(victim.name)
    } else {
      @news == before.news + [:heard_squeal] and identical(@sightings, before.sightings)
    }
}

// If two hunters' turns each tell her nothing of the unseen, nor do both together.
proof fn memory_adds_up(first: Day, second: Day, third: Day) {
  require third.has_same_setting(second)
  require every piglet in second.piglets { first.piglets.has(piglet) }
  require second.remembers_only_the_seen(first.piglets, first.sightings)
  require third.remembers_only_the_seen(second.piglets, second.sightings)
  claim third.remembers_only_the_seen(first.piglets, first.sightings)
}

// A kill keeps her tally true, whether she sees it or hears it.
proof fn kill_keeps_the_tally(before: Day, after: Day, index: Size, species: Species) {
  require index < before.piglets.size and after.piglets == before.piglets.without(index)
  require after.has_same_setting(before)
  require after.is_told_of_kill(before.piglets[index], species, before)
  require every name: Name {
    name == before.piglets[index].name or after.sightings.has(name) == before.sightings.has(name)
  }

  claim if before.has_true_tally() { after.has_true_tally() and after.has_only_listened(before) }

  if not before.has_true_tally() { return }
  victim = before.piglets[index].name
  prove every name: Name {
    after.is_alive(name) == (before.is_alive(name) and name != victim)
  }

  prove before.is_alive(victim)
  count_same(
    before.kills,
    kill => before.sightings.has(kill.victim),
    kill => after.sightings.has(kill.victim),
  )
  prove after.has_true_tally()

  prove before.sees_named(before.piglets, victim)
    == before.is_in_view(before.mother, before.piglets[index])
  prove every name: Name {
    after.sees_named(after.piglets, name)
      == (before.sees_named(before.piglets, name) and name != victim)
  }
}

// She draws her conclusion twice in a step, which comes to the same as drawing it once at the end.
// `looked` is the day once the piglets have moved. The hunters turn `rested` into `listened`.
proof fn conclusions_add_up(start: Day, looked: Day, rested: Day, listened: Day, end: Day) {
  require if start.has_true_tally() {
    looked.has_true_tally()
      and looked.kills == start.kills
      and looked.squeals_in_news() == 0
      and every name: Name {
        looked.sightings.has(name) == start.sightings.has(name)
          and not looked.is_said_to_be_dead(name)
      }
  }

  require rested.has_concluded(looked)
    and rested.piglets == looked.piglets
    and rested.kills == looked.kills
  require if start.has_true_tally() {
    rested.has_true_tally() and listened.has_true_tally() and listened.has_only_listened(rested)
  }

  require end.has_concluded(listened)
  require (rested.land, rested.mother, rested.tail) == (looked.land, looked.mother, looked.tail)
  require (end.land, end.mother, end.tail) == (looked.land, looked.mother, looked.tail)
  claim if start.has_true_tally() { end.goes_by_the_squeals(looked.piglets, start) }

  if not start.has_true_tally() { return }
  prove looked.squeals_pending() == start.squeals_pending()
  prove every name: Name {
    looked.is_missing(name)
      == (start.sightings.has(name) and not end.sees_named(looked.piglets, name))
  }

  prove every name: Name {
    rested.sees_named(rested.piglets, name) == looked.sees_named(looked.piglets, name)
  }

  prove every name: Name {
    if listened.sees_named(listened.piglets, name) { listened.is_alive(name) }
  }

  if looked.squeals_pending() == Name.all.count(name => looked.is_missing(name)) {
    prove every name: Name { not listened.is_missing(name) }
    prove listened.squeals_pending() == 0
    prove end.squeals_in_news() == 0
  } else {
    prove every name: Name { listened.is_missing(name) == looked.is_missing(name) }
    prove listened.squeals_pending() == start.squeals_pending() + end.squeals_in_news()
  }
}
