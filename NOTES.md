# Notes

## Open questions about the spec
None.

## Rules that must always hold
1. A piglet follows only a tail that it can see right now: mine, or that of a sibling who is following mine. In long grass, that tail has to be raised.
2. A piglet that sees no tail does what its nature says and nothing else, so I can work out where it went.
3. Hunters, lions included, see by the same rule as we do. They never go after a warthog that they haven't seen.
4. The head count is the piglets that I can see, and the daytime screen never shows one that I can't. Only what the other animals do can hint at it.
5. Nobody outruns their pace or walks through thorns, and no piglet vanishes unless a hunter reached it.
6. Every day has a walk from the start, by way of the roots and the water, to the burrow, which leaves 90 steps to spare before dark, and on which no lion in its lair would see my raised tail.
7. I never give up a piglet that's alive. Whether I give anyone up depends only on what I have seen, and on how many squeals I have heard.
8. No piglet is lost by turning in unless the dialog named it, or I already knew that it was dead.
9. While a lion that I haven't found lies in its lair, nothing on the daytime screen depends on where that lair is.
10. A lion that's lying or walking home always gives a step's stare before it runs.
11. A march leaves the game exactly as the same steps would, taken one key at a time.
12. However long I hold a march key down, I take no step while the map has a hunter on the alert, even if another animal's letter covers its mark.
13. The hint says to wait just when I can see a following piglet that needs to reach me there: a hungry one on the roots, a thirsty one on the water, or on the burrow, with no stop needed, one that isn't at my side.

## Other rules
These are the ones that neither SPEC.md nor README.md gives.

### Steps and days
- Each step goes in this order: the mother moves, the piglets all look and then move, those beside her eat or drink, and the hunters act, with the lions last. Walking into thorns or off the map takes no time.
- A day lasts 90 steps longer than the shortest walk that takes its stops from west to east, before any lions. It ends by itself, before the hunters' turn, once every piglet that she's counting on is beside her at the burrow, fed and watered. If she's counting on none, the journey ends.
- A day's country depends only on the seed and the day's number, and none is thrown out for being too hard.

### Sight and piglets
- An animal always shows from the next square, and never from beyond about six and a half in a straight line. A raised tail shows over about four and a half squares of long grass, and any long grass hides a lowered one.
- An animal's own square doesn't block its view, so one at the edge of the long grass sees out without being seen.
- A lowered tail can be followed when both animals are on open ground and in plain view of each other.
- Piglets in the line hold their tails as their mother does. One on its own keeps low.
- A following piglet that has fallen behind trots two squares in a step. One on its own moves one at most.
- A following piglet squeezes past the rest of the line, and shares a square if it can't get nearer any other way. It goes on sharing while no free square beside her is within two steps. It would rather stand still than lose sight of every tail, so with her tail down, long grass can keep it from her side.
- The fifth piglet of a file is too far back to be seen in long grass, so the head count is often 4 of 5 with nobody lost.
- Dash's last sighting is the tail nearest the front of the line that it could see, which may be a sibling's. It goes there by a shortest way. A backtracker's count starts again whenever it sees a tail.

### Hunters
- A hunter goes for the nearest warthog that it sees, and the mother shields any piglet on her own square. Of piglets that share a square, it takes one that it saw. Hyenas, leopards and lions run two squares in a step. Cheetahs run three, and prowl two.
- A hunter that loses a chase walks to where it last saw its prey.
- After a kill or a fight, a hunter ignores everything for 16 steps. With no strength left, the mother can't charge, and trying takes no time.
- A lion walks home a square a step. After a kill or a fight it heads for its lair, and it isn't lying while it's still ignoring everything, even there.
- Lairs are drawn after the land and the other hunters, one at a time, and a lion is left out if no square will do. The first isn't chosen to leave room for another, so day 5 often has only one. A lair has to meet all of these:
  - It and the eight squares around it are long grass, so it's never on the map's edge, and there's no short grass within two squares each way.
  - From it, a lion can't see a raised tail on or next to the start, the roots, the water or the burrow.
  - It can see one on some square, clear of thorns, of the straight lines that join those four from west to east.
  - It's at least ten squares from any other lair, in a straight line.
  - It leaves the walk in rule 6, with the stops in either order, in the daylight that this lion and any earlier one give.

### What the mother knows
- She knows the lie of the land. She hears hunters within about twelve squares, and knows their place, heading and mood, even while one is after a piglet that she can't see. She hears nothing of a piglet but its squeal.
- She finds a lion at the end of a step. Until then it raises no alarm, and after that she hears it even while it lies.
- She works out whom to give up after the piglets move, before any meal, and again after the hunters act.
- Giving a piglet up is like seeing it killed: it leaves the head count's total, the map, the hints and the dialog, and the roster says "gone". Its squeal leaves the header, and never counts against another piglet.

### Marching
- A march of no steps changes nothing, not even the news line. The march keys do nothing in the help, a dialog or the evening.
- A march stops on the roots, the water or the burrow even if nobody needs them, and when the dusk warning begins even if other news covers it. It stops for a newly heard hunter even if another has gone out of hearing, and finding a lion counts.

### The news line
- It shows the first of these that there is: a refused charge, the step's news, the warning that she has just found a lion, a hunter on the alert, the dusk warning, the number of lions until the day's first step, and the hint.
- The step's news names the piglets that she gives up, in fewer words if there's a lot. Where four or five hunters leave no room even for those, it lists the killers and then their victims in the same order, and counts the squeals.
- A stop is needed while any piglet that she's counting on, seen or not, hasn't had it. The hint asks for just the needed stops, and on the burrow it adds that Enter gives up on the piglets that need them. On a needed stop, or on the burrow with none needed, it says to go and look unless it says to wait.
- With a stop needed, the dusk warning gives the walk by way of the stops, in the shorter order, beside the walk to the burrow alone. On the burrow, it gives it beside the choice of turning in.

### The map
- A square has room for two letters: the mother's first, then hunters', then piglets'. The head count and the roster include the rest. An animal covers the "last seen" marks on its square.
- A square is red for the mother's tail, whoever is on it.
- A found lion's lair is marked however far off she is. The mark covers her track, is red or bright as the ground is, and is covered by an animal or a "last seen" mark.
- A step that ends the day shows the evening, which has no news line and says what killed each piglet. Its map adds the piglets that she couldn't see, where each kill was, and every lion and lair. A kill's mark keeps its own colors and covers a lair. The ground is red as by day, only for the hunters that she hears.
