# Notes

## Open questions about the spec
None.

## Rules that must always hold
1. A piglet follows only a tail that it can see right now: mine, or that of a sibling who is following mine. In long grass, that tail has to be raised.
2. A piglet that sees no tail does what its nature says and nothing else, so I can work out where it went.
3. Hunters see by the same rule as we do. They never go after a warthog that they haven't seen.
4. The head count is the piglets that I can see, and the screen never shows one that I can't. Only what the other animals do can hint at it.
5. Nobody outruns their pace or walks through thorns, and no piglet vanishes unless a hunter reached it.
6. Every day's roots, water and burrow can be reached before dark.
7. She never gives up a piglet that's alive.
8. Whether she gives anyone up depends only on what she has seen, and on how many squeals she has heard.
9. No piglet is lost by turning in unless the dialog named it, or she already knew that it was dead.
10. While a lion that she hasn't found lies in its lair, nothing on the daytime screen depends on where that lair is.
11. Lions see by the same rule as everyone. One that's lying or walking home always gives a step's stare before it runs.
12. Every day has a walk from the start, by way of both stops, to the burrow, on which no lion in its lair would see her raised tail, and which leaves 90 steps to spare.
13. A march leaves the game exactly as the same steps would, taken one key at a time.
14. However long I hold a march key down, she takes no step while the map shows a hunter on the alert.
15. The hint says to wait only when I can see a following piglet that needs to reach me there.

## Other rules
- Each step goes in this order: the mother moves, the piglets all look and then move, those beside her eat or drink, and the hunters act, with the lions last. Walking into thorns or off the map takes no time.
- A march is ordinary steps in one direction, with her tail as chosen. Before each, including the first, she stops if thorns, the map's edge or red ground is next, or if a hunter that she hears is marked `!` or `?`. That holds even if another animal's letter covers the mark. She goes by the red ground alone, so she can march into the sight of a lion that she hasn't found. A march of no steps changes nothing, not even the news line.
- A march also stops after a step that does any of these, and the next march may go on from there:
  - It ends on the roots, the water or the burrow, whether or not anyone needs them.
  - It brings news of a fight, a kill, a squeal or a giving up.
  - It leaves her hearing a hunter that she didn't hear just before it, even if another has gone out of hearing. Finding a lion counts.
  - It begins the dusk warning, even if other news covers it.
  - It brings the time to spare beyond the walk to the burrow alone down to 20 steps or fewer.
  - It ends the day.
- The march keys do nothing in the help, a dialog or the evening.
- A lowered tail can be followed when both animals are on open ground and in plain view of each other.
- Piglets in the line hold their tails as their mother does. One on its own keeps low.
- A following piglet that has fallen behind trots two squares in a step. One on its own moves one at most.
- A following piglet squeezes past the rest of the line, and shares a square if it can't get nearer any other way. It goes on sharing while no free square beside her is within two steps. It would rather stand still than lose sight of every tail, so with her tail down, long grass can keep it from her side.
- The fifth piglet of a file is too far back to be seen in long grass, so the head count is often 4 of 5 with nobody lost.
- Dash's last sighting is the tail nearest the front of the line that it could see, which may be a sibling's. A backtracker's count starts again whenever it sees a tail.
- An animal's own square doesn't block its view, so one at the edge of the long grass sees out without being seen.
- The mother knows the lie of the land. She hears hunters within about twelve squares, apart from lions that she hasn't found, and knows their place, heading and mood. She doesn't hear piglets, apart from a squeal when one is killed out of sight, and the squeal doesn't say which.
- She hears a hunter even while it's after a piglet that she can't see, so it may hint at where that piglet is, or at who squealed. That's for the player to work out.
- A piglet is missing if she's counting on it and can't see it. When there are as many squeals as missing piglets, she gives them all up for dead. She works this out after the piglets move, before any meal, and again after the hunters act. With fewer squeals she counts on them all.
- Giving a piglet up is like seeing it killed: it leaves the head count's total, the map, the hints and the dialog, the roster says "gone", and the day doesn't wait for it. If none is left, the journey ends. Its squeal leaves the header, and never counts against another piglet.
- The news line names the piglets that she gives up, along with the step's other news, in fewer words if there's a lot. Where four or five hunters leave no room even for those, it lists the killers and then their victims in the same order, and counts the squeals. A step that ends the day shows the evening instead, which has no news line and says what killed each one.
- A hunter goes for the nearest warthog that it sees, and the mother shields any piglet on her own square. Of piglets that share a square, it takes one that it saw. Hyenas, leopards and lions run two squares in a step. Cheetahs run three, and prowl two.
- A hunter that loses a chase walks to where it last saw its prey.
- After a kill or a fight, a hunter ignores everything for 16 steps. With no strength left, the mother can't charge.
- Day 1 has no lion, days 2 to 4 have one, and day 5 has two. Lairs are drawn after the land and the other hunters, one at a time, and a lion is left out if no square will do. The first isn't chosen to leave room for another, so day 5 often has only one. A lair has to meet all of these:
  - It and the eight squares around it are long grass, so it's never on the map's edge, and there's no short grass within two squares each way.
  - From it, a lion can't see a raised tail on or next to the start, the roots, the water or the burrow.
  - It can see one on some square, clear of thorns, of the straight lines that join those four from west to east.
  - It's at least ten squares from any other lair, in a straight line.
  - It leaves the walk in rule 12, with the stops in either order, in the daylight that this lion and any earlier one give.
- A lion begins the day lying in its lair, and hunts as a hyena does. Where a hyena would go back to its beat, it walks home a square a step, and lies down. After a kill or a fight it heads for its lair, and it isn't lying while it's still ignoring everything, even there.
- She finds a lion if, at the end of a step, it's within her hearing and isn't lying in its lair. Until then it isn't drawn, turns no ground red and raises no alarm. For the rest of the day she hears it as she does any hunter, even while it lies.
- A found lion's lair is marked however far off she is. The mark covers her track, is red or bright as the ground is, and is covered by an animal or a "last seen" mark.
- Until the day's first step, the hint gives way to the number of lions, if there are any. The warning that she has found one gives way only to the step's news.
- A day lasts 90 steps longer than the shortest walk that takes its stops from west to east, and 20 more for each lion that's there. It ends by itself, before the hunters' turn, once every piglet that she believes alive is beside her at the burrow, fed and watered. If night falls while she's anywhere but on the burrow, the journey is lost.
- A stop is needed while any piglet that she's counting on, seen or not, hasn't had it. The hint asks for just the needed stops, and on the burrow it adds that Enter gives up on the piglets that need them.
- On the roots or the water, while that stop is needed, the hint says to wait if she sees a following piglet that needs it. On the burrow, with no stop needed, it says to wait if she sees a following piglet that isn't at her side. Otherwise, in both, it says to go and look.
- The dusk warning and the red clock show whenever there are 20 steps or fewer to spare beyond the shortest walk to the burrow by way of every needed stop, in either order. That walk ignores hunters, and any waiting. With a stop needed, the warning gives it beside the walk to the burrow alone, or on the burrow, beside the choice of turning in. It takes the hint's place, and gives way to news or an alerted hunter.
- A square of the map has room for two letters: the mother's first, then hunters', then piglets'. The head count and the roster include the rest. An animal covers the "last seen" marks on its square.
- Red ground shows under the mother, piglets and "last seen" marks, even where they share a square, and in the evening too. It's the square's red, for the mother's tail, whoever is on it. Hunters and the marks of kills keep their own colors, so a grey hunter covers red ground.
- Once the day is over, the map shows the piglets that she couldn't see, where each kill was, and every lion and lair. A kill's mark covers a lair, and the ground is red only for the hunters that she hears.
- A journey is five days, and is scored by the piglets that are left. It needn't be winnable without a loss, so no country is thrown out for being too hard.
- A day's country depends only on the seed and the day's number. Nothing is saved.
