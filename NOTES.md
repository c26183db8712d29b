# Notes

## Open questions about the spec
None.

## Rules that must always hold
1. A piglet follows only a tail that it can see right now: mine, or that of a sibling who is following mine. In long grass, that tail has to be raised.
2. A piglet that sees no tail does what its nature says and nothing else, so I can work out where it went.
3. Hunters see by the same rule as we do. They never go after a warthog that they haven't seen.
4. The head count is the piglets that I can see, and the screen never shows one that I can't. Only what the other animals do can hint at it.
5. Nobody outruns their pace or walks through thorns, and no piglet vanishes unless a hunter reached it.
6. Every day's roots, water and burrow can be reached before dark.
7. She never gives up a piglet that's alive.
8. Whether she gives anyone up depends only on what she has seen, and on how many squeals she has heard.
9. No piglet is lost by turning in unless the dialog named it, or she already knew that it was dead.

## Other rules
- Each step goes in this order: the mother moves, the piglets all look and then move, those beside her eat or drink, and the hunters act. Walking into thorns or off the map takes no time.
- A lowered tail can be followed when both animals are on open ground and in plain view of each other.
- Piglets in the line hold their tails as their mother does. One on its own keeps low.
- A following piglet that has fallen behind trots two squares in a step. One on its own moves one at most.
- A following piglet squeezes past the rest of the line, and shares a square if it can't get nearer any other way. It goes on sharing while no free square beside her is within two steps. It would rather stand still than lose sight of every tail, so with her tail down, long grass can keep it from her side.
- The fifth piglet of a file is too far back to be seen in long grass, so the head count is often 4 of 5 with nobody lost.
- Dash's last sighting is the tail nearest the front of the line that it could see, which may be a sibling's. A backtracker's count starts again whenever it sees a tail.
- An animal's own square doesn't block its view, so one at the edge of the long grass sees out without being seen.
- The mother knows the lie of the land. She hears hunters within about twelve squares, and knows their place, heading and mood. She doesn't hear piglets, apart from a squeal when one is killed out of sight, and the squeal doesn't say which.
- She hears a hunter even while it's after a piglet that she can't see, so it may hint at where that piglet is, or at who squealed. That's for the player to work out.
- A piglet is missing if she's counting on it and can't see it. When there are as many squeals as missing piglets, she gives them all up for dead. She works this out after the piglets move, before any meal, and again after the hunters act. With fewer squeals she counts on them all.
- Giving a piglet up is like seeing it killed: it leaves the head count's total, the map, the hints and the dialog, the roster says "gone", and the day doesn't wait for it. If none is left, the journey ends. Its squeal leaves the header, and never counts against another piglet.
- The news line names the piglets that she gives up, along with the step's other news, in fewer words if there's a lot. A step that ends the day shows the evening instead, which has no news line and says what killed each one.
- A hunter goes for the nearest warthog that it sees, and the mother shields any piglet on her own square. Of piglets that share a square, it takes one that it saw. Hyenas and leopards run two squares in a step. Cheetahs run three, and prowl two.
- A hunter that's already searching runs without staring first. One that loses a chase walks to where it last saw its prey.
- After a kill or a fight, a hunter ignores everything for 16 steps. With no strength left, the mother can't charge.
- A day lasts 90 steps longer than the shortest walk that takes its stops from west to east. It ends by itself, before the hunters' turn, once every piglet that she believes alive is beside her at the burrow, fed and watered. If night falls while she's anywhere but on the burrow, the journey is lost.
- The hint asks for a stop while any piglet that she's counting on still needs it, seen or not.
- The dusk warning begins when there are 20 steps to spare beyond the walk to the burrow. It takes the hint's place, and gives way to news or an alerted hunter.
- A square of the map has room for two letters: the mother's first, then hunters', then piglets'. The head count and the roster include the rest. An animal covers the "last seen" marks on its square.
- Once the day is over, the map shows the piglets that she couldn't see, and where each kill was.
- A journey is five days, and is scored by the piglets that are left. It needn't be winnable without a loss, so no country is thrown out for being too hard.
- A day's country depends only on the seed and the day's number. Nothing is saved.
