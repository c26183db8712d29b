# Notes

## Open questions about the spec
- Can a piglet follow a lowered tail? The spec only rules that out in long grass. Here it can, when both animals are on open ground and in plain view of each other.
- The spec doesn't say how a game ends. Here it's a journey of a few days, each from one burrow to the next by way of roots and water, and the score is the number of piglets left.

## Rules that must always hold
1. A piglet follows only a tail that it can see right now: mine, or that of a sibling who is following mine. In long grass, that tail has to be raised.
2. A piglet that sees no tail does what its nature says and nothing else, so I can work out where it went.
3. Hunters see by the same rule as we do. They never go after a warthog that they couldn't see.
4. The head count is the piglets that I can see, and the screen never gives away one that I can't.
5. Nobody outruns their pace or walks through thorns, and no piglet vanishes unless a hunter reached it.
6. Every day's roots, water and burrow can be reached before dark.
