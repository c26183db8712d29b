# Follow My Tail

Lead five warthog piglets through tall grass, with a raised tail that both they and the predators can see. It's a turn-based game for a terminal of at least 80 by 24, best in 256 colors.

    stet build
    tmp/main              # a random journey
    tmp/main --seed 3     # the same journey every time

## How to play
A journey is five days long. Each day, take the piglets to the roots `%%` and the water `~~`, and then to the next burrow `()` before dark. Stand on each stop and wait until they have come to your side. A piglet that misses any of the three is lost.

| Key | What it does |
|-|-|
| Arrows, WASD or HJKL | Walk a square. Walking into a hunter drives it off. |
| `.` | Wait. Piglets that are following gather around you. |
| Space | Hold your tail up or down, from your next step on. |
| Enter | At the burrow, turn in without the rest. |
| `?`, `q` | Help, quit |

A raised tail shows over four squares of long grass, to piglets and hunters alike. With it down you're hidden beyond the next square, but nobody can follow you. On short grass, everybody sees everybody for six squares. You can be seen from the bright ground, and a hunter would see you on the red.

A piglet follows your tail, or that of a sibling in the line. When it sees none, it acts on its nature:

- **Fig** and **Moss** freeze.
- **Burr** goes back three squares along its own footprints, and **Rue** goes back six.
- **Dash** heads for the place where it last saw a tail.

The head count and the map show only the piglets that you can see. For the others you get the place where you last saw them, and have to work out the rest.

A hunter that notices one of you stares for one step before it runs, so there's just time to hide. Each fight costs you a ♥, each night heals one, and a fight with none left ends the journey.

## What's proved
- When the line moves, a piglet follows exactly if it can follow its mother's tail, or that of a sibling in the line, who has to be ahead of it. It can follow only a tail that it sees, and in long grass only a raised one.
- When a piglet acts alone, a freezer stays as it is, a backtracker takes its latest footprint until its limit, and Dash takes the step that the route finder gives toward its last sighting.
- A hunter stares at, chases or pounces on only a warthog that it sees, by the same function that the piglets use. Unless it's retreating it overlooks none, and it never pounces straight from its beat.
- The head count is the number of piglets that the mother sees.
- Everything is seen from the next square, and nothing from seven away. With its tail down, an animal in long grass is seen from nowhere else.

## What's only tested
- The rest of sight: how far a raised tail shows, and what thorns and grass in between hide.
- That a day puts those rules together rightly, that the footprints, sightings and routes are right, and that nobody outruns their pace, crosses thorns or vanishes. src/rules.tests plays whole days with generated moves.
- That a piglet's tail is up just when it's following a raised one, which decides whether it's seen.
- That the screen doesn't depend on where an unseen piglet is, until the day is over.
- That every stop can be reached well before dark, when no hunter is in the way. Nothing checks that every journey can be won without a loss.
- Meals, fights, nightfall, the keys and the screens.

Indexes and arithmetic that the compiler can't prove safe are checked at run time.
