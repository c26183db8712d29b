# Follow My Tail

Lead five warthog piglets through tall grass, with a raised tail that both they and the predators can see. It's a turn-based game for a terminal of at least 80 by 24, best in 256 colors.

    stet build
    tmp/main              # a random journey
    tmp/main --seed 3     # the same journey every time

## How to play
A journey is five days long. Each day, take the piglets to the roots `%%` and the water `~~`, and then to the next burrow `()` before dark. Stand on each stop and wait until they have come to your side. A piglet that misses any of the three is lost. The clock turns red, and you're warned of the dusk, when there are only 20 steps to spare beyond the walk to the burrow by way of the stops that they still need.

| Key | What it does |
|-|-|
| Arrows, WASD or HJKL | Walk a square. Walking into a hunter drives it off. |
| Shift with any of those | March that way until something needs you. |
| `.` | Wait. Piglets that are following gather around you. |
| Space | Hold your tail up or down, from your next step on. |
| Enter | At the burrow, turn in without the rest. |
| `?`, `q` | Help, quit. Tab turns the help's page. |

A march is ordinary steps, one after another, with your tail as you've chosen it. It stops short of thorns, the map's edge and the red ground, and takes no step while a hunter on the map is marked `!` or `?`, however long you hold the key. It also stops on the roots, the water or the burrow, at news of a fight, a kill, a squeal or a giving up, when you begin to hear a hunter, when the dusk warning begins, when there are only 20 steps to spare beyond the walk straight to the burrow, and when the day ends. The next march goes on from there. It can't keep you out of sight of a lion that you haven't found.

A raised tail shows over four squares of long grass, to piglets and hunters alike. With it down you're hidden beyond the next square, but nobody can follow you. On short grass, everybody sees everybody for six squares. You can be seen from the bright ground, and a hunter would see you on the red. The red shows under you, your piglets and their "last seen" marks too. On it, a following piglet has pink letters, and one on its own has yellow.

A piglet follows your tail, or that of a sibling in the line. When it sees none, it acts on its nature:

- **Fig** and **Moss** freeze.
- **Burr** goes back three squares along its own footprints, and **Rue** goes back six.
- **Dash** heads for the place where it last saw a tail.

The head count and the map show only the piglets that you can see. For the others you get the place where you last saw them, and have to work out the rest. A kill that you don't see is only a squeal. Once there are as many squeals as missing piglets, you give them up for dead, and nothing waits for them.

A hunter that notices one of you stares for one step before it runs, so there's just time to hide. One that's already searching, marked `?`, runs with no stare. Each fight costs you a ♥, each night heals one, and a fight with none left ends the journey.

Lions `Ω` lie in wait, deep in the long grass near your way: one on days 2 to 4, and two on day 5, where the country has room for them. Each adds 20 steps to the day. You always have a way around, though a piglet that cuts a corner can still be seen. A lying lion is silent, so it isn't drawn and turns no ground red until it stirs within your hearing, most often to stare at you. Lower your tail, creep away, and keep it down until the search is over. Space takes no time, so you can check that none of you would be on red ground before you take a step with your tail up. It hunts as a hyena does, and then walks home and lies down. Once you've found it, you hear it like any hunter, and its lair `^^` is marked for the rest of the day.

## What's proved
The numbers are those of the rules in NOTES.md. The next section says what the proofs leave out.

- **Sight.** An animal is always seen from the next square, and never from beyond about six and a half. Between those, it's hidden just by thorns in the way, by any long grass if its tail is down, and by more than about four and a half squares of long grass if its tail is up. Piglets, hunters and the head count all go by this rule.
- **Following (1).** A piglet follows when it sees its mother's tail, or that of a sibling ahead of it in the line, and at no other time. In long grass, that tail has to be raised. It steers only by tails that it saw, and remembers one of those. If it can follow its mother's tail, its own move never leaves it without a tail to follow.
- **Lost piglets (2).** A piglet that isn't following acts on its nature, once in each step. One that freezes stays put, and one that backtracks goes back a footprint, until its limit. Dash takes a step along a shortest way to where it last saw a tail, if there is a way.
- **Hunters (3).** A hunter goes for the nearest warthog that it sees, unless it's retreating from a kill or a fight. Only the sight of a warthog puts it on the alert, and it pounces only if it was on the alert already. When it sees none, it keeps to its beat, stays put or goes toward where it last saw one. Warthogs that it can't see make no difference to it.
- **What the mother knows (4).** The head count is the number of piglets that she sees. Only a piglet that she sees can be fed or watered, be named as a hunter's victim, or have its "last seen" mark moved. Any other kill counts as one squeal, and its victim's mark stays, until she gives that piglet up. Apart from what the hunters and the piglets in sight do, nothing that she knows depends on where the unseen piglets are, or on which of them squealed.
- **Moving and vanishing (5).** In a step the mother and a lone piglet cover one square at most, a following piglet two, a cheetah three and other hunters two, never through thorns. A piglet vanishes only if a hunter saw it and reached its square, and its mother wasn't there.
- **Daylight (6).** Each day's country has its roots, water and burrow, and a walk by way of them all that leaves 90 steps to spare.
- **Giving up (7, 8).** She never gives up a piglet that's alive. She gives up all of the missing once there has been a squeal for each, and otherwise nobody, whoever it really was that squealed. So if any are still missing after a step, at least one of them is alive. The step's news names just those that she gives up.
- **Turning in (9).** The turn-in dialog has a warning for each piglet that would be lost, unless she knows that it's dead.
- **Hidden lions (10).** She finds a lion just when a step leaves it within her hearing and not lying in its lair, and no step makes her forget it. Until then, nothing that she knows depends on where it is, or where its lair is.
- **A lion's stare (11).** What's proved of hunters holds for lions, and a lion's lair never moves. One that's lying or walking home doesn't pounce. If it sees a warthog it stands and stares, unless it's retreating. A lying one that sees none stays lying.
- **The way around (12).** Each day's country has a walk by way of both stops to the burrow, with 90 steps to spare, on which no lion would see the mother's raised tail from its lair.
- **Marching (13, 14).** A march leaves the whole game as the same steps would, taken one at a time. It takes no step while she hears a hunter on the alert. It never steps into thorns, off the map, or into the sight of a hunter that she hears and that isn't retreating. If any of those would stop its first step, it changes nothing, and otherwise it sets off.
- **The hint (15).** It says to wait just when she sees a following piglet that needs to reach her there: a hungry one on the roots, a thirsty one on the water, or on the burrow, once everyone has eaten and drunk, one that isn't at her side.
- **Dusk.** It counts as late just when no walk to the burrow, by way of every stop that a piglet she's counting on still needs, would leave more than 20 steps to spare.

## Where the proofs stop
- They cover one step of a day, or one march, and don't rule out a panic. That the keys lead to such steps, with the tail that you chose, and change nothing else, is only tested. So is who sets out the next morning.
- They end at what the mother knows, the hint's words and the dialog's list of warnings. That the screen shows those rightly, and adds nothing until the day is over, is only tested.
- The walks in rules 6 and 12 are the mother's alone, with no prowling hunter in the way. Her piglets can leave her track and be seen by a lion, even as they gather at a stop. A journey needn't be winnable without a loss.
- Which hunters she hears is only tested, apart from the rule for hidden lions. So is that the map marks just the alerted ones `!` or `?`.
- A march pays no heed to a lion that she hasn't found. That it stops for everything else under "How to play", and goes on until then, is only tested.
- The hunters that she hears can still give an unseen piglet away, since they go to where it is. That's for the player to work out.
- Which tails a piglet steers by and remembers is proved for its own move, given the line ahead of it. That the move brings it nearer is only tested.
- The rules for hunters and lions are proved for one hunter's turn. Of a whole step, less is proved: each hunter is after a warthog that it saw, or is retreating, or saw none and did what it would have done alone. The step that ends a day is left out.
- That thorns close off no stop is checked whenever a country is made, and the program would panic if they did. The proof of rule 6 rests on that check. That it never fails is only tested.
- The walk at dusk ignores hunters, and any time spent waiting or looking for piglets. That it uses the country's own stops and daylight, and that the warning and the red clock show when it's late, is only tested.
- That night falls only when the country's daylight is used up is only tested.
- A charge could give away a lying lion that she hasn't found. That she's never beside one is only tested.
- Rule 12 would hold with no lions at all. That a lion is left out only if no square will do is only tested.

## What's only tested
src/rules.tests plays whole days with generated moves, on real savannas and in small, thorny countries. After each step it checks the rules, and compares what the mother knows with a diary of its own.

- The squares that a following piglet picks in a file or a huddle, which tail it prefers of those that it sees, and that its footprints are the way that it really came.
- That a mother who waits loses no piglet that sees her tail, and that with it up, every follower comes to her side.
- Which piglet has which nature, and how far each backtracker goes.
- How long a hunter rests and searches, and what the mother hears of it.
- That a "last seen" mark shows her latest sighting, that the map leaves out nothing that it has room for, that the red and bright ground are right, and that none of the family covers the red.
- That the turn-in dialog names no piglet that would be safe, and gives the right reason for each that wouldn't.
- That the hint asks for a stop just while a piglet that she's counting on needs it, seen or not, and what it says in place of waiting.
- When the dusk warning and the red clock show, and the walks that the warning gives, against a search of every walk.
- That the news line tells all of a step's news in 80 columns, even with five hunters.
- Which squares can be lairs, against a slow model, and that lions change nothing else of a country but its daylight.
- That a lion walks home and lies down, what the player is told of lions, that following that advice gets her a stare before anything that she hears runs, and that the evening shows them all.
- Which steps end a march and that it goes on until one does, against a slow model, and that marching never gets her into a fight.
- That all five piglets can be led home well before dark, when there are no hunters.
- Meals, fights, nightfall, the keys and the screens.

Indexes and arithmetic that the compiler can't prove safe are checked at run time.
