# Follow My Tail

Lead five warthog piglets through tall grass, with a raised tail that both they and the predators can see. It's a turn-based game for a terminal of at least 80 by 24, best in 256 colors.

    stet build
    tmp/main              # a random journey
    tmp/main --seed 3     # the same journey every time

## How to play
A journey is five days long. Each day, take the piglets to the roots `%%` and the water `~~`, and then to the next burrow `()` before dark. Stand on each stop and wait until they have come to your side. A piglet that misses any of the three is lost.

| Key | What it does |
|-|-|
| Arrows, WASD or HJKL | Walk a square. Walking into a hunter drives it off. |
| Shift with any of those | March that way until something needs you. |
| `.` | Wait. Piglets that are following gather around you. |
| Space | Hold your tail up or down, from your next step on. |
| Enter | At the burrow, turn in without the rest. |
| `?`, `q` | Help, quit. Tab turns the help's page. |

A march is ordinary steps, one after another, with your tail as you've chosen it. It stops short of thorns, the map's edge and the red ground, and takes no step while a hunter on the map is marked `!` or `?`, however long you hold the key. It also stops on the roots, the water or the burrow, at news of a fight, a kill, a squeal or a giving up, when you begin to hear a hunter, when the dusk warning begins, and when the day ends. The next march goes on from there. It can't keep you out of sight of a lion that you haven't found.

A raised tail shows over four squares of long grass, to piglets and hunters alike. With it down you're hidden beyond the next square, but nobody can follow you. On short grass, everybody sees everybody for six squares. You can be seen from the bright ground, and a hunter would see you on the red.

A piglet follows your tail, or that of a sibling in the line. When it sees none, it acts on its nature:

- **Fig** and **Moss** freeze.
- **Burr** goes back three squares along its own footprints, and **Rue** goes back six.
- **Dash** heads for the place where it last saw a tail.

The head count and the map show only the piglets that you can see. For the others you get the place where you last saw them, and have to work out the rest. A kill that you don't see is only a squeal. Once there are as many squeals as missing piglets, you give them up for dead, and nothing waits for them.

A hunter that notices one of you stares for one step before it runs, so there's just time to hide. Each fight costs you a ♥, each night heals one, and a fight with none left ends the journey.

Lions `Ω` lie in wait, deep in the long grass near your way: one on days 2 to 4, and two on day 5, where the country has room for them. Each adds 20 steps to the day, and there's always a way around. A lying lion is silent, so it isn't drawn and turns no ground red until it stirs within your hearing, most often to stare at you. Lower your tail, and creep off the red ground before you raise it. It hunts as a hyena does, and then walks home and lies down. Once you've found it, you hear it like any hunter, and its lair `^^` is marked for the rest of the day.

## What's proved
These hold for every call that returns. The numbers are those of the rules in NOTES.md.

- **Sight.** Everything is seen from the next square, and nothing from beyond about six and a half. Between those, thorns on the line of sight hide anything, any long grass hides a lowered tail, and more than about four and a half squares of it hide a raised one. Nothing else hides an animal. Piglets, hunters and the head count all go by this rule.
- **Following (1).** In each step, a piglet follows exactly if it can follow its mother's tail, or that of a sibling in the line, who has to be ahead of it. It can follow just the tails that it sees, and in long grass only raised ones. Its move is worked out from the tails that it saw and no other, and the one that it remembers is one that it saw. If it sees its mother's tail, its move never leaves it without a tail to follow.
- **Lost piglets (2).** Every other piglet acts on its nature, once. A freezer stays as it is, and a backtracker takes its latest footprint until its limit. Dash takes a step along a shortest way to its last sighting, if there is a way.
- **Hunters (3).** A hunter goes for the nearest warthog that it sees, by that warthog's own tail, and overlooks none unless it's retreating. Only the sight of a warthog puts it on the alert, and it never pounces before that. With no quarry it keeps to its beat, stays put or goes toward where it last saw one, and warthogs that it can't see make no difference to it.
- **What the mother knows (4).** The head count is the number of piglets that she sees. A step moves a "last seen" mark, names a hunter's victim or gives a meal only for a piglet that she sees. Any other kill counts as one squeal until she gives its victim up, and nothing else removes an unseen piglet's mark. With the hunters and the piglets in sight as they are, her outlook, which the screen is drawn from, is the same wherever the unseen piglets are, and whichever of the missing it was that squealed.
- **Moving and vanishing (5).** In a step the mother and a lone piglet cover one square at most, a following piglet two, a cheetah three and other hunters two, never through thorns. A piglet vanishes in a step only if a hunter saw it and reached its square, and its mother wasn't there.
- **Daylight (6).** Each country has its roots, water and burrow, and a walk by way of them all that leaves 90 steps to spare.
- **Giving up (7, 8).** From each dawn, and after every step, she's counting on every piglet that's alive. And after a step, if any are missing, at least one of them is alive. In a step she gives up all of the missing if there has been a squeal for each, and otherwise nobody, whoever it really was that squealed. The step's news names just those that she gives up.
- **Turning in (9).** The turn-in dialog's list has a warning for each piglet that would be lost, unless she knows that it's dead.
- **Hidden lions (10).** A step finds just the lions that it leaves within her hearing and not lying in their lairs, and she forgets none. Her outlook is the same wherever a lion that she hasn't found is, and wherever its lair is.
- **A lion's stare (11).** What's proved of hunters holds for lions. In its turn, a lion keeps its lair. One that's lying or walking home doesn't pounce, and stands and stares if it sees a warthog. A lying one that sees none stays lying.
- **The way around (12).** Each country has a walk from the start, by way of both stops, to the burrow, that leaves 90 steps to spare, and on no square of which a lion would see a raised tail from its lair.
- **Marching (13, 14).** A march leaves the whole game as walking that way a step at a time would. It takes no step while a hunter that she hears is staring, chasing, stalking or searching, and none into thorns, off the map, or onto a square where one that she hears would see her, unless it's retreating. If none of those is in the way it sets off, and otherwise it changes nothing.

## Where the proofs stop
- They cover one step of a day, or one march. That the keys lead to such steps and change nothing else, and who sets out the next morning, are only tested.
- They end at the outlook, and at the dialog's list of warnings. That the screen shows it rightly and adds nothing, until the day is over, is only tested.
- The hunters that she hears can still give an unseen piglet away, since they go to where it is. That's for the player to work out.
- Which tails a piglet goes by and remembers is proved for its own move, given the line ahead of it. That the move brings it nearer is only tested.
- The hunters' claims are proved for one hunter's turn. For a whole step, they say only that each has its eyes on a warthog that it saw, or is retreating, or saw none and did what it would in an empty country. They don't say even that of the step that ends a day.
- That thorns close off no stop is checked whenever a country is made, and the program would panic if they did. The proof of rule 6 rests on that check. That it never fails is only tested.
- Rule 6 is proved of the country. That night falls only when that country's daylight is used up is only tested.
- Rule 10 is proved of one moment's outlook. That she's never beside a lying lion that she hasn't found, where a charge would give it away, is only tested.
- Rule 12 would hold with no lions at all. That a lion is left out only if no square will do is only tested.
- Rule 14 is proved of the hunters that she hears. That those are the ones that the map marks `!` or `?` is only tested.
- The walks in rules 6 and 12 are the mother's alone, with no prowling hunter in the way. A journey needn't be winnable without a loss.

## What's only tested
src/rules.tests plays whole days with generated moves, on real savannas and in small, thorny countries. After each step it checks the rules, and compares what the mother knows with a diary of its own.

- The squares that a following piglet picks in a file or a huddle, which tail it prefers of those that it sees, and that its footprints are the way that it really came.
- That a mother who waits loses no piglet that sees her tail, and that with it up, every follower comes to her side.
- Which piglet has which nature, and how far each backtracker goes.
- How long a hunter rests and searches, and what the mother hears of it.
- That a "last seen" mark shows her latest sighting, that the map leaves out nothing that it has room for, and that the red and bright ground are right.
- That the turn-in dialog names no piglet that would be safe, and gives the right reason for each that wouldn't.
- That the hint asks for a stop just while a piglet that she's counting on needs it, seen or not.
- That the dusk warning begins with 20 steps to spare beyond the walk to the burrow.
- That the news line tells all of a step's news in 80 columns, even with five hunters.
- Which squares can be lairs, against a slow model, and that lions change nothing else of a country but its daylight.
- That a lion walks home and lies down, what the player is told of lions, and that the evening shows them all.
- Which steps end a march and that it goes on until one does, against a slow model, and that marching never gets her into a fight.
- That all five piglets can be led home well before dark, when there are no hunters.
- Meals, fights, nightfall, the keys and the screens.

Indexes and arithmetic that the compiler can't prove safe are checked at run time.
