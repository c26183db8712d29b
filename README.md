# Follow My Tail

Follow My Tail is a turn-based game for the terminal. You are a mother warthog, and you lead five piglets through tall grass. They can follow your tail only while you hold it up, and then the hunters can see it too.

## Build and run it
You need Stet to build the game, and a terminal of at least 80 columns by 24 rows to play it. It looks best in 256 colors.

    stet build
    tmp/main              # a random journey
    tmp/main --seed 1     # the same journey every time

For a first try, run `tmp/main --seed 1`, press Enter to close the help, and type `DD` in capitals. The screen then says:

    Day 1 of 5   Head count 5 of 5   Strength ♥♥   Dark in 123 steps
    " ,",""',"" "'######"'"' ""' "" ,"    .   ," " "" " "    .    .   ,"##"  " ",""'
    "' ""'"' "" " ###### "" "  ""'"' "       . ." ,"*←"'" "'   .  . . .  " ",""'" "'
    ,"  .  ."' ""'"' "" " "'" ,"      .       ,"" "'" " ##"'   .   .. ####"'" "'," "
     .. . .    ",""'" "',",""  . .       .  "' "" "  "" ## "" .  "  "'####"'," " ""
        ::::::::::::::::D!B!M!F!R!@!    ,""  ""' ""'"' "##" "'" ,""',"####,",""',""
      . .  .  "' ""' "" ,",""'.      . ." " " ," ",""'" "',",""  " ",""'"' ""'"' ""
    "  .. .  "" "  ""'"' ""'"'," . .. ,",""'" "'," ","" " "  " ",""'" "',",""  ""' "
    "'"' "" " "'" ,""',","" ,",""',"" "'" .  .     ""' "" ,",""'" "'," . "####" ," "
    ,""'" "',",""  " ",""'"' ""'"' "" "  ". .  .. .  ""'"' ""'"'," " ..   ,""'" "',"
     ","" " "  " ",""'####,",""  ""' ""'"' .. .   .   "',","" ,","    .   . .  .  "'
     ""' "" ,",""'" "'#### "" " " ," ",""'"       .  " ",""'"' ""'   .. .  .. .  ..
    "  ""'"' ""'"'," "####,",""'" "'," ","" " .  . "    . "',",""  .   ."'   .().
    " ,""',","" ,",""',"" "'" "  ""'"' ""' "" ,","  .      . "" " " ," ","  .
    "  "####"'"' ""'"' "" "  "" "  "" "  ""'"' ""'    %% .. ,",""'" "'," ",". . .  "
     ",""'" "',",""  ""' ""'"' "" " "'" ,""',",""         . "'" "  ""'"' ""' "" ,","
    "'" "'," " "" " " ," ",""'" "',",""  " ",""'"' "     ." "  "" " ##" "  ""'"' ""'
    "'," " "" ,",""'" "'," ","" #### " ",""'" "',",""  ""' ""'"' "" " "'" ,""',",""
     Fig             Moss            Burr            Rue      ~~     Dash
    freezes         freezes         backtracks 3    backtracks 6    to last sighting
    following       following       following       following       following
    Wait here until each piglet has come to your side and drunk.
     TAIL UP    Piglets can follow it through long grass. Hunters can see it too.
    arrows walk   shift march   . wait   space tail up or down   ? help   q quit

You are the `@`, and you're standing on the water. The letters behind you are your piglets, and each `!` is a raised tail. The `*←` is a hunter that you can hear, heading west. Press `.` four times, and all five will have drunk, but the line will say "A hunter has seen one of you!"

## How to play
A journey is five days long, and your score is the piglets that are left. Each day, take them to the roots `%%` and the water `~~`, and then to the next burrow `()` before dark. Stand on each stop and wait until they have come to your side. A piglet that misses any of the three is lost. Nothing is saved when you quit.

| Key | What it does |
|-|-|
| Arrows, WASD or HJKL | Walk a square. Walking into a hunter drives it off. |
| Shift with any of those | March that way until something needs you. |
| `.` | Wait. Piglets that are following gather around you. |
| Space | Hold your tail up or down, from your next step on. |
| Enter | At the burrow, turn in without the rest. |
| `?`, `q` | Show the help, or quit. Tab turns the help's page. |

### Seeing and being seen
A raised tail shows over four squares of long grass, to piglets and hunters alike. With it down you're hidden beyond the next square, but nobody can follow you. On short grass, everybody sees everybody for six squares. Thorns `##` block both the way and the view.

You can be seen from the bright ground, and a hunter would see you on the red. The red shows under you, your piglets and their "last seen" marks too. On it, a following piglet has pink letters, and one on its own has yellow.

### Piglets
A piglet follows your tail, or that of a sibling in the line. When it sees none, it acts on its nature:

- **Fig** and **Moss** freeze.
- **Burr** goes back three squares along its own footprints, and **Rue** goes back six.
- **Dash** heads for the place where it last saw a tail.

The head count and the map show only the piglets that you can see. The others are missing, and the map marks where you last saw them. A kill that you don't see is only a squeal, which doesn't say who it was. Once there are as many squeals as missing piglets, you give them all up for dead, and nothing waits for them. With fewer squeals, you go on counting on them all.

### Hunters
A hunter that notices one of you shows `!`, and stares for one step before it runs, so there's just time to hide. One that's already searching shows `?`, and runs with no stare. Each fight costs you a ♥, each night heals one, and a fight with none left ends the journey.

Lions `Ω` lie in wait, deep in the long grass near your way. There is one on days 2 to 4, and there are two on day 5, if the country has room. Each adds 20 steps to the day. You always have a way around, though a piglet that cuts a corner can still be seen.

A lying lion is silent, so it isn't drawn and turns no ground red until it stirs within your hearing, most often to stare at you. Lower your tail, creep away, and keep it down until the search is over. Space takes no time, so you can check that none of you would be on red ground before you take a step with your tail up. A lion hunts as a hyena does, and then walks home and lies down. Once you've found it, you hear it like any hunter, and its lair `^^` is marked for the rest of the day.

### Dusk
The clock turns red, and you're warned, when there are only 20 steps to spare beyond the shortest walk to the burrow by way of the stops that a piglet still needs. That walk allows nothing for hunters or for waiting. If night falls while you're anywhere but on the burrow, the journey is lost.

### Marching
A march is ordinary steps, one after another, with your tail as you've chosen it. It stops short of thorns, the map's edge and the red ground, and takes no step while a hunter on the map shows `!` or `?`. It can't keep you out of sight of a lion that you haven't found. It also stops after any of these, and the next march goes on from there:

- You step onto the roots, the water or the burrow.
- There's news of a fight, a kill, a squeal or a giving up.
- You begin to hear a hunter.
- The dusk warning begins, or the time to spare beyond the walk straight to the burrow falls to 20 steps.
- The day ends.

## Known limits
- A hunter keeps its own colors, so a grey one, which is ignoring you, covers red ground.
- With `NO_COLOR`, red and bright ground don't show.
- In 16 colors, bright short grass hardly shows, and a following piglet has a hunter's background.
- On a slow connection, an arrow key that arrives in pieces can be read as a capital, and start a march.

## What is proved, and what is only tested
`stet prove` checks the proofs, and `stet test --scripts` runs the tests. No proof reaches beyond one move, one march or the making of one country, and none rules out a crash. Many of the tests play whole days with generated moves.

**Sight.** It's proved that piglets, hunters and the head count all go by the one rule of sight. That the red and bright ground show it rightly is only tested.

**Piglets.** It's proved that a piglet follows just when it sees your tail or that of a sibling ahead of it, that it steers only by tails that it saw, and that otherwise it acts on its nature. Which nature each has, which squares a follower picks, and that they all gather when you wait with your tail up are only tested.

**Hunters.** It's proved of one hunter's turn that it goes for the nearest warthog that it sees, unless it's retreating, and that unseen warthogs make no difference to it. It never pounces unless it was on the alert already, so a lion that's lying or walking home stares first. Of a whole move, it's proved that nobody outruns their pace or walks through thorns, and that a piglet vanishes only if a hunter saw it and reached it. How long a hunter rests and searches, and that a lion walks home, are only tested.

**What you know.** It's proved that what you know doesn't depend on where an unseen piglet is, on which one squealed, or on where an unfound lion lies, though what the other animals do can hint at them. You find a lion just when it's up and within your hearing. You never give up a living piglet, and you give up the missing just when there has been a squeal for each. Which other hunters you hear is only tested, and so is that you're never beside an unfound lion, where a charge would give it away.

**The country.** It's proved that each day has a walk by way of both stops to the burrow, with 90 steps to spare, on which no lion would see your raised tail from its lair. That walk is yours alone, and ignores the prowling hunters, so a journey may not be winnable without a loss. The proof rests on a check, made for every country, that thorns close off no stop. That the check never fails, where the lions lie, and that one is left out only if no square will do are only tested.

**Advice.** It's proved that the hint says to wait just when you see a following piglet that needs to reach you there, and that it counts as late just when no walk would finish the day with more than 20 steps to spare. Turning in has a warning for each piglet that would be lost, unless you know that it's dead. The other hints, that the dusk warning shows when it's late and gives the right walks, the advice on lions, and that no safe piglet is warned of are only tested.

**Marching.** It's proved that a march leaves the game as its single steps would. It takes no step while you hear a hunter on the alert, or into thorns, off the map, or into the sight of a hunter that you hear and that isn't retreating. Otherwise it sets off. Its other stops, and that it goes on until one of them, are only tested.

**Everything else is only tested.** That includes the keys, meals, fights, nightfall, who sets out each morning, and that the screen shows just what you know.

## Changing the game
SPEC.md is the brief, and NOTES.md has the rules that this page leaves out. The code is in src/, where each file begins by saying what it's for.

A test goes beside the module whose rule it checks, so the hint's are in src/hint.tests. Meetings with a lion cross several modules, and have src/lions.tests. What the tests share is in src/testing/:

| File | What it's for |
|-|-|
| helpers.tests | It sets a scene, and plays moves with no screen. |
| screens.tests | It presses keys and reads the screen. |
| whole_days.tests | It plays whole days with generated moves. |
| models.tests | It has the slow models that more than one file uses. |
