# Reviews

## 2027-01-09, after marching was added
Squares are (column, row), from 0. Keys follow the Enter that closes the help, and `_` stands for Space. Every example below was seen in the built program.

### What I tried
- **On a terminal:** the ticket's cases 1 to 7, all but the small `w` in case 3; 3,000 march keys at once; arrows with other modifiers, function keys and a paste; resizing under a dialog; replaying a journey; the largest and smallest seeds; 16 colors, and none.
- **100,000 countries,** five days for each of 20,000 seeds. None panicked, closed off any ground, or had a hunter that saw the family at dawn.
- **80,000 keys in 1,400 games,** begun on any day, with 19,000 marches checked against the drawn screen. No march differed from its single steps, moved under a drawn `!` or `?`, entered red ground or led to a fight. No line was cut short, and she was never beside a lying lion that she hadn't found.
- **320,000 steps and marches with the tail always up** and no hunters. No piglet fell out of the line.

I found no bug in marching, and one small one in the hint.

### Bugs
1. **On the burrow, the hint says to wait, even if the piglets still need the roots or the water.**
   - Input: `--seed 0`, then `DD`. She's on the burrow with 110 steps left. All five are in sight, and none has eaten or drunk.
   - Right answer: a hint that sends her to the roots and the water, as it does on the squares beside the burrow. NOTES.md says "The hint asks for a stop while any piglet that she's counting on still needs it", and README.md lists that as tested.
   - What it did: "Wait here for them all, fed and watered, or press Enter to give up on the rest." Nobody can eat or drink there, so both choices lose the journey. If she waits, the hint stays until the dusk warning takes its place, 90 steps later. At nightfall a hyena has taken one piglet, and the other four are "too hungry". The hint's test in src/rules.tests expects this line on the burrow, whatever they need.

### For the owner to decide
1. **Should the way around a lion be safe for the piglets too?** The help says that there's always one, but rule 12 covers the mother alone, and piglets cut corners to gather around her. I took the shortest walk out of the lions' sight on 3,891 days, with no other hunters, the tail up and a wait at each stop. A lion still stirred on 164 of them. I didn't check whether a wider walk always avoids that.
   - Example: `--seed 2124`. Finish day 1 with `dddddddddsdsds....dddwdwdwdwdwddwwdwdwdwdwd....dddddsdsdsdsdsds...` and Enter, and then press `ddddddddsdsdddsds.`. She has never been in the lion's sight, and is waiting on the water as the hint asks, when it stares at Burr. If she ignores the warning with `...w`, it takes Burr.
2. **Should red ground show under a piglet?** With `--seed 5` and `DD`, the square west of her is watched, but Rue is drawn over it with no red. `A` does nothing and doesn't say why, and `a` brings "A hunter has seen one of you!". About 1 march in 200 was refused for red ground that was covered.
3. **Should a march stop short of a hidden lion's sight?** This is the open question in NOTES.md, and it works as described there. With `--seed 43`, finish day 1 with `ddddddwwwddddddd....ddddsdddsssdsdsdsdsds....dwdwdwdwdwdwdwdwdwd...` and Enter. `D` stops at (17, 9) with the lion staring, and more `D`s change nothing, so she still has her step to hide.
4. **Should the game be playable without color?** With `NO_COLOR=1`, red and bright ground look like any other, so nothing shows where a hunter would see her. With 16 colors they do show.
5. **Does a slow connection matter?** If an arrow's bytes arrive with a gap of 60 ms after the first, the last is read as a capital. With `--seed 0`, a left arrow split that way marches her 16 squares east. With a gap of 30 ms she walks west, as she should.

## 2027-01-09, a second look: whole journeys, advice and the terminal
The code is the same as in the review above, whose bug and questions are still open. Keys are written the same way, and every example was seen in the built program.

### What I tried
- **147 journeys won with all five piglets,** by a searching bot, and replayed on a terminal. Each morning had the right strength, and no meals, track or lair left over. Each evening showed every lion, and ignored the walking keys. After the win, `r` and the same keys gave the same ending.
- **600 journeys by a careless bot that reads the screen,** with 164,000 keys, 2,118 kills, 308 turn-in dialogs and all four ways for a day to end. The head count, squeals, clock, hearts and dusk distance always agreed with the roster, the news and the map. The dialog named just the piglets that were then lost, and just the safe ones set out next morning. The evening's map left out 4 kills. I looked at two, and each shared its square with a hunter and another kill, as NOTES.md allows.
- **362 first meetings with a lion,** on the shortest walk with the tail up. Each had a way through the next five steps with no kill, and all but two had one with no fight either.
- **Typing ahead:** 120 runs of keys through the help, the dialogs and the evening. Sent all at once, they gave the same screen as one at a time.
- **The terminal:** Ctrl-Z, `bg` and `fg` under a dialog; resizing while suspended, and down to 1 by 1; four signals and a closed terminal; pipes in and out; bad options; 15 values of `TERM`; and 28 odd inputs, such as other terminals' arrows, the mouse and broken UTF-8.

### Bugs
I found no new bug.

### For the owner to decide
1. **Should the advice on lions say which red ground it means?** It says "Lower your tail, and creep off the red ground before you raise it." But the red is drawn for the tail that's chosen, so it shrinks as soon as she lowers it. In 361 of the 362 meetings she was off it without taking a step. Space brings it back before she moves, but nothing tells the player to check that, and her own square never shows red.
   - Example: `--seed 0`. Finish day 1 with `ddddwdwdwdwdwdwdwdwdwd...dddsdsdsdsdsdsdsdsdsds...dddddddddwd...` and Enter, and then press `dddsdsdsdsdsdsdsdsds...dddwdwd` to get the advice. After `_a` she's at (17, 11), and the nearest red on her row is three squares off. If she now raises her tail with `_.`, the lion runs with no stare, and after another `.` it has Dash.
2. **Should the hint at the roots and the water say to wait for piglets that can't come?** NOTES.md has it ask for the stop whether or not she sees them, but it's the same kind of advice as the bug above. With `--seed 1` and `ddddd_DD_`, she's on the water with a head count of 0 of 5, and the hint is "Wait here until each piglet has come to your side and drunk." They lost her tail eight squares back. If she obeys, none comes, the hint never says to go back, and the hyena kills her after 107 steps.
3. **Should the dusk warning allow for the stops that are still needed?** It counts only the walk to the burrow, as NOTES.md says, and it hides the hint from then on. So it can come after the journey is already lost. With `--seed 15` and 94 presses of `.`, it begins with 62 steps left and "the burrow is 42 steps away", but the walk by way of both stops takes 66. From the start square, it would come too late on 290 of 1,819 days.
4. **Is the game clear enough in 16 colors?** The review above found that red and bright ground show there, but bright short grass hardly does. With `TERM=xterm`, it has the same background as other short grass, and about half of its squares look no different at all. A following piglet also has the same bright red background as a hunter. `TERM=screen-256color` gets these colors too, outside tmux.
