# Reviews

## 2027-01-09, after marching was added
Squares are (column, row), from 0. Keys follow the Enter that closes the help, and `_` stands for Space. Every example below was seen in the built program.

### What I tried
- **On a terminal:** the ticket's cases 1 to 7, all but the small `w` in case 3; 3,000 march keys at once; arrows with other modifiers, function keys and a paste; resizing under a dialog; replaying a journey; the largest and smallest seeds; 16 colors, and none.
- **100,000 countries,** five days for each of 20,000 seeds. None panicked, closed off any ground, or had a hunter that saw the family at dawn.
- **80,000 keys in 1,400 games,** begun on any day, with 19,000 marches checked against the drawn screen. No march differed from its single steps, moved under a drawn `!` or `?`, entered red ground or led to a fight. No line was cut short, and she was never beside a lying lion that she hadn't found.
- **320,000 steps and marches with the tail always up** and no hunters. No piglet fell out of the line.

I found no bug in marching, and one small one in the hint.

### Bugs
1. **On the burrow, the hint says to wait, even if the piglets still need the roots or the water.**
   - Input: `--seed 0`, then `DD`. She's on the burrow with 110 steps left. All five are in sight, and none has eaten or drunk.
   - Right answer: a hint that sends her to the roots and the water, as it does on the squares beside the burrow. NOTES.md says "The hint asks for a stop while any piglet that she's counting on still needs it", and README.md lists that as tested.
   - What it did: "Wait here for them all, fed and watered, or press Enter to give up on the rest." Nobody can eat or drink there, so both choices lose the journey. If she waits, the hint stays until the dusk warning takes its place, 90 steps later. At nightfall a hyena has taken one piglet, and the other four are "too hungry". The hint's test in src/rules.tests expects this line on the burrow, whatever they need.

### For the owner to decide
1. **Should the way around a lion be safe for the piglets too?** The help says that there's always one, but rule 12 covers the mother alone, and piglets cut corners to gather around her. I took the shortest walk out of the lions' sight on 3,891 days, with no other hunters, the tail up and a wait at each stop. A lion still stirred on 164 of them. I didn't check whether a wider walk always avoids that.
   - Example: `--seed 2124`. Finish day 1 with `dddddddddsdsds....dddwdwdwdwdwddwwdwdwdwdwd....dddddsdsdsdsdsds...` and Enter, and then press `ddddddddsdsdddsds.`. She has never been in the lion's sight, and is waiting on the water as the hint asks, when it stares at Burr. If she ignores the warning with `...w`, it takes Burr.
2. **Should red ground show under a piglet?** With `--seed 5` and `DD`, the square west of her is watched, but Rue is drawn over it with no red. `A` does nothing and doesn't say why, and `a` brings "A hunter has seen one of you!". About 1 march in 200 was refused for red ground that was covered.
3. **Should a march stop short of a hidden lion's sight?** This is the open question in NOTES.md, and it works as described there. With `--seed 43`, finish day 1 with `ddddddwwwddddddd....ddddsdddsssdsdsdsdsds....dwdwdwdwdwdwdwdwdwd...` and Enter. `D` stops at (17, 9) with the lion staring, and more `D`s change nothing, so she still has her step to hide.
4. **Should the game be playable without color?** With `NO_COLOR=1`, red and bright ground look like any other, so nothing shows where a hunter would see her. With 16 colors they do show.
5. **Does a slow connection matter?** If an arrow's bytes arrive with a gap of 60 ms after the first, the last is read as a capital. With `--seed 0`, a left arrow split that way marches her 16 squares east. With a gap of 30 ms she walks west, as she should.
