# Reviews

## 2027-01-09, of commit 297ff38

### Bug: Back or Forward turns Start over's question on another stone

1. Restore Step 1, press "On to Step 2", and type 2.
2. Press Start over. It asks "Start Step 2 over?"
3. Press the browser's Back.

**The right answer** is Step 1 with no question. README.md says that "the browser's Back and Forward
answer the question as 'Keep my work' does", and nobody asked to start Step 1 over.

**What it did:** the question was still up, in the same place, and now read "Start Step 1 over?",
with the warning for a restored stone. "Clear the stone" then wiped the finished Step 1, and took
away its "1 done". Step 2 kept its digit. After Forward and Back, Step 1 was blank and Undo was
disabled, so the work was lost for good.

It also happens from a restored stone to one that isn't, with Forward as well as Back. It even asks
about a blank stone, where README.md says that Start over does nothing.

### For the owner to decide

All of these were seen. The first five follow from limits that README.md names.

- **Pencilling 1 and then another figure marks neither.** On Step 1, Heron total, twenties, type
  `p 1 3` at an ordinary pace. Both 1 and 3 are allowed, but it's read as 13 and refused, and the
  mark for 1 goes. A centered dot leaves just that pair, so it's a common thing to want.
- **Slow typing carves another digit.** On Stela 1, Heron cacao, ones, a 1 and then a 6 after 2.3
  seconds carves 6, and not 16.
- **A cleared stone is easily past Undo.** A reload or a visit to another stone loses it, as
  README.md says. So does one move on that stone in another tab, which it doesn't say.
- **A killed browser loses moves.** One made 3 seconds before the kill was gone, and one made 15
  seconds before was kept.
- **Two tabs that save at once lose a move,** even on different stones. It took a script: moves that
  were 20 ms apart in idle tabs were both kept.
- **A refused Shift+R or Shift+C can seem to do nothing.** On Stela 1 at 900 by 700, with the stone
  in view, the reason was behind the chisel.
- **On a small phone, the lesson's next page opens scrolled down.** At 667 by 375, page 2 opens at
  its question, with its title and explanation out of sight above.
- **In a short window under 480 wide, the chisel covers nearly everything.** At 455 by 230, about a
  laptop at 300% zoom, it leaves 38 pixels for the stone and the notebook.

One named gap didn't show. A tab that was running the build from before the pencil dropped no marks.
It said that its own move couldn't be saved.

### What else was tried, and held

All of it was in Chromium, on the built site, with no real phone or screen reader.

- Random play on 59 stones of all four grades, checked after each step against a separate model:
  the count, the win, the ticks of lines and places, and when adding up is offered. That included
  288 sums added up, with Undo and Redo, and 209 refused. A plain search found just one answer for
  each stone, and the hints finished each from wherever the play had left it.
- All 31,996 stones were set, in a test and not in the browser, without a panic.
- Two tabs, a tab brought back by Back after another had played, full storage, and a save of 2,000
  stones.
- Caps Lock, shifted figures as on a French keyboard, the number pad, keys after the focused button
  is disabled, double clicks, odd addresses and forced colors.
