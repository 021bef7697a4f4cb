# Reviews

## 2027-01-09, of commit 297ff38

### Bug: Back or Forward turns Start over's question on another stone

1. Restore Step 1, press "On to Step 2", and type 2.
2. Press Start over. It asks "Start Step 2 over?"
3. Press the browser's Back.

**The right answer** is Step 1 with no question. README.md says that "the browser's Back and Forward
answer the question as 'Keep my work' does", and nobody asked to start Step 1 over.

**What it did:** the question was still up, in the same place, and now read "Start Step 1 over?",
with the warning for a restored stone. "Clear the stone" then wiped the finished Step 1, and took
away its "1 done". Step 2 kept its digit. After Forward and Back, Step 1 was blank and Undo was
disabled, so the work was lost for good.

It also happens from a restored stone to one that isn't, with Forward as well as Back. It even asks
about a blank stone, where README.md says that Start over does nothing.

### For the owner to decide

All of these were seen. The first five follow from limits that README.md names.

- **Pencilling 1 and then another figure marks neither.** On Step 1, Heron total, twenties, type
  `p 1 3` at an ordinary pace. Both 1 and 3 are allowed, but it's read as 13 and refused, and the
  mark for 1 goes. A centered dot leaves just that pair, so it's a common thing to want.
- **Slow typing carves another digit.** On Stela 1, Heron cacao, ones, a 1 and then a 6 after 2.3
  seconds carves 6, and not 16.
- **A cleared stone is easily past Undo.** A reload or a visit to another stone loses it, as
  README.md says. So does one move on that stone in another tab, which it doesn't say.
- **A killed browser loses moves.** One made 3 seconds before the kill was gone, and one made 15
  seconds before was kept.
- **Two tabs that save at once lose a move,** even on different stones. It took a script: moves that
  were 20 ms apart in idle tabs were both kept.
- **A refused Shift+R or Shift+C can seem to do nothing.** On Stela 1 at 900 by 700, with the stone
  in view, the reason was behind the chisel.
- **On a small phone, the lesson's next page opens scrolled down.** At 667 by 375, page 2 opens at
  its question, with its title and explanation out of sight above.
- **In a short window under 480 wide, the chisel covers nearly everything.** At 455 by 230, about a
  laptop at 300% zoom, it leaves 38 pixels for the stone and the notebook.

One named gap didn't show. A tab that was running the build from before the pencil dropped no marks.
It said that its own move couldn't be saved.

### What else was tried, and held

All of it was in Chromium, on the built site, with no real phone or screen reader.

- Random play on 59 stones of all four grades, checked after each step against a separate model:
  the count, the win, the ticks of lines and places, and when adding up is offered. That included
  288 sums added up, with Undo and Redo, and 209 refused. A plain search found just one answer for
  each stone, and the hints finished each from wherever the play had left it.
- All 31,996 stones were set, in a test and not in the browser, without a panic.
- Two tabs, a tab brought back by Back after another had played, full storage, and a save of 2,000
  stones.
- Caps Lock, shifted figures as on a French keyboard, the number pad, keys after the focused button
  is disabled, double clicks, odd addresses and forced colors.

## 2027-01-09, a second review, of commit 5003bc4

**No new bug was found.** The code hasn't changed since the review above, so its bug is still open.

### For the owner to decide

All of these were seen, and none is in the list above.

- **A scrap of bar can pass for a centered dot.** On Step 18, Heron total, ones, all that's left of
  the bar is a speck of a dot's size and color, in the very middle. The lesson says that a dot there
  means 1 or 3, but the chisel rightly allows 5–10. About one Step in fourteen, and three Stelas in
  ten, have a face whose only mark is such a speck, though not always in the middle.
- **A held H gives the answer away.** On a fresh Step 1, the key's first repeat goes on from where
  to look, to "only 5 works". A held figure, Backspace or P counts once.
- **Undo keeps only 200 moves, which README.md doesn't say.** Clear a stone and make 199 moves, and
  Undo can still bring it back. After 200 it can't.
- **A save that can't be read is dropped without a word.** With the saved text cut short by hand,
  the game opened as for a newcomer. The text is kept under `worn-number-stone.unread`, but nothing
  says so. No way was found for play to damage a save.
- **On a small laptop, the list of keys opens scrolled to its foot.** At 1366 by 650, that hides the
  one sentence on typing a number to carve it.
- **After a click on a grade, Left and Right change the grade.** That's tested, and usual for tabs.
  But typing and hints still work on the stone, so an arrow that's meant for the next digit opens
  another stone, and Undo is empty on coming back.
- **Some keys that a player might expect do nothing.** They're Delete, Ctrl+Y, and on a Russian
  layout, R, P and H. Ctrl+Z works there.
- **A few harder stones need only a Step's reasoning,** since grades have no floor. 157 Lintels and
  5 Altars never need a step with two doubtful digits.

### What else was tried, and held

All of it was in Chromium, on the built site, with no real phone or screen reader.

- All 31,996 stones, this time in the browser, with their faces read back from the drawings. A
  separate solver finished each one without a guess, within its grade's limit. README.md's figures
  for the least worn stones and the easier Stelas are right. None took much over half a second to
  set.
- The words of 10,730 hints, on 400 stones, many with wrong digits, carries and marks put in first.
  Each working, taken as it's printed, forces the value that it gives. The notebook opened at the
  right sum, no hint changed another digit, and each ending read out the right numbers.
- The pixels of 6,765 worn faces. No scar hides a surviving dot, bar or bare patch altogether.
- About 4,000 random clicks, taps and keys in two tabs, mixed with dialogs, Back, Forward and
  reloads. The address, the stone, the focus and the save always agreed, and no move changed another
  stone's save.
- The lesson in light and dark, and keys pressed in it after its focused button is disabled.
- Blocked storage, hosting in a subfolder, leaving the site and coming back with the pencil on, a
  double tap on Start over, the browser's own shortcuts, and a processor six times slower.
- Sixteen sizes of window, from 280 wide to 3,840, and larger default fonts. Every button could be
  reached. With 24-pixel text on a phone, a Stela's page was 6 pixels too wide.
