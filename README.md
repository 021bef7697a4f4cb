# The Worn Number Stone

This is a puzzle for anyone who'd like to learn Maya bar-and-dot numerals, or who enjoys working out
a sum from its pieces. An invented monument records the tribute of a few towns, with a total for
every row and column, and parts of it have been chipped away. You recarve the worn digits. What
survives of a digit limits what it could be, and the sums settle the rest, so you never have to
guess.

## How to start

The game is a web page, written in Stet. Run the first of these commands, and open the address.

    stet run --watch    # serves it at http://127.0.0.1:8080
    stet test           # runs the tests, a few of them in Chromium
    stet prove          # proves the claims
    stet release        # writes the site to site/dist

Stet's pages are experimental, and this one has only been tried in Chromium.

## How to play

A dot is one, a bar is five, and a shell is zero, which together make the digits from 0 to 19. A
numeral stacks its digits in plain base twenty, with the ones at the bottom, then the twenties, and
then the four-hundreds. The page has a five-page lesson on this.

Press a worn digit to select it. The *chisel* then shows it close up, with its *candidates*, which
are the digits that agree with what survives. Press one to carve it, or type its number. The
*notebook* shows the two sums that the digit is in. The stone is restored once every digit is in and
every sum is exact. Press `?` for a list of the keys.

### Your first digit

The first stone is Step 1. Its top row is the town of the Heron, which sent 14 loads of cacao and 11
of jade. Both digits of their total are worn, and the lower one, "Heron total, ones", is selected.

1. Both ends of a bar survive, with some bare stone above, so the chisel says "What survives allows
   5–8."
2. 14 + 11 is 25, which is one twenty and 5 ones. So this digit is 5.
3. Type `5`. The count changes to "1 of 6 recarved".
4. The twenty is carried to the digit above. Press the Up arrow and type `1`. The Heron row gets a
   tick, and the count is "2 of 6 recarved".

If you're stuck after that, press Hint. The rest of this section gives the rules in full.

### The stones

- There are four grades, with 7,999 stones in each. The address names the stone, as in
  `?stone=altar-3`, so a link gives a friend the same one.
- A grade sets the table's size, how many digits are worn, and how many doubtful digits one step
  may have to weigh: one on a Step, two on a Lintel or an Altar, and three on a Stela. These are
  ceilings, and grades have no floor. The least worn Step, Lintel, Altar and Stela have 5, 8, 14 and
  19 worn digits, and one Stela in eight never needs a step with three doubtful digits.
- Dots rest on the bars, so a surviving dot also tells how many bars were under it.
- A piece of bar has a jagged end where it broke, which juts a little into the scar. So the shortest
  scrap is still about twice as long as it's high, and a dot is round. That tells nothing new, since
  any digit that has part of a bar has all of it.
- Leading zeros aren't carved, and a smooth space at the top of a numeral counts for nothing. A worn
  top digit is still offered 0 where a shell agrees with what survives. That's never the answer, but
  the solver and the hints don't use the fact.

### Carving, carries and ticks

- If you choose a digit that's ruled out, nothing is carved, and the chisel shows where it clashes
  with the stone.
- Erase takes off the selected digit's carving if it has one, and otherwise all its pencil marks.
- The notebook has a circle in which to note each carry. These notes are optional.
- A line, which is a row or a column, gets a tick or a cross only once all its digits are in. So
  does each place of its sum.

### Typing a 1

- A typed 1 is carved or pencilled at once, and is taken back if another figure joins it within two
  seconds, so 10 to 19 are each one move. After that it stands, so someone who types more slowly
  needs the chisel for those. A 1 that restores the stone wins at once, even if it was the start
  of 15.
- With the pencil on, the next figure doesn't join the 1 if the stone allows each of them on that
  digit, and rules out the number that they'd make together. Each then acts as if typed alone, and
  is its own move. So where 0–10 is allowed, `1 3` marks 1 and 3, `1 0` marks 10, and `1 1 0` marks
  1 and 10.
- To mark 1 and 3 where 13 is allowed too, type the 3 first, or wait two seconds after the 1, or
  press their carvings.

### The pencil

While the chisel's Pencil switch (`P`) is on, pressing a carving or typing its number marks that
candidate on the selected digit, or takes the mark off. Marks mean "it's one of these", and no marks
means that nothing is narrowed. "Pencil all" (`A`) marks every candidate. The pencil stays on as the
selection moves, and is off whenever a stone opens.

- The pencil never carves, and marks only what the surviving stone allows. Each change of marks is
  one move.
- Any candidate can be carved, marked or not. The marks stay under the carving, where they're hidden
  and count for nothing.
- A recarved digit takes no pencil, and the chisel says to erase it first. But a number that the
  stone rules out is explained as usual, since erasing wouldn't help.
- The chisel and the notebook show all of a digit's marks, and the notebook's row grows to hold a
  long list. The stone shows up to three, and a pencil sign for more. It draws the face smaller,
  under a slip that holds the marks, so they cover nothing.

### Adding up

Each of the notebook's sums has an "Add it up" button while the numerals to be added have all their
digits, the line's total has a worn digit, and the line isn't ticked. So a ticked line has no
button, even if its carries are blank or wrong. `Shift+R` presses it for the selected digit's row,
and `Shift+C` for its column.

- It adds the numerals as they stand, right or wrong, carves the sum on the total's worn digits, and
  notes the line's carries, even a 0. That replaces whatever was carved or noted there, and changes
  nothing else. It's one move, and can restore the stone.
- Pencil marks don't count as digits, and it carves even while the pencil is on.
- Wrong numerals can give a sum that the stone has no room for, or that needs a worn digit to be one
  that the stone rules out. The button still shows, but nothing at all is carved or noted, and that
  isn't a move. The notebook says why above that sum, until the next move or until another sum is
  refused.
- If the sum differs only from a digit of the total that survives whole, the worn digits and the
  carries are still written. The line is then crossed, and the notebook names the digit.

### Hints

A hint points first to a wrong digit or carry, then to marks that leave out the true digit, and then
to a digit that has just one mark. Each of those is told at once.

Otherwise it gives the easiest step, reasoned from the stone and your marks. It says where to look
before it gives anything away, and shows the working if you ask again. Its conclusion says "with
your pencil marks" whenever another digit in its place has some, whether or not the step needs them.

### Undo, Start over and saving

- Undo keeps the last 200 moves. It's emptied by a reload, by going to another stone, and by another
  tab's move on the same stone. Undo and Redo act on the last move, wherever on the stone it was
  made, and leave the selection where it is.
- Start over clears a stone's digits, carries and marks, as one move that Undo can take back. It
  asks first if there are any, in any tab, and otherwise does nothing. Leaving the stone, by the
  browser's Back or Forward or for another site, answers the question as "Keep my work" does.
- Digits, carries and marks are saved in the browser, and shared between its tabs. All progress is
  one saved value. So two tabs that save within a few milliseconds can lose a move, and a browser
  that's killed can lose its last minute.

### The keys and the screen

- The stone is one Tab stop, at the selected digit, and a worn digit that has the focus is always
  the selected one. Figures and Backspace change that digit alone.
- Left and Right stop in the next column that has a worn digit, at the one that's drawn nearest in
  height, or the upper of two. Up and Down keep to their column where they can.
- Only the arrows, Undo and Redo repeat when held. Any other key counts once, as does Enter on a
  button. Tab, and the keys that scroll, are left to the browser.
- Every dialog, and each page of the lesson, opens at its top. The focus stays on its button even if
  that's then out of sight, so Enter still turns the page or closes the list of keys.
- A window that's 480 to 1,055 pixels wide and under 480 high counts as a phone held sideways. There
  the chisel stays beside the stone, the notebook is below it, the line under the title is left out,
  and each stone opens at its top.

## What's proved

These are proved for every stone, and for anything that a player could write or pencil on it.
Setting a stone and finding a hint are also proved never to hang or crash. That nothing else does is
only tested.

- **Every digit lies between 0 and 19,** whether the setter carved it or the player did.
- **Every sum is exact** in the table that's carved, along the rows and down the columns.
- **A candidate is allowed just when its carving agrees with all the surviving stone.** A face is
  a grid of seven patches by four. Each is either lost, or shows a dot, a bar, a shell or bare
  stone, and bare stone counts as much as the others. Each carving reads as its own digit.
- **A stone has exactly one answer, and never needs a guess.** The setter, which makes the stones,
  stops chipping in time. Until every digit is found, right work always has a next step: one place
  of one sum, such as a row's twenties, that settles another digit or carry. That place has no more
  doubtful digits than the grade allows.
- **Every stone fits its grade's rows, columns and places,** and each worn digit has at least two
  candidates.
- **A line is ticked just when its digits are all in and add up,** and crossed just when they're
  all in and don't.
- **A place is ticked just when its digits are in, its carries in and out are noted, and they add
  up.** It's crossed just when its digits are in and can't add up, however its blank carries are
  filled in.
- **The true carry can always be noted.** One is asked for in each place that the line's total
  reaches, apart from the ones, and nowhere else. It can be 2 only in a sum of three numerals.
- **Good work is never crossed.** While all the digits and carries are right, no line or place gets
  a cross.
- **The game is won just when every digit is the original,** which is just when every line is
  ticked.
- **A pencil mark is always a candidate that the surviving stone allows,** on a worn digit, and any
  such candidate can be marked until the digit is recarved. Marking changes no digit or carry, and
  carving changes no mark.
- **Marks never change a tick, a cross or which digits are missing, and never win a stone.**
- **Adding up is offered just when** the numerals have all their digits, the total has a worn one,
  and the line isn't ticked. It then carves the sum of the numerals as they stand on the total's
  worn digits, and notes their carries, unless the sum is too tall or the stone rules out one of
  those digits. In those cases it changes nothing.
- **Adding up changes nothing but that line's total and carries,** and no pencil mark.
- **Right numerals give the true total and the true carries,** and are never refused, whatever is
  wrong elsewhere on the stone.
- **There's always a hint until the stone is restored, and it's never wrong.** It's the first of
  these that there is:
  1. A wrong digit or carry.
  2. Pencil marks that leave out the true digit. Marks under a carving don't count.
  3. A digit that has just one mark.
  4. The value of a blank digit or carry, with a place that settles it, given the marks. That place
     has no more doubtful digits than the grade allows.
- **From any worn digit, the arrows reach every other.** Some arrow always leads nearer to it. Which
  digit each arrow stops at is only tested, for Left and Right against where the digits are drawn.

Two more are proved of the whole page, by Stet's experimental model of one.

- **Start over clears a stone only after a yes.** That it's the stone on which Start over was
  pressed isn't proved, but is checked on every call. Its other rules, the words of its question,
  and that no other move rubs out more than it should, are only tested.
- **Every move checks for other tabs' work before it's saved,** the pencil's moves and adding up
  included. Only that the check is made is proved. That it finds their work, and that the move keeps
  it, are only tested, with two tabs at once and with a tab that missed the other's save.

## What's only tested

Apart from those two, the proofs are about the rules, and not the page. Only tests check that the
page uses the rules rightly and shows their answers, and they alone check the following.

- A line is made of the spots in its own row or column. The claims and the code share `Line.spot`,
  so read it as part of the claims.
- A refused number leaves the stone as it was, and Undo and Redo too. Carving is proved to change
  nothing when it's refused, but taking back the 1 of a typed 15 isn't. How the pencil reads a 1 and
  the next figure is compared with a plain model, on five kinds of digit.
- The switch decides between marking and carving, Erase takes the carving before the marks, and
  marks come back from a save. The keys, the pencil, Undo and saving are also compared with a plain
  model, on one digit.
- Undo keeps 200 moves, and another tab's move empties it.
- Adding up is one move, its buttons and keys act on the right line, and the notebook says why a sum
  doesn't fit. Adding up is also compared with a plain model, on every grade.
- Following the hints finishes a stone, from a fresh start, from work begun in any order, or from
  any marks. A hint has the right words and selects the right digit, and the easiest step comes
  first.
- The setter wears a good share of each stone, and a stone's name always gives the same one. Twenty
  stones are pinned patch by patch, and twenty of the smaller ones are checked against a search of
  every possible table.
- The dots, bars and shell lie where a carver would put them, the drawings match the faces, and any
  scrap of bar is much longer than a dot. That it looks like bar was judged by eye.
- The page shows and says what it should, in the lesson and in the example above too. Its layout
  fits nine sizes of screen, four of them phones held sideways, and its dialogs open at their top in
  four sizes.
- The focus stays with the selected digit, no key reaches the stone from a dialog, and only the
  right keys repeat when held.

## The code

The code is all in site/src/, and the colors and styles that its views share are in site/style.css.
Take care with the setter, since changing it changes the stones behind people's links and saved
games.

| Files | What they have |
|-|-|
| carving, grid, stone | A digit's dots and bars, the table's sums, and the worn monument |
| deduction, puzzle, setter | The solver, the promise of one answer and no guess, and the chipping |
| work | The player's digits, carries and pencil marks |
| work/pencil, work/verdicts, work/adding, work/options | Its parts: marking, ticks and the win, adding up, and what each digit could still be |
| hints, progress | The next step, and what's saved |
| proofs/ | The longer lemmas for deduction and work |
| outlines, names, wording, cursor | Shapes, words and arrow moves, as plain functions |
| game | The open stone, the selection, and moves with their Undo |
| choosing, hinting, start_over | A pressed or typed number, a hint's stage, and Start over's question |
| address, saving, keyboard | The address, the saved game with other tabs, and the keys |
| app, monument, glyph, chisel, notebook, advice, inscription, picker, tool, lesson, exercises | The views |
| pencil.tests, pencil_typing.tests, adding.tests | The page's tests of the pencil and of adding up, which cross several views |
| playing.tests, forged_saves.tests, samples.tests | The tests' shared steps, saves and small puzzle |

Any other tests are beside the file that they check. In the code, a *motif* is the dot, bar, shell
or bare stone that a patch of a face shows. A *mark* is always the pencil's, and a *note* is always
a carry's.

The page uses Stet's look, icons, tabs, dialog, tooltips, shortcuts and undo. It leaves out
extra/data_table, since the stone and the notebook are fixed sums, and not records to sort, filter
or edit as text. It leaves out toasts, since each message belongs beside the digit that it's about,
and has to stay while the player thinks.
