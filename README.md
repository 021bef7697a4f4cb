# The Worn Number Stone

A puzzle in Maya bar-and-dot numerals. An invented monument records the tribute of a few towns, in
plain base twenty, with a total for every row and column. Parts of it have been chipped away. What
survives of a digit limits what it could be, and the sums settle the rest.

Press a worn digit, and then the digit to carve there. Pressing one that's ruled out shows where it
clashes with the stone. The notebook has the digit's two sums, with a circle in which to note each
carry. Notes are optional, and the stone is restored once every digit is in and every sum is exact.
There's a five-page lesson, and a hint says where to look before it gives anything away. Press `?`
for the keys.

There are four grades, with 7,999 stones in each. The address names the stone, as in
`?stone=altar-3`, so a link gives a friend the same one. Progress is kept in the browser.

    stet run --watch    # serves it at http://127.0.0.1:8080
    stet test           # runs the tests, a few of them in Chromium
    stet prove          # proves the claims
    stet release        # writes the site to site/dist

It's written in Stet, whose pages are experimental. This one has only been tried in Chromium.

## The pencil

While the chisel's Pencil switch (`P`) is on, pressing a carving or typing its number marks that
candidate on the selected digit, or takes the mark off. Marks mean "it's one of these", and no marks
means that nothing is narrowed. "Pencil all" (`A`) marks every candidate. The pencil stays on as the
selection moves, and is off whenever a stone opens.

- The pencil never carves, and marks only what the surviving stone allows. Marks never change a
  tick, a cross or the count, and never win a stone.
- A typed 1 and the figure after it are two numbers when the stone allows each of them on that
  digit, and rules out the number that they'd make together. Each then acts as if typed alone, and
  is its own move. Otherwise they're one number, as they are with the pencil off. So where 0–10 is
  allowed, `1 3` marks 1 and 3, `1 0` marks 10, and `1 1 0` marks 1 and 10.
- To mark 1 and 3 where 13 is allowed too, type the 3 first, or wait two seconds after the 1, or
  press their carvings.
- Any candidate can be carved, marked or not. The marks stay under the carving, hidden and counting
  for nothing, and a recarved digit takes no pencil. Erase takes off the carving if there is one,
  and otherwise all the marks.
- The chisel and the notebook show all of a digit's marks. The stone shows up to three, and a pencil
  sign for more.
- A hint points first to a wrong digit or carry, then to marks that leave out the true digit, and
  then to a digit with just one mark. Otherwise it's the easiest step, reasoned from the marks.
- Each change of marks is one move. Marks are saved, shared between tabs and cleared by Start over,
  as digits are.

## Adding up

Each of the notebook's sums has an "Add it up" button while the numerals to be added have all their
digits, the line's total has a worn digit, and the line isn't ticked. `Shift+R` presses it for the
selected digit's row, and `Shift+C` for its column.

- It adds the numerals as they stand, right or wrong, carves the sum on the total's worn digits, and
  notes the line's carries. That replaces whatever was carved or noted there, and changes nothing
  else. It's one move, and can restore the stone.
- Pencil marks don't count as digits. It carves even while the pencil is on, and the marks stay
  under the carving.
- Wrong numerals can give a sum that the stone has no room for, or that needs a worn digit to be one
  that the stone rules out. Then nothing at all is carved or noted, and the notebook says why.
- If the sum differs only from a digit of the total that survives whole, the worn digits and the
  carries are still written. The line is then crossed, and the notebook names the digit.

## The rules, and what's proved

These are proved for every stone, and for anything that a player could write or pencil on it.
Setting a stone and finding a hint are also proved never to hang or crash. That nothing else does is
only tested.

- **Every digit lies between 0 and 19,** whether the setter carved it or the player did.
- **Every sum is exact** in the table that's carved, along the rows and down the columns.
- **A candidate is allowed just when its carving agrees with all the surviving stone.** A face is
  a grid of seven patches by four. Each is either lost, or shows a dot, a bar, a shell or bare
  stone, and bare stone counts as much as the others. Each carving reads as its own digit.
- **A stone has exactly one answer, and never needs a guess.** The setter, which makes the stones,
  stops chipping in time. Until every digit is found, right work always has a next step: one place
  of one sum, such as a row's twenties, that settles another digit or carry. That place has no more
  doubtful digits than the grade allows.
- **Every stone fits its grade's rows, columns and places,** and each worn digit has at least two
  candidates.
- **A line is ticked just when its digits are all in and add up,** and crossed just when they're
  all in and don't.
- **A place is ticked just when its digits are in, its carries in and out are noted, and they add
  up.** It's crossed just when its digits are in and can't add up, however its blank carries are
  filled in.
- **The true carry can always be noted.** One is asked for in each place that the line's total
  reaches, apart from the ones, and nowhere else. It can be 2 only in a sum of three numerals.
- **Good work is never marked wrong.** While all the digits and carries are right, no line or place
  is crossed.
- **The game is won just when every digit is the original,** which is just when every line is ticked.
- **A pencil mark is always a candidate that the surviving stone allows,** on a worn digit, and any
  such candidate can be marked until the digit is recarved. Marking changes no digit or carry, and
  carving changes no mark.
- **Marks never change a tick, a cross or which digits are missing, and never win a stone.**
- **Adding up is offered just when** the numerals have all their digits, the total has a worn one,
  and the line isn't ticked. It then carves the sum of the numerals as they stand on the total's
  worn digits, and notes their carries, unless the sum is too tall or the stone rules out one of
  those digits. In those cases it changes nothing.
- **Adding up changes nothing but that line's total and carries,** and no pencil mark.
- **Right numerals give the true total and the true carries,** and are never refused, whatever is
  wrong elsewhere on the stone.
- **There's always a hint until the stone is restored, and it's never wrong.** It's the first of
  these that there is:
  1. A wrong digit or carry.
  2. Pencil marks that leave out the true digit. Marks under a carving don't count.
  3. A digit that has just one mark.
  4. The value of a blank digit or carry, with a place that settles it, given the marks. That place
     has no more doubtful digits than the grade allows.
- **From any worn digit, the arrows reach every other.** Some arrow always leads nearer to it. Which
  digit each arrow stops at is only tested, for Left and Right against where the digits are drawn.

Two more are proved of the whole page, by Stet's experimental model of one.

- **Start over clears a stone only after a yes.** That it's the stone on which Start over was
  pressed isn't proved, but is checked on every call. That leaving a stone takes the question away,
  that it asks just when something is written, what its question says, and that no other move rubs
  out more than it should, are only tested.
- **Every move checks for other tabs' work before it's saved,** the pencil's moves and adding up
  included. Only that the check is made is proved. That it finds their work, and that the move keeps
  it, are only tested. Two tabs that save at the same moment can still lose a move.

## Where the proofs stop, and what's only tested

Apart from those two, the proofs are about the rules, and not the page. That the page uses the rules
rightly, and shows their answers, is only tested. So are these:

- That a line is made of the spots in its own row or column. The claims and the code share
  `Line.spot`, so read it as part of the claims.
- That a refused number leaves the stone as it was, and Undo and Redo too. Carving is proved to
  change nothing when it's refused, but taking back the 1 of a typed 15 is only tested.
- That the switch decides between marking and carving, that Erase takes the carving before the
  marks, and that marks come back from a save.
- Whether the pencil takes a 1 and the next figure as one number or two, which is compared with a
  plain model on five kinds of digit.
- That adding up is one move, that its buttons and keys act on the right line, and what the notebook
  says of a sum that doesn't fit. Adding up is also compared with a plain model, on every grade.
- That following the hints finishes a stone, from a fresh start, from work begun in any order, or
  from any marks. So are a hint's words, the digit that it selects, and that the easiest step comes
  first.
- That the setter wears a good share of each stone, and that a stone's name always gives the same
  one. Twenty stones are pinned patch by patch.
- That the dots, bars and shell lie where a carver would put them, that the drawings match the
  faces, and that any scrap of bar is much longer than a dot. That it looks like bar was judged by
  eye.
- All that the page shows and says, including the lesson, and its layout at nine sizes of screen,
  four of them phones held sideways. That dialogs open at their top is tested at four sizes.
- That the focus stays with the selected digit, that no key reaches the stone from a dialog, and
  which keys repeat when held.
- The keys, the pencil, Undo and saving, which are compared with a plain model on one digit, and two
  tabs at once, including one that missed the other's save.

Twenty of the smaller stones are also checked against a search of every possible table.

## Choices that the brief left open

- Dots rest on the bars, so a surviving dot also tells how many bars were under it.
- A piece of bar has a jagged end where it broke, which juts a little into the scar. So the shortest
  scrap is still about twice as long as it's high, and a dot is round. That tells nothing new, since
  any digit that has part of a bar has all of it.
- Leading zeros aren't carved. A smooth space at the top of a numeral counts for nothing.
- A worn top digit is still offered 0 where a shell agrees with what survives. It's never the answer,
  but the solver and the hints don't use that.
- A grade sets the table's size, how many digits are worn, and how many doubtful digits one step
  may have to weigh: one on a Step, two on a Lintel or an Altar, and three on a Stela. These are
  ceilings, and grades have no floor. The least worn Step, Lintel, Altar and Stela have 5, 8, 14 and
  19 worn digits, and one Stela in eight never needs a step with three doubtful digits.
- A line is marked right or wrong only once all its digits are in, and so is a place.
- A typed 1 is carved or pencilled at once, and is taken back if another figure joins it within two
  seconds, so 10 to 19 are each one move. After that it stands, so someone who types more slowly
  needs the chisel for those. A 1 that restores the stone wins at once, even if it was the start
  of 15.
- Only the arrows, Undo and Redo repeat when held. Any other key counts once, as does Enter on a
  button. Tab, and the keys that scroll, are left to the browser.
- With the pencil on a recarved digit, a number that the stone rules out is explained as usual,
  since erasing wouldn't help. For any other, or "Pencil all", the chisel says to erase first.
- A face with marks is drawn smaller, under a slip that holds them, so they cover nothing. The
  notebook's row grows to hold a long list of marks.
- "Add it up" shows even when its sum will be refused, so that pressing it can say why. A refusal
  isn't a move. The reason stays above that sum until the next move, or until another is refused.
- Adding up notes a carry of 0 too. A line that's already ticked has no button, even if its carries
  are blank or wrong.
- A step's conclusion says "with your pencil marks" whenever another digit in its place has some,
  whether or not the step needs them.
- Start over asks first if there's a digit, a carry or a mark, in any tab, and otherwise does
  nothing. Undo brings back a cleared stone, until the player reloads or goes to another. Leaving
  the stone, by the browser's Back or Forward or for another site, answers the question as "Keep my
  work" does.
- Undo keeps the last 200 moves. Another tab's move on the same stone empties it.
- The stone is one Tab stop, at the selected digit, and a worn digit that has the focus is always
  the selected one. Figures and Backspace change that digit alone. Undo and Redo act on the last
  move, wherever it was made, and leave the selection where it is.
- Left and Right stop in the next column that has a worn digit, at the one that's drawn nearest in
  height, or the upper of two. Up and Down keep to their column where they can.
- Every dialog, and each page of the lesson, opens at its top. The focus stays on its button even if
  that's then out of sight, so Enter still turns the page or closes the list of keys.
- A window that's 480 to 1,055 pixels wide and under 480 high counts as a phone held sideways. There
  the chisel stays beside the stone, the notebook is below it, the line under the title is left out,
  and each stone opens at its top.
- All progress is one saved value. So two tabs that save within a few milliseconds can lose a move,
  and a browser that's killed can lose its last minute.
- Changing the setter changes the stones behind people's links and saved games.

## The code

It's all in site/src/.

| Files | What they have |
|-|-|
| carving, grid, stone | A digit's dots and bars, the table's sums, and the worn monument |
| deduction, puzzle, setter | The solver, the promise of one answer and no guess, and the chipping |
| work, hints, progress | The player's digits, carries and pencil marks, the next step, and what's saved |
| proofs/ | The longer lemmas for deduction and work |
| outlines, names, wording, cursor | Shapes, words and arrow moves, as plain functions |
| game, keyboard | The page's state, and what changes it |
| app, monument, glyph, chisel, notebook, advice, inscription, picker, tool, lesson, exercises | The views |

The page uses Stet's look, icons, tabs, dialog, tooltips, shortcuts and undo. It leaves out
extra/data_table, since the stone and the notebook are fixed sums, and not records to sort, filter
or edit as text. It leaves out toasts, since each message belongs beside the digit that it's about,
and has to stay while the player thinks.
