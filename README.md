# The Worn Number Stone

A puzzle in Maya bar-and-dot numerals. An invented monument records the tribute of a few towns, in
plain base twenty, with a total for every row and column. Parts of it have been chipped away. What
survives of a digit limits what it could be, and the sums settle the rest.

Press a worn digit, and then the digit to carve there. Pressing one that's ruled out shows where it
clashes with the stone. The notebook has the digit's two sums, with a circle in which to note each
carry. Notes are optional, and the stone is restored once every digit is in and every sum is exact.
There's a five-page lesson, and a hint says where to look before it gives anything away. Press `?`
for the keys.

There are four grades, with 7,999 stones in each. The address names the stone, as in
`?stone=altar-3`, so a link gives a friend the same one. Progress is kept in the browser.

    stet run --watch    # serves it at http://127.0.0.1:8080
    stet test           # runs the tests, a few of them in Chromium
    stet prove          # proves the claims
    stet release        # writes the site to site/dist

It's written in Stet, whose pages are experimental. This one has only been tried in Chromium.

## The rules, and what's proved

These are proved for every stone and every move.

- **Every digit lies between 0 and 19,** whether the setter carved it or the player did.
- **Every sum is exact** in the table that's carved, along the rows and down the columns.
- **A candidate is allowed just when its carving agrees with all the surviving stone.** A face is
  a grid of seven patches by four. Each is either lost, or shows a dot, a bar, a shell or bare
  stone, and bare stone counts as much as the others. Each carving reads as its own digit.
- **The setter stops in time.** A chip is made only if the solver can still find every digit, and
  it takes only steps that are forced, on one place of one sum at a time. That's checked on every
  chip. It's proved that the check is enough: a stone has exactly one answer.
- **The game is won just when every digit is the original.**
- **Good work is never marked wrong.** While all the digits and carries are right, no line or place
  is judged wrong. A hint never blames something that's right, or gives a value that's wrong.

The claims assume that the solver returns, which isn't proved.

## What's only tested

- That the setter wears a good share of each stone, and that a stone's name always gives the same one.
- That there's always a hint to give, so that hints alone finish a stone.
- That a wrong sum or carry does get marked.
- That the drawings match the faces, and all that the page shows and says, including the lesson.
- The keys, Undo, saving, two tabs at once, and the layout at four sizes of screen.

Twenty of the smaller stones are also checked against a search of every possible table.

## Choices that the brief left open

- Dots rest on the bars, so a surviving dot also tells how many bars were under it.
- Leading zeros aren't carved. A smooth space at the top of a numeral counts for nothing.
- A grade sets the table's size, how many digits are worn, and how many doubtful digits one step
  may have to weigh: one on a Step, two on a Lintel or an Altar, and three on a Stela.
- A line is marked right or wrong only once all its digits are in, and so is a place.
- Changing the setter changes the stones behind people's links and saved games.

## The code

It's all in site/src/.

| Files | What they have |
|-|-|
| carving, grid, stone | A digit's marks, the table's sums, and the worn monument |
| deduction, puzzle, setter | The solver, the promise of one answer, and the chipping |
| work, hints, progress | The player's digits and carries, the next step, and what's saved |
| outlines, names, wording, cursor | Shapes, words and arrow moves, as plain functions |
| game, keyboard | The page's state, and what changes it |
| app, monument, glyph, chisel, notebook, advice, inscription, picker, tool, lesson, exercises | The views |

The page uses Stet's look, icons, tabs, dialog, tooltips, shortcuts and undo. It leaves out
extra/data_table, since the stone and the notebook are fixed sums, and not records to sort, filter
or edit as text. It leaves out toasts, since each message belongs beside the digit that it's about,
and has to stay while the player thinks.
