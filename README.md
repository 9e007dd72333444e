# Which Petal Opens First

A logic puzzle. A paper lily has twelve petals folded in over a 4 by 4 grid, and pinholes tell you a
little about the colors stacked beneath them. Work out which petal lies over which, and then float
the lily. If you're right it opens layer by layer, and if not, a petal snags.

    stet run --watch    # serves it at http://127.0.0.1:8080, and needs Node 22.15 or later
    stet prove
    stet test           # a few tests need Chromium

It's written in Stet, whose pages are experimental. It has only been tried in Chromium.

## Playing

- Choose a pinhole to see its petals on the flower, in the table and from the side. Point at a
  letter on the flower to see that petal's reach.
- Press a square of the table when its row's petal lies over its column's, and press it again to
  erase. What follows from your marks is penciled in, and counts as filled.
- A pinhole gets a tick when its stack is finished and fits, and a cross when your table breaks it.
- Hint names a wrong mark, or else the pinhole to look at, and explains the step if you ask.
- Gentle, Tricky and Deep lilies have stacks of up to three, four and five petals. Each level has
  9,999. The address names the lily, so you can send it to a friend, and the browser keeps your tables.

## What's proved

The files are in site/src.

- **No circles.** Going from a petal to one under it never leads back to the first, in the lily
  (stacking.stet) or in your table (order.stet).
- **One answer.** Every way of folding the lily that fits the pinholes agrees on every two petals
  that overlap, and no pinhole lies (puzzle.stet).
- **Each pinhole settles something new.** Some overlapping pair could lie either way given the
  earlier pinholes, and only one way once this one is added (puzzle.stet).
- **A fair table.** A mark isn't refused if some way of folding has it along with your others.
  Erasing or turning over a mark leaves the others alone. If your marks are right, so is the pencil
  (sheet.stet).
- **A fair float.** A full table snags if and only if it has an overlapping pair wrong, and the pair
  that snags is one of those (floating.stet).
- **Honest hints.** A mark that a hint calls wrong is wrong, and a pair that it gives is right and
  not yet in your table (hints.stet).

The setter (setter.stet) only proposes puzzles. The second and third rules are checked for each one,
and a puzzle that fails is thrown away. What's proved is that those checks let no bad one through.

## What's only tested

- That the setter does find a puzzle for a number, and that it suits its level. Every number was
  also run once by hand, and each gave a puzzle.
- That hints alone finish a lily, so you never have to guess.
- Which squares a petal covers, and that each fact means what its sentence says. The proofs take
  both as given.
- Which petals open together, the circle that a refusal names, the ticks and the side view.
- All that the page draws and does, including passing the right lily and table to the rules, undo,
  links, saving and a second tab.

## Choices

The brief leaves these open.

- Two petals overlap if they share a square, and touch if none lies between them in that square.
- A square has at most one pinhole, which reports one or two facts. They're numbered in the order
  that the setter chose them.
- A pair is hard if it's still open once each pinhole has been read by itself, with what follows
  penciled in. A Gentle lily has at least 18 overlapping pairs, of which 1 to 8 are hard. A Tricky
  one has at least 25, with 9 to 18 hard, and a Deep one at least 32, with 19 to 40 hard.
- Open petals are drawn longer than folded ones, and fan out evenly, so that it looks like a flower.
- Links and saved tables name a lily by its level and number, so a change to the setter would change
  what they mean. Tests pin forty lilies of each level.

## Stet's parts

The page uses the starter's look, icons, dialog, tooltips, shortcuts and extra/undo. It leaves these:

- extra/data_table's views. The table is a square of buttons and not a list of records, so it mustn't
  be sorted or turn into cards on a phone. Its arrow keys do use extra/data_table/cells.
- extra/sortable. Dragging a stack into order would commit you to pairs that you don't know yet.
- Toasts. Hints and refusals have to stay beside the table while you think about them.
- Tabs and menus. The levels are three of the look's segmented buttons, with no panels of their own.
