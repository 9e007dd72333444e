# Which Petal Opens First

A logic puzzle. A paper lily has twelve petals folded in over a 4 by 4 grid, and pinholes tell you a
little about the colors stacked beneath them. Work out which petal lies over which, and then float
the lily. If you're right it opens layer by layer, and if not, a petal snags.

    stet run --watch    # serves it at http://127.0.0.1:8080, and needs Node 22.15 or later
    stet prove
    stet test           # about five minutes, and a few tests need Chromium
    stet test --scripts # also checks the petals' colors on the built site, in Chromium
    slow/every_lily.sh  # about five minutes; run it after changing the setter or the solver

It's written in Stet, whose pages are experimental. It has only been tried in Chromium.

The clues are about color, so petals keep their colors and dark letters in dark mode, high contrast
and Chromium's automatic dark theme. Some browsers and extensions darken pages in their own way and
give a page no say, as does a screen that inverts its colors. White petals may then look black, but
their shapes still tell: white is round, gold is square and pink has a point.

## Playing

- Choose a pinhole to see its petals on the flower, in the table and from the side. Point at a
  letter on the flower, or press R, to see a petal's reach. Point at a square of the table, or go to
  it with the arrows, to see where its two petals meet.
- Press a square of the table when its row's petal lies over its column's, and press it again to
  erase.
- In the side view, choose Strike or Put, and press a petal. A strike rules it out of that layer at
  that pinhole, and it stays in sight until you press it again. A put strikes all the pinhole's
  other petals from that layer, as one move. S switches between them, and the arrows move round.
- The *stacks left* at a pinhole are the orders of its petals that go against neither your table nor
  its strikes. Its facts play no part. A layer shows its struck petals, and those that are there in
  some stack left.
- What follows from your marks is penciled in, and so is a pair that lies the same way in all of a
  pinhole's stacks left, until nothing more follows. Pencil counts as filled, and goes when you take
  back what it rested on.
- A move is refused if your marks would make a circle, or a pinhole would have no stack left. The
  note names the circle or the pinhole. You needn't scroll to see it, and no message hides it.
- A pinhole gets a cross when none of its stacks left fits its facts, and a tick when just one is
  left and it fits. The list shows which pinholes have strikes.
- Hint names a wrong mark, or else a wrong strike, or else the pinhole to look at, and explains the
  step if you ask.
- Undo, Redo, Clear, saving, a second tab and a float treat strikes as they do marks.
- While your latest move isn't saved, a line along the top of the screen says so. It can't be
  dismissed, and goes once a save works. You can still play to the end.
- Gentle, Tricky and Deep lilies have stacks of up to three, four and five petals. Each level has
  9,999. The address names the lily, so you can send it to a friend, and the browser keeps your
  tables and your place in each level. A level goes back to the lily last open there, even if a link
  opened it.
- If an address gives a level, a lily or a table but names no real lily, the page opens what the
  bare address would, takes no table from it, and says that the link names no lily.
- Copy link copies a link to the lily with just your marks and strikes, right or wrong, or shows it
  if the browser won't copy. With none, it's the lily's plain link. Copying isn't a move, and a lily
  that's afloat stays afloat. A link has no spaces, quotes or brackets, and at most 1,000
  characters.
- Whoever opens the link can play on from that table, which is saved like any other. Undo's steps
  and blooms don't travel. If the table can't be read, the page says so, and the lily opens as its
  plain link would.
- No link changes a table that you've written on until you choose that. If you have any mark or
  strike on that lily and the link's table differs, the page shows yours, says how many pairs each
  has filled, and asks which you want. Until you choose, nothing is saved and no other tab is
  disturbed. Using the link's is one move, which Undo takes back. The question goes, and the link's
  table with it, if you reload or go to another lily, or if your table changes in any tab.
- The folded flower is drawn as your table has it, so it doesn't give the answer away. Only a pair
  that has snagged is shown as it really lies, in front of the rest.

## What's proved

These are proofs of the rules, whose files are in site/src. That the page gives the rules the right
lily and table, and shows what they answer, is only tested. The proofs don't rule out a panic.

- **No circles.** Going from a petal to one under it never leads back to the first, in the lily
  (stacking.stet) or in your table (order.stet).
- **One answer.** No pinhole lies, and every way of folding the lily that fits the pinholes agrees
  on every two petals that overlap (puzzle.stet, facts.stet). Petals overlap just when they share a
  square (lily.stet). Which squares a petal covers, and the words for a fact, are only tested.
- **Each pinhole settles something new.** Some overlapping pair could lie either way given the
  earlier pinholes, and only one way once this one is added (puzzle.stet).
- **No guessing.** While your marks and strikes are right and a pair is open, there's a pinhole that
  settles another pair, given your table (puzzle.stet, hints.stet).
- **A lily suits its level.** Its thickest stack is as given under Playing, and its pairs and hard
  pairs are within the limits under Choices (setter.stet). Counting the hard pairs is only tested.
- **Just the pencil that follows.** All that follows from your marks and strikes, as described under
  Playing, is penciled in, and nothing else is. The order of your moves makes no difference. If your
  marks and strikes are right, so is the pencil (sheet.stet, pencil.stet).
- **Fair moves.** A mark, strike or put is refused just when it would lead to a circle, or to a
  pinhole with no stack left. So it's never refused if some way of folding allows it along with the
  rest of your work. Erasing or turning over a mark, or taking back a strike, leaves the other marks
  and strikes alone (sheet.stet). A put strikes just the pinhole's other petals from that layer
  (strikes.stet). Which circle or pinhole a refusal names is only tested.
- **A fair side view.** A layer's unstruck petals are just those that are there in some stack left.
  A pinhole is crossed just when no stack left fits it, and ticked just when one is left and it
  fits. While your work is right, each layer has its true petal and nothing is crossed (sheet.stet).
- **The flower follows your table.** The order worked out for drawing it has every petal, and goes
  against none of your pairs (order.stet).
- **A fair float.** A full table snags just when it has an overlapping pair wrong, and the pair that
  snags is one of those. A float always ends. No petal opens twice, or before those that really lie
  over it, and unless there's a snag they all open (floating.stet). The page's step that counts a
  bloom runs only after a float with no snag (app.stet). That proof rests on Stet's experimental
  model of pages, and doesn't say which lily was floated.
- **Honest hints.** If a mark is wrong, the hint names a wrong one. If only strikes are wrong, it
  names one of those. Otherwise it gives an overlapping pair that's right and isn't in your table
  yet. Its explanation rests on just the stacks left that fit the named pinhole. The true stack is
  among them, and each has the pair that way up. Hints run out only when the table is full and right
  (hints.stet).
- **Saving keeps your other lilies.** Saving one lily keeps the others' marks, strikes and blooms,
  and your place in the other levels. A move isn't saved over a table that has changed since this
  tab last read it (journal.stet). Reading and writing the browser's storage are only tested, and
  so is asking before a link replaces your table.
- **A link's table is exact.** A table is read back from its link's code with the same marks,
  strikes and pencil. The code depends only on the lily and on which marks and strikes you have, so
  it doesn't tell their order or what you took back. No code can give you a mark or a strike that
  has no place on the page (table_code.stet). That the code adds no clue to the answer is only
  tested, and so are putting it in a link and taking it out again.

## What's checked as it runs

The setter (setter.stet) only proposes puzzles. One answer, something new, no guessing and the
level's limits are checked for each one, and a puzzle that fails is thrown away. What's proved is
that those checks let no bad one through, and not that any gets through.

A link's table is written out again as it's read, and refused unless that gives the same code. That's
what checks its length and its checksum.

A float checks that the table is full, and the page doesn't start one until it is.

## What's only tested

plain.tests has a slow, plain version of the reasoning, for these tests to compare with.

- That each number gives a lily, which suits its level and stays the same. The tests pin forty
  lilies of each level, and slow/every_lily.sh checks and pins all 29,997.
- That a hint is the step with the fewest stacks, and lists each of them once.
- Which petals open together, and the circle or pinhole that a refusal names.
- That a table saved before there were strikes still opens.
- That the code for a table stays the same, is at most 138 letters and digits, and can't be read if
  it's cut short, has a character changed or is for another lily. The rest of a link is the site's
  own address and the lily's name.
- That copying isn't a move. The tests use a stand-in for a browser that won't copy.
- That no link changes your table until you choose that. Random links, answers and moves in three
  tabs are compared with a plain model (link_model.tests).
- That the page says when a move isn't saved, for each kind of move, and when a link names no lily.
- That at 360 pixels wide each petal of a stack of five is at least 44 pixels square, Copy link
  and a link's question fit, and a refusal is on the screen wherever you tapped. That's in Chromium
  with a simulated touch screen.
- That no message hides a refusal, on screens from 360 to 1,440 pixels wide (refusal.tests).
- That the flower, the side view and a hint's first words give nothing away. A view can't read the
  answer, since the compiler keeps the puzzle inside game.stet, but a hint holds its pair's answer
  before it's asked to show it.
- That the keys can show all that pointing does and reach every petal of the side view, and that a
  tab plays as it would alone whatever another does with other lilies.
- All that the page draws and does, including passing the right lily and table to the rules, undo,
  links, saving and a second tab. Lilies of each level are filled in and floated, and random play
  is compared with the plain version after each move. As these tests run, two tested claims check
  that the open petals match what the page says, though a long test only samples them (game.stet).

A test checks that style.css gives each paper the color that it's called, and test/petal_colors.mjs
that Chromium draws Deep 7's petals in those colors in each theme. Apart from those and the tests of
phones and refusals, nothing checks how the style sheets look, or the animation.

## Choices

The brief leaves these open.

- Two petals overlap if they share a square, and touch if none lies between them in that square.
- A square has at most one pinhole, which reports one or two facts. They're numbered in the order
  that the setter chose them.
- A pair is hard if it's still open once each pinhole has been read by itself, with what follows
  penciled in. A Gentle lily has at least 18 overlapping pairs, of which 1 to 8 are hard. A Tricky
  one has at least 25, with 9 to 18 hard, and a Deep one at least 32, with 19 to 40 hard.
- Open petals are drawn longer than folded ones, and fan out evenly, so that it looks like a flower.
- Links and saved tables name a lily by its level and number, so a change to the setter would change
  what they mean. Tests pin them.
- If another tab changes this lily's table, that clears Undo and takes the lily out of the water.
  What it does with other lilies disturbs nothing. Chromium tells a frozen tab what it missed, and a
  tab that isn't told finds out when it next saves. If its lily's table has changed, that move is
  dropped, and it says so and shows the newest table.
- A tab with moves that it couldn't save keeps them, and stops following the other tabs. If one of
  those then saves, this one can't until it's reloaded, and goes on saying that its moves aren't
  saved. Copy link will carry its table across.
- Pressing a struck petal takes that one strike back, whether Strike or Put is chosen. A put that
  has nothing left to strike isn't a move, so Undo gains no step.
- If a strike leaves its own pinhole with no stack, that's the pinhole that the note names.
- The side view repeats the note about a refused strike or put. That, and the note about a refused
  mark, stay at the foot of the screen while their own place is below it.
- Saved strikes that the page couldn't have made are left out, as such marks are.
- Once a link has opened, the address names only the lily, so reloading keeps your later moves.
- A link's table is read whole or not at all. It can't be read if it's been cut short or changed, is
  for another lily, or is one that the page would have refused.
- A link doesn't carry the order of your moves. So if several are wrong, a friend's hint may name a
  different one first.
- Word that a link names no lily, or that its table couldn't be read, stays until you dismiss it.
- On a narrow screen, toasts are at the top, and while one shows a refusal is at the foot. The
  table's buttons have their tooltips above them, since the note is below.

The owner has settled these, and the levels' limits above.

- Clear doesn't ask first, since Undo brings the table back. Going to another lily or reloading
  empties Undo.
- If any of the saved text can't be read, the page starts empty without a word, and sets that text
  aside as `journal.unread`. The page never writes such text itself.
- Tables are in one slot of local storage. That can lose the last minute if the browser is killed,
  or one of two saves that tabs make within a few milliseconds.

## Stet's parts

The page uses the starter's look, icons, dialog, toasts, tooltips, shortcuts and extra/undo. It
leaves these:

- extra/data_table's views. The table is a square of buttons and not a list of records, so it mustn't
  be sorted or turn into cards on a phone. Its arrow keys do use extra/data_table/cells.
- extra/sortable. Dragging a stack into order would commit you to pairs that you don't know yet.
- A dialog for a link's question. You can look at your table, and play on, without answering.
- Toasts, except for word about links. Hints and refusals have to stay beside the table or the side
  view while you think about them, and go with your next move. Word that a move isn't saved mustn't
  be dismissed, so the storage slot's own notice is left too.
- Tabs and menus. The levels, and Strike and Put, are the look's segmented buttons, with no panels of
  their own.
- widgets/list_keys. It goes along one list, and in the side view Up and Down have to find the
  nearest petal in a layer that has gaps.
