# Which Petal Opens First

This is a logic puzzle on a web page. A paper lily has twelve petals, A to L, which are folded in
over a 4 by 4 grid. Pinholes in the grid tell you a little about the colors stacked beneath them.
You work out which petal lies over which, fill that in on a table, and float the lily. If you're
right it opens layer by layer, and if not, a petal snags.

## Running it

It's written in Stet, and needs Node 22.15 or later. A few of the tests need Chromium.

    stet run --watch    # serves the page at http://127.0.0.1:8080
    stet prove          # proves the claims
    stet test           # runs the tests, which takes about five minutes
    stet test --scripts # also checks the petals' colors on the built site
    slow/every_lily.sh  # takes about five minutes; run it after changing the setter or the solver

## Playing Gentle 1

Your first visit opens Gentle 1, with 0 of 20 pairs filled. To mark I over J, press the table's
square in row I and column J. Each step below reads the pinhole with that number, and ends with how
many pairs are then filled.

1. The top layer is pink, and the petals here are pink I and gold J. Mark **I over J**. That's 1.
2. The bottom layer is white, which is C. Mark **D over C**. That's 2.
3. White H doesn't touch gold J, so I is between them. Since I is over J, mark **H over I**. H over
   J follows, and the page pencils it in. That's 4.
4. Pink G is on top and doesn't touch white E, so F is between them. Try the side view, which is
   under the flower. Choose pinhole 4 in the list, choose **Put**, and press **G in the top layer**
   and **F in the second**. That's 7.
5. Pink G is between F and H, and you know that it's over F. Mark **H over G**. That's 9.
6. Gold D is between E and G, and G is over E. Mark **G over D** and **D over E**. That's 11.
7. Pink K is on top. Mark **K over A** and **K over L**. That's 13.
8. White A is between J and K, and K is over A. Mark **A over J**. That's 15.
9. Gold L is at the bottom and doesn't touch pink B, so A is between them. Mark **B over A** and
   **A over L**. That's 18.
10. Pink B is on top. Mark **B over D**. That's all 20.

Press **Float the lily**. B, H and K open first, the rest follow, and the lily blooms.

## The rules

### Lilies

Two petals overlap if they share a square, and touch if none lies between them there. A square has
at most one pinhole, with one or two facts. Pinholes are numbered as the puzzle's setter chose them.

Each level has 9,999 lilies. A pair is *hard* if it's still open once each pinhole has been read by
itself, with what follows penciled in.

|Level|Thickest stack|Fewest overlapping pairs|Hard pairs|
|-|-|-|-|
|Gentle|3|18|1 to 8|
|Tricky|4|25|9 to 18|
|Deep|5|32|19 to 40|

### Moves

- Pressing a square marks its row's petal over its column's, and pressing it again erases that.
- A *strike* rules a petal out of one layer at one pinhole. A *put* strikes all the others from that
  layer as one move, and isn't a move if none is left to strike. Pressing a struck petal always
  takes that one strike back.
- The *stacks left* at a pinhole are the orders of its petals that go against neither your table nor
  its strikes, whatever its facts. A layer shows its struck petals, and those that are there in some
  stack left.
- What follows from your marks is penciled in, and so is a pair that lies the same way in all of a
  pinhole's stacks left, until nothing more follows. Pencil counts as filled, and goes with what it
  rested on.
- A move is refused if your marks would make a circle, or a pinhole would have no stack left. The
  note under the table names the circle or the pinhole, and prefers a strike's own pinhole. For a
  strike or a put, the side view repeats it.
- A pinhole gets a cross when none of its stacks left fits its facts, and a tick when just one is
  left and it fits. The list shows which pinholes have strikes.
- Hint names a wrong mark, or else a wrong strike, or else the pinhole to look at, and explains the
  step if you ask.
- Undo, Redo, Clear, saving, other tabs and a float treat strikes as they do marks. Clear doesn't
  ask first, since it can be undone. Going to another lily or reloading empties Undo.

### What the page shows

- Choosing a pinhole shows its petals on the flower, in the table and from the side. Point at a
  letter on the flower, or press R, to see a petal's reach. Point at a square, or go to it with the
  arrows, to see where its petals meet. The arrows also move round the side view, where S switches
  between Strike and Put.
- The folded flower is drawn as your table has it. Only a pair that has snagged is shown as it
  really lies, in front of the rest. Open petals are drawn longer, and fan out evenly.
- A refusal stays at the foot of the screen while its own place is further down, and no message
  hides it. So the table's tooltips are above their buttons, and on a narrow screen, toasts take the
  top and send a refusal to the foot.
- Petals keep their colors and dark letters in dark mode, high contrast and Chromium's automatic
  dark theme. White ones are also round, gold ones square and pink ones pointed.

### Saving

- The browser keeps your tables, your blooms and the lily last open in each level, even if a link
  opened it.
- While your latest move isn't saved, a line along the top says so, and can't be dismissed. You can
  still play to the end.
- If another tab changes this lily's table, that clears Undo and takes the lily out of the water.
  What it does with other lilies disturbs nothing.
- Chromium tells a frozen tab what it missed, and a tab that isn't told finds out when it next
  saves. If its table has changed, it drops that move, says so and shows the newest table.
- Saved marks and strikes that the page couldn't have made are left out. The page never writes text
  that it can't read. If it finds any, it starts empty without a word, and sets the text aside as
  `journal.unread`.

### Links

- The address names just the lily, even after a link has opened, so reloading keeps your moves.
- Copy link copies a link with just your marks and strikes, right or wrong, or shows it if the
  browser won't copy. With none, it's the lily's plain link. It has no spaces, quotes or brackets,
  and at most 1,000 characters. Copying isn't a move, so a lily stays afloat.
- Whoever opens the link can play on from its table, which is saved like any other. Undo's steps,
  blooms and the order of your moves don't travel, so their hint may name a different mistake first.
- If you have a mark or a strike on that lily and the link's table differs, the page shows yours,
  says how many pairs each has filled, and asks which you want. Until you choose, nothing is saved
  and no other tab is disturbed. Using the link's is one move, which Undo takes back. The question
  and the link's table go if you reload, go to another lily, or change your table in any tab.
- A link's table is read whole or not at all. If it's cut short, changed, for another lily or one
  that the page would have refused, the lily opens as its plain link would. An address that gives a
  level, a lily or a table but names no real lily opens as the bare address would, with no table
  taken from it. Either way the page says so, until you dismiss that.

## What's proved

These proofs are in site/src. They don't rule out a panic.

- **There are no circles,** in the lily or in your table (stacking.stet, order.stet).
- **A lily has one answer.** No pinhole lies, and every folding that fits them all agrees on every
  two petals that share a square (puzzle.stet, facts.stet, lily.stet).
- **Each pinhole settles a pair** that the earlier ones left open (puzzle.stet).
- **You never have to guess.** While your marks and strikes are right and a pair is open, some
  pinhole settles another pair, given your table (puzzle.stet, hints.stet).
- **A lily is within its level's limits** (setter.stet).
- **The pencil, unstruck petals, ticks and crosses are just as the rules say.** The order of your
  moves makes no difference to the pencil. While your work is right, so is the pencil, each layer
  has its true petal, and nothing is crossed (sheet.stet, pencil.stet).
- **A move is refused just when the rules say,** and so never if some folding allows it with the
  rest of your work. Erasing or turning over a mark, or taking back a strike, leaves the others
  alone. A put strikes just the petals that it should (sheet.stet, strikes.stet).
- **The order for drawing the flower** has every petal, and goes against none of your pairs
  (order.stet).
- **A full table snags just when it has an overlapping pair wrong,** and on such a pair. A float
  always ends. No petal opens twice, or before those that really lie over it, and without a snag
  they all open (floating.stet). The page's steps for a bloom run only after a float with no snag
  (app.stet), though that rests on Stet's experimental model of pages, and doesn't say which lily
  was floated.
- **Hints are honest.** They name mistakes as the rules say, or else give an overlapping pair that's
  right and still open. An explanation rests on just the stacks left that fit its pinhole, which
  include the true one and all have the pair that way up. Hints run out only when the table is full
  and right (hints.stet).
- **Saving one lily keeps the others' marks, strikes and blooms,** and your place in the other
  levels. A move isn't saved over a table that has changed since this tab read it (journal.stet).
- **A table is read back exactly from its link's code,** which depends only on the lily and on which
  marks and strikes you have. No code gives one that has no place on the page (table_code.stet).

Some of that is checked on every call. The setter throws away any puzzle that fails its checks of
one answer, something new, no guessing and the level's limits. It's proved that no bad one gets
through, and not that any does. A link's table is refused unless writing it out again gives the same
code, which checks its length and checksum. A float checks that the table is full, and the page
doesn't start one until it is.

## What's only tested

Nothing else is proved. Tests cover the other rules, and these points too.

- **Each number gives a lily, which stays the same,** since links and saved tables rely on that. The
  tests pin forty of each level, and slow/every_lily.sh checks and pins all 29,997. Which squares a
  petal covers, the words for a fact and the count of hard pairs are only tested too.
- **The reasoning's finer points** are compared with a slow version in plain.tests: which petals
  open together, what a refusal names, and that a hint is the step with the fewest stacks and lists
  each once.
- **The page gives the rules the right lily and table, and shows what they answer.** Lilies of each
  level are played to the end, as is the example above, and random play is compared with a model
  (play_model.tests). Tested claims check that the open petals match the note, though a long test
  only samples them (water.stet). The keys show all that pointing does, and reach every petal of the
  side view.
- **Nothing gives the answer away,** in the flower, the side view, a link or a hint's first words.
  No view can read the answer (package.stet), but a hint holds its pair's answer before showing it.
- **Storage is read and written correctly,** in a form that stays the same, and a table from before
  there were strikes still opens.
- **A table's code stays the same,** and has at most 138 letters and digits. The rest of a link is
  the site's address and the lily's name. Links, answers and moves in three tabs are compared with a
  model (link_model.tests). A stand-in plays the browser that won't copy.
- **The page fits a simulated phone** in Chromium. At 360 pixels wide, each petal of a stack of five
  is at least 44 pixels square, and Copy link and a link's question fit. Refusals are tried from 360
  to 1,440 pixels.
- **Each paper has the color that it's called** in style.css, and on Deep 7 in each of Chromium's
  themes (test/petal_colors.mjs). Nothing else checks how the style sheets look, or the animation.

## Known limits

- Stet's pages are experimental, and this one has only been tried in Chromium.
- A tab with moves that it couldn't save keeps them, and stops following the other tabs. If one of
  those then saves, this one can't until it's reloaded, and goes on saying so. Copy link will carry
  its table across.
- Tables are in one slot of local storage. That can lose the last minute if the browser is killed,
  or one of two saves that tabs make within a few milliseconds.
- White petals may look black where a browser, an extension or an inverted screen darkens the page
  and gives it no say.
- In high contrast, the chosen pinhole's words are white on white in the list. The side view still
  shows them.
- In Chromium's forced dark theme on a device that's set to light, an inked ▼ is pale on pale.

## Stet's parts

The page uses the starter's look, icons, dialog, toasts, tooltips, shortcuts, extra/undo and
extra/data_table/cells. It leaves the others that might fit.

- extra/data_table's views would sort the table, or turn it into cards on a phone.
- extra/sortable would commit you to pairs that you don't know yet.
- A dialog for a link's question would stop you playing on without answering.
- Toasts are only for word about links. Hints and refusals have to stay in place until your next
  move, and the storage slot's own notice could be dismissed.
- Tabs and menus have panels, which the levels, and Strike and Put, don't need.
- widgets/list_keys goes along one list, and can't find the nearest petal in a layer that has gaps.
