# Reviews

## 2027-01-09, of f1032fe

One bug, in opening links. I found none in the puzzle's rules.

### Bug: a second link loses your own table, and "Bring mine back" brings a friend's

A friend sends their table, and then a newer one. In one browser:

1. On Gentle 1, mark IJ DC HI GF FE HG GD DE KA AL AJ BA BD, where IJ is I over J. That's 20 of 20.
2. In a new tab, open `/?level=gentle&lily=1&table=00800000040000060000000000000037c56bfd`. It shows
   4 of 20, and offers "Bring mine back".
3. In another, open `/?level=gentle&lily=1&table=0000000040000000000000000000001448e7f5`. It shows 1
   of 20, and makes the same offer. Press it.

**The right answer:** you can still get your 20 of 20 back. README.md says that Undo brings your
table back until you reload or go to another lily. You've done neither, made no move of your own and
closed no tab. It does say that another tab's change clears Undo, but not that this can cost you the
table that you had saved.

**What it did:** "Bring mine back" gave the friend's first table, 4 of 20. All three tabs then showed
that table with Undo disabled, the offer in the second tab had gone, and your marks were no longer in
the browser's storage. Opening both links in the first tab loses them too.

### For the owner to decide

README.md asks what a link should do to a table that you already have. Today yours is overwritten as
the link opens, and its only copy is in that tab's Undo. The page doesn't say that the offer to bring
it back won't last. Besides a reload, each of these lost it:

- **Closing the link's tab** after a look. Your own tab now shows the friend's table, with no word
  of why and with Undo disabled.
- **Going back to your own tab and making a move.** That withdraws the offer in the link's tab.
- **Opening the same link twice in one tab.** The second time there's no offer.
- **Opening the link that you started from, after playing on.** Your later moves are replaced, and
  one reload makes that final. This could happen to someone who starts on a phone and finishes at a
  desk.

If you open a link in your own tab and press the browser's Back, you get the friend's table too, with
Undo disabled. In Chromium, Forward then brought the offer back.

### What I tried

All of it was on the built site in Chromium, with a simulated touch screen for the phone.

- 65 random lilies of all levels, against a separate solver that reads only the page's words and
  drawing. Each had one answer, and hints led to it. In 4,550 random marks, strikes, puts, hints,
  undos and redos, the pencil, refusals, ticks, crosses, side view and drawing order all agreed.
  Each table then opened from its link as it was sent.
- Floating some of those, whose petals opened in the right waves. On 12 more lilies, each pinhole
  settled something new, and a table with one pair wrong snagged on that pair.
- Links that were cut short, added to, in capitals, 40,000 characters long, for another lily, or
  forged with a right checksum for a table that the page would refuse. Each was reported. One with
  `#x` or `&fbclid=1` added opened as it should, and so did Deep 7 with 33 marks and 112 strikes.
- A link opened with storage blocked, copying with no clipboard, copying again and again, double
  clicks, the shortcut keys, and a screen 360 pixels wide.

## 2027-01-09, of cac619c

The code hasn't changed since the review above, and its bug is still there. I looked elsewhere, and
found one small bug, which loses no work. I found none in the puzzle's rules.

### Bug: on a phone that can't save, the warning hides a refusal

1. Block sites from saving data in Chromium, and open Gentle 1 on a screen of 360 by 640.
2. Scroll until the table's last row is near the foot of the screen.
3. Mark B over A and L over B, and then tap A over L.

**The right answer:** you can read "That would make a circle: A over L over B over A." README.md says
that the note names the circle and that you needn't scroll to see it.

**What it did:** the mark was refused, but "Your changes couldn't be saved on this device" covered
every word of the note. So that warning looks like the reason why the tap did nothing. Dismissing it,
or scrolling down, shows the note. The same happens at 390 by 844, when storage is full, and to a
refused strike when the side view is at the foot of the screen.

### For the owner to decide

- **A friend's link can take your place in a level.** Play up to Gentle 6, open the plain link to
  Gentle 9000, and press Tricky and then Gentle. You're at 9000, as you are on your next visit. Your
  tables are kept, but nothing lists them, and the arrows go one lily at a time. The only practical
  way back is to remember your number and edit the address.
- **A damaged plain link opens another lily without a word.** With a full stop on its end,
  `/?level=deep&lily=7.` opens the lily that you played last, or else Gentle 1. So does `level=Deep`.
  That's deliberate, but a damaged table is reported, and two friends could be at different puzzles.
- **The warning that saving has failed comes only once.** After Dismiss, later moves that can't be
  saved get no warning, and a reload loses them. Storage holds about 2,000 lilies of 40 strikes each.
- **A browser that darkens pages by force makes white petals black** in the side view, and the letters
  on pink and gold ones hard to read. I saw that with Chromium's automatic dark theme. The ordinary
  dark mode is fine.

### What I tried

All of it was on the built site in Chromium, with a simulated touch screen for phones.

- All 29,997 lilies, by pressing Next lily, against a separate solver that reads only the table's
  squares and the pinholes' words and petals. Each had one answer, each pinhole settled something
  new, and no two lilies of a level were the same. None panicked, and the slowest took 0.7 seconds.
- Up to 2,000 saved lilies, where a move mostly took about 0.15 seconds. Storage that was full, with
  a link and a second tab, and storage that was erased during play.
- Quitting and restarting the browser, and coming Back to a page after another tab had played on.
- Clear, 900 more moves, and undoing them all. Hint, Undo, a refused mark, How to play and Next lily
  during a float. The shortcut keys after the button that had the focus was gone or disabled.
- Refusals at the top, middle and foot of seven screens from 320 to 1,280 pixels wide, including
  phones held sideways. Every square of Deep 7 by touch at 320 pixels, and high contrast.
- Odd addresses, such as `lily=007`, a repeated `lily`, `/index.html` and a doubled slash.
