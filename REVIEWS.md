# Reviews

## 2027-01-09, of f1032fe

One bug, in opening links. I found none in the puzzle's rules.

### Bug: a second link loses your own table, and "Bring mine back" brings a friend's

A friend sends their table, and then a newer one. In one browser:

1. On Gentle 1, mark IJ DC HI GF FE HG GD DE KA AL AJ BA BD, where IJ is I over J. That's 20 of 20.
2. In a new tab, open `/?level=gentle&lily=1&table=00800000040000060000000000000037c56bfd`. It shows
   4 of 20, and offers "Bring mine back".
3. In another, open `/?level=gentle&lily=1&table=0000000040000000000000000000001448e7f5`. It shows 1
   of 20, and makes the same offer. Press it.

**The right answer:** you can still get your 20 of 20 back. README.md says that Undo brings your
table back until you reload or go to another lily. You've done neither, made no move of your own and
closed no tab. It does say that another tab's change clears Undo, but not that this can cost you the
table that you had saved.

**What it did:** "Bring mine back" gave the friend's first table, 4 of 20. All three tabs then showed
that table with Undo disabled, the offer in the second tab had gone, and your marks were no longer in
the browser's storage. Opening both links in the first tab loses them too.

### For the owner to decide

README.md asks what a link should do to a table that you already have. Today yours is overwritten as
the link opens, and its only copy is in that tab's Undo. The page doesn't say that the offer to bring
it back won't last. Besides a reload, each of these lost it:

- **Closing the link's tab** after a look. Your own tab now shows the friend's table, with no word
  of why and with Undo disabled.
- **Going back to your own tab and making a move.** That withdraws the offer in the link's tab.
- **Opening the same link twice in one tab.** The second time there's no offer.
- **Opening the link that you started from, after playing on.** Your later moves are replaced, and
  one reload makes that final. This could happen to someone who starts on a phone and finishes at a
  desk.

If you open a link in your own tab and press the browser's Back, you get the friend's table too, with
Undo disabled. In Chromium, Forward then brought the offer back.

### What I tried

All of it was on the built site in Chromium, with a simulated touch screen for the phone.

- 65 random lilies of all levels, against a separate solver that reads only the page's words and
  drawing. Each had one answer, and hints led to it. In 4,550 random marks, strikes, puts, hints,
  undos and redos, the pencil, refusals, ticks, crosses, side view and drawing order all agreed.
  Each table then opened from its link as it was sent.
- Floating some of those, whose petals opened in the right waves. On 12 more lilies, each pinhole
  settled something new, and a table with one pair wrong snagged on that pair.
- Links that were cut short, added to, in capitals, 40,000 characters long, for another lily, or
  forged with a right checksum for a table that the page would refuse. Each was reported. One with
  `#x` or `&fbclid=1` added opened as it should, and so did Deep 7 with 33 marks and 112 strikes.
- A link opened with storage blocked, copying with no clipboard, copying again and again, double
  clicks, the shortcut keys, and a screen 360 pixels wide.
