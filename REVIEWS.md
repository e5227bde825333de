# Reviews

## 2027-01-09, at fd9d38f (after Undo)

I found one bug, which is cosmetic. I found no wrong answer and no panic.

### What I tried

All of it was in headless Chromium, with mouse, key and emulated touch events. I had no real phone.

- About 8,500 random steps in two tabs at all five levels: picks, drags, Delete, shortlists, runs, tries,
  Undo, reloads, giving up and dealing. The wheels, complaint, Undo button, dials, notebook, shortlists and
  the chart's "fits" all agreed with a separate model of the rules.
- 240 boxes numbered up to 5,001, with right and nearly right trains. The lock and the stars were right. In
  the 152 Club Runs, the coach suggested the lock just when a search of every train found no rival.
- Undo in the middle of a run or a drag, with Enter held, with storage full, and pressed nine times on one
  spot at eight window sizes. A second finger during a drag, the crank let go far from its handle, and
  Back to a page whose box had been replaced.
- Saves that were cut short or damaged. A notebook of 1,102 runs from 320 pixels wide up, and one of all
  10,800, where a pick or an Undo took under 0.15 s.

I didn't check that par can be met on every box, which README.md also leaves open.

### Bugs

**1. On a phone, three of the notebook's headings are cut off along the bottom.**

- *Input:* in a window 420 pixels wide or less, make any run and look at the notebook. The ticket's case 8
  shows it. Seen at 320, 390 and 420 pixels, and not at 421.
- *Right answer:* "Run", "Levers" and "Turns" are drawn whole, as "Middle" and "Road" are. The ticket asks
  that every column be readable at 320 pixels.
- *What it did:* each shows only the top 14 pixels of its 20-pixel line, so the letters lose their feet, and
  the L of "Levers" is nearly an I. The words can still be made out, and the rows are whole.

### For the owner to decide

README.md names each of these, so I haven't counted them as bugs.

1. **Undo in one tab wipes what another tab has built since.** In Club Run No. 1, pick 16 in tab A. In tab
   B, fit `15:12 30:18 20:32` in lanes 2, A and B. One Undo in A empties the bench in both, with no warning.
   B's own Undo brings back all but its last wheel, but if B has been reloaded, nothing does. Should another
   tab's change clear this tab's history?
2. **Undo doesn't put the game back "exactly as it stood", as the ticket asks.** Fit
   `16:24 15:12 30:18 32:20`, try the lock, make a run and press Undo. The 20 comes off, but the run and the
   wrong try still count, so the star stays lost. *How to play* says so, and a refund would make stars free.
3. **A damaged save is dropped without a word.** With one impossible wheel in Club Run No. 2, that level
   went back to No. 1. With the last five characters cut off, the stars went too. The next move saves over
   it, and the page offers no way to the copy that's kept in storage. I could only cause this by hand.
4. **Two tabs that move at the same instant usually lose a move.** That happened in 22 of 30 scripted tries,
   and the tabs agreed afterward each time. One player is unlikely to manage it.

## 2027-01-09, at 7d603e4 (a second look at the same code)

I found three bugs in what the page shows, and none in the rules. I found no lost play and no panic.

### What I tried

I looked where the review above didn't, in headless Chromium with the released site. I had no real phone,
and used small windows in place of zoom.

- Par, in the first 2,000 boxes at each level. A separate solver, which chose its runs from the tray and the
  readings alone, got down to one answer within par in all but Grand Tours 606 and 1,015. With another
  opening it did those too. That doesn't show that a person could.
- 2,160 strips of the chart, in 200 games. The ranges, their count, the gold bands against the scale, and
  "If lane 1 is right" all agreed with exact fractions.
- Winding by hand both ways and past 100 turns, and 20 odd texts for the amount. A change of amount or level,
  a dialog and a frozen tab during a run. A scroll, a resize, Delete and Escape during a drag.
- Where a press lands on every peg of 210 random trains, from 320 to 2,560 pixels wide. What lies under a
  second click, and where the focus goes, after the buttons that replace themselves.
- The notebook's sorting, blocked storage, short windows and high-contrast colors.

### Bugs

**1. In a short, narrow window, the tray hides every peg.**

- *Input:* in a window of 320 by 256, which is 1,280 by 1,024 at 400% zoom, make a run in the Time Trial,
  Classic or Grand Tour, and scroll to the bench. At 455 by 216, a small laptop at 300%, the Hill Climb too.
- *Right answer:* each peg can be brought into view. The ticket asks that every peg be in reach at 320 pixels
  wide, and README.md sets no least height.
- *What it did:* the tray was taller than the window, and covered every peg at every scroll position. No peg
  could be clicked or dropped on, and Tab went through them unseen. At 568 by 232, a small phone on its side,
  they could all be scrolled to, but Tab left 4 of the Club Run's 8 out of sight. 667 by 331 was fine.

**2. On a phone, the next box opens in the middle of its bench.**

- *Input:* at 390 by 844, solve Club Run No. 1 with `16:24 15:12 30:18 20:32`. Scroll down, and tap *On to
  the Hill Climb* or *Another Club Run*.
- *Right answer:* the new box is seen from its top, as on a desktop. Play starts at the crank, and the line
  above it is what introduces the new level's idlers.
- *What it did:* the page stayed 988 pixels down, on empty pegs and the tray. The advice, the box's name and
  the crank were all above the screen, so nothing in view said which box this was. Scrolling up mends it.
  Also seen at 320 by 568, 390 by 664 and 1,024 by 768.

**3. In high-contrast mode, the levers don't show which gear they're in.**

- *Input:* turn on forced colors, light or dark, as Windows' contrast themes do. Set the levers to 2A.
- *Right answer:* 2 and A are marked. A run in the wrong gear counts against par.
- *What it did:* both sticks vanished, and 1, 2, A and B all looked alike. The gear can still be read from the
  chart's heading, and from which lanes are dimmed on the bench.

### For the owner to decide

1. **The case can show one amount beside another's readings.** In Club Run No. 1 at 1A, press *12* and *Turn
   the crank*. While it turns, press *5* and *Turn the crank* again. The second press is dropped without a
   word, and the case ends on "5 turns, 0 of 60, 20 of 60". Those readings are for 12 turns, and 5 gives 40
   and 33. Just choosing a new amount after a run does the same. The notebook is right. Should the crank's
   caption give the run that the dials show, and the button be disabled during a run?
2. **A swipe to scroll can spend a run.** At 390 by 664, swipe straight up from the left half of the crank,
   which is on the first screen. The page stays still, and a run of 1/4 turn is noted for good. The Club Run's
   par of 4 has none to spare for a player who makes the coach's two runs at each of two settings.
