# Reviews

## 2027-01-09, at fd9d38f (after Undo)

I found one bug, which is cosmetic. I found no wrong answer and no panic.

### What I tried

All of it was in headless Chromium, with mouse, key and emulated touch events. I had no real phone.

- About 8,500 random steps in two tabs at all five levels: picks, drags, Delete, shortlists, runs, tries,
  Undo, reloads, giving up and dealing. The wheels, complaint, Undo button, dials, notebook, shortlists and
  the chart's "fits" all agreed with a separate model of the rules.
- 240 boxes numbered up to 5,001, with right and nearly right trains. The lock and the stars were right. In
  the 152 Club Runs, the coach suggested the lock just when a search of every train found no rival.
- Undo in the middle of a run or a drag, with Enter held, with storage full, and pressed nine times on one
  spot at eight window sizes. A second finger during a drag, the crank let go far from its handle, and
  Back to a page whose box had been replaced.
- Saves that were cut short or damaged. A notebook of 1,102 runs from 320 pixels wide up, and one of all
  10,800, where a pick or an Undo took under 0.15 s.

I didn't check that par can be met on every box, which README.md also leaves open.

### Bugs

**1. On a phone, three of the notebook's headings are cut off along the bottom.**

- *Input:* in a window 420 pixels wide or less, make any run and look at the notebook. The ticket's case 8
  shows it. Seen at 320, 390 and 420 pixels, and not at 421.
- *Right answer:* "Run", "Levers" and "Turns" are drawn whole, as "Middle" and "Road" are. The ticket asks
  that every column be readable at 320 pixels.
- *What it did:* each shows only the top 14 pixels of its 20-pixel line, so the letters lose their feet, and
  the L of "Levers" is nearly an I. The words can still be made out, and the rows are whole.

### For the owner to decide

README.md names each of these, so I haven't counted them as bugs.

1. **Undo in one tab wipes what another tab has built since.** In Club Run No. 1, pick 16 in tab A. In tab
   B, fit `15:12 30:18 20:32` in lanes 2, A and B. One Undo in A empties the bench in both, with no warning.
   B's own Undo brings back all but its last wheel, but if B has been reloaded, nothing does. Should another
   tab's change clear this tab's history?
2. **Undo doesn't put the game back "exactly as it stood", as the ticket asks.** Fit
   `16:24 15:12 30:18 32:20`, try the lock, make a run and press Undo. The 20 comes off, but the run and the
   wrong try still count, so the star stays lost. *How to play* says so, and a refund would make stars free.
3. **A damaged save is dropped without a word.** With one impossible wheel in Club Run No. 2, that level
   went back to No. 1. With the last five characters cut off, the stars went too. The next move saves over
   it, and the page offers no way to the copy that's kept in storage. I could only cause this by hand.
4. **Two tabs that move at the same instant usually lose a move.** That happened in 22 of 30 scripted tries,
   and the tabs agreed afterward each time. One player is unlikely to manage it.
