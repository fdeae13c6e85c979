# Reviews

## 2027-01-09, at d900338

No bug found. Cells are given as (column, row), counting from 1.

### What was tried

The built site was played in Chromium, from a subfolder, with a mouse, keys and emulated touch, in
windows from 320 by 568 to 1280 by 800. No other browser and no real phone was tried.

- **Shades:** every cell of all twelve plays, with the lamp carried on a random walk, against a separate
  model. That's 8,736 colors, in all six lights and three layouts, and none was off by 2 in 255.
- **Random play:** about 2,600 steps with two tabs on one puzzle or draft, with keys pressed in the
  middle of drags, canceled touches and reloads. Both tabs' counts always matched the save, and nothing
  panicked. Each of 120 rings in an upright window was in view.
- **Doing things twice or halfway:** Enter held on Hint, double presses on Next, Solve it again and Edit,
  a drag let go off the stage, a pinch, turning the phone, and Caps Lock.
- **Saving:** storage full, with one tab and with two, storage blocked, and a 31st puzzle.
- **The setter:** full and crowded drafts on the large wall, where no press or link took half a second.
  Of some 18,000 small drafts with no hidden square, 20 lost a square, and a search of every arrangement
  found that each of those did have a second answer.

### For the owner to decide

None of these breaks a rule in SPEC.md or README.md. The ones that could hurt most come first.

1. **On a short upright phone, the play can open mostly above the window.** At 375 by 553, solve
   scene 1 with near (2,2) last, by hand or by Hint. The page has to scroll about 240 pixels to reach
   that cell, and stays there, so only the bottom 80 to 90 of the wall's 214 pixels show. A swipe on the
   stage, which scrolled a moment ago, now pauses the play and carries the lamp. Swiping on the bar
   does scroll back. At 360 by 640 the top row is lost, and at 360 by 740 nothing is. Should a play
   bring its wall into view?
2. **An unfinished puzzle is dropped without a word, even while it's open.** Put two squares on an
   improvisation. In another tab, rule out one cell in each of 30 others. The first tab's panes go
   blank. That's the README's limit of 30, which the page never mentions.
3. **A cleared draft is easily lost for good.** In the small workshop, cut a draft and press Clear the
   panes, which is beside Redo and doesn't ask. Choose the medium wall, and go back. The draft is gone
   and Undo is off. A link that was shared from it only opens as a puzzle.
4. **The "?" that the words speak of can be under the bar.** At 360 by 740, open scene 8 and ask about
   near (1,1), whose top shows above the bar. The bar grows over it, and the page doesn't scroll, since
   the ring is in view.
5. **Hint loses the keyboard's place.** In scene 1, with the cursor on far (7,4), press H, Escape and
   the right arrow. The cursor is on near (1,1).
6. **The key to the colors is cut off in a narrow window.** At 700 by 600, the last letters of "Dark,
   and needs a shadow" are past the right edge, and the page gets a sideways scroll bar.
