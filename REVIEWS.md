# Reviews

## 2027-01-09, at d900338

No bug found. Cells are given as (column, row), counting from 1.

### What was tried

The built site was played in Chromium, from a subfolder, with a mouse, keys and emulated touch, in
windows from 320 by 568 to 1280 by 800. No other browser and no real phone was tried.

- **Shades:** every cell of all twelve plays, with the lamp carried on a random walk, against a separate
  model. That's 8,736 colors, in all six lights and three layouts, and none was off by 2 in 255.
- **Random play:** about 2,600 steps with two tabs on one puzzle or draft, with keys pressed in the
  middle of drags, canceled touches and reloads. Both tabs' counts always matched the save, and nothing
  panicked. Each of 120 rings in an upright window was in view.
- **Doing things twice or halfway:** Enter held on Hint, double presses on Next, Solve it again and Edit,
  a drag let go off the stage, a pinch, turning the phone, and Caps Lock.
- **Saving:** storage full, with one tab and with two, storage blocked, and a 31st puzzle.
- **The setter:** full and crowded drafts on the large wall, where no press or link took half a second.
  Of some 18,000 small drafts with no hidden square, 20 lost a square, and a search of every arrangement
  found that each of those did have a second answer.

### For the owner to decide

None of these breaks a rule in SPEC.md or README.md. The ones that could hurt most come first.

1. **On a short upright phone, the play can open mostly above the window.** At 375 by 553, solve
   scene 1 with near (2,2) last, by hand or by Hint. The page has to scroll about 240 pixels to reach
   that cell, and stays there, so only the bottom 80 to 90 of the wall's 214 pixels show. A swipe on the
   stage, which scrolled a moment ago, now pauses the play and carries the lamp. Swiping on the bar
   does scroll back. At 360 by 640 the top row is lost, and at 360 by 740 nothing is. Should a play
   bring its wall into view?
2. **An unfinished puzzle is dropped without a word, even while it's open.** Put two squares on an
   improvisation. In another tab, rule out one cell in each of 30 others. The first tab's panes go
   blank. That's the README's limit of 30, which the page never mentions.
3. **A cleared draft is easily lost for good.** In the small workshop, cut a draft and press Clear the
   panes, which is beside Redo and doesn't ask. Choose the medium wall, and go back. The draft is gone
   and Undo is off. A link that was shared from it only opens as a puzzle.
4. **The "?" that the words speak of can be under the bar.** At 360 by 740, open scene 8 and ask about
   near (1,1), whose top shows above the bar. The bar grows over it, and the page doesn't scroll, since
   the ring is in view.
5. **Hint loses the keyboard's place.** In scene 1, with the cursor on far (7,4), press H, Escape and
   the right arrow. The cursor is on near (1,1).
6. **The key to the colors is cut off in a narrow window.** At 700 by 600, the last letters of "Dark,
   and needs a shadow" are past the right edge, and the page gets a sideways scroll bar.

## 2027-01-09, at cb9b0e8

One bug found, in how hints are drawn. Cells are given as (column, row), counting from 1. A scene's
hints are counted from empty panes, taking each with Do it.

### The bug: a hint's gold ray can be hidden under its blue one

- **Input:** at 360 by 740, open scene 12 with empty panes, choose Ask, and tap far (6,2). The scene's
  third hint is the same. The words say "The gold ray clears its near and middle cells."
- **Right answer:** a gold ray that the player can follow from the lamp, through near (2,1) and
  middle (3,1), to the lit spot at (6,1). SPEC.md says "Each hint draws the rays that justify it", and
  the words argue from that ray.
- **What it did:** it shows one line, which is blue. Only 3% of the gold ray's length is gold on the
  canvas. Its spot and the two cells still have their gold outlines, but no gold line joins them. The
  hint's verdict is right.

It's commonest on an upright phone, but happens in all three layouts. These are the hints, of the
scenes' 203, in which no more than a tenth of some gold ray shows:

| Window | Scene: hints |
|-|-|
| 360 by 740 | 5: 1, 8 · 8: 4, 13 · 9: 1, 7, 9 · 10: 5, 9, 12, 14, 28 · 11: 15 · 12: 3, 5 |
| 844 by 390 | 10: 23 |
| 1280 by 800 | 11: 10 |

Blue rays hide each other too. At 360 by 740, scene 12's 11th hint says "2 dark rays cross the ringed
near cell", and shows one bright line, with two dots on each pane.

### What was tried

The built site was played in Chromium, with a mouse, keys and emulated touch. No other browser and no
real phone was tried. Nothing panicked.

- **Hints and answers, as they're drawn:** about 7,500, in 317 scenes, improvisations and shared links,
  in three layouts, and often with wrong marks. The rays and the ring were read from the canvas's
  drawing calls. A separate search found that the rays and the counts always force the verdict, and
  that each puzzle has one answer and no hidden square. The words were right about the player's marks,
  and about the numbers in all 155 hints that count.
- **Undo, Redo, drags, Clear and reloads:** 1,760 random steps in a scene and a draft, with every mark
  checked against a separate model.
- **Reaching each cell and spot:** all three walls, in 35 windows from 320 by 568 to 2560 by 1300. Only
  at 360 by 330 was any covered, by the heading.
- **Links and history:** 21 odd, cut or overfull addresses, Back after Try it and Next and under a
  dialog, and coming back to a page that the browser had kept while another tab moved.
- **New puzzle:** about 200 times, over every wall and level. None took a fifth of a second.
- **Plays:** all seven motions of three drafts at the wall's edges, and a tab that's frozen and then
  resized as its play begins.
- **The browser's settings:** large text, forced colors, and a Russian keyboard.

### For the owner to decide

None of these breaks a rule in SPEC.md or README.md. The six above still stand, as no code has changed.

1. **Share forgets its level.** Choose Fiendish, press Try it, go back, and press Share. The level is
   Tricky again, so Copy the link would send a different puzzle from the one that was just tried. The
   motion and the light are kept.
2. **With forced colors, as in Windows' high contrast, the key to the wall is four empty boxes.** The
   wall itself keeps its colors.
3. **On a Russian keyboard, the H and X keys do nothing,** though Ctrl+Z works.
4. **In the workshop, the right button places paper,** where in a puzzle it rules a cell out.
