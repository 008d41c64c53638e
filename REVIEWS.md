# Reviews

## 2027-01-09, at bb743e1

**No bug was found.** There are some cases below that could hurt a printer, though none breaks SPEC.md or README.md.

### What was tried

All of it was on the built page, in Chromium.

- About 2,600 random actions: strokes with each tool, every setting, own heights, Undo, both remedies, new pictures and reloads. After each one, a separate model worked out every cell's exposure and soft light from the written runs and the printed outlines. It always agreed with the hatching, the totals and the meter. No run was over the limit, or more than was needed, and nothing panicked.
- Killing the browser from 0.05 to 3 s after a change; two tabs, with one frozen or away on another page; and Keep, Replace and Undo. Nothing was lost.
- Pictures of 1 × 1, 3000 × 10, 10 × 3000 and 6000 × 4000 pixels, one that its camera had rotated, one of pure noise, one cut short, and the same one twice.
- Odd base times and print lengths, in four languages. None was misread.
- PDFs on A4 and Letter, which are at true scale, and phones 320 to 390 pixels wide.
- Fifteen strokes of the wand on noise, with eight cards allowed and the softest edge. A stroke took under 0.3 s, and "Lower the cards" took 0.6 s.

### For the owner to decide

The worst come first. Each starts from a fresh page, and places are in cells from the sample's top left.

1. **Print goes ahead when an entry has just been refused, and the refusal can be out of sight.** In a 1280 × 720 window, type 304.8 (12 inches) as the print's long side, scroll up without pressing Enter, and press Print. The cards are printed for the old 250 mm, so Card D is 165 × 91 mm where 305 mm needs 201 × 111. "Enter a whole number." appears below the window's edge, and the only other sign is "250 mm print" on the front page. Likewise, a base time that's typed but not yet entered is left out if the browser itself is asked to print.
2. **One good cell clears a whole area.** Clear, dab −2 at (20, 40) with size 12, and draw on from there to (110, 40) with size 3. The line is most of the area, and at (70.5, 40.5) it gets 4.3 s where it needs 3.0 s, which is half a stop out. Nothing is hatched, and the page says "Every area is within ¼ stop of its target." So a face that's too narrow by itself stops being marked once it's joined to a dress of the same level.
3. **A speck is never marked, but still gets a card.** Clear, and with size 3 dab −1 at (60, 40) and erase at (61, 40). The two cells that are left get 11.4 s where they need 6.0 s, and every area is said to be within ¼ stop. They also halve the base exposure, and ask for a card of "1 × 3 mm, 1 piece on a wire".
4. **A shared card can lose its own height without a word.** Clear, allow 1 card, dab +⅔ at (20, 40) with size 30, and give Card A 10%. Dab +1 at (80, 40). The card is now "Burn to +⅚", which is another purpose, so it goes back to 40% up.
5. **The keys for the views can change a setting.** While "Cut no more than" has the focus, as it does after a choice, press 3, which Help lists for "After". The view stays, the sample is replanned for 3 cards, and Undo doesn't take that back. The same key sets "Timer goes up to" to 30 s, or a card's height to 30%. That's how a browser's lists work, but the page teaches those keys.
6. **With "No limit", a phone cuts off the totals.** At 390 pixels wide, set the sample's card height to 0. Each total is cut through its last digit until the sheet is scrolled sideways, and at 360 pixels the column is out of sight. "Set timer" is whole at both.

## 2027-01-09, at ee10cce

**One bug was found,** in the map's labels. No time or card was wrong. Each case starts from a fresh page, and places are in cells from the sample's top left.

### The bug

**A burn along the picture's side has its label cut off, so that "+1½" reads as "-1½".**

- **Input:** Clear, pick +1½, and with the usual size 12 brush draw down the left edge, from (0.2, 1) to (0.2, 79). Print, and look at the map on the front page.
- **The right answer:** the label reads "+1½", whole. That's what was painted, and burning in an edge is everyday work. The printed map has no color, so only the sign tells a burn from a dodge.
- **What the page did:** the picture's edge cuts off all of the plus but its right arm. The label reads "-1½", which is a dodge, three stops from what was painted.
- **With a size 8 brush,** the same stroke reads "-1½" on a desktop's screen too, and "1½", with no sign, on paper and on a phone. +2½ down the right edge, at x = 119.8, loses its denominator on paper and on a phone.

The timer sheet and the meter give the right level for these strokes.

### What was tried

All of it was on the released site, in Chromium, and the aim was to cover what the last review didn't.

- The proved rules, on 392 random paintings. The chosen levels were as good as a separate search's best, in each plan that skipped no step. "Fix it with N cards" was pressed 127 times, and always left no miss, where fewer cards left one. "Lower the cards" was pressed 221 times, and each of 1,780 tries at putting a card back higher made an area too narrow.
- 700 random actions during a rehearsal, such as seeking, changing the tick, and Undo across pictures of different shapes. Its clock and slider always agreed with the sheet, and nothing panicked.
- Sixty lassos that could cross themselves or leave the picture, against a separate model. Also a second finger, a canceled touch, a right click during a stroke, and one stroke of 2,400 moves, which never lagged.
- Printing with Help or the question open, during a rehearsal, with the browser's font at up to 32 pixels, and for a 600 mm print. The scale never changed, and no page was added or lost. A valid entry that's typed but not entered is taken when Print is tapped.
- Dropping a picture while Help or the question is open, and opening and reloading a second tab, which leaves the first one's Undo alone.
- Labels at the picture's edges, and on areas that are side by side.

### For the owner to decide

1. **A replaced painting can be lost without a reload.** The question says "Undo can bring your painting back, but not after a reload." But dab anywhere, press Sample and Replace, and then dab once in a second tab: Undo is off, and the painting is gone. README.md gives that rule, though the page doesn't. Neither says that Undo keeps only 200 steps, so 200 dabs after Replace lose it too.
2. **On paper, the labels of a graded burn cover each other.** Clear, and with size 20 draw from top to bottom with +⅓ at x = 40, +⅔ at 46, +1 at 52 and +1½ at 58. On the printed map, the denominators of "+⅓" and "+⅔" are under the next label, and show only in faint gray.
3. **The last review's sixth case shows on a desktop too, mildly.** In a window 1400 pixels wide, slide the sample's card height to 0. The timer sheet gets a sideways scroll bar, which moves the slider down by 15 pixels. No digit is cut off.
