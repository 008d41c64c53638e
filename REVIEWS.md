# Reviews

## 2027-01-09, at bb743e1

**No bug was found.** There are some cases below that could hurt a printer, though none breaks SPEC.md or README.md.

### What was tried

All of it was on the built page, in Chromium.

- About 2,600 random actions: strokes with each tool, every setting, own heights, Undo, both remedies, new pictures and reloads. After each one, a separate model worked out every cell's exposure and soft light from the written runs and the printed outlines. It always agreed with the hatching, the totals and the meter. No run was over the limit, or more than was needed, and nothing panicked.
- Killing the browser from 0.05 to 3 s after a change; two tabs, with one frozen or away on another page; and Keep, Replace and Undo. Nothing was lost.
- Pictures of 1 × 1, 3000 × 10, 10 × 3000 and 6000 × 4000 pixels, one that its camera had rotated, one of pure noise, one cut short, and the same one twice.
- Odd base times and print lengths, in four languages. None was misread.
- PDFs on A4 and Letter, which are at true scale, and phones 320 to 390 pixels wide.
- Fifteen strokes of the wand on noise, with eight cards allowed and the softest edge. A stroke took under 0.3 s, and "Lower the cards" took 0.6 s.

### For the owner to decide

The worst come first. Each starts from a fresh page, and places are in cells from the sample's top left.

1. **Print goes ahead when an entry has just been refused, and the refusal can be out of sight.** In a 1280 × 720 window, type 304.8 (12 inches) as the print's long side, scroll up without pressing Enter, and press Print. The cards are printed for the old 250 mm, so Card D is 165 × 91 mm where 305 mm needs 201 × 111. "Enter a whole number." appears below the window's edge, and the only other sign is "250 mm print" on the front page. Likewise, a base time that's typed but not yet entered is left out if the browser itself is asked to print.
2. **One good cell clears a whole area.** Clear, dab −2 at (20, 40) with size 12, and draw on from there to (110, 40) with size 3. The line is most of the area, and at (70.5, 40.5) it gets 4.3 s where it needs 3.0 s, which is half a stop out. Nothing is hatched, and the page says "Every area is within ¼ stop of its target." So a face that's too narrow by itself stops being marked once it's joined to a dress of the same level.
3. **A speck is never marked, but still gets a card.** Clear, and with size 3 dab −1 at (60, 40) and erase at (61, 40). The two cells that are left get 11.4 s where they need 6.0 s, and every area is said to be within ¼ stop. They also halve the base exposure, and ask for a card of "1 × 3 mm, 1 piece on a wire".
4. **A shared card can lose its own height without a word.** Clear, allow 1 card, dab +⅔ at (20, 40) with size 30, and give Card A 10%. Dab +1 at (80, 40). The card is now "Burn to +⅚", which is another purpose, so it goes back to 40% up.
5. **The keys for the views can change a setting.** While "Cut no more than" has the focus, as it does after a choice, press 3, which Help lists for "After". The view stays, the sample is replanned for 3 cards, and Undo doesn't take that back. The same key sets "Timer goes up to" to 30 s, or a card's height to 30%. That's how a browser's lists work, but the page teaches those keys.
6. **With "No limit", a phone cuts off the totals.** At 390 pixels wide, set the sample's card height to 0. Each total is cut through its last digit until the sheet is scrolled sideways, and at 360 pixels the column is out of sight. "Set timer" is whole at both.
