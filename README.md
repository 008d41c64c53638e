# Darkroom Exposure Map

Paint lighter and darker areas over a picture, in stops. The page turns them into a base exposure and a few timed steps, each with a card to cut, and prints the cards' outlines and a timer sheet. It has no server, and your picture stays in your browser. It's written in Stet, whose pages are experimental, and has been tried only in Chromium, and not in a real darkroom.

    stet run --watch     # serves it at http://127.0.0.1:8080, with Node 22.15 or later
    stet test --scripts  # the page tests and the scripts need Chromium
    stet prove
    stet release         # writes the site to site/dist

## Using it

1. Drop in a picture of the straight print, or use the sample. Enter the base time from your test strip, and say what your timer counts in and goes up to. Where the sheet then says "2 × 42.0 s", keep the card in place and run the timer twice.
2. Pick a change from −2 to +3 stops, and paint it with the brush, the lasso or the wand. New paint replaces old. Point at any spot to see its exposure added up.
3. Say how many cards you'll cut. If there are more values than cards, close ones share a card, and any that miss the tolerance are hatched on the map.
4. Raise the cards to soften their edges. The slider sets the usual height, and under "Cards to cut" each card can have its own. An area that the soft edges wash out is hatched too, and **Lower the cards** puts that right. **Rehearse** plays the steps in real time.
5. Print at 100%. Each outline is scaled for its card's height, and a large one is spread over several sheets. If a card and the picture's dashed edge fit on one sheet together, both are shown whole.

Help lists the keys. While a closed list has the focus, no digit changes it, and 1 to 4 still switch the view. Pressing the pointer on the print drops a stroke that the keys haven't finished, and a second finger is ignored. The current picture, its painting, the cards' own heights and the settings outlast a reload or a browser's crash, but Undo's history doesn't.

Only one print is kept. So Sample, Clear and another picture ask before they replace a painting that has paint on it, unless that's the sample just as it comes. **Keep** or Escape changes nothing, and **Replace** can be undone. A file that isn't a picture is refused without asking.

## The rules that it keeps

The rules below are **proved** for every painting and every setting. The proofs cover what the page works out, and not what it then shows or prints. A cell's *exposure* here is its sum, as if the cards' edges were sharp. A *level* is a change in stops, and a *tick* is what the timer counts in.

The times:

- **Each cell's exposure is the exact sum of the steps that leave it uncovered,** and each step is a whole number of ticks. The first step has no card, and each card covers all that the last one did.
- **Changing the base time keeps the ratios, to within half a tick.** An unpainted cell gets the base time. With enough cards, every other cell gets that time multiplied by its painted ratio. With fewer, it gets the ratio of the nearest level that's printed.
- **Each stop exactly doubles the ratio,** and what's painted darker never gets a shorter exposure than what's painted lighter.
- **The timer sheet has a row for each step, with exactly its time and its running total.** A step's runs add up to its time, and the sheet says to skip just the steps that have no ticks.
- **"Set timer" never asks for a run that's longer than the limit.** A step that fits is written as one plain time. A longer one has the fewest runs that the timer can manage, which differ by a tick at most, and are each 15 s or more.

The cards:

- **There are never more cards than you allow,** and none is blank or the same as the last. Each step after the first has one, traced from just the cells that the step covers. The tracing itself is only tested.
- **No other choice of levels is better,** by the order under "Other rules and limits". That order ignores the timer, so another choice may miss less at your base time. But if the base time is 36 or more whole ticks, only the cells that the order counts as *at risk* can miss.
- **Heights never change a time, and neither heights nor the timer change which cells a step covers.** That's proved once the levels have been chosen. That the page chooses them without those settings is only tested.
- **Each card is at its own height, or else the usual one.** Changing an own height leaves the picture and the paint alone.

The warnings:

- **A cell is a *miss* exactly when its exposure is further than the tolerance from what was painted,** whether a shared card or a coarse timer put it there. Each level that misses is listed once, and no other is.
- **The time that an area "needs", and the time that a narrow one "gets", are written to the nearest tenth,** or hundredth under a second, and one that's exactly halfway rounds up. That each message is given the right time is only tested.
- **"Fix it with N cards" leaves no miss,** and no smaller increase would. An area may still be too narrow.
- **A longer base time is asked for only when the timer's rounding is to blame.** Either a level would miss even with a card of its own, or rounding alone would spoil the best eight cards. It's never asked for once the base time is 36 ticks or more.
- **Fewer values are asked for only when there are more than nine,** counting unpainted as one, and no eight cards could print them all nearer than the tolerance.
- **The page says that every area is within the tolerance exactly when no cell misses and no area is too narrow.** That doesn't mean that every cell prints within it. One cell that's on target under the soft edges clears its whole area, and an area of fewer than four cells is never too narrow. Each level that has a narrow area is listed once, lightest first.
- **"Lower the cards" leaves no area too narrow, raises no card, and lowers none needlessly.** Putting any one card back higher, at any height that can be chosen up to its old one, would make some area too narrow. Only the lowered cards' own heights change.

The painting:

- **Sample, Clear and a new picture replace the painting only after the page has found none of your own paint, or you've answered yes.** Telling your own paint from none or the sample's is only tested, and so is that Keep and Escape change nothing.
- **The picture's edge never cuts a label's box,** at its usual size or its larger one, unless the picture is thinner than the label. That the page draws each label in its box is only tested.
- **A stroke changes only the cells that its tool picked.**
- **The cells span all of a picture's long side,** and leave off less than one cell of its short side, unless the picture is thinner than a cell.

Printing:

- **The Print button never prints while the page knows of an entry that it hasn't taken,** in the base time or the print's long side. Noticing such an entry is only tested, and so are the warnings on paper and that the button otherwise prints.

These are **only tested**:

- That the page works from the current painting and settings, and shows what it has worked out. That includes the hatching, the printed sheets and every message.
- That it never panics. That's proved only of counting the painted levels and choosing among them.
- That the limit changes no card, height or hatching, which are worked out without it. That each limit is as long as its label says.
- That the timer sheet's columns are whole on paper, and on screen from 360 pixels up, and that each swatch's time stays inside it.
- The wording of the steps' names and purposes, of a miss, of a narrow area, of a card's height, and of a cell's sum.
- Soft light, finding the areas, which cells are hatched, and the time that's given for a narrow level. Each is compared with a slow, plain version on generated paintings. The proofs about narrow areas and "Lower the cards" take the soft light and the areas as given.
- That no sum misses when another choice of levels would be clear at every base time. That's tried with two cards.
- The ratios between whole stops, which are each compared with a power of two, and are right to a millionth. The proofs take them as given.
- Tracing the outlines, which keep every cell's center on its own side, and their margins and size on paper. One test follows the written times and the outlines as a printer would, on generated paintings.
- That a card's description accounts for every piece, which is compared with a count of generated cards' cells.
- That a printed outline is the right way round, that the dashes are the picture's edge, that sheets join at their crosses, and that nothing on paper needs the browser to print backgrounds.
- Scaling a picture to its grid, which cells a tool covers, where inside the picture labels go and that none is dropped, the keys, the preview, the rehearsal, saving and Undo.

These are **checked at run time**: that a typed base time is from 1 to 600 seconds, in whole tenths, and a print length from 100 to 600 whole mm, and that what's read back from the browser's storage is in range and of the right size.

## Other rules and limits

- The *base time* is what an unpainted area gets. The *base exposure* is the first step, which has no card, so it's shorter if anything is dodged.
- Zeros at the end of the decimals don't matter, so a base time of 8.50 is 8.5, and a length of 240.0 is 240. A base time of 8.25 and a length of 304.8 are refused.
- The Print button first takes any entry that's typed but not yet entered. If the base time or the long side is refused, it prints nothing, and brings that field and its refusal into view with the focus. The base time comes first.
- The browser's own Print can't be stopped. So while either field has an entry that's refused or not yet entered, the front page begins with a warning, such as "Check the base time: this sheet is for 12.0 s."
- When there are more values than cards, unpainted areas always keep the base time. Of the choices that are left, the best has the fewest cells *at risk*, then the fewest that are the tolerance or more from their painted level, then the least squared error in stops, and then the fewest cards.
- A cell is at risk if its printed level is further than the tolerance from its painted one. It's also at risk at exactly the tolerance, where the timer's rounding can tip it, unless it's printed at 0, +1, +2 or +3. The levels are chosen without the timer. So another choice may miss less at one particular base time, above all one that's short or falls between ticks.
- A level that's halfway between two printed ones takes the lighter.
- The cards depend on the painting, the number of cards and the tolerance, so a new base time never changes them, even where other cards would miss less. A step that rounds to no ticks keeps its letter, and the sheet says to skip it.
- A step that's longer than "Timer goes up to" is shared among the fewest *runs* that the timer can manage, as in "2 × 42.0 s". It keeps its one row, and only "Set timer" shows the runs. The limit is a setting, and never changes a step's whole time, a card, its height or what's hatched.
- **Runs always add up to exactly their step.** So where its ticks don't divide evenly, some runs are one tick longer, and those come first: 60.1 s at a limit of 60 s is "1 × 30.1 s + 1 × 30.0 s".
- A run is a whole number of ticks too, so a timer that goes up to 99.9 s is set to no more than 99.5 s if it counts in halves, or 99 s if it counts in seconds.
- The sheet on screen shows every column whole, from 360 pixels up. To make room, a card's height has a line to itself, and a step's words go under its picture if they don't fit beside it.
- A level's label starts at the deepest part of its area, moved in as far as the picture's edge needs. An area that it would then cover more than half of is *small*, and has its label beside it, on the side that best avoids small areas and other labels. Labels are larger on paper and on a phone, so more of them move there. An area that's nowhere three cells thick has none.
- Any other label that would overlap another moves to a free place on its own area, centered on one of its cells. **Labels may still overlap** where the area has no free place, or where each side of a small area has a label or another small area.
- A card's description accounts for every piece. Pieces that meet only at a corner are separate, and a hole is none. One piece that reaches the picture's edge is held by hand, and every other piece is on a wire.
- A picture is 120 cells along its long side, and its short side is trimmed to a whole number of cells.
- A card's *own height* is from 0 to 70%, in fives. Its size, margin, cutting sheets and soft edge follow its height, and its row and its sheets say "40% up" or "on the paper". Heights never change a time, or which cells a step covers.
- An own height belongs to the card's purpose, such as "Burn to +1", and not to its letter, even while its step is skipped. It's remembered while no card has that purpose.
- Own heights are part of the print, and each change is one step of Undo. Sample, Clear and a new picture drop them, so Clear can be pressed while any is remembered, even with no paint. They aren't paint, so they alone raise no question.
- A cell's *soft light* is the base exposure plus each card's time, softened at that card's height. The preview shows it, and the meter adds it where it differs from the cell's sum, to a tenth of a second.
- An *area* is a patch of cells of one level, painted or not, joined side to side. It's *too narrow* if its sum is on target, but none of its cells has soft light within the tolerance of its painted target. It's then hatched whole, and its level is listed after the misses, with the soft light of the best cell in that level's worst area, both measured in stops. Under a second, that line's times are given to a hundredth.
- **An area of fewer than four cells is a speck, and is never too narrow,** however little of its change it gets.
- A *miss* is a sum that's off target. "Fix it with N cards" and the other advice concern only those, so an area may be too narrow after the fix.
- "Lower the cards" gives the lowered cards own heights, in one step of Undo. Where several sets of heights would serve, it tends to keep the earlier letters high.
- "Hold the cards 40% of the way up…" is said only while every card is at the usual height. Otherwise the page describes the usual height, and the printout points to each card's row.
- The preview assumes a typical paper of normal grade. It ignores reciprocity failure and a lamp's warming up.
- Undo keeps the last 200 steps, even after Replace. So 200 more steps put a replaced painting out of its reach.
- Two tabs share one print, and a change in one clears the other's Undo.

## The code

site/src/rules has plain functions and their claims, and plan.stet is the place to start. The lemmas behind fitting.stet are in its proofs/ folder. site/src/state has the vars, and site/src/views has the markup.

It uses Stet's look, data table, undo, uploads, icons, tabs, dialog, toasts, tooltips and shortcuts. It leaves out extra/zoomable, since a drag on the print has to paint and every cell is already large enough to see; extra/sortable, since the plan decides the steps' order; extra/panes, since the print already fits itself to the window; and menus, since each list of choices is short enough for a plain select.
