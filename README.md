# Darkroom Exposure Map

Paint lighter and darker areas over a picture, in stops. The page turns them into a base exposure and a few timed steps, each with a card to cut, and prints the cards' outlines and a timer sheet. It has no server, and your picture stays in your browser. It's written in Stet, whose pages are experimental, and has been tried only in Chromium, and not in a real darkroom.

    stet run --watch     # serves it at http://127.0.0.1:8080, with Node 22.15 or later
    stet test --scripts  # the page tests and the script need Chromium
    stet prove
    stet release         # writes the site to site/dist

## Using it

1. Drop in a picture of the straight print, or use the sample. Enter the base time from your test strip, and say what your timer counts in and goes up to. Where the sheet then says "2 × 42.0 s", keep the card in place and run the timer twice.
2. Pick a change from −2 to +3 stops, and paint it with the brush, the lasso or the wand. New paint replaces old. Point at any spot to see its exposure added up.
3. Say how many cards you'll cut. If there are more values than cards, close ones share a card, and any that miss the tolerance are hatched on the map.
4. Raise the cards to soften their edges. The slider sets the usual height, and under "Cards to cut" each card can have its own. An area that the soft edges wash out is hatched too, and **Lower the cards** puts that right. **Rehearse** plays the steps in real time.
5. Print at 100%. Each outline is scaled for its card's height, and a large one is spread over several sheets. If a card and the picture's dashed edge fit on one sheet together, both are shown whole.

Help lists the keys. Pressing the pointer on the print drops a stroke that the keys haven't finished, and a second finger is ignored. The current picture, its painting, the cards' own heights and the settings outlast a reload or a browser's crash, but Undo's history doesn't.

Only one print is kept. So Sample, Clear and another picture ask before they replace a painting that has paint on it, unless that's the sample just as it comes. **Keep** or Escape changes nothing, and **Replace** can be undone. A file that isn't a picture is refused without asking.

## The rules that it keeps

These are **proved**, for every painting and every setting:

- **Each cell's exposure is the exact sum of the steps that leave it uncovered,** and each step is a whole number of ticks. The first step has no card, and each card covers all that the last one did.
- **Changing the base time keeps the ratios, up to rounding.** An unpainted cell gets the base time, to within half a tick. With enough cards, every cell gets that time multiplied by its painted ratio, to within half a tick, however many steps it takes. With fewer, it gets the ratio of the nearest level that's printed. The timer has no part in which cells a step uncovers.
- **The plan keeps to the number of cards, and no other choice of levels is better,** by the order that's given below. If the base time is a whole number of ticks, and 36 or more, only a cell that's at risk can miss. Some cell stops at each step, so no card is blank or the same as the last.
- **A cell counts as a miss exactly when it's further than the tolerance from its painted target,** whether a shared card or a coarse timer put it there. The list of misses is empty exactly when no cell misses, and otherwise has each level that does, once.
- **"Fix it with N cards" leaves no miss,** and no smaller increase would. A longer base time is asked for only if the timer is to blame: some level misses with a card of its own, or eight cards print every level nearer than the tolerance and rounding spoils that. It's never asked for once the base time is 36 ticks or more. If there are misses, fewer values are asked for only when there are more than nine, and no choice of eight cards could print them all nearer than the tolerance.
- **Every area is called within the tolerance exactly when no sum misses and no area is too narrow.** Each level that has a narrow area is listed once, lightest first. This takes the areas and their soft light as given, and working those out is only tested.
- **"Lower the cards" leaves no area too narrow, raises no card, and lowers none needlessly:** putting any one back higher, at any height that can be chosen up to its old one, would make some area too narrow. Only the lowered cards' own heights change. This takes the areas and the softening as given too.
- **Heights never change a time, or which cells a step covers.** The plan isn't given them, and a card is traced from its step's cells whatever its margin. Each card has its purpose's own height, or else the usual one, and changing those leaves the picture and the paint alone.
- **The timer sheet has a row for each step,** whose runs add up to exactly the plan's time, and whose running total reads back as exactly the plan's. It says to skip just the steps that have no ticks. Each step after the first has one card, and the cells that are given to be traced for it are just those that the step covers.
- **"Set timer" never asks for a run that's longer than the limit.** A step that's no longer than it is written as one plain time. A longer one has the fewest runs that the timer can manage, which differ by a tick at most, and are each 15 s or more.
- Each stop exactly doubles the ratio. What's painted darker never gets less light than what's painted lighter. Paint changes just the cells that it's given. The grid has all of a picture's long side, and all but less than a cell of the other, unless that's thinner than a cell.
- **Sample, Clear and a new picture replace the painting only after the page has found none of your own paint, or you've answered yes.** Telling your own paint from none or the sample's is only tested, and so is that Keep and Escape change nothing.

Apart from that last rule, and that a height leaves the paint alone, the proofs stop at the functions in site/src/rules, and at the values that those return. Counting the painted levels and choosing among them are also proved never to panic, but that the other functions don't is left to the tests. These are **only tested**:

- That the page hands those functions the current painting and settings, and shows what they return. That includes the hatching, the printed sheets and every message.
- That the limit changes no card, height or hatching, which are worked out without it. That each limit is as long as its label says, and that a step's runs fit their row on paper and on a phone 360 pixels wide.
- The wording of the steps' names and purposes, of a miss, of a narrow area, of a card's height, and of a cell's sum.
- Soft light, finding the areas, which cells are hatched, and the time that's given for a narrow level. Each is compared with a slow, plain version on generated paintings.
- That no sum misses when another choice of levels would be clear at every base time. That's tried with two cards.
- The ratios between whole stops, which are each compared with a power of two, and are right to a millionth. The proofs take them as given.
- Tracing the outlines, which keep every cell's center on its own side, and their margins and size on paper. One test follows the written times and the outlines as a printer would, on generated paintings.
- That a card's description accounts for every piece, which is compared with a count of generated cards' cells.
- That a printed outline is the right way round, that the dashes are the picture's edge, that sheets join at their crosses, and that nothing on paper needs the browser to print backgrounds.
- Scaling a picture to its grid, which cells a tool covers, where labels go, the preview, the rehearsal, saving and Undo.

These are **checked at run time**: that a typed base time is from 1 to 600 seconds, in whole tenths, and a print length from 100 to 600 mm, and that what's read back from the browser's storage is in range and of the right size.

## Other rules and limits

- The *base time* is what an unpainted area gets. The *base exposure* is the first step, which has no card, so it's shorter if anything is dodged.
- Zeros at the end of a base time's decimals don't matter, so 8.50 is 8.5. 8.25 is refused.
- When there are more values than cards, unpainted areas always keep the base time. Of the choices that are left, the best has the fewest cells *at risk*, then the fewest that are the tolerance or more from their painted level, then the least squared error in stops, and then the fewest cards.
- A cell is at risk if its printed level is further than the tolerance from its painted one. It's also at risk at exactly the tolerance, where the timer's rounding can tip it, unless it's printed at 0, +1, +2 or +3. The levels are chosen without the timer. So another choice may miss less at one particular base time, above all one that's short or falls between ticks.
- A level that's halfway between two printed ones takes the lighter.
- The cards depend on the painting, the number of cards and the tolerance, so a new base time never changes them, even where other cards would miss less. A step that rounds to no ticks keeps its letter, and the sheet says to skip it.
- A step that's longer than "Timer goes up to" is shared among the fewest *runs* that the timer can manage, as in "2 × 42.0 s". It keeps its one row, and only "Set timer" shows the runs. The limit is a setting, and never changes a step's whole time, a card, its height or what's hatched.
- **Runs always add up to exactly their step.** So where its ticks don't divide evenly, some runs are one tick longer, and those come first: 60.1 s at a limit of 60 s is "1 × 30.1 s + 1 × 30.0 s".
- A run is a whole number of ticks too, so a timer that goes up to 99.9 s is set to no more than 99.5 s if it counts in halves, or 99 s if it counts in seconds.
- While a limit is chosen, the sheet on screen makes room for runs: a card's height has a line to itself, and a step's words go under its picture if they don't fit beside it.
- A level's label goes beside an area that it would otherwise cover more than half of, inside the picture, on the side that best avoids small areas and other labels. Labels are larger on paper and on a phone, so more of them move there.
- A card's description accounts for every piece. Pieces that meet only at a corner are separate, and a hole is none. One piece that reaches the picture's edge is held by hand, and every other piece is on a wire.
- A picture is 120 cells along its long side, and its short side is trimmed to a whole number of cells.
- A card's *own height* is from 0 to 70%, in fives. Its size, margin, cutting sheets and soft edge follow its height, and its row and its sheets say "40% up" or "on the paper". Heights never change a time, or which cells a step covers.
- An own height belongs to the card's purpose, such as "Burn to +1", and not to its letter, even while its step is skipped. It's remembered while no card has that purpose.
- Own heights are part of the print, and each change is one step of Undo. Sample, Clear and a new picture drop them, so Clear can be pressed while any is remembered, even with no paint. They aren't paint, so they alone raise no question.
- A cell's *soft light* is the base exposure plus each card's time, softened at that card's height. The preview shows it, and the meter adds it where it differs from the cell's sum, to a tenth of a second.
- An *area* is a patch of cells of one level, painted or not, joined side to side. It's *too narrow* if its sum is on target, but none of its cells has soft light within the tolerance of its painted target. It's then hatched whole, and its level is listed after the misses, with the soft light of the best cell in that level's worst area, both measured in stops. Under a second, that line's times are given to a hundredth.
- **An area of fewer than four cells is a speck, and is never too narrow,** however little of its change it gets.
- A *miss* is a sum that's off target. "Fix it with N cards" and the other advice concern only those, so an area may be too narrow after the fix.
- "Lower the cards" gives the lowered cards own heights, in one step of Undo. Where several sets of heights would serve, it tends to keep the earlier letters high.
- "Hold the cards 40% of the way up…" is said only while every card is at the usual height. Otherwise the page describes the usual height, and the printout points to each card's row.
- The preview assumes a typical paper of normal grade. It ignores reciprocity failure and a lamp's warming up.
- Two tabs share one print, and a change in one clears the other's Undo.

## The code

site/src/rules has plain functions and their claims, and plan.stet is the place to start. The lemmas behind fitting.stet are in its proofs/ folder. site/src/state has the vars, and site/src/views has the markup.

It uses Stet's look, data table, undo, uploads, icons, tabs, dialog, toasts, tooltips and shortcuts. It leaves out extra/zoomable, since a drag on the print has to paint and every cell is already large enough to see; extra/sortable, since the plan decides the steps' order; extra/panes, since the print already fits itself to the window; and menus, since each list of choices is short enough for a plain select.
