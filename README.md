# Darkroom Exposure Map

This page is for a photographer who prints by hand. You paint parts of a picture lighter or darker, and it prints a sheet of timed exposures, with outlines of the cards to hold under the lens.

It has no server, so your picture stays in your browser. It's written in Stet, whose pages are experimental. It has been tried only in Chromium, and never in a real darkroom.

## Starting it

You need Stet, and Node 22.15 or later. Run this in the project's folder, and open http://127.0.0.1:8080.

    stet run --watch

## From a picture to a sheet and cards

1. **Drop in a picture** of the straight print, or use the sample.
2. **Enter the *base time*** from your test strip, which is the time for whatever you leave unpainted. Say what your timer counts in, and what it goes up to.
3. **Pick a change from −2 to +3 stops, and paint it** with the brush, the lasso or the wand. Each *stop* doubles the light, so +1 darkens, or *burns*, and −1 lightens, or *dodges*. Point at any spot to see its time added up.
4. **Say how many cards you'll cut,** and choose the *tolerance*, which is how far a part may print from what you painted. If there are too few cards, close changes share one. Whatever ends up outside the tolerance is hatched, and the page says what would help.
5. **Raise the cards to soften their edges.** The slider sets the *usual height*, and under "Cards to cut" each card can have its *own height*. If a soft edge blurs a small part away, that's hatched too, and **Lower the cards** puts it right.
6. **Press Print sheet and cards,** and print at 100%. Paste the outlines on black card, and cut them out.

**Rehearse** plays the exposures in real time, and **Help** lists the keys.

### An example

A first visit shows the sample, with its suit and chapel already dodged and its sky burned.

1. Type 16 in "Base time in seconds", and press Enter.
2. Under "Timer counts in", choose 0.5 s.
3. Under "Cut no more than", choose 3 cards.

The page says "Every area is within ¼ stop of its target.", and gives these times and cards.

| Step | What it's for | Set timer | Total | Card to cut |
|-|-|-|-|-|
| Base exposure | No card | 11.5 s | 11.5 s | |
| Card A | Dodge at −½, 40% up | 4.5 s | 16.0 s | 94 × 42 mm, 2 pieces on wires |
| Card B | Burn to +⅔, 40% up | 9.5 s | 25.5 s | 165 × 65 mm |
| Card C | Burn to +1½, 40% up | 20.0 s | 45.5 s | 165 × 91 mm |

Press **Print sheet and cards** to get the timer sheet and three cutting sheets. Expose the whole paper for 11.5 s. Then hold Card A over the suit and the chapel, 40% of the way up to the lens, for 4.5 s. Do likewise with Cards B and C, without moving the paper.

## Terms

- A picture is divided into square *cells*, with 120 along its long side.
- A *level* is a change in stops, and unpainted cells are at level 0. A cell's *target* is the base time multiplied by its level's *ratio*, which is 2 for +1.
- An *area* is a patch of cells of one level, painted or not, that are joined side to side.
- A *tick* is what the timer counts in, and the *limit* is what it goes up to.
- A *step* is one row of the timer sheet. The first is the *base exposure*, which is shorter than the base time if anything is dodged. The levels that the steps' totals reach are the *printed levels*.
- A step that's longer than the limit is shared among *runs*. For "2 × 42.0 s", keep the card in place and run the timer twice.
- A cell's *exposure* is the time that it gets if the cards' edges are sharp. It's a *miss* if that's further than the tolerance from its target.
- A cell's *soft light* is the base exposure plus each card's time, softened at that card's height.
- An area is *too narrow* if its exposure isn't a miss, but none of its cells has soft light within the tolerance of its target. An area of fewer than four cells is a *speck*, and is never too narrow, however little of its change it gets.
- An *entry* is what's typed as the base time or the print's long side. The page *takes* a good one on Enter, or when you leave the field.

## What's proved

These rules hold for every painting and every setting. The proofs cover what the page works out, and not what it then shows or prints. Those about buttons also assume that the page runs as Stet's experimental model says.

### Times

- **Each cell's exposure is the exact sum of the steps that leave it uncovered,** and each step is a whole number of ticks. The first step has no card, and each card covers all that the last one did.
- **Changing the base time keeps the ratios, to within half a tick.** An unpainted cell gets the base time, and with enough cards every other cell gets its target. With fewer, it gets the time of the nearest printed level, or of the lighter if it's halfway.
- **Each stop exactly doubles the ratio,** and what's painted darker never gets a shorter exposure than what's painted lighter.
- **The timer sheet has one row for each step,** with exactly its time and its running total. It says to skip just the steps that round to no ticks, which keep their letters.
- **No run is longer than the limit, and a step's runs add up to exactly its time.** A step that fits is written as one plain time. A longer one has the fewest runs that the timer can manage, each of 15 s or more. If its ticks don't divide evenly, the first runs are one tick longer, so 60.1 s at a limit of 60 s is 1 × 30.1 s + 1 × 30.0 s.

### Cards

- **There are never more cards than you allow,** and none is blank or the same as the last. Each step after the first has one, traced from just the cells that the step covers.
- **No other choice of printed levels is better,** of those that give unpainted cells the base time. The best has the fewest cells *at risk*, then the fewest that are the tolerance or more from their painted level, then the least squared error in stops, and then the fewest cards. A cell is at risk if it's printed further than the tolerance from its painted level. It's also at risk at exactly the tolerance, where rounding can tip it, unless it's printed at 0, +1, +2 or +3. If the base time is 36 or more whole ticks, only those cells can miss.
- **Heights never change a time, and neither heights nor the timer change which cells a step covers.** That's proved once the levels are chosen, and only tested of choosing them.
- **Each card is at its own height, or else the usual one.** Changing an own height leaves the picture and the paint alone.

### Warnings

- **Each level that misses is listed once, and no other is,** whether a shared card or a coarse timer is to blame. Each level that has a narrow area is also listed once, lightest first.
- **The page says that every area is within the tolerance exactly when no cell misses and no area is too narrow.** That doesn't mean that every cell prints within it, since specks don't count, and one good cell clears its whole area.
- **The time that an area "needs", and the time that a narrow one "gets", are written to the nearest tenth,** or hundredth under a second, and one that's exactly halfway rounds up.
- **"Fix it with N cards" leaves no miss,** and no smaller increase would.
- **A longer base time is advised only when the timer's rounding is to blame.** Either a level would miss even with a card of its own, or rounding alone would spoil the best eight cards. It's never advised once the base time is 36 ticks or more.
- **For a miss, painting with fewer values is advised only when there are more than nine levels,** counting unpainted as one, and no eight cards could print them all nearer than the tolerance.
- **"Lower the cards" leaves no area too narrow, raises no card, and lowers none needlessly.** Putting any one card back higher, at any height that can be chosen up to its old one, would make some area too narrow. It gives own heights to just the lowered cards.

### The painting and the Print button

- **The cells span all of a picture's long side,** and trim less than one cell from its short side, unless the picture is thinner than a cell.
- **A stroke changes only the cells that its tool picked,** and there its paint replaces the old.
- **Sample, Clear and a new picture replace the painting only after the page has found none of your own paint, or you've answered yes.** Finding that paint is only tested.
- **The picture's edge never cuts the box of a level's label on the map,** at either of its two sizes, unless the picture is thinner than the label.
- **The Print button never prints while the page knows of an entry that it hasn't taken.** Noticing one is only tested, as is printing otherwise.

## What's only tested

Nothing from here on is proved, unless it says so.

- Tests check that the page works from the current painting and settings, and shows what it has worked out. That includes the hatching, the printed sheets, their layout, the labels' boxes, and each message's words and times.
- Soft light, the areas, the hatched cells, the time that's given for a narrow level, and a card's count of pieces are each compared with a slow, plain version on generated paintings. The proofs about narrow areas and "Lower the cards" take the soft light and the areas as given.
- The ratios between whole stops are compared with powers of two, and are right to a millionth. The proofs take them as given.
- With two cards, a test checks that nothing misses when another choice of levels would be clear at every base time.
- Tracing is tested, so that outlines keep every cell's center on its own side, and have the right margins, size and way round on paper. One follows the written times and the outlines as a printer would, on generated paintings.
- Tests also cover scaling a picture, which cells a tool picks, that no label is dropped, the keys, the preview and the rehearsal.
- Random use checks that the page doesn't panic. That's proved only of counting the painted levels and choosing among them.

Entries are checked at run time. So is whatever is read back from the browser's storage, which has to be in range and of the right size.

## Other rules and limits

### Pictures and painting

- A file that isn't a picture is refused without asking.
- Only one print is kept. So Sample, Clear and another picture ask before they replace a painting that has paint on it, unless that's the sample just as it comes. **Keep** or Escape changes nothing, and **Replace** can be undone.
- Pressing the pointer on the print drops a stroke that the keys haven't finished, and a second finger is ignored.
- While a closed list has the focus, no digit changes it, and 1 to 4 still switch the view.
- The preview assumes a typical paper of normal grade. It ignores reciprocity failure and a lamp's warming up.

### Saving and Undo

- The picture, its painting, the cards' own heights and the settings outlast a reload or a browser's crash, but Undo's history doesn't.
- Undo keeps the last 200 changes, even after Replace. So 200 more put a replaced painting out of its reach.
- Two tabs share one print, and a change in one clears the other's Undo.

### Entries

- A base time is from 1 to 600 seconds, in whole tenths, and a print's long side is from 100 to 600 whole mm. So 8.25 s and 304.8 mm are refused.
- Zeros at the end of the decimals don't matter, so 8.50 is 8.5, and 240.0 is 240.

### The timer sheet

- Only the "Set timer" column shows the runs. The limit is as long as its label says, and never changes a step's whole time, a card, its height or what's hatched.
- A run is a whole number of ticks. So a timer that goes up to 99.9 s is set to no more than 99.5 s if it counts in halves, or 99 s if it counts in seconds.
- Every column is whole on paper, and on a screen from 360 pixels up. To make room there, a card's height has a line to itself, and a step's words go under its picture if they don't fit beside it. The time on each paint swatch also stays inside it.

### Cards and their heights

- The cards depend on the painting, the number of cards and the tolerance. A new base time never changes them, even where other cards would miss less, as they may at one that's short or falls between ticks.
- Even a speck can get a card, however small that is to cut.
- A card's description accounts for every piece. Pieces that meet only at a corner are separate, and a hole is none. One piece that reaches the picture's edge is held by hand, and every other piece is on a wire.
- A height is from 0 to 70% of the way to the lens, in fives. A card's size, margin, cutting sheets and soft edge follow its height, and its row and its sheets say "40% up" or "on the paper".
- "Hold the cards 40% of the way up…" is said only while every card is at the usual height. Otherwise the page describes the usual height, and the printout points to each card's row.
- An own height belongs to the card's purpose, such as "Burn to +1", and not to its letter, even while its step is skipped. It's remembered while no card has that purpose, but a shared card whose purpose changes doesn't keep it.
- Own heights are part of the print, so Undo takes back one change of them at a time, or one press of "Lower the cards". Sample, Clear and a new picture drop them, and Clear can be pressed while any is remembered. They aren't paint, so they alone raise no question.
- Where several sets of heights would serve, "Lower the cards" tends to keep the earlier letters high.

### Hatching and soft light

- Misses and narrow areas are hatched whole. A narrow level is listed after the misses, with the soft light of the best cell in its worst area, where best and worst are measured in stops.
- "Fix it with N cards" and the other advice concern only misses, so an area may be too narrow after the fix.
- The preview shows soft light. The line under the print adds it, to a tenth of a second, where it differs from the cell's exposure.

### Labels

- A painted area's label starts at its deepest part, moved in as far as the picture's edge needs. An area that's nowhere three cells thick has none. Labels are larger on paper and on a phone, so more of them move there.
- An area is *small* if its label would then cover more than half of it. That label goes beside it, on the side that best avoids small areas and other labels.
- Any other label that would overlap another moves to a free place on its own area, centered on one of its cells.
- **Labels may still overlap** where an area has no free place, or where each side of a small area has a label or another small area.

### Printing

- The Print button first takes any good entry. If one is refused, it prints nothing, and brings that field and its refusal into view with the focus. The base time comes first.
- The browser's own Print can't be stopped. So while an entry is refused or not yet taken, the front page begins with a warning, such as "Check the base time: this sheet is for 12.0 s."
- Each outline is scaled for its card's height, and dashes mark the picture's edge. If the card and the dashes fit on one sheet together, both are shown whole. A large card is spread over several sheets, which join at their crosses.
- Nothing on paper needs the browser to print backgrounds.

## The code

    stet test --scripts  # runs the tests, of which the page's need Chromium
    stet prove           # proves the claims
    stet release         # writes the site to site/dist

The program is in site/src, and each file's tests are beside it. The page tests share helpers.tests, and the scripts in test/ check printing in a real browser.

- **app.stet** lays out the page, and has the claims on replacing a painting and on printing.
- **rules/** has plain functions and their claims, and plan.stet is the place to start. units.stet names the three units of time, timer.stet rounds to ticks, and time_text.stet writes times. heights.stet has the range of heights, and enlarger.stet has a card's geometry at one of them. misses.stet and narrow.stet find faults, which remedy.stet and lowering.stet put right.
- **rules/proofs/** has the lemmas behind the files of the same names in rules/. Keep spec functions and the tests' slow models apart from the code that they check.
- **state/** has the page's vars, and job.stet works out the plan and the cards from them.
- **views/** has the markup. typed_fields.stet has the one form for both entries, and keeps to itself the var that print_button.stet relies on.

It uses Stet's look, data table, undo, uploads, icons, tabs, dialog, toasts, tooltips and shortcuts. It leaves out extra/zoomable, since a drag on the print has to paint and every cell is already large enough to see; extra/sortable, since the plan decides the steps' order; extra/panes, since the print already fits itself to the window; and menus, since each list of choices is short enough for a plain select.
