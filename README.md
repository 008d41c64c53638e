# Darkroom Exposure Map

Paint lighter and darker areas over a picture, in stops. The page turns them into a base exposure and a few timed steps, each with a card to cut, and prints the cards' outlines and a timer sheet. It has no server, and your picture stays in your browser. It's written in Stet, whose pages are experimental, and has been tried only in Chromium, and not in a real darkroom.

    stet run --watch    # serves it at http://127.0.0.1:8080, with Node 22.15 or later
    stet test           # the page tests need Chromium
    stet prove
    stet release        # writes the site to site/dist

## Using it

1. Drop in a picture of the straight print, or use the sample. Enter the base time from your test strip.
2. Pick a change from −2 to +3 stops, and paint it with the brush, the lasso or the wand. New paint replaces old. Point at any spot to see its exposure added up.
3. Say how many cards you'll cut. If there are more values than cards, close ones share a card, and any that miss the tolerance are hatched on the map.
4. Raise the cards to soften their edges. **Rehearse** plays the steps in real time.
5. Print at 100%. Each outline is scaled for the card's height, and a large one is spread over several sheets.

Help lists the keys. The current picture and its painting outlast a reload, but Undo's history doesn't.

## The rules that it keeps

These are **proved**, for every painting, timer and choice of levels to print:

- **Each cell's exposure is the exact sum of the steps that leave it uncovered,** and each step is a whole number of ticks.
- **Changing the base time keeps the ratios, up to rounding.** A cell gets the base time multiplied by its level's ratio, to within half a tick, however many steps it takes. That's the painted level if the plan prints it, and otherwise the nearest one that the plan does print. The timer has no part in which cells a step uncovers.
- **A cell counts as a miss exactly when it's further than the tolerance from its painted target,** whether a shared card or a coarse timer put it there.
- Each stop exactly doubles the ratio. What's painted darker never gets less light than what's painted lighter. Paint changes just the cells that it's given.

These are **only tested**:

- Choosing the levels to print. That keeps to the number of cards, gives unpainted areas the base time, and is compared with a search of every two-card plan.
- The ratios between whole stops, which are right to a millionth.
- The outlines, which keep every cell's center on its own side, and their size on paper.
- Which cells a tool covers, the soft edges, saving and Undo.
- Everything that's drawn or written, including the hatching and the timer sheet.

## Where the brief was silent

- The *base time* is what an unpainted area gets. The *base exposure* is the first step, which has no card, so it's shorter if anything is dodged.
- Each card covers all that the last one did. The cards depend on the painting, the number of cards and the tolerance, so a new base time never means cutting new ones. A step that rounds to no ticks keeps its letter, and the sheet says to skip it.
- A picture is 120 cells along its long side. Exposures and misses are worked out with sharp masks, and soft edges show only in the preview. So an area that's narrower than the soft edge prints weaker than its sum, and isn't hatched for that.
- The preview assumes a typical paper of normal grade. It ignores reciprocity failure and a lamp's warming up.
- Two tabs share one print, and a change in one clears the other's Undo.

## The code

site/src/rules has plain functions and their claims, and plan.stet is the place to start. site/src/state has the vars, and site/src/views has the markup.

It uses Stet's look, data table, undo, uploads, icons, tabs, dialog, toasts, tooltips and shortcuts. It leaves out extra/zoomable, since a drag on the print has to paint and every cell is already large enough to see; extra/sortable, since the plan decides the steps' order; extra/panes, since the print already fits itself to the window; and menus, since each list of choices is short enough for a plain select.
