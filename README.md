# Two Creatures, One Edge

This is a page for drawing two creatures that interlock without end. When you redraw the outline of
one, its partner gives up exactly that space. You can save the pair as a poster, as templates to cut
out, or as a whole panel of numbered pieces.

It's written in Stet, whose pages are experimental, and it has only been tried in Chromium.

## Your first pair

Run `stet run --watch` in this folder, and open http://127.0.0.1:8080. The page opens on a bird and
a fish. The pixels below are for a window that shows 1328 × 1000 of them. You needn't match them,
but a beak of another size gives other figures.

1. Click **Half turn**. The floor becomes plain squares called Day and Night, with 50.0% each. One
   Day runs from (828, 500) to (1028, 700).
2. **Edge** is already chosen. Press on that Day's top edge at (868, 500), drag up to (888, 430), and
   come back to the edge at (948, 500). The page says "Let go to splice it in."
3. Let go. Every Day has a beak, and every Night has a notch. The page says "Day gained 3.5% of the
   page, and Night gave up exactly that."
4. Click **Eye**. The page says "Click inside a creature to give it an eye, or drag to choose the
   size." Click at (888, 550), and every Day has an eye.
5. Click **Templates**, and then **Download SVG**. You get `Day & Night templates.svg`, an A4 sheet
   that says "Cut as many of one as of the other, and join edges with the same letter."

## Using it

**Drawing.** You can start from six plain floors or three finished pairs, and draw on any tile. An
Edge stroke replaces the stretch between its ends, there and on every edge that's tied to it by a
slide, a turn or a flip. To go round a corner, draw through its pin. Pull bends an edge. Line, Patch,
Eye and Erase decorate one creature, and so all of its kind.

The keys 1 to 7 pick a tool, Ctrl+Z undoes, Ctrl+Y redoes, and Escape drops a stroke. The wheel, two
fingers or the mouse's other buttons move the page, and Ctrl with the wheel or a pinch zooms. While
a pen is down, touches do nothing anywhere on the page, even those that were already there, and they
stay ignored until they lift.

**Keeping designs.** The browser keeps the open design, even through a crash, and "Keep a copy"
saves it as a file, which opens again whatever its size. If a save fails, a sign under the tools and
in Panel says so, and stays until a save works. The page tries again at each change, and
whenever you remove a design, which adds nothing to Undo.

Before a floor, a pair, a copy or a shelved design replaces your own work, that work goes to the
front of **Your designs**. If there's no room, the page asks first. This shelf is the same in every
tab, has each design once, and outlasts a crash. Choosing from it is one step to undo, and only a
design's × takes it off, after a question. If a kept design can't be read, a notice offers its text.

**Poster and Templates** save SVG files at real size. The templates have both creatures at one
scale, with matching edges lettered, and with the lines to cut in a group of their own.

**Panel** trims the pattern to a rectangle. Each separate part of a tile is a piece, even if it
meets another at a point, and one under 100 mm² is small, and is counted and ringed. The plan shows
the pieces in place, at real size and numbered from 1. Each sheet has pieces of one creature, and
there are no more sheets than plain rows would take. A setting counts on Enter or on leaving its
field, and a bad one changes nothing. The settings belong to the design, apart from the size of the
sheets, and an older design has their first values.

**Join small pieces** is unticked at first. It makes each small piece part of the neighbor with
which it shares the most outline on the unticked plan. Lengths within 0.01 mm of the greatest are a
tie, which goes to the lowest number. The joined piece has one outline, and the neighbor's creature,
mirroring and place in the order, but doesn't count as whole. There are three special cases.

- If the neighbor is small too, both go wherever the neighbor goes.
- If small pieces choose each other, the largest takes in the rest, or of equals the lowest number.
  If that's still small, it joins a neighbor in its turn.
- A join is passed over if it would close a ring round another piece, even at a point. What's still
  small joins its next best neighbor.

## Rules that must always hold

1. The tiles cover the page with no gap or overlap, and every edge borders one of each kind.
2. No outline crosses or touches itself, or is inside out. A change that would do that is refused,
   and any crossing is ringed.
3. Whatever area one creature gains, the other loses.
4. Either a reload brings back the design that's shown, or the sign says that it isn't saved.
5. No design is lost without consent when another takes its place or room is made, even one that
   another tab saved.
6. A kept design opens as it was, even if an earlier version of the page kept it.
7. Laid face up as the plan shows, a panel's pieces fill it with no gap, overlap or overhang.
8. Every piece on the plan is on exactly one sheet, once, face up and at real size. Its cut is at
   least 3 mm from any other, and 10 mm from the sheet's edges.
9. Joining happens only while its box is ticked, and leaves no small piece. A piece that isn't
   small, and takes none in, keeps its shape and its place.

## What's proved, and what's only tested

The proofs are about outlines on a grid of whole numbers, for every design on all six floors. They
don't cover a step that stops with an error, as on a number that's too large. All that the page
shows or writes to a file is only tested, and so is anything that isn't called proved here.

- **The pattern (rules 1 and 3) is proved,** in `cover/` and `theorems.stet`. So is that tiles are
  never stretched, that the shares and the reported gain are right to 0.1%, and that redrawing an
  edge leaves the others alone. Working out a new edge from your stroke or pull is only tested.
- **Outlines (rule 2) are checked at every change.** It's proved that no design can skip the check,
  and that it finds every crossing and invents none. Where the rings go is only tested.
- **Keeping designs (rules 4 to 6) is only tested,** by random sessions in two tabs, and in a
  Chromium that's really filled and killed. A few parts are proved. Outlines read back unchanged.
  Shelving deletes nothing, and damage to the shelf's order drops no design. The check before your
  design is replaced passes only if the browser has it or you've agreed to lose it. Every removal
  from the shelf is followed by a call to save.
- **That the pieces fill the panel (rule 7) is only tested,** on random outlines and panels. It's
  proved that a setting takes just the numbers in its range, that no panel of over 1,000 pieces is
  offered, and that a piece is too large exactly when its bounding box fits the sheet neither way.
- **The sheets (rule 8) are checked for every panel.** It's proved that no layout passes unless each
  piece's bounding box has one place with those gaps, and that a piece is only slid and turned to
  get there. That its outline is right, and is inside that box, is only tested.
- **Joining (rule 9) is partly proved.** Nothing joins while the box is unticked, only a small piece
  joins another, and one that neither joins nor takes one in is unchanged. A small piece chooses its
  neighbor by the rule above. Measuring the pieces, joining each to its choice, making the joined
  outline and leaving no small piece are only tested.
- **It's proved which touches count as a resting hand.** That the page ignores them is only tested,
  with Chromium's imitation of a pen. No real tablet has been tried.

## Limits

**Drawing**

- Drawing needs a mouse, a pen or a finger, and there will be no pen for the keyboard. The keys can
  choose, name, color, move, zoom, undo and save.
- Until a pen comes down, a hand is taken for fingers, so it can still draw or move the page.
- A floor's corners are pinned, and an outline can't reach more than about 30 tiles. A stroke, a
  pull or a file that would take it farther is refused.
- A stroke within 10 pixels of a pin goes through it, and is straightened for 20 pixels each side.
- A stroke through pins is taken or refused whole, by the outlines that it would finish with. If it
  goes over two copies of one edge, it's refused unless it gives them about the same shape. Its
  first 60 pixels are let off, since a stroke that goes all the way round may overshoot them.
- A pull that goes too far stays at the last shape that was sound, and rings what stopped it.
- A detail belongs to the creature where it began, is cut off at the outline, and stays in place
  when an edge moves. Patches lie under lines, and lines under eyes.
- A line that's begun on an outline goes to the tile with the most of its length, and a patch to the
  one with the most of its area. If two are within a twentieth of that area, either may get it.
- A creature's color is solid, even if a design's file says otherwise.
- Toasts keep off the caption, and go to the top left while a dialog is open. On a small phone they
  can cover its controls until they fade.

**Undo and storage**

- Undo has 200 steps, which a reload clears. It shelves nothing, so work that's undone is lost at
  the next change.
- Each entry in a panel's setting is a step to undo once the dialog is closed, and so is each click
  on its box. But two values of one setting that are 1 mm apart are one step.
- The shelf shares about 5 MB with the open design, which is some 500 like the bird and the fish. It
  lies below the buttons for saving, so it can't bury them. A blocked storage is reported as full.
- A change in another tab replaces the design here, and clears Undo. If this tab had the only copy,
  that first goes on the shelf. A tab whose last save failed keeps its own design, and shelves the
  other tab's before it saves over it. With no room for that, both stay put, and the sign says so.
- A removal's room goes first to the tab where it was made. Another tab with unsaved changes takes
  it a moment later, unless a design that it hasn't seen has been saved. If two tabs save at once,
  one design goes on the shelf, or else stays open with the sign.
- A design that's cleared from the storage isn't saved again until the next change or removal.
- Dismissing the notice of an unreadable design deletes its text.

**Printing and panels**

- Files must be printed at 100%, with no margins. A browser's usual margins shrink them.
- On a cramped template, a letter can be as near to another edge as to its own.
- A panel is 50 to 3000 mm each way, and its shifts are -1000 to 1000 mm. Its tile size, which is
  the shortest distance between two pins of a tile, is 20 to 300 mm.
- A panel of over 1,000 pieces before joining is refused, and so is one with a piece that's too
  large for the sheet, even if joining made it so. Pieces are packed by their bounding boxes, and
  are only given quarter turns, so one that would fit only on a slant is refused. None is shrunk.
- Outlines are written to 0.001 mm. A piece has no least size, so a tip that barely crosses the
  border is a piece unless it's joined. Small is judged by area alone, so a long sliver isn't small,
  and a whole thin creature can be joined away.
- The page counts pieces after joining, and its mirrored ones include trimmed ones. The number
  joined is how many fewer there are, so two that only join each other count as one. A joined
  piece's details stop at its old outline.
- Joined and unjoined sheets can have the same names, though their numbers differ, so cut from one
  download. Sheets are counted for each creature, as in "Bird, sheet 2 of 3". Their words and ruler
  come as near as 4 mm to the edge.
- Pieces are numbered by their tiles, row by row. On the plan, a trimmed piece's number goes in the
  margin if it won't fit, with a line to it, but that of a very thin whole tile can spill over. On a
  sheet such a number goes underneath, and is smaller if more room would take another sheet.

**Speed**

- An outline's points have no limit, but every pair of its segments is checked. With 4,000, a stroke
  lags by a tenth of a second. A design with 20,000 takes 3 seconds to open, and one with 80,000 up
  to a minute. While it's open or on the shelf, each load of the page does too.
- A full shelf takes 2 seconds to load. A patch that's begun on an outline lags a little if it's a
  scribble of dozens of loops.
- A panel takes up to a second to show, even with 4,000 points an outline, though the largest such
  plan takes 7 seconds to download. Holding an arrow key in a very large panel's setting lags.
- "Download all" saves about eight files a second, and can be stopped. A browser may first ask
  whether to allow several.

## The code

A change has to pass `stet prove --thorough` and `stet test --thorough --scripts`, and `stet release`
writes the site to site/dist. The code is in site/src, and most files have their tests beside them.
The steps and helpers that tests share are in driver.tests and helpers.tests. The scripts in test/
drive the built site in Chromium, which they find on PATH.

| For | Files |
|-|-|
| The pattern's rules | geometry, motion, floor, outline, edge, tiling, theorems |
| The proof of the cover, which is never built | cover/ |
| Measuring and laying out | vector, frame, line, layout, svg |
| From a stroke to a change | seam, splice, pull, overlap, tools, gesture, report |
| A design | design, detail, curve, examples, panel |
| Changing it, and Undo | studio, fresh_start |
| Keeping it in the browser | autosave, standing, places, shelf, order |
| The pointer and the keys | hand, palm, contacts, camera, keys |
| Paper | sheet, sheet_file, poster, templates |
| Cutting a panel into pieces | pieces, cutting, fine_grid, trim, clearing |
| Joining small pieces | joining, mosaic |
| A panel's plan and sheets | plan, packing, stock, cutting_sheet, panel_files, panel_words |
| The stage | app, stage, pattern, guides, toolbar, unsaved |
| The sidebar | pair, gallery, downloads, design_file, shelf_view, unread |
| The dialogs' views | sheet_view, panel_view |

To follow saving, start at the top of autosave.stet. To read cover/, start at cover.stet and
borders.stet, which state rule 1. The files ray, walk, nudge, jordan, area and laying show that a
sound outline never winds backward round a point, and blocks, neighbors and tally show that the
windings of all the tiles add up to 1. A new floor needs two more lines in neighbors.stet.

The page uses Stet's look, icons, dialog, toasts, tooltips, shortcuts and file button, with
extra/undo and extra/gestures, and for a panel extra/zoomable and extra/data_table. The stage leaves
extra/zoomable, which is for a picture that has edges and takes every drag for itself. The page leaves
widgets/tabs, since the tools have no tab panels, and there can be hundreds of sheets to look through.
