# Two Creatures, One Edge

A page for drawing two creatures that interlock without end. Redraw the outline of one, and its
partner gives up exactly that space.

It's written in Stet, whose pages are experimental. It has only been tried in Chromium.

    stet run --watch    # serves it at http://127.0.0.1:8080
    stet release        # writes the site to site/dist

## Using it

The page opens on a bird and a fish. Draw on those, or start from one of six plain floors, whose
edges are tied by slides, turns and flips. Any tile on the page will do to draw on.

- **Edge:** draw out from an edge and back to it. The stroke replaces the stretch between its ends,
  there and on every tied edge. To go round a corner, draw through its pin.
- **Pull:** take hold of an edge and bend it.
- **Line, Patch, Eye and Erase:** decorate one creature, and so all of its kind.
- **Poster and Templates** save SVG files at their real size. The templates have both creatures at
  one scale, with matching edges lettered, and with the lines to cut in a group of their own.
- **Panel** cuts a whole rectangle of the pattern into numbered pieces, and lays them out on sheets.

The keys 1 to 7 pick a tool, Ctrl+Z undoes, and Escape drops a stroke. The wheel or two fingers move
the page, and Ctrl with the wheel or a pinch zooms. While a pen is down, touches do nothing, anywhere
on the page. Nor does a hand that was already resting there, and both stay ignored until they lift.

The browser keeps the design that's open, even through a crash, but not its history. "Keep a copy"
saves it as a file. If a save fails, a sign under the tools and in Panel says that the design isn't
saved. It can't be dismissed, and goes when a save works. The page tries again at each change, and as
soon as a design is removed, which adds nothing to Undo. Three rules must always hold:

- Either a reload brings back the design that's shown, or the sign is up.
- Making room loses no design without consent, including one that another tab saved.
- A design that's already kept opens as it was, with each patch on the same creature, and gives the
  same files.

**Your designs** is a shelf, newest first, which is the same in every tab and outlasts a crash too.
When a floor, a finished pair, a copy or a design from the shelf replaces the open design, that one
first goes on the shelf, unless it's an untouched floor or pair. One that's there already moves to
the front. If there's no room, the page asks before it goes on. Choosing a design is one step to
undo, and leaves it on the shelf as it was. Only its × takes it off, after a question.

If a kept design can't be read, whether it was open or on the shelf, a notice offers its text as a
download, until that's dismissed.

## Cutting a panel

A panel has a width and a height of 50 to 3000 mm, a tile size of 20 to 300 mm, and a shift right and
down of -1000 to 1000 mm. The tile size is the shortest distance between two pins of a tile. These
five belong to the design, and an older design has their first values. An entry counts on Enter or on
leaving its field, and a bad one changes nothing.

Tiles are trimmed at the border. Each separate part is a piece, even if it meets another at a point,
and one under 100 mm² is counted and ringed. **The plan** shows them all in place, at real size and
numbered from 1. **A sheet** has pieces of one creature, face up and at real size, 3 mm from each
other and 10 mm from its edges. Two rules must always hold:

- Laid face up as the plan shows, the pieces fill the panel with no gap, overlap or overhang.
- Every piece on the plan is on exactly one sheet, once, and no two cuts meet.

A panel of over 1,000 pieces is refused, and so is one with a piece that's too large for the sheet
both as it lies on the plan and after a quarter turn. Nothing is ever shrunk to fit.

**Join small pieces** belongs to the design too, and is unticked at first. When it's ticked, each
small piece becomes part of the neighbor with which it shares the most outline on the unticked plan.
Meeting at a point doesn't count. Lengths within 0.01 mm of the greatest are a tie, which goes to the
lowest number. The joined piece has one outline, and the neighbor's creature, mirroring and place in
the order. It isn't whole, and the added part is plain. The limit of 1,000 is counted before joining,
and all else after. Two more rules must always hold:

- With the box unticked, or with no small piece, the plan and the sheets are as if there were no box.
- A piece that isn't small, and takes none in, keeps its shape and its place on the plan.

There are three special cases.

- If the neighbor is small too, both go wherever the neighbor goes.
- If small pieces choose each other, the largest takes in the rest, or of equals the lowest number.
  If that's still small, it joins a neighbor in its turn, so no small piece is ever left.
- A join is passed over if it would close a ring round another piece, even at a point, since one
  outline couldn't then be cut without overlapping that piece or touching itself. What's still small
  joins its next best neighbor.

## The rules

Every edge has the first creature on one side and the second on the other. Each edge is drawn once,
on a grid of whole numbers, and both outlines are made from it. The proofs are about that grid.

Two gaps apply to all of the proofs. What the page shows, or writes to a file, is only tested. And a
step that stops with an error, as on a number that's too large, isn't covered.

**Proved about the pattern,** for each of the six floors and every design, including one that's read
from a file.

- The tiles cover the endless pattern with no gap or overlap, however thin (`cover/cover.stet`).
- Every edge borders exactly two tiles, one of each kind. A third can meet them only at single
  points (`cover/borders.stet`).
- Each edge of the first creature is exactly one side of the second, and both outlines are closed.
  Edges and tiles are only slid, turned and flipped, and never stretched (`floor.stet`,
  `tiling.stet`, `theorems.stet`).
- Whatever area one creature gains, the other loses. Each share is that creature's part of the area
  to the nearest 0.1%, and the two add up to 100%. The gain that's reported is both the rise in one
  share and the fall in the other (`theorems.stet`, `tiling.stet`, `report.stet`).
- An edge that's redrawn takes its new path, and the others stay as they were, on both creatures. A
  pull changes only the edge that it holds (`tiling.stet`, `seam.stet`, `pull.stet`). Working out the
  edges and paths from what you drew is only tested.
- Any outlines that you can draw are accepted again when they're read back, unchanged
  (`tiling.stet`). The page sets no limit on a file's size (`design_file.stet`). That a whole design
  comes back from its file, with its details, names and colors, is only tested.

**Proved about keeping work.** These are parts of the rule that no design is lost. The whole rule is
only tested.

- Before your design is replaced, a check passes only if the browser has all of it, or you've agreed
  to lose it (`studio.stet`). That the browser's copy is on the shelf, that an untouched design is
  told from yours, and that every way of opening one makes the check are only tested.
- Shelving a design deletes nothing (`shelf.stet`). That it never writes over another design is only
  tested.
- Every use of the shelf's function for removing a design is followed by a call to save the open one
  (`app.stet`, `studio.stet`). That this call saves it, and loses no other, is only tested.
- Moving a design to the front of the shelf keeps the others in order. Damage to the saved order
  can't drop or repeat one (`order.stet`).
- A touch counts as a resting hand if it's down when a pen lands, or lands while one is down. It
  still does after the pen lifts, and a new touch with no pen down is a finger (`contacts.stet`).
  That the page then ignores a resting hand is only tested.

**Proved about panels.** That the pieces fill the panel is only tested. So is cutting the tiles into
pieces, measuring them, telling which are small, making a joined outline and counting the joins. The
proofs take those results as given.

- A setting takes every whole number in its range, and no other number. Changing it leaves the other
  settings alone (`panel.stet`). Reading what you typed is only tested.
- No panel of over 1,000 pieces is offered, counting those that were joined (`pieces.stet`). That a
  panel within the limit is offered is only tested.
- A panel is refused for a piece's size exactly when that piece's bounding box fits the sheet neither
  way (`stock.stet`).
- Nothing is joined while the box is unticked. Only a small piece ever becomes part of another, and
  one that neither joins nor takes one in keeps its shape and its place (`pieces.stet`,
  `joining.stet`).
- A small piece chooses the neighbor that shares the most outline with it, and a tie within 0.01 mm
  goes to the lowest number (`joining.stet`). That it's then joined to that neighbor, and that no
  small piece is left, are only tested.
- A piece is only slid and turned onto its sheet, and never flipped or resized (`stock.stet`). That
  it had the right size, and was the right way up, to begin with is only tested.

**Checked for every panel.** Each piece has one place, on one of its own creature's sheets. Its
bounding box is at least 3 mm from the others and 10 mm from the edges. It's proved that no layout
can skip this check, or pass it while breaking those rules (`packing.stet`, `stock.stet`). That an
outline is inside its box is only tested.

**Checked at every change.** No outline crosses or touches itself, or is inside out. It's proved that
no design can skip this check, and that it finds every crossing and invents none. Edges that pass are
taken just as they are, if they reach no more than about 30 tiles (`tiling.stet`, `outline.stet`,
`geometry.stet`).

**Only tested,** on every floor unless it says otherwise.

- The page draws that pattern: every tile that's in view, once, and where the rules lay it.
- A stroke goes into the edges where it was made, through any pins. If it's refused for its shape,
  the finished outline really crosses itself at each ring, or is inside out, and each crossing in
  the outline that's shown has a ring. Random strokes are compared with a plain splice
  (`strokes.tests`). Those that miss a pin by a little, or go over two copies of one edge, are drawn
  at random as arches on plain floors. One that ends beside two edges can be read in several ways,
  and how it's read has only a few fixed cases.
- A pull takes the edge to the pointer, or is refused where it really crosses.
- A detail shows where it was drawn and in every creature of its kind, and can be erased in any.
- A patch that's begun on an outline goes to the right tile. Random ones on tangled outlines are
  compared with a count of the points that they fill, and slivers are tried on one floor.
- On one floor, each kind of work outlasts a crash, which a test stands in for by wiping the storage
  that a crash can undo. Clearing or damaging the storage leaves the design that's open.
- In random sessions in two tabs, the shelf matches a plain list, and a design comes back just as it
  was. None is lost without consent, though the storage fills, is cleared or is written unheard
  (`sessions.tests`). One script really fills Chromium's storage, and kills it (`test/`).
- In those sessions, each tab shows its sign exactly when a reload would lose its design, and a
  removal that leaves room saves it. The sign's place is tried at six sizes (`room.tests`). A script
  makes room in a storage that's really full, with up to three tabs waiting for it (`test/`).
- A damaged design is offered unchanged, and costs no other. That's tried on a few fixed texts.
- On one floor, with each tool, a pen does the same with and without touches at random places and
  times. So it does on one panel's picture, as do fingers afterward (`test/`). That's Chromium's
  imitation of a pen. No real tablet has been tried.
- On the templates, the sides that have one letter fit together.
- A panel's pieces fill it: their areas add up, and random points are each in one piece, which is a
  part of the tile that's there. Trimming is compared with a plain method, on random outlines that
  often touch the border (`trim.tests`, `pieces.tests`).
- Joining leaves no small piece and no hole, and matches the ticket's rule wherever that has an
  answer, on random pieces made of squares (`joining.tests`). On random tilings, the joined pieces
  cover what their parts did, in order, and each small one is with the neighbor that a plain method
  finds (`pieces.tests`). On one panel each, details stay off the added parts, and with no small
  piece the box changes no file.
- Read back from the files, every piece on the plan is on one sheet, once, with its number, and
  matches after a slide and a turn (`cutting_sheet.tests`). That its details match is tried on one
  floor. The sheets are no more than plain rows would take, in the plan's order or tallest first.
- The largest panels don't freeze Chromium, joined or not, on a few designs, and all the files arrive (`test/`).
- A preview paints the same shapes and words as its file, in the same order and colors. That's tried
  on two designs, and one panel, by comparing their SVG. No test compares a file's pixels.
- On one floor, all of the ground that changes hands glows gold on the screen, and then fades. What's
  repeated on the stage and in the previews gets the styles that it would if written out (`test/`).
- The rest of what's drawn or printed, such as the captions, mostly in fixed cases.

## Choices and limits

- Drawing needs a mouse, a pen or a finger, and there will be no pen for the keyboard. The keys can
  choose, name, color, move, zoom, undo and save.
- An outline's points have no limit, but the check for crossings tries every pair of segments. With
  4,000, a stroke lags by a tenth of a second. A design with 20,000 takes 3 seconds to open, and one
  with 80,000 takes up to a minute. While it's open or on the shelf, each load of the page does too.
- The corners of a floor are pinned. Only the edges between them move.
- An outline that just touches itself is refused too, since a piece cut from it would fall apart.
- A stroke within 10 pixels of a pin goes through it, and is straightened for 20 pixels each side.
- A stroke through pins is taken or refused whole, by the outlines that it would finish with. If it
  goes over two copies of one edge, it's refused unless it gives them about the same shape. Its
  first 60 pixels are let off, since a stroke that goes all the way round may overshoot them.
- A pull that goes too far stays at the last shape that was sound, and rings what stopped it.
- A detail belongs to the creature where it began, and is cut off at the outline. A detail stays in
  place when an edge moves. Patches lie under lines, and lines under eyes.
- A line that's begun on an outline goes to whichever tile there has the most of its length, and a
  patch to the one that has the most of the area that it fills. If two are within a twentieth of the
  patch's area, either may get it. Such a patch lags a little if it's a scribble of dozens of loops.
- A creature's color is solid, even if a design's file says otherwise.
- A change in another tab replaces the design here, and clears Undo. If this tab had the only copy,
  as when the storage was cleared, that first goes on the shelf. A tab whose last save failed keeps
  its own design, and shelves the other tab's before it saves over it. If there's no room for either
  of those, both designs stay where they are, and the sign says so.
- A removal's room goes first to the design in the tab where it was made. Another tab with changes
  that aren't saved takes it a moment later, unless a design that it hasn't seen has been saved. If
  two tabs save at once, one design goes on the shelf, or else stays open with the sign.
- A design that's cleared from the storage isn't saved again until the next change or removal.
- The shelf shares about 5 MB with the open design, which is some 500 like the bird and the fish.
  That many take 2 seconds to load. It's below the buttons for saving, so it can't bury them.
- Undo and Redo shelve nothing, so work that's undone is lost at the next change.
- A storage that's blocked is reported as having no room.
- Toasts keep off the caption. While a dialog is open they go to the top left. That's off its
  buttons, except on a small phone, where they can cover its controls until they fade.
- Dismissing the notice of an unreadable design deletes its text.
- Until a pen comes down, a hand is taken for fingers, so it can still draw or move the page.
- An outline can't reach more than about 30 tiles from where it began. A stroke, a pull or a file
  that would take it farther is refused.
- Files must be printed at 100%, with no margins. A browser's usual margins shrink them.
- On a cramped template, a letter can be as near to another edge as to its own.
- A panel's outlines are written to 0.001 mm. A piece has no least size, so a tip that barely crosses
  the border is a piece, however hard it is to cut, unless small pieces are joined.
- Small is judged by area alone. So a long sliver isn't small, and a whole thin creature can be
  joined away.
- Joining can make a piece too large for the sheet, and the panel is then refused.
- Joined and unjoined sheets can have the same names, though their numbers differ. So cut from one
  download.
- The number joined is how many fewer pieces there are. So two small ones that only join each other
  count as one. A joined piece's details still stop at its old outline.
- Pieces are packed by their bounding boxes, and only given quarter turns. So one that would fit
  only on a slant is refused. The size of the sheets isn't part of the design.
- Mirrored pieces include trimmed ones. Sheets are counted for each creature, as in "Bird, sheet 2
  of 3". Their words and ruler are in the margin, as near as 4 mm to the edge.
- Pieces are numbered by their tiles, row by row. A number that won't fit inside its piece goes in
  the plan's margin, with a line to it. On a sheet it goes underneath, and is smaller if more room
  for it would take another sheet. On the plan, only a trimmed piece's number is moved, so that of a
  very thin whole tile can spill over its outline.
- Each number that's typed into a panel's setting is a step to undo, once the dialog is closed, and
  so is each click on its box. But two values of one setting that are 1 mm apart are one step.
- "Download all" saves about eight files a second, and can be stopped. A browser may first ask
  whether to allow several. A panel takes under a second to show, even with 4,000 points an outline.
  Each step of a setting shows it again, so holding an arrow key in a very large one's setting lags.

## The code

It's all in site/src, and most files have their tests beside them. The scripts in test/ drive the
built site in Chromium, which they find on PATH.

| For | Files |
|-|-|
| The rules | geometry, motion, floor, outline, edge, tiling, theorems |
| The proof of the cover, which is never built | cover/ |
| From the grid to the page | vector, layout, svg |
| From a stroke to a change | line, seam, splice, pull, overlap, tools, gesture, report |
| A design | design, detail, curve, examples |
| Paper | sheet, poster, templates, sheet_file |
| A panel's pieces | panel, trim, pieces, clearing, mosaic, joining |
| Its plan and sheets | packing, stock, plan, cutting_sheet, panel_files, panel_words |
| The shelf's order, and a resting hand | order, contacts |
| State | studio, shelf, camera, hand, palm, keys |
| Views | app, stage, pattern, guides, toolbar, pair, gallery, saving, sheet_view, panel_view, design_file, shelf_view, unread, unsaved |

To read cover/, start at cover.stet and borders.stet, which state the two rules. ray, walk, nudge,
jordan, area and laying show that a sound outline never winds backward round a point. blocks,
neighbors and tally show that the windings of all the tiles add up to 1. A new floor needs two more
lines in neighbors.stet, and the prover then works out whether it fits together.

The page uses Stet's look, icons, dialog, toasts, tooltips, shortcuts and file button, with
extra/undo and extra/gestures, and for a panel extra/zoomable and extra/data_table. The stage leaves
extra/zoomable, which is for a picture that has edges and takes every drag for itself. The page leaves
widgets/tabs, since the tools have no panels, and there can be hundreds of sheets to look through.
