# Two Creatures, One Edge

A page for drawing two creatures that interlock without end. Redraw the outline of one, and its
partner gives up exactly that space.

It's written in Stet, whose pages are experimental. It has only been tried in Chromium.

    stet run --watch    # serves it at http://127.0.0.1:8080
    stet release        # writes the site to site/dist

## Using it

The page opens on a bird and a fish. Draw on those, or start from one of six plain floors, whose
edges are tied by slides, turns and flips. Any tile on the page will do to draw on.

- **Edge:** draw out from an edge and back to it. The stroke replaces the stretch between its ends,
  there and on every tied edge. To go round a corner, draw through its pin.
- **Pull:** take hold of an edge and bend it.
- **Line, Patch, Eye and Erase:** decorate one creature, and so all of its kind.
- **Poster and Templates** save SVG files at their real size. The templates have both creatures at
  one scale, with matching edges lettered, and with the lines to cut in a group of their own.

The keys 1 to 7 pick a tool, Ctrl+Z undoes, and Escape drops a stroke. The wheel or two fingers move
the page, and Ctrl with the wheel or a pinch zooms. Drawing needs a mouse, a pen or a finger.

The browser keeps the design that's open, but not its history. "Keep a copy" saves it as a file.

## The rules

Every edge has the first creature on one side and the second on the other. Each edge is drawn once,
on a grid of whole numbers, and both outlines are made from it. So nothing below depends on rounding.

**Proved,** for every floor and every design, including one that's read from a file. The proofs are
about calls that return, and say nothing of a number that's too large for the arithmetic.

- Whatever area one creature gains, the other loses, and the two shares that are worked out for the
  page add up to 100% (`theorems.stet`).
- Each edge of the first creature is exactly one side of the second, after a slide, a turn or a flip.
  Both outlines are closed (`floor.stet`, `tiling.stet`, `theorems.stet`).
- Across every edge of every tile, the floor lays a tile of the other kind with that same edge. The
  build works this out for each of the six floors (`floor.stet`).
- No outline crosses or touches itself, or is inside out. That's checked at every change, and what's
  proved is that no design can skip the check, that the check misses no shared point, and that edges
  which pass it are taken as they are (`tiling.stet`, `outline.stet`, `geometry.stet`).

**Only tested.**

- The tiles cover the page with no gaps or overlaps, and no third tile borders an edge. That follows
  from the rules above by an argument about winding numbers, which the prover hasn't been given. The
  tests count the tiles at points and along edges, in random designs on every floor.
- The check finds no crossing where there isn't one.
- A stroke or a pull goes into the edge where it was made, and a collision is shown where it happens.
- Details appear in every creature of a kind.
- All that's drawn or printed: the page, its percentages, the poster and the templates.

## Choices where the brief is silent

- The corners of a floor are pinned. Only the edges between them move.
- An outline that just touches itself is refused too, since a piece cut from it would fall apart.
- A pull that goes too far stays at the last shape that was sound, and rings what stopped it.
- A detail belongs to the creature where it began, and is cut off at the outline. It stays in place
  when an edge moves. Patches lie under lines, and lines under eyes.
- A change in another tab replaces the design here, and clears Undo.
- A saved design isn't read if its outline reaches more than about 30 tiles from where it began, and
  nor is a file of over 5 MB.

## The code

It's all in site/src, and most files have their tests beside them.

| For | Files |
|-|-|
| The rules | geometry, motion, floor, outline, edge, tiling, theorems |
| From the grid to the page | vector, layout, svg |
| From a stroke to a change | line, seam, splice, pull, tools, gesture, report |
| A design | design, detail, curve, examples |
| Paper | sheet, poster, templates, sheet_file |
| State | studio, camera, hand, keys |
| Views | app, stage, pattern, guides, toolbar, pair, gallery, saving, sheet_view, design_file |

The page uses Stet's look, icons, dialog, toasts, tooltips, shortcuts and file button, with
extra/undo and extra/gestures. It leaves extra/zoomable, which is for a picture that has edges and
takes every drag for itself, and widgets/tabs, since the tools have no panels.
