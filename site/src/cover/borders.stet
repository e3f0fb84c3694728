// Every edge borders exactly two tiles, one of each kind.
import ../edge { is_carried, is_tied, joined }
import ../geometry { Segment }
import ../motion { Motion }
import ../tiling { Tiling }
import ./blocks { reversed }
import ./cover {
  Tile, covers, is_tile, lines_of, outline_is_sound, outline_of, there_is_no_overlap,
}
import ./jordan { sides_differ }
import ./laying { lay, stays_simple }
import ./neighbors { across, block_across, has_neighbor, neighbors, slide_to, tie_fits }
import ./nudge { nudged }
import ./ray { Arrow, Line, Position }
import ./tally { point_is_shared }
import ./walk { is_along }

// Whether a line is one of the segments of a tile's outline, in either direction.
pub spec fn has_line(tiling: Tiling, tile: Tile, line: Line) -> Bool {
  is_tile(tiling, tile)
    and (lines_of(tiling, tile).has(line) or lines_of(tiling, tile).has(reversed(line)))
}

// Each segment of each tile is also a segment of a tile of the other kind.
pub proof fn a_partner_shares_it(tiling: Tiling, tile: Tile, line: Line) {
  require is_tile(tiling, tile) and lines_of(tiling, tile).has(line)
  claim has_partner(tiling, tile, line)

  spec scheme = tiling.floor.scheme()
  spec (pair, slide) = (scheme.pairs[tile.pair], slide_to(scheme, tile.block))
  prove every segment in outline_of(tiling, tile.role) {
    has_partner(tiling, tile, lay(pair, slide, segment))
  } by {
    if tile.role == :first {
      edge_has_partner(tiling, tile, segment)
    } else {
      side_has_partner(tiling, tile, segment)
    }
  }
}

pub spec fn has_partner(tiling: Tiling, tile: Tile, line: Line) -> Bool {
  opaque

  any other: Tile { other.role != tile.role and has_line(tiling, other, line) }
}

// A place on one of a tile's segments, `part` parts in the position's scale of the way along it.
// Every point between two joints can be written so, with a scale that's fine enough.
pub spec data Border { tile: Tile, segment: Int, part: Int }

pub spec fn is_on(tiling: Tiling, border: Border, at: Position) -> Bool {
  is_tile(tiling, border.tile)
    and 0 <= border.segment < lines_of(tiling, border.tile).size
    and is_along(lines_of(tiling, border.tile)[border.segment], border.part, at)
    and border.part < at.scale
}

// Three tiles can meet only at a joint, and never along a stretch, however short.
pub proof fn no_third_tile_borders_it(
  tiling: Tiling,
  at: Position,
  a: Border,
  b: Border,
  c: Border,
) {
  require is_on(tiling, a, at) and is_on(tiling, b, at) and is_on(tiling, c, at)
  claim a.tile == b.tile or b.tile == c.tile or c.tile == a.tile

  // Each has one of the two sides, and no side has two.
  covers_one_side(tiling, a, at)
  covers_one_side(tiling, b, at)
  covers_one_side(tiling, c, at)
  sides_are_not_shared(tiling, at, a.tile, b.tile)
  sides_are_not_shared(tiling, at, b.tile, c.tile)
  sides_are_not_shared(tiling, at, c.tile, a.tile)
}

proof fn covers_one_side(tiling: Tiling, border: Border, at: Position) {
  require is_on(tiling, border, at)
  claim covers(tiling, border.tile, at) or covers(tiling, border.tile, nudged(at, -1))

  spec (scheme, tile) = (tiling.floor.scheme(), border.tile)
  outline_is_sound(tiling, tile.role)
  stays_simple(scheme.pairs[tile.pair], slide_to(scheme, tile.block), outline_of(tiling, tile.role))
  sides_differ(lines_of(tiling, tile), border.segment, border.part, at)
}

proof fn sides_are_not_shared(tiling: Tiling, at: Position, one: Tile, other: Tile) {
  require at.scale > 0

  spec back = nudged(at, -1)
  claim if covers(tiling, one, at) and covers(tiling, other, at) { one == other } by {
    there_is_no_overlap(tiling, at, one, other)
  }

  claim if covers(tiling, one, back) and covers(tiling, other, back) { one == other } by {
    there_is_no_overlap(tiling, back, one, other)
  }
}

spec fn line_in(tiling: Tiling, tile: Tile, segment: Segment) -> Line {
  require is_tile(tiling, tile)

  spec scheme = tiling.floor.scheme()
  lay(scheme.pairs[tile.pair], slide_to(scheme, tile.block), segment)
}

// The tile whose edge `tie` carries to a side of `second`.
spec fn is_across(tiling: Tiling, tie: Motion, second: Tile, first: Tile) -> Bool {
  spec scheme = tiling.floor.scheme()
  if not is_tile(tiling, second) or not is_tile(tiling, first) { return false }
  spec (pair, block) =
    (scheme.pairs[second.pair], block_across(scheme, tie, scheme.pairs[second.pair]))
  has_neighbor(scheme, tie, pair)
    and scheme.pairs[first.pair] == across(scheme, tie, pair)
    and first.block == Arrow { x: second.block.x + block.x, y: second.block.y + block.y }
}

proof fn lines_coincide(
  tiling: Tiling,
  tie: Motion,
  second: Tile,
  first: Tile,
  segment: Segment,
  image: Segment,
) {
  require is_across(tiling, tie, second, first) and is_carried(tie, segment, image)

  spec (edge, side) = (line_in(tiling, first, segment), line_in(tiling, second, image))
  claim side == edge or side == reversed(edge)

  spec scheme = tiling.floor.scheme()
  spec pair = scheme.pairs[second.pair]
  point_is_shared(scheme, tie, pair, segment.from, if tie.flips() { image.from } else { image.to })
  point_is_shared(scheme, tie, pair, segment.to, if tie.flips() { image.to } else { image.from })
}

proof fn has_its_lines(tiling: Tiling, tile: Tile, segment: Segment, line: Line) {
  require is_tile(tiling, tile) and outline_of(tiling, tile.role).has(segment)
  require line == line_in(tiling, tile, segment) or reversed(line) == line_in(tiling, tile, segment)
  claim has_line(tiling, tile, line)
}

spec fn piece_with(pieces: [List<Segment>], segment: Segment) -> Int {
  opaque

  claim if joined(pieces).has(segment) { 0 <= result < pieces.size and pieces[result].has(segment) }

  pieces.find_where(piece => piece.has(segment)) else 0
}

spec fn index_of<T: Exact + Equal>(items: [T], item: T) -> Int {
  opaque

  claim if items.has(item) { 0 <= result < items.size and items[result] == item }

  items.find(item) else 0
}

proof fn is_joined(pieces: [List<Segment>], piece: Int, index: Int) {
  require 0 <= piece < pieces.size and 0 <= index < pieces[piece].size
  claim joined(pieces).has(pieces[piece][index])
}

proof fn side_has_partner(tiling: Tiling, tile: Tile, image: Segment) {
  require is_tile(tiling, tile) and tile.role == :second and joined(tiling.sides).has(image)
  claim has_partner(tiling, tile, line_in(tiling, tile, image))

  spec scheme = tiling.floor.scheme()
  spec side = piece_with(tiling.sides, image)
  spec (tie, pair) = (scheme.ties[side], scheme.pairs[tile.pair])
  spec edge = tiling.edges[tie.edge]
  prove is_tied(tie.motion, edge, tiling.sides[side])
  spec place = index_of(tiling.sides[side], image)
  spec index = if tie.motion.flips() { place } else { edge.size - 1 - place }
  is_joined(tiling.edges, tie.edge, index)

  tie_fits(tiling.floor, tie)
  prove has_neighbor(scheme, tie.motion, pair)
    and scheme.pairs.has(across(scheme, tie.motion, pair))
  spec block = block_across(scheme, tie.motion, pair)
  spec other = Tile {
    role: :first,
    pair: index_of(scheme.pairs, across(scheme, tie.motion, pair)),
    block: Arrow { x: tile.block.x + block.x, y: tile.block.y + block.y },
  }

  lines_coincide(tiling, tie.motion, tile, other, edge[index], image)
  has_its_lines(tiling, other, edge[index], line_in(tiling, tile, image))
}

proof fn edge_has_partner(tiling: Tiling, tile: Tile, segment: Segment) {
  require is_tile(tiling, tile) and tile.role == :first and joined(tiling.edges).has(segment)
  claim has_partner(tiling, tile, line_in(tiling, tile, segment))

  spec scheme = tiling.floor.scheme()
  spec number = piece_with(tiling.edges, segment)
  spec order = scheme.ties.map(it => Int(it.edge))
  prove order.has(number)
  spec side = index_of(order, number)
  spec (tie, edge) = (scheme.ties[side], tiling.edges[number])
  spec place = index_of(edge, segment)
  spec index = if tie.motion.flips() { place } else { edge.size - 1 - place }
  spec image = tiling.sides[side][index]
  is_joined(tiling.sides, side, index)

  tie_fits(tiling.floor, tie)
  prove neighbors(scheme, tie.motion).has(scheme.pairs[tile.pair])
  spec pair = index_of(neighbors(scheme, tie.motion), scheme.pairs[tile.pair])
  prove has_neighbor(scheme, tie.motion, scheme.pairs[pair])
  spec block = block_across(scheme, tie.motion, scheme.pairs[pair])
  spec other = Tile {
    role: :second,
    pair,
    block: Arrow { x: tile.block.x - block.x, y: tile.block.y - block.y },
  }

  lines_coincide(tiling, tie.motion, other, tile, segment, image)
  has_its_lines(tiling, other, image, line_in(tiling, tile, segment))
}
