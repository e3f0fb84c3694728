// A floor with its edges redrawn. Both outlines are made from the same few edges, so no copy of an
// edge can differ from another. The claims on Tiling are the page's rules.
import json { Json }

import ./edge { carry, has_one_side, is_tied, joined, points, runs_between }
import ./floor { Floor, Scheme, chord }
import ./geometry { Point, Segment }
import ./outline { Clash, clashes, double_area, follows, is_simple, segments, sweep }

pub type Role = first | second

pub fn Role.partner(self) -> Role {
  if self == :first { :second } else { :first }
}

pub type Refusal =
  | loose_corner
  | too_far
  | collision(role: Role, outline: List<Segment>, clashes: List<Clash>)

// `edges` go round the first creature, and `sides` round the second.
pub type Tiling {
  pub readonly floor: Floor,
  pub readonly edges: List<List<Segment>>,
  pub readonly sides: List<List<Segment>>,
}
  claim are_pinned(@floor.scheme().corners, @edges)
  // Each side of the second creature is an edge of the first, slid, turned or flipped.
  claim are_tied(@floor.scheme(), @edges, @sides)
  claim is_sound(joined(@edges)) and is_sound(joined(@sides))
  claim every edge in @edges {
    every segment in edge {
      segment.from.is_within(farthest) and segment.to.is_within(farthest)
    }
  }

// This is 30 tiles. A longer limb could ask for more tiles than a page can draw.
const farthest = 60_000

// Whether there's one unbroken edge between each corner and the next.
pub spec fn are_pinned(corners: [Point], edges: [List<Segment>]) -> Bool {
  edges.size == corners.size and every i, edge in edges {
    runs_between(edge, chord(corners, i).from, chord(corners, i).to)
  }
}

spec fn are_tied(scheme: Scheme, edges: [List<Segment>], sides: [List<Segment>]) -> Bool {
  sides.size == scheme.ties.size and every i, tie in scheme.ties {
    tie.edge < edges.size and is_tied(tie.motion, edges[tie.edge], sides[i])
  }
}

// A sound outline doesn't cross or touch itself, and isn't inside out.
spec fn is_sound(outline: [Segment]) -> Bool { is_simple(outline) and outline.sum(sweep) > 0 }

spec fn is_made_of(tiling: Tiling, floor: Floor, paths: [List<Point>]) -> Bool {
  tiling.floor == floor
    and tiling.edges.size == paths.size
    and every i, path in paths { follows(tiling.edges[i], path) }
}

// `paths` has the points along each edge of the first creature.
pub fn Tiling.new(floor: Floor, paths: [List<Point>]) -> Tiling fails Refusal {
  claim if succeeds { is_made_of(result, floor, paths) }

  // Edges that make a sound tiling are never refused.
  claim every sound: Tiling {
    if is_made_of(sound, floor, paths) { succeeds }
  }

  scheme = floor.scheme()
  if paths.size != scheme.corners.size { fail Refusal.loose_corner }
  for i, path in paths {
    ends = chord(scheme.corners, i)
    if path.size < 2 or path[0] != ends.from or path[path.size - 1] != ends.to {
      fail Refusal.loose_corner
    }
  }

  edges = paths.map(path => segments(path))
  sides = scheme.ties.map(tie => carry(tie.motion, edges[tie.edge]))
  prove every sound: Tiling {
    if is_made_of(sound, floor, paths) { sound.edges == edges and sound.sides == sides }
  } by {
    prove every i in 0..edges.size { sound.edges[i] == edges[i] }
    prove sound.edges == edges
    prove every i, tie in scheme.ties { sound.sides[i] == sides[i] } by {
      has_one_side(tie.motion, edges[tie.edge], sound.sides[i], sides[i])
    }
  }

  check(:first, edges.flat_map(edge => edge))
  check(:second, sides.flat_map(side => side))

  // This comes last, so that a stroke which also crosses is shown where it does.
  if not are_in_range(paths) { fail Refusal.too_far }
  Tiling { floor, edges, sides }
}

fn are_in_range(paths: [List<Point>]) -> Bool {
  paths.all(path => path.all(point => point.is_within(farthest)))
}

fn check(role: Role, outline: [Segment]) fails Refusal {
  claim succeeds == is_sound(outline)

  found = clashes(outline)
  if not found.is_empty() or double_area(outline) <= 0 {
    fail Refusal.collision(role, outline, found)
  }
}

pub fn Tiling.plain(floor: Floor) -> Tiling {
  corners = floor.scheme().corners
  paths = List.filled_by(corners.size, i => points([chord(corners, i)]))
  Tiling(floor, paths) catch _ { panic("a plain floor is sound") }
}

pub fn Tiling.paths(self) -> List<List<Point>> {
  claim is_made_of(self, @floor, result)

  @edges.map(edge => points(edge))
}

// Whether an edge is as it was, on both of the creatures that share it.
pub spec fn keeps_edge(before: Tiling, after: Tiling, edge: Int) -> Bool {
  after.floor == before.floor
    and after.edges.get(edge) == before.edges.get(edge)
    and every i, tie in before.floor.scheme().ties {
      if tie.edge == edge { after.sides.get(i) == before.sides.get(i) }
    }
}

pub fn Tiling.with_paths(self, paths: [List<Point>]) -> Tiling fails Refusal {
  claim if succeeds { is_made_of(result, @floor, paths) }

  // Redrawing some edges leaves the others as they were.
  claim if succeeds {
    every i, edge in @edges {
      if follows(edge, paths[i]) { keeps_edge(self, result, i) }
    }
  }

  after = Tiling(@floor, paths)
  prove every i, edge in @edges {
    if follows(edge, paths[i]) { after.edges[i] == edge }
  }

  proof sides_follow_edges(self, after)
  after
}

proof fn sides_follow_edges(before: Tiling, after: Tiling) {
  require before.floor == after.floor

  spec ties = before.floor.scheme().ties
  claim every i, tie in ties {
    if after.edges[tie.edge] == before.edges[tie.edge] { after.sides[i] == before.sides[i] }
  } by {
    has_one_side(tie.motion, before.edges[tie.edge], after.sides[i], before.sides[i])
  }
}

pub fn Tiling.outline(self, role: Role) -> List<Segment> {
  claim result == joined(if role == :first { @edges } else { @sides })
  claim is_sound(result)

  match role {
    :first => @edges.flat_map(edge => edge)
    :second => @sides.flat_map(side => side)
  }
}

// Twice a creature's area.
pub fn Tiling.double_area(self, role: Role) -> Int { double_area(@outline(role)) }

// How much of the page a creature covers, in tenths of a percent. The second gets whatever the
// first is left without, so that rounding can't make the two add up to more or less than the page.
pub fn Tiling.share(self, role: Role) -> Int {
  // It's the creature's part of the pair's area, to the nearest tenth of a percent.
  spec own = joined(if role == :first { @edges } else { @sides }).sum(sweep)
  spec both = joined(@edges).sum(sweep) + joined(@sides).sum(sweep)
  claim -both <= 2 * (result * both - 1000 * own) <= both
  claim 0 <= result <= 1000

  (first, second) = (@double_area(:first), @double_area(:second))
  rounded = (2000 * first + first + second) / (2 * (first + second))
  if role == :first { rounded } else { 1000 - rounded }
}

// A tiling is saved as just its paths, so whatever is read back has to pass the same rules as a
// stroke does.
pub data SavedTiling is Json { floor: Floor, paths: List<List<Point>> }

pub Tiling is StandIn {
  fn stand_in(self) -> SavedTiling { SavedTiling { floor: @floor, paths: @paths() } }

  rejection = "must be two outlines that fit together"

  fn from_stand_in(take saved: SavedTiling) -> Tiling? {
    // A damaged file's numbers could overflow the check for crossings.
    if not are_in_range(saved.paths) { return none }
    Tiling(saved.floor, saved.paths) catch _ { none }
  }
}

// Whatever can be made can be read back.
pub proof fn every_tiling_reads_back(tiling: Tiling) {
  claim Tiling.from_stand_in(tiling.stand_in()) == tiling

  spec paths = tiling.paths()
  prove are_in_range(paths)
  prove every other: Tiling {
    if is_made_of(other, tiling.floor, paths) { other == tiling }
  } by {
    prove every i in 0..paths.size { other.edges[i] == tiling.edges[i] }
    sides_follow_edges(tiling, other)
  }
}
