// The plain floors that a pattern starts from. Each has two shapes that alternate, so that every
// edge has the first creature on one side and the second on the other.
import json { Json }

import ./edge { is_carried }
import ./geometry { Point, Segment }
import ./motion { Motion, is_rigid }

pub table Floor | title: Str      | summary: Str {
  slide         | "Slide"         | "Diamonds that all face one way."
  flip          | "Flip"          | "Diamonds in rows that face left and right by turns."
  half_turn     | "Half turn"     | "Squares, with every other row upside down."
  tumble        | "Turn and flip" | "Squares that are both turned and mirrored."
  third_turn    | "Third turn"    | "Triangles that whirl in threes."
  quarter_turn  | "Quarter turn"  | "Half squares that whirl in fours."
}

Floor is Json

// One side of the second creature, which is an edge of the first that `motion` has carried there.
pub data Tie { edge: Size, motion: Motion }

// How a floor is put together.
pub type Scheme {
  // The first creature's corners, clockwise. Edge 0 starts at corner 0.
  pub readonly corners: List<Point>,
  // The second creature's corners and sides, in the same way.
  pub readonly partner_corners: List<Point>,
  pub readonly ties: List<Tie>,
  // Where the pair is laid in one block of the pattern, and how far it is to the next blocks.
  pub readonly pairs: List<Motion>,
  pub readonly repeat: Point,
  // On a slanted grid the axes are 60° apart, which keeps a third of a turn in whole numbers.
  pub readonly is_slanted: Bool = false,
}
  // Each edge is exactly one of the second creature's sides.
  claim @corners.size >= 3
  claim is_permutation(@ties.map(tie => Int(tie.edge)), range_list(0, @corners.size))
  claim @partner_corners.size == @ties.size and every i, tie in @ties {
    tie.edge < @corners.size
      and is_carried(tie.motion, chord(@corners, tie.edge), chord(@partner_corners, i))
  }

// The straight line from a corner to the next, which is an edge before anything has been drawn.
pub fn chord(corners: [Point], index: Size) -> Segment {
  Segment {
    from: corners[index],
    to: corners[if index + 1 == corners.size { 0 } else { index + 1 }],
  }
}

pub fn Scheme.tie_of(self, edge: Size) -> Tie {
  @ties.first_where(tie => tie.edge == edge) else panic("every edge has a tie")
}

pub fn Floor.scheme(self) -> Scheme {
  match self {
    :slide => slide
    :flip => flip
    :half_turn => half_turn
    :tumble => tumble
    :third_turn => third_turn
    :quarter_turn => quarter_turn
  }
}

const stay = Motion {}
const half = Motion { xx: -1, yy: -1 }
const quarter = Motion { xx: 0, xy: -1, yx: 1, yy: 0 }
const quarter_back = Motion { xx: 0, xy: 1, yx: -1, yy: 0 }
const third = Motion { xx: -1, xy: -1, yx: 1, yy: 0 }
const third_back = Motion { xx: 0, xy: 1, yx: -1, yy: -1 }
const mirror_x = Motion { xx: -1 }
const mirror_y = Motion { yy: -1 }

// The sizes below give every floor's tiles about the same area.
const diamond: List<Point> = [Point(0, -1500), Point(1500, 0), Point(0, 1500), Point(-1500, 0)]

const next_diamond: List<Point> = [
  Point(1500, 0), Point(3000, 1500), Point(1500, 3000), Point(0, 1500),
]

const square: List<Point> = [Point(0, 0), Point(2000, 0), Point(2000, 2000), Point(0, 2000)]

const next_square: List<Point> = [
  Point(2000, 0), Point(4000, 0), Point(4000, 2000), Point(2000, 2000),
]

const slide = Scheme {
  corners: diamond,
  partner_corners: next_diamond,
  ties: [
    Tie { edge: 2, motion: stay.shifted(3000, 0) },
    Tie { edge: 3, motion: stay.shifted(3000, 3000) },
    Tie { edge: 0, motion: stay.shifted(0, 3000) },
    Tie { edge: 1, motion: stay },
  ],
  pairs: [stay],
  repeat: Point(3000, 3000),
}

const flip = Scheme {
  corners: diamond,
  partner_corners: next_diamond,
  ties: [
    Tie { edge: 2, motion: stay.shifted(3000, 0) },
    Tie { edge: 0, motion: mirror_x.shifted(3000, 3000) },
    Tie { edge: 3, motion: mirror_x.shifted(0, 3000) },
    Tie { edge: 1, motion: stay },
  ],
  pairs: [stay, mirror_x.shifted(0, 3000)],
  repeat: Point(3000, 6000),
}

const half_turn = Scheme {
  corners: square,
  partner_corners: next_square,
  ties: [
    Tie { edge: 0, motion: half.shifted(4000, 0) },
    Tie { edge: 3, motion: stay.shifted(4000, 0) },
    Tie { edge: 2, motion: half.shifted(4000, 4000) },
    Tie { edge: 1, motion: stay },
  ],
  pairs: [stay, half.shifted(4000, 4000)],
  repeat: Point(4000, 4000),
}

const tumble = Scheme {
  corners: square,
  partner_corners: next_square,
  ties: [
    Tie { edge: 2, motion: mirror_x.shifted(4000, -2000) },
    Tie { edge: 3, motion: mirror_y.shifted(4000, 2000) },
    Tie { edge: 0, motion: mirror_x.shifted(4000, 2000) },
    Tie { edge: 1, motion: stay },
  ],
  pairs: [
    stay,
    mirror_y.shifted(4000, 2000),
    mirror_x.shifted(4000, 2000),
    half.shifted(8000, 4000),
  ],
  repeat: Point(8000, 4000),
}

const third_turn = Scheme {
  corners: [Point(0, 0), Point(1800, 1800), Point(-1800, 3600)],
  partner_corners: [Point(0, 0), Point(3600, -1800), Point(1800, 1800)],
  ties: [
    Tie { edge: 2, motion: third_back },
    Tie { edge: 1, motion: third.shifted(5400, 0) },
    Tie { edge: 0, motion: stay },
  ],
  pairs: [stay, third, third_back],
  repeat: Point(5400, 5400),
  is_slanted: true,
}

const quarter_turn = Scheme {
  corners: [Point(0, 0), Point(3000, 0), Point(3000, 3000)],
  partner_corners: [Point(0, 0), Point(3000, 3000), Point(0, 3000)],
  ties: [
    Tie { edge: 2, motion: stay },
    Tie { edge: 1, motion: quarter_back.shifted(0, 6000) },
    Tie { edge: 0, motion: quarter },
  ],
  pairs: [stay, quarter, half, quarter_back],
  repeat: Point(6000, 6000),
}

// No floor shears or stretches anything.
pub proof fn motions_are_rigid(floor: Floor) {
  spec scheme = floor.scheme()
  claim every tie in scheme.ties { is_rigid(tie.motion, scheme.is_slanted) }
  claim every pair in scheme.pairs { is_rigid(pair, scheme.is_slanted) }
}
