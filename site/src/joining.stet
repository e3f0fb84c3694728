// Makes each small piece a part of a neighbor. Pieces go by their indexes on the plan before any is
// joined.
import ./cutting { Cutout, Cutting, Piece, is_small_area }
import ./fine_grid { FineGrid }
import ./geometry { Point }
import ./mosaic { Footprint, Mosaic }
import ./vector { Bounds, Vector, position, round_off }

// Each footprint is where the piece of the same index lies.
pub fn join_small(apart: Cutting, grid: FineGrid, take footprints: List<Footprint>) -> Cutting {
  proved require footprints.size == apart.pieces.size

  border = Bounds { low: position(grid.border.low), high: position(grid.border.high) }
  mosaic = Mosaic(footprints, border, grid.step)
  joining = choose_hosts(mosaic, apart.pieces.map(piece => apart.cutout_of(piece).area))
  merged(apart, grid, mosaic, joining)
}

// Choosing a host for each piece.

// `length` is how much outline it shares, in nanometers.
data Neighbor { piece: Size, length: Int }

const tie = 10_000

spec fn is_tied_for_most(one: Neighbor, neighbors: [Neighbor]) -> Bool {
  every other in neighbors { other.length - one.length <= 10_000 }
}

fn favorite(neighbors: [Neighbor]) -> Size {
  // It's within 0.01 mm of the longest, and no neighbor with a lower number is.
  claim any it in neighbors { it.piece == result and is_tied_for_most(it, neighbors) }
  claim every it in neighbors { it.piece >= result or not is_tied_for_most(it, neighbors) }

  longest = neighbors.map(it => it.length).max() else panic("a small piece isn't the whole panel")
  tied = neighbors.filter(it => it.length >= longest - tie)
  tied.map(it => it.piece).min() else panic("the longest is among them")
}

// Each piece is a part of its host, which may be itself. A host's ring and area are those of all
// its parts together.
type Joining { hosts: List<Size>, rings: List<List<Size>>, areas: List<F64> }
  // No piece is lost, since each is a part of one that's still cut.
  claim every host in @hosts { host < @hosts.size and @hosts[host] == host }

fn choose_hosts(mosaic: Mosaic, areas: [F64]) -> Joining {
  // Only a small piece ever becomes a part of another.
  claim result.hosts.size == areas.size
  claim every i, area in areas { is_small_area(area) or result.hosts[i] == i }

  pieces: List<Size> = List.filled_by(areas.size, i => i)
  var joining = Joining { hosts: pieces, rings: mosaic.rings, areas }

  // Of pieces that choose each other, the one that comes last here is left as the host.
  small =
    pieces.filter(i => is_small_area(areas[i])).sorted_by(i => (round_off(areas[i] * 1e6), -i))
  joining.grant(mosaic, small.map(piece => (piece, favorite(joining.neighbors(mosaic, piece)))))

  for piece in small {
    invariant joining.hosts.size == areas.size
    invariant every i, area in areas { is_small_area(area) or joining.hosts[i] == i }

    if joining.hosts[piece] != piece or not is_small_area(joining.areas[piece]) { continue }

    // If a join would shut something in, that's a neighbor too. So there's always another to try.
    var neighbors = joining.neighbors(mosaic, piece)
    loop {
      invariant joining.hosts.size == areas.size

      chosen = favorite(neighbors)
      if joining.join(mosaic, piece, chosen) { break }
      neighbors.retain(it => it.piece != chosen)
    }
  }

  joining
}

// The other pieces that have become parts of this one.
fn Joining.guests_of(self, host: Size) -> List<Size> {
  claim result.is_empty() == every piece, it in @hosts { it != host or piece == host }

  var guests = List<Size>()
  for piece, it in @hosts {
    if it == host and piece != host { guests.push(piece) }
  }

  guests
}

// A join that would shut a piece in waits, since that piece may yet join one of the two.
fn Joining.grant(edit self, mosaic: Mosaic, wishes: [(Size, Size)]) {
  claim only_moves(wishes, old @hosts, @hosts)

  var is_granted = List.filled(wishes.size, false)
  loop {
    granted = is_granted.count(it => it)
    for i, (piece, neighbor) in wishes {
      if not is_granted[i] { is_granted[i] = @join(mosaic, piece, neighbor) }
    }

    if is_granted.count(it => it) == granted { return }
  }
}

spec fn only_moves(wishes: [(Size, Size)], before: [Size], after: [Size]) -> Bool {
  after.size == before.size and every i, host in before {
    after[i] == host or any wish in wishes { wish.0 == host }
  }
}

fn Joining.neighbors(self, mosaic: Mosaic, host: Size) -> List<Neighbor> {
  var lengths = Map<Size, Int>()
  for (piece, length) in mosaic.across(@rings[host]) {
    lengths.get_or_insert(@hosts[piece], 0) += length
  }

  lengths.map((piece, length) => Neighbor { piece, length })
}

// Makes a host part of whatever its neighbor is part of. Returns false, and changes nothing, if the
// two would shut in another piece.
fn Joining.join(edit self, mosaic: Mosaic, piece: Size, neighbor: Size) -> Bool {
  host = @hosts[neighbor]
  if host == piece { return true }
  @rings[host] = mosaic.united(@rings[host], @rings[piece]) else return false
  @areas[host] += @areas[piece]
  @hosts = @hosts.map(it => if it == piece { host } else { it })
  true
}

// Making one piece of each host and its guests.

// A host or one of its guests: its cutout, and the way to its first point from the host's. Joined
// pieces that have the same members are alike, as whole tiles often are, and so share a cutout.
data Member { cutout: Size, offset: Point }

// A joined piece's cutout, and the way to its top left corner from its host's first point.
data Compound { cutout: Size, to_corner: Vector }

spec fn is_alone(hosts: [Size], piece: Int) -> Bool {
  every other, host in hosts { (host == piece) == (other == piece) }
}

fn merged(apart: Cutting, grid: FineGrid, mosaic: Mosaic, joining: Joining) -> Cutting {
  // A piece that neither joins another nor takes one in keeps its shape and its place.
  claim every i, piece in apart.pieces {
    if is_alone(joining.hosts, i) { result.pieces.has(piece) }
  }

  claim every i, cutout in apart.cutouts { identical(result.cutouts[i], cutout) }

  var cutouts = copy apart.cutouts, pieces = List<Piece>()
  var compounds = Map<List<Member>, Compound>()
  for host, piece in apart.pieces {
    if joining.hosts[host] != host { continue }
    guests = joining.guests_of(host)
    if guests.is_empty() {
      pieces.push(piece)
      continue
    }

    body = mosaic.footprints[host].outline
    members = ([Size(host)] + guests).map(it => Member {
      cutout: apart.pieces[it].cutout,
      offset: grid.micrometers(mosaic.footprints[it].outline[0] - body[0]),
    })

    if not compounds.has(members) {
      outline = mosaic.outline(joining.rings[host])
      to_corner = Bounds.around(outline).low - body[0]
      compounds[members] = Compound { cutout: cutouts.size, to_corner }
      cutouts.push(enlarged(apart.cutout_of(piece), grid, body, outline))
    }

    compound = compounds.get(members) else panic("it has been made")
    corner = body[0] + compound.to_corner - position(grid.border.low)
    pieces.push(Piece { cutout: compound.cutout, at: grid.micrometers(corner) })
  }

  Cutting { scale: apart.scale, cutouts, joined: apart.pieces.size - pieces.size, pieces }
}

// A cutout that lay at `body`, and now runs on to `outline`.
fn enlarged(own: Cutout, grid: FineGrid, body: [Vector], outline: [Vector]) -> Cutout {
  corner = Bounds.around(outline).low
  Cutout {
    ..grid.cutout(own.role, own.pose, outline, corner, false),
    origin: own.origin + grid.millimeters(Bounds.around(body).low - corner),
    body: body.map(at => grid.micrometers(at - corner)),
  }
}
