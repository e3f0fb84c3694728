// Decides which neighbor each small piece becomes part of. Pieces go by their indexes on the plan
// before any is joined.
import ./mosaic { Mosaic }
import ./pieces { is_small_area }
import ./vector { round_off }

// `length` is how much outline it shares, in nanometers.
data Neighbor { piece: Size, length: Int }

const tie = 10_000

spec fn is_tied_for_most(one: Neighbor, neighbors: [Neighbor]) -> Bool {
  every other in neighbors { other.length - one.length <= 10_000 }
}

fn favorite(neighbors: [Neighbor]) -> Size {
  // It's within 0.01 mm of the longest, and no neighbor with a lower number is.
  claim any it in neighbors { it.piece == result and is_tied_for_most(it, neighbors) }
  claim every it in neighbors { it.piece >= result or not is_tied_for_most(it, neighbors) }

  longest = neighbors.map(it => it.length).max() else panic("a small piece isn't the whole panel")
  tied = neighbors.filter(it => it.length >= longest - tie)
  tied.map(it => it.piece).min() else panic("the longest is among them")
}

// Each piece is a part of its host, which may be itself. A host's ring and area are those of all
// its parts together.
pub type Joining {
  pub readonly hosts: List<Size>,
  pub readonly rings: List<List<Size>>,
  areas: List<F64>,
}
  // No piece is lost, since each is a part of one that's still cut.
  claim every host in @hosts { host < @hosts.size and @hosts[host] == host }

pub fn join_small(mosaic: Mosaic, areas: [F64]) -> Joining {
  // Only a small piece ever becomes a part of another.
  claim result.hosts.size == areas.size
  claim every i, area in areas { is_small_area(area) or result.hosts[i] == i }

  pieces: List<Size> = List.filled_by(areas.size, i => i)
  var joining = Joining { hosts: pieces, rings: mosaic.rings, areas }

  // Of pieces that choose each other, the one that comes last here is left as the host.
  small =
    pieces.filter(i => is_small_area(areas[i])).sorted_by(i => (round_off(areas[i] * 1e6), -i))
  joining.grant(mosaic, small.map(piece => (piece, favorite(joining.neighbors(mosaic, piece)))))

  for piece in small {
    invariant joining.hosts.size == areas.size
    invariant every i, area in areas { is_small_area(area) or joining.hosts[i] == i }

    if joining.hosts[piece] != piece or not is_small_area(joining.areas[piece]) { continue }

    // If a join would shut something in, that's a neighbor too. So there's always another to try.
    var neighbors = joining.neighbors(mosaic, piece)
    loop {
      invariant joining.hosts.size == areas.size

      chosen = favorite(neighbors)
      if joining.join(mosaic, piece, chosen) { break }
      neighbors.retain(it => it.piece != chosen)
    }
  }

  joining
}

// The other pieces that have become parts of this one.
pub fn Joining.guests_of(self, host: Size) -> List<Size> {
  claim result.is_empty() == every piece, it in @hosts { it != host or piece == host }

  var guests = List<Size>()
  for piece, it in @hosts {
    if it == host and piece != host { guests.push(piece) }
  }

  guests
}

// A join that would shut a piece in waits, since that piece may yet join one of the two.
fn Joining.grant(edit self, mosaic: Mosaic, wishes: [(Size, Size)]) {
  claim only_moves(wishes, old @hosts, @hosts)

  var is_granted = List.filled(wishes.size, false)
  loop {
    granted = is_granted.count(it => it)
    for i, (piece, neighbor) in wishes {
      if not is_granted[i] { is_granted[i] = @join(mosaic, piece, neighbor) }
    }

    if is_granted.count(it => it) == granted { return }
  }
}

spec fn only_moves(wishes: [(Size, Size)], before: [Size], after: [Size]) -> Bool {
  after.size == before.size and every i, host in before {
    after[i] == host or any wish in wishes { wish.0 == host }
  }
}

fn Joining.neighbors(self, mosaic: Mosaic, host: Size) -> List<Neighbor> {
  var lengths = Map<Size, Int>()
  for (piece, length) in mosaic.across(@rings[host]) {
    lengths.get_or_insert(@hosts[piece], 0) += length
  }

  lengths.map((piece, length) => Neighbor { piece, length })
}

// Makes a host part of whatever its neighbor is part of. Returns false, and changes nothing, if the
// two would shut in another piece.
fn Joining.join(edit self, mosaic: Mosaic, piece: Size, neighbor: Size) -> Bool {
  host = @hosts[neighbor]
  if host == piece { return true }
  @rings[host] = mosaic.united(@rings[host], @rings[piece]) else return false
  @areas[host] += @areas[piece]
  @hosts = @hosts.map(it => if it == piece { host } else { it })
  true
}
