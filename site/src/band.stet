// The rubber band, which is the smallest convex outline around some pegs' centers.
import ./point { Point, half_width, turn }

// A straight stretch of the band, from one peg to another.
pub data Edge { from: Point, to: Point }

// The edges run clockwise. There are none unless the pegs are in at least two places.
pub type Band { pub readonly pegs: List<Point>, pub readonly edges: List<Edge> }
  claim every edge in @edges { is_taut(edge, @pegs) }
  claim is_joined(@edges)
  claim if @edges.size > 0 { @edges[@edges.size - 1].to == @edges[0].from }
  claim if @edges.size == 0 {
    every a in @pegs {
      every b in @pegs { a == b }
    }
  }

// The edge joins two different pegs, and leaves no peg outside it.
spec fn is_taut(edge: Edge, pegs: [Point]) -> Bool {
  edge.from != edge.to
    and pegs.has(edge.from)
    and pegs.has(edge.to)
    and every peg in pegs { turn(edge.from, edge.to, peg) >= 0 }
}

spec fn is_joined(edges: [Edge]) -> Bool {
  every i in 1..edges.size { edges[i - 1].to == edges[i].from }
}

// Wraps the pegs as a person would: over the top from left to right, and then back underneath.
pub fn Band.around(pegs: [Point]) -> Band {
  claim result.pegs == pegs

  leftmost = pegs.min_by(peg => progress(peg, :rightward)) else return Band { pegs, edges: [] }
  over = wrap(pegs, leftmost, :rightward)
  last = over.last() else return Band { pegs, edges: [] }
  Band { pegs, edges: over + wrap(pegs, last.to, :leftward) }
}

// A point that's exactly on the band isn't inside it.
pub fn Band.encloses(self, point: Point) -> Bool {
  not @edges.is_empty() and @edges.all(edge => turn(edge.from, edge.to, point) > 0)
}

pub fn Band.corners(self) -> List<Point> { @edges.map(edge => edge.from) }

type Heading = rightward | leftward

// How far along a point is. It's ordered by x and then by y, so no two points tie.
fn progress(point: Point, heading: Heading) -> Int {
  rank = point.x * (2 * half_width + 1) + point.y
  if heading == :rightward { rank } else { -rank }
}

// Half of the band, from the hindmost peg to the foremost.
fn wrap(pegs: [Point], start: Point, heading: Heading) -> List<Edge> {
  var edges = List<Edge>(), corner = start
  while next_corner(pegs, corner, heading) is some(next) {
    edges.push(Edge { from: corner, to: next })
    corner = next
  }

  edges
}

// The outermost of the pegs that are ahead of this corner. Of several in a line, it's the farthest.
fn next_corner(pegs: [Point], corner: Point, heading: Heading) -> Point? {
  var outermost: Point? = none
  for peg in pegs {
    if progress(peg, heading) <= progress(corner, heading) { continue }
    best = outermost else peg
    bend = turn(corner, best, peg)
    if bend < 0 or (bend == 0 and progress(peg, heading) >= progress(best, heading)) {
      outermost = peg
    }
  }

  outermost
}
