// The rubber band, which is the smallest convex outline around some pegs' centers.
import ./point { Point, half_length, half_width, turn }

part band_proofs

// A straight stretch of the band, from one peg to another.
pub data Edge { from: Point, to: Point }

// The edges run clockwise. There are none unless the pegs are in at least two places.
pub type Band { pub readonly pegs: List<Point>, pub readonly edges: List<Edge> }
  claim every edge in @edges { is_taut(edge, @pegs) }
  claim every edge in @edges { is_whole(edge, @pegs) }
  claim is_joined(@edges)
  // It goes round just once.
  claim every j in 0..@edges.size {
    every i in 0..j { @edges[i].from != @edges[j].from }
  }
  claim if @edges.size > 0 { @edges[@edges.size - 1].to == @edges[0].from }
  claim if @edges.size == 0 {
    every a in @pegs {
      every b in @pegs { a == b }
    }
  }

// The edge joins two different pegs, and leaves no peg outside it.
spec fn is_taut(edge: Edge, pegs: [Point]) -> Bool {
  edge.from != edge.to
    and pegs.has(edge.from)
    and pegs.has(edge.to)
    and every peg in pegs { turn(edge.from, edge.to, peg) >= 0 }
}

// No peg is in line with the edge beyond either end, so there's no corner partway along a side.
spec fn is_whole(edge: Edge, pegs: [Point]) -> Bool {
  every peg in pegs {
    if turn(edge.from, edge.to, peg) == 0 {
      min(progress(edge.from, :rightward), progress(edge.to, :rightward))
        <= progress(peg, :rightward)
        <= max(progress(edge.from, :rightward), progress(edge.to, :rightward))
    }
  }
}

spec fn is_joined(edges: [Edge]) -> Bool {
  every i in 1..edges.size { edges[i - 1].to == edges[i].from }
}

// Wraps the pegs as a person would: over the top from left to right, and then back underneath.
pub fn Band.around(pegs: [Point]) -> Band {
  claim result.pegs == pegs
  claim terminates
  claim never panics

  leftmost = pegs.min_by(peg => progress(peg, :rightward)) else return Band { pegs, edges: [] }
  over = wrap(pegs, leftmost, :rightward)
  last = over.last() else return Band { pegs, edges: [] }
  under = wrap(pegs, last.to, :leftward)
  proof halves_share_no_corner(over, under, pegs)
  Band { pegs, edges: over + under }
}

// A point that's exactly on the band isn't inside it.
pub fn Band.encloses(self, point: Point) -> Bool {
  not @edges.is_empty() and @edges.all(edge => turn(edge.from, edge.to, point) > 0)
}

pub fn Band.corners(self) -> List<Point> { @edges.map(edge => edge.from) }

// This settles every point, whether it's inside the band, exactly on it or outside it.
pub proof fn encloses_just_the_surrounded(band: Band, point: Point) {
  claim band.encloses(point) == is_surrounded(point, band.pegs)

  if band.encloses(point) { has_no_way_out(band, point) } else { has_way_out(band, point) }
}

// Whichever way you face from the point, some peg is in front of you. That's what it means to be
// strictly inside the smallest convex outline, and it owes nothing to edges or to `turn`.
pub spec fn is_surrounded(point: Point, pegs: [Point]) -> Bool {
  every way: Direction { not is_way_out(way, point, pegs) }
}

spec data Direction { x: Int, y: Int }

spec fn is_way_out(way: Direction, point: Point, pegs: [Point]) -> Bool {
  (way.x != 0 or way.y != 0)
    and every peg in pegs { way.x * (peg.x - point.x) + way.y * (peg.y - point.y) <= 0 }
}

pub proof fn needs_three_pegs(band: Band, point: Point) {
  claim if band.pegs.size < 3 { not band.encloses(point) }
}

type Heading = rightward | leftward

// How far along a point is. It's ordered by x and then by y, so no two points tie.
fn progress(point: Point, heading: Heading) -> Int {
  rank = point.x * (2 * half_width + 1) + point.y
  if heading == :rightward { rank } else { -rank }
}

// Half of the band, from the hindmost peg to the foremost.
fn wrap(pegs: [Point], start: Point, heading: Heading) -> List<Edge> {
  proved require pegs.has(start)
  proved require every peg in pegs { progress(peg, heading) >= progress(start, heading) }
  claim is_taut_path(result, pegs, start) and keeps_going(result, heading)
  claim every peg in pegs {
    progress(peg, heading) <= progress(end_of(result, start), heading)
  }

  var edges = List<Edge>(), corner = start
  while next_corner(pegs, corner, heading) is some(next) {
    invariant is_taut_path(edges, pegs, start)
      and corner == end_of(edges, start)
      and pegs.has(corner)
    invariant keeps_going(edges, heading)
    decreases progress(Point { x: half_length, y: half_width }, :rightward)
      - progress(corner, heading)

    // The pegs behind this corner were inside the last edge, and the band only ever bends inward.
    prove every peg in pegs { turn(corner, next, peg) >= 0 } by {
      if edges.last() is some(last) { stays_inside(last, next, peg, heading) }
    }

    prove is_whole(Edge { from: corner, to: next }, pegs) by {
      if edges.last() is some(last) { turns_the_corner(last, next, pegs, heading) }
    }

    edges.push(Edge { from: corner, to: next })
    corner = next
  }

  edges
}

// The outermost of the pegs that are ahead of this corner. Of several in a line, it's the farthest.
fn next_corner(pegs: [Point], corner: Point, heading: Heading) -> Point? {
  claim is_outermost(result, pegs, corner, heading)

  var outermost: Point? = none
  for i, peg in pegs {
    // The choice so far is right for the pegs that have been seen.
    invariant is_outermost(outermost, pegs[..i], corner, heading)

    if progress(peg, heading) <= progress(corner, heading) { continue }
    best = outermost else peg
    bend = turn(corner, best, peg)
    if bend < 0 or (bend == 0 and progress(peg, heading) >= progress(best, heading)) {
      proof overtakes(peg, best, pegs[..i], corner, heading)
      outermost = peg
    }
  }

  outermost
}
