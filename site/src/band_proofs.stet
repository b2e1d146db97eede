part of band

spec fn end_of(edges: [Edge], start: Point) -> Point {
  if edges.size == 0 { start } else { edges[edges.size - 1].to }
}

spec fn is_taut_path(edges: [Edge], pegs: [Point], start: Point) -> Bool {
  is_joined(edges)
    and (edges.size == 0 or edges[0].from == start)
    and every edge in edges { is_taut(edge, pegs) and is_whole(edge, pegs) }
}

spec fn keeps_going(edges: [Edge], heading: Heading) -> Bool {
  every j in 0..edges.size {
    every i in 0..=j { is_ahead(edges[j].to, edges[i].from, heading) }
  }
}

spec fn is_ahead(peg: Point, corner: Point, heading: Heading) -> Bool {
  progress(peg, heading) > progress(corner, heading)
}

spec fn is_outermost(choice: Point?, pegs: [Point], corner: Point, heading: Heading) -> Bool {
  next = choice else return every peg in pegs { not is_ahead(peg, corner, heading) }
  pegs.has(next) and is_ahead(next, corner, heading) and every peg in pegs {
    if is_ahead(peg, corner, heading) { is_passed_over(peg, next, corner, heading) }
  }
}

// The peg is inside the line from the corner to `next`, or is on it and no farther along.
spec fn is_passed_over(peg: Point, next: Point, corner: Point, heading: Heading) -> Bool {
  turn(corner, next, peg) > 0 or (turn(corner, next, peg) == 0 and not is_ahead(peg, next, heading))
}

// How far in front of the eye the point is, when the eye is facing this way.
spec fn depth(way: Direction, eye: Point, point: Point) -> Int {
  way.x * (point.x - eye.x) + way.y * (point.y - eye.y)
}

// The direction in which depth is the same as progress.
spec fn facing(heading: Heading) -> Direction {
  Direction {
    x: progress(Point { x: 1, y: 0 }, heading),
    y: progress(Point { x: 0, y: 1 }, heading),
  }
}

// Among points that are all in front of the eye, being clockwise of another is transitive.
proof fn clockwise_is_transitive(way: Direction, eye: Point, a: Point, b: Point, c: Point) {
  require depth(way, eye, a) > 0 and depth(way, eye, b) > 0 and depth(way, eye, c) > 0
  require turn(eye, a, b) >= 0 and turn(eye, b, c) >= 0
  claim turn(eye, a, c) >= 0
  claim if turn(eye, a, b) > 0 or turn(eye, b, c) > 0 { turn(eye, a, c) > 0 }

  turns_balance(way, eye, a, b, c)
}

proof fn turns_balance(way: Direction, eye: Point, a: Point, b: Point, c: Point) {
  claim depth(way, eye, b) * turn(eye, a, c)
    == depth(way, eye, c) * turn(eye, a, b) + depth(way, eye, a) * turn(eye, b, c)
}

proof fn overtakes(peg: Point, best: Point, seen: [Point], corner: Point, heading: Heading) {
  require is_ahead(peg, corner, heading) and is_ahead(best, corner, heading)
  require is_passed_over(best, peg, corner, heading)
  claim every other in seen {
    if is_ahead(other, corner, heading) and is_passed_over(other, best, corner, heading) {
      is_passed_over(other, peg, corner, heading)
    }
  } by {
    // The new choice is outside the old one, which was outside the rest.
    clockwise_is_transitive(facing(heading), corner, peg, best, other)
  }
}

proof fn stays_inside(last: Edge, next: Point, peg: Point, heading: Heading) {
  require is_ahead(last.to, last.from, heading) and is_ahead(next, last.to, heading)
  require turn(last.from, last.to, next) >= 0 and turn(last.from, last.to, peg) >= 0
  claim if not is_ahead(peg, last.to, heading) { turn(last.to, next, peg) >= 0 }

  turns_balance(facing(heading), last.to, next, last.from, peg)
}

// The last edge went as far as it could, so the next one bends, and has no peg in line behind it.
proof fn turns_the_corner(last: Edge, next: Point, pegs: [Point], heading: Heading) {
  require is_ahead(last.to, last.from, heading) and is_ahead(next, last.to, heading)
  require is_taut(last, pegs) and is_whole(last, pegs) and pegs.has(next)
  claim every peg in pegs {
    if is_ahead(last.to, peg, heading) { turn(last.to, next, peg) > 0 }
  }
}

// Two edges from one corner would be the same edge, but the halves head opposite ways.
proof fn halves_share_no_corner(over: [Edge], under: [Edge], pegs: [Point]) {
  require keeps_going(over, :rightward) and keeps_going(under, :leftward)
  require every edge in over { is_taut(edge, pegs) and is_whole(edge, pegs) }
  require every edge in under { is_taut(edge, pegs) }
  claim every a in over {
    every b in under { a.from != b.from }
  }
}

proof fn has_no_way_out(band: Band, eye: Point) {
  require band.encloses(eye)
  claim every way: Direction { not is_way_out(way, eye, band.pegs) } by {
    if is_way_out(way, eye, band.pegs) {
      behind = Direction { x: -way.x, y: -way.y }
      prove every i, edge in band.edges { depth(behind, eye, edge.from) > 0 } by {
        before = band.edges[if i == 0 { band.edges.size - 1 } else { i - 1 }]
        is_not_level(behind, eye, before.from, edge.from, edge.to)
      }

      never_comes_round(band, behind, eye, band.edges.size - 1)
    }
  }
}

// A corner that's level with the eye would have one of its neighbors on each side of that line.
proof fn is_not_level(way: Direction, eye: Point, before: Point, corner: Point, after: Point) {
  require way.x != 0 or way.y != 0
  require depth(way, eye, before) >= 0 and depth(way, eye, after) >= 0
  require turn(eye, before, corner) > 0 and turn(eye, corner, after) > 0
  claim depth(way, eye, corner) != 0

  turns_balance(way, eye, before, corner, after)
  prove way.x * turn(eye, corner, after)
    == depth(way, eye, corner) * (after.y - eye.y) - depth(way, eye, after) * (corner.y - eye.y)
  prove way.y * turn(eye, corner, after)
    == depth(way, eye, after) * (corner.x - eye.x) - depth(way, eye, corner) * (after.x - eye.x)
}

// The way out is straight across an edge that the point isn't inside. If there are no edges, it's
// away from the one place that has pegs.
proof fn has_way_out(band: Band, point: Point) {
  require not band.encloses(point)
  claim not is_surrounded(point, band.pegs)

  way = if band.edges.first_where(edge => turn(edge.from, edge.to, point) <= 0) is some(edge) {
    Direction { x: edge.to.y - edge.from.y, y: edge.from.x - edge.to.x }
  } else if band.pegs.first() is some(peg) and point.x < peg.x {
    Direction { x: -1, y: 0 }
  } else {
    Direction { x: 1, y: 0 }
  }

  prove is_way_out(way, point, band.pegs)
}

// If all the corners were in front of the eye, each would be further clockwise than the first, so
// the band could never get back to where it began.
proof fn never_comes_round(band: Band, way: Direction, eye: Point, i: Int) {
  require 0 <= i < band.edges.size and band.encloses(eye)
  require every edge in band.edges { depth(way, eye, edge.from) > 0 }
  claim turn(eye, band.edges[0].from, band.edges[i].to) > 0

  if i > 0 {
    never_comes_round(band, way, eye, i - 1)
    clockwise_is_transitive(way, eye, band.edges[0].from, band.edges[i].from, band.edges[i].to)
  }
}
