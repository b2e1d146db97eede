// Finds where a band crosses a token, so that the page can show which side its center is on.
import ./band { Band, Edge }
import ./layout { token_radius }
import ./point { Point }
import ./scoring { Bands }
import ./side { Side }
import ./vector { Vector }

// A band that comes this near to a center is over some part of the largest token.
const reach = F64(token_radius)

// Places are measured from the center. `stretches` are the parts of the band that are within reach.
// Of the nearest, `along` points toward its farther peg, and `away` toward the center's side of it.
pub data CloseCall {
  key side: Side,
  is_inside: Bool,
  nearest: Vector,
  along: Vector,
  away: Vector,
  stretches: List<(Vector, Vector)>,
}

// The closest call comes first.
pub fn close_calls(bands: Bands, center: Point) -> List<CloseCall> {
  claim every call in result { call.is_inside == bands.of(call.side).encloses(center) }

  Side.all
    .filter_map(side => close_call(side, bands.of(side), center))
    .sorted_by(call => call.nearest.length())
}

fn close_call(side: Side, band: Band, center: Point) -> CloseCall? {
  // Pegs in a line have no inside to be near.
  if band.edges.size < 3 { return none }
  lines = band.edges.map(edge => Line.seen_from(center, edge)).filter(line => line.gap() < reach)
  line = try lines.min_by(line => line.gap())
  is_inside = band.encloses(center)
  inward = Vector { x: -line.heading.y, y: line.heading.x }

  CloseCall {
    side,
    is_inside,
    nearest: line.at(0.0),
    along: if line.end > -line.start { line.heading } else { line.heading * -1.0 },
    away: if is_inside { inward } else { inward * -1.0 },
    stretches: lines.map(near => (near.at(-reach), near.at(reach))),
  }
}

// An edge, as a center sees it. It runs from `start` to `end`, measured from abreast of the center.
type Line { abreast: Vector, heading: Vector, start: F64, end: F64 }

fn Line.seen_from(center: Point, edge: Edge) -> Line {
  (from, to) = (Vector.to(edge.from) - Vector.to(center), Vector.to(edge.to) - Vector.to(center))
  heading = (to - from).unit()
  start = from.dot(heading)
  Line { abreast: from - heading * start, heading, start, end: to.dot(heading) }
}

// It goes no further than the edge's pegs.
fn Line.at(self, distance: F64) -> Vector { @abreast + @heading * distance.clamp(@start, @end) }

fn Line.gap(self) -> F64 { @at(0.0).length() }
