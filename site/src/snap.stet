// The shape of a band as it snaps. It's held wide over the whole board, flies inward, catches on
// the pegs, and quivers until it's still.
import math { tau }

import ./band { Band }
import ./paths
import ./point { half_length, half_width }
import ./side { Side }
import ./vector { Vector }

// These are in seconds from when the band appears.
const let_go_at = 0.55
pub const caught_at = 0.85
const still_at = 1.7

// Red's band goes first.
pub table appears_at(side: Side) -> F64 {
  :red  => 0.2
  :blue => 1.3
}

pub const both_still_at: F64 = appears_at(:blue) + still_at

pub fn band_path(band: Band, seconds: F64) -> Text {
  if seconds < caught_at {
    flight = max(seconds - let_go_at, 0.0) / (caught_at - let_go_at)
    return "M {paths.points(closing(band, 1.0 - flight * flight))} Z"
  }

  if band.edges.is_empty() { return "" }
  if seconds >= still_at { return "M {paths.outline(band)} Z" }

  fade = (still_at - seconds) / (still_at - caught_at)
  quivering(band, 0.2 * fade.powi(3) * (tau * 7.0 * (seconds - caught_at)).sin())
}

const hoop_samples = 90

// The hoop shrinks toward the middle of the pegs. In each direction, the band is either still on
// the hoop or has been stopped by a peg, whichever is farther out.
fn closing(band: Band, openness: F64) -> List<Vector> {
  pegs = band.pegs.map(Vector.to)
  var middle = Vector {}
  for peg in pegs { middle += peg / F64(pegs.size) }

  List.filled_by(hoop_samples, i => {
    direction = Vector.at_angle(tau * F64(i) / F64(hoop_samples))
    loose = middle + (on_hoop(direction) - middle) * openness
    peg = pegs.max_by(place => place.dot(direction)) else loose
    if peg.dot(direction) > loose.dot(direction) { peg } else { loose }
  })
}

// The open hoop is a rounded rectangle that just clears the board's corners.
fn on_hoop(direction: Vector) -> Vector {
  inset = 70.0
  corner = Vector {
    x: (F64(half_length) - inset).copysign(direction.x),
    y: (F64(half_width) - inset).copysign(direction.y),
  }

  corner + direction * (inset * 1.5)
}

// Each edge bows inward by this share of its length.
fn quivering(band: Band, bow: F64) -> Text {
  curves = band.edges.map(edge => {
    (from, to) = (Vector.to(edge.from), Vector.to(edge.to))
    inward = Vector { x: from.y - to.y, y: to.x - from.x }
    "Q {paths.pair((from + to) / 2.0 + inward * bow)} {paths.pair(to)}"
  })

  "M {paths.pair(Vector.to(band.edges[0].from))} {curves.join(" ")} Z"
}
