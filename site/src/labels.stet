// Finds room for the "in" and "out" labels of the closest calls.
import math { tau }

import ./close_call { CloseCall, close_calls }
import ./point { Point }
import ./scoring { Bands, Token }
import ./side { Side }
import ./value_place { value_place }
import ./vector { Vector }

// A center that's nearer than this to a band is too close to judge by eye on a phone.
const hair = 12.0

// Each drawing is taken to be a circle, so that the gaps hold whichever way up the table is.
const label_radius = 23.0
const value_radius = 20.0
const spikes_radius = 32.0

// A label goes this far from its token's center, on the rim, unless there's no room there.
const rim = 38.0
const directions = 48

// A label that's this far from every other token couldn't be taken for theirs.
const ample_room = 100.0

// `center` is that of its token, and `place` is where on the table the label goes.
pub data Label { center: Point, side: Side, is_inside: Bool, place: Vector }

pub fn place_labels(bands: Bands, tokens: [Token]) -> List<Label> {
  claim every label in result {
    label.is_inside == bands.of(label.side).encloses(label.center)
  }

  // No label hides another, since each is 46 across with its border.
  claim every later in 0..result.size {
    every earlier in 0..later {
      (result[later].place - result[earlier].place).length() >= 46.0
    }
  }

  values = tokens.map(token => Vector.to(value_place(bands, token.center)))

  var labels = List<Label>()
  for token in tokens {
    for call in close_calls(bands, token.center) {
      if call.nearest.length() >= hair { continue }
      neighbors = tokens.filter(other => other != token).map(other => Vector.to(other.center))
      place = find_room(Vector.to(token.center), call, neighbors, values, labels)
      labels.push(Label { center: token.center, side: call.side, is_inside: call.is_inside, place })
    }
  }

  labels
}

// It tries wider and wider rings. There's only so much to keep clear of, so one of them has room.
fn find_room(
  center: Vector,
  call: CloseCall,
  neighbors: [Vector],
  values: [Vector],
  labels: [Label],
) -> Vector {
  claim every label in labels { (result - label.place).length() >= 46.0 }

  var distance = rim
  loop {
    // It doesn't touch another token, and is plainly nearer to its own.
    from_neighbors = (distance + 10.0).clamp(label_radius + spikes_radius, ample_room)
    clear = ring(center, distance, call.along).filter(place => {
      labels.all(label => (place - label.place).length() >= 2.0 * label_radius)
        and room(place, values) >= label_radius + value_radius
        and room(place, neighbors) >= from_neighbors
    })

    // The best place is well away from the neighbors, on the band, and toward its farther peg.
    best = clear.max_by(place => {
      step = place - center
      room(place, neighbors) - step.dot(call.away).abs() / 2.0 + step.dot(call.along) / 10.0
    })

    if best is some(place) { return place }
    distance += 4.0
  }
}

fn ring(center: Vector, radius: F64, first: Vector) -> List<Vector> {
  List.filled_by(directions, i => {
    center + Vector.at_angle(first.angle() + tau * F64(i) / F64(directions)) * radius
  })
}

// How far it is to the nearest of these, up to `ample_room`.
fn room(place: Vector, others: [Vector]) -> F64 {
  var least = ample_room
  for other in others { least = min(least, (other - place).length()) }
  least
}
