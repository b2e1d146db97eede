// Finds room for the "in" and "out" labels of the closest calls.
import ./close_call { CloseCall }
import ./marks { Marks, mark_tokens }
import ./point { Point }
import ./scoring { Bands, Token }
import ./side { Side }
import ./vector { Vector }

// A center that's nearer than this to a band is too close to judge by eye on a phone.
const hair = 12.0

// Each drawing is taken to be a circle, so that the gaps hold whichever way up the table is.
const label_radius = 23.0
const value_radius = 20.0
const spikes_radius = 32.0

// A label goes this far from its token's center, on the rim, unless there's no room there.
const rim = 38.0
const directions = 48

// A label that's this far from every other token couldn't be taken for theirs.
const ample_gap = 100.0

// `center` is that of its token, and `place` is where on the table the label goes.
pub data Label { center: Point, side: Side, is_inside: Bool, place: Vector }

pub fn place_labels(all_marks: [Marks]) -> List<Label> {
  claim every label in result { tells_a_call(label, all_marks) }

  // No label hides another, since each is 46 across with its border.
  claim every later in 0..result.size {
    every earlier in 0..later {
      (result[later].place - result[earlier].place).length() >= 46.0
    }
  }

  tokens = all_marks.map(marks => marks.token)
  values = all_marks.map(marks => Vector.to(marks.value_at))

  var labels = List<Label>()
  for marks in all_marks {
    center = marks.token.center
    for call in marks.calls {
      if call.nearest.length() >= hair { continue }
      neighbors = tokens.filter(other => other != marks.token).map(other => Vector.to(other.center))
      place = find_room(Vector.to(center), call, neighbors, values, labels)
      labels.push(Label { center, side: call.side, is_inside: call.is_inside, place })
    }
  }

  labels
}

spec fn tells_a_call(label: Label, all_marks: [Marks]) -> Bool {
  any marks in all_marks {
    marks.token.center == label.center and any call in marks.calls {
      call.side == label.side and call.is_inside == label.is_inside
    }
  }
}

pub proof fn says_in_just_when_enclosed(bands: Bands, tokens: [Token]) {
  claim every label in place_labels(mark_tokens(bands, tokens)) {
    label.is_inside == bands.of(label.side).encloses(label.center)
  }
}

// It tries wider and wider rings. There's only so much to keep clear of, so one of them has room.
fn find_room(
  center: Vector,
  call: CloseCall,
  neighbors: [Vector],
  values: [Vector],
  labels: [Label],
) -> Vector {
  claim every label in labels { (result - label.place).length() >= 46.0 }

  headings = call.along.ring_of_directions(directions)
  var distance = rim
  loop {
    // It doesn't touch another token, and is plainly nearer to its own.
    from_neighbors = (distance + 10.0).clamp(label_radius + spikes_radius, ample_gap)
    ring = headings.map(heading => center + heading * distance)
    clear = ring.filter(place => {
      labels.all(label => (place - label.place).length() >= 2.0 * label_radius)
        and gap_to_nearest(place, values) >= label_radius + value_radius
        and gap_to_nearest(place, neighbors) >= from_neighbors
    })

    // The best place is well away from the neighbors, on the band, and toward its farther peg.
    best = clear.max_by(place => {
      step = place - center
      gap_to_nearest(place, neighbors)
        - step.dot(call.away).abs() / 2.0
        + step.dot(call.along) / 10.0
    })

    if best is some(place) { return place }
    distance += 4.0
  }
}

// How far it is to the nearest of these, up to `ample_gap`.
fn gap_to_nearest(place: Vector, others: [Vector]) -> F64 {
  var least = ample_gap
  for other in others { least = min(least, (other - place).length()) }
  least
}
