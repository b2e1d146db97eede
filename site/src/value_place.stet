// Finds where the middle of a token's value is written.
import ./close_call { CloseCall, close_calls }
import ./layout { token_radius }
import ./point { Point }
import ./scoring { Bands }
import ./side { Side }
import ./vector { Vector }

// A full step is 22, which uncovers the dot at the token's center.
const strides = 11
const stride = 2.0
const directions = 32

// A value that's this far from every band is plainly on one side of it.
const plain_gap = 12.0

// The value steps straight away from the band of the closest call, if that takes it well clear.
pub fn value_place(bands: Bands, center: Point, closest: CloseCall?) -> Point {
  claim every side: Side {
    bands.of(side).encloses(result) == bands.of(side).encloses(center)
  }

  call = closest else return center
  straight = path(bands, center, call.away)
  if straight.get(strides - 1) is some(place) and gap_to_bands(bands, place) >= plain_gap {
    return place
  }

  var places: List<Point> = [center]
  for heading in call.away.ring_of_directions(directions) {
    invariant every place in places { is_with(bands, place, center) }

    places += path(bands, center, heading)
  }

  // Being clear of the bands matters most, and then being off the dot.
  best = places.max_by(place => {
    gap_to_bands(bands, place) + (Vector.to(place) - Vector.to(center)).length() / 4.0
  })

  best else panic("the center is among them")
}

// The place after each stride of a step, short of any band that's in the way.
fn path(bands: Bands, center: Point, heading: Vector) -> List<Point> {
  claim every place in result { is_with(bands, place, center) }

  var places = List<Point>()
  for i in 1..=strides {
    place = (Vector.to(center) + heading * (stride * F64(i))).nearest_point() else break
    if not is_with(bands, place, center) { break }
    places.push(place)
  }

  places
}

fn is_with(bands: Bands, place: Point, center: Point) -> Bool {
  bands.red.encloses(place) == bands.red.encloses(center)
    and bands.blue.encloses(place) == bands.blue.encloses(center)
}

// How far it is to the nearest band, up to a token's radius.
fn gap_to_bands(bands: Bands, place: Point) -> F64 {
  close_calls(bands, place).first()?.nearest.length() else F64(token_radius)
}
