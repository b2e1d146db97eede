// Finds where the middle of a token's value is written.
import ./close_call { close_calls }
import ./point { Point }
import ./scoring { Bands }
import ./side { Side }
import ./vector { Vector }

// In a close call the value steps off its token's center, away from the nearest band.
pub fn value_place(bands: Bands, center: Point) -> Point {
  claim every side: Side {
    bands.of(side).encloses(result) == bands.of(side).encloses(center)
  }

  call = close_calls(bands, center).first() else return center
  (Vector.to(center) + call.away * 22.0).nearest_point() else center
}
