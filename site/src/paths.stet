// Text for SVG's attributes.
import math { tau }

import ./band { Band }
import ./vector { Vector }

pub fn pair(place: Vector) -> Text { "{place.x.to_fixed(1)},{place.y.to_fixed(1)}" }
pub fn points(places: [Vector]) -> Text { places.map(pair).join(" ") }
pub fn move_to(place: Vector) -> Text { "translate({pair(place)})" }

pub fn outline(band: Band) -> Text { points(band.corners().map(Vector.to)) }

pub fn star(spikes: Size, inner: F64, outer: F64) -> Text {
  points(List.filled_by(2 * spikes, i => {
    radius = if i % 2 == 0 { outer } else { inner }
    Vector.at_angle(tau * F64(i) / F64(2 * spikes)) * radius
  }))
}
