// A shot, as its player sees it from their own end of the table.
import json { Json }

import ./point { half_length }
import ./side { Side }
import ./vector { Vector }

pub const peg_radius = 26.0

// The rail is more than a peg's width behind the board, so a new peg never starts on top of
// another.
pub const rail_setback = 56
pub const rail_half_length = 320

pub const shortest_reach = 70
pub const longest_reach = 1200

pub type Lane = Int where -rail_half_length <= it <= rail_half_length
pub type Forward = Int where shortest_reach <= it <= longest_reach
pub type Sideways = Int where -longest_reach <= it <= longest_reach

// The peg starts at `lane` on the rail, and would travel this far if it met nothing. Lanes and
// sideways distances count toward the player's right.
pub data Shot { lane: Lane, forward: Forward, sideways: Sideways = 0 }
pub Shot is Json

// The allowed shot that's most like this one. The travel's x is forward, and its y is sideways.
pub fn Shot.nearest(lane: Lane, travel: Vector) -> Shot {
  limited = travel.unit() * min(travel.length(), F64(longest_reach))
  Shot {
    lane,
    forward: limited.x.round().to_int_clamped(shortest_reach, longest_reach),
    sideways: limited.y.round().to_int_clamped(-longest_reach, longest_reach),
  }
}

pub fn nearest_lane(place: F64) -> Lane {
  place.round().to_int_clamped(-rail_half_length, rail_half_length)
}

// Blue's view is the table's, turned half way round. So this converts in either direction.
pub fn as_seen_by(side: Side, vector: Vector) -> Vector { vector * F64(side.forward) }

pub fn on_rail(side: Side, lane: Lane) -> Vector {
  as_seen_by(side, Vector { x: -F64(half_length + rail_setback), y: F64(lane) })
}

pub fn Shot.travel(self) -> Vector { Vector { x: F64(@forward), y: F64(@sideways) } }

// This runs from 0 to 1.
pub fn Shot.power(self) -> F64 { min(@travel().length() / F64(longest_reach), 1.0) }
