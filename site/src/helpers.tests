import ./point { Point, X, Y }
import ./shot { Shot }
import ./side { Side }

pub fn at(x: X, y: Y) -> Point { Point { x, y } }

// A shot straight down the table, from a rail that's 506 from the middle.
pub fn shot_to(side: Side, target: Point) -> Shot {
  Shot { lane: target.y * side.forward, forward: 506 + target.x * side.forward }
}
