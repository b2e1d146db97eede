// Places on the board. They're whole numbers, so that no rounding can put a token on the wrong side
// of a band.
import json { Json }

pub const half_length = 450
pub const half_width = 350

pub type X = Int where -half_length <= it <= half_length
pub type Y = Int where -half_width <= it <= half_width

// The origin is the middle of the board, x runs from one player to the other, and y points down.
pub data Point { x: X, y: Y }
pub Point is Json

// This is none for a place that's off the board.
pub fn Point.on_board(x: Int, y: Int) -> Point? { Point { x: try X.of(x), y: try Y.of(y) } }

// Positive if the path from a through b to c bends clockwise, and zero if they're in a line.
pub fn turn(a: Point, b: Point, c: Point) -> Int {
  (b.x - a.x) * (c.y - a.y) - (b.y - a.y) * (c.x - a.x)
}

expect turn(Point { x: 0, y: 0 }, Point { x: 4, y: 0 }, Point { x: 4, y: 3 }) == 12
expect Point.on_board(450, -350) is not none and Point.on_board(451, 0) is none
