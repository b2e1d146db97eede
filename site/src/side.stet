import json { Json }

// Red shoots from the left end of the board, and Blue from the right. `forward` is the sign of x in
// the direction that each one shoots.
pub table Side | title: Str | forward: Int {
  red          | "Red"      | 1
  blue         | "Blue"     | -1
}

pub Side is Json

pub fn Side.other(self) -> Side {
  if self == :red { :blue } else { :red }
}
