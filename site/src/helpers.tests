import test_tabs { BrowserTab, css, wait }

import ./point { Point, X, Y }
import ./shot { Shot }
import ./side { Side }

pub fn at(x: X, y: Y) -> Point { Point { x, y } }

// A shot straight down the table, from a rail that's 506 from the middle.
pub fn shot_to(side: Side, target: Point) -> Shot {
  Shot { lane: target.y * side.forward, forward: 506 + target.x * side.forward }
}

// Presses on the rail, and pulls straight back far enough to stop the peg at (x, y).
pub fn pull_for(tab: BrowserTab, side: Side, x: F64, y: F64) {
  forward = F64(side.forward)
  pull = 20.0 + (506.0 + x * forward - 70.0) / 8.0
  tab.point_at(css("#table"), -506.0 * forward, y)
  tab.pointer_down()
  tab.point_at(css("#table"), -(506.0 + pull) * forward, y)
}

pub fn slide_to(tab: BrowserTab, side: Side, x: F64, y: F64) {
  pull_for(tab, side, x, y)
  tab.pointer_up()
  wait(3s)
}

// Whether one of this side's pegs is drawn at (x, y).
pub fn has_peg(tab: BrowserTab, side: Side, x: Int, y: Int) -> Bool {
  tab.count(css(".peg.{side.name}[transform='translate({x}.0,{y}.0)']")) == 1
}
