// How the table fits the screen. It lies across a wide window, and stands up in a tall one, with
// Red's end at the bottom.
import ./vector { Vector }

// These take in the decks at each end, the gutters and the rim.
pub const table_half_length = 704.0
pub const table_half_width = 398.0

pub table Frame | half_across: F64  | half_down: F64    | degrees: Int {
  wide          | table_half_length | table_half_width  | 0
  tall          | table_half_width  | table_half_length | -90
}

pub fn Frame.fitting(window: (Int, Int)) -> Frame {
  if window.1 > window.0 { :tall } else { :wide }
}

pub fn Frame.view_box(self) -> Text {
  "{-@half_across} {-@half_down} {2.0 * @half_across} {2.0 * @half_down}"
}

// Turns a direction on the screen into one on the table.
pub fn Frame.to_table(self, direction: Vector) -> Vector {
  if self == :wide { direction } else { Vector { x: -direction.y, y: direction.x } }
}

// Where the pointer is on the table, given an event on the whole drawing.
pub fn Frame.locate(self, event: PointerEvent) -> Vector {
  from_middle = Vector { x: event.x - event.width / 2.0, y: event.y - event.height / 2.0 }
  @to_table(from_middle * (2.0 * @half_across / event.width))
}
