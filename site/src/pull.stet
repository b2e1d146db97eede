// The gesture that makes a shot. Its places are as the player sees them, with x running forward.
import ./point { half_length }
import ./shot { Lane, Shot, nearest_lane, shortest_reach }
import ./vector { Vector }

// A shorter pull than this isn't a shot, so a tap or a change of heart doesn't cost a peg.
const slack = 20.0

// How far the peg goes for each unit of pull. A pull that starts out on the board has more room
// behind it, so it can be finer.
const deck_gain = 8.0
const board_gain = 4.0

// A hand that slides along the rail may wander back by this much per unit without starting a pull.
const forgiven_drift = 0.4

pub type Pull { pub readonly lane: Lane, anchor: Vector, hand: Vector, is_on_deck: Bool }

// A press on the player's own deck brings the peg there. A press anywhere else leaves it in `lane`.
pub fn Pull.new(press: Vector, lane: Lane) -> Pull {
  is_on_deck = press.x < -F64(half_length)
  Pull {
    lane: if is_on_deck { nearest_lane(press.y) } else { lane },
    anchor: press,
    hand: press,
    is_on_deck,
  }
}

pub fn Pull.move_to(edit self, hand: Vector) {
  drift = (hand.y - @anchor.y).abs() * forgiven_drift

  // Once it's pulled back, a sideways move is part of the aim, and nothing is forgiven.
  needed = if @shot() is none { slack + drift } else { slack }
  @hand = hand
  if not @is_on_deck or @anchor.x - hand.x >= needed { return }

  // Until it's pulled back, the peg follows the hand along the rail.
  @anchor = Vector { x: hand.x.clamp(@anchor.x - drift, @anchor.x), y: hand.y }
  @lane = nearest_lane(hand.y)
}

// The shot that letting go would take.
pub fn Pull.shot(self) -> Shot? {
  stretch = @anchor - @hand - Vector { x: slack }
  if stretch.x < 0.0 { return none }
  gain = if @is_on_deck { deck_gain } else { board_gain }
  Shot.nearest(@lane, Vector { x: F64(shortest_reach) } + stretch * gain)
}
