// How a person lines up a shot.
import ./play
import ./playback
import ./point { half_length }
import ./pull { Pull }
import ./shot { Lane, Shot, as_seen_by, nearest_lane, rail_setback }
import ./sound
import ./vector { Vector }

type Grip = idle(Lane) | pulling(pointer: Int, pull: Pull) | keyed(Shot)

// The first arrow key starts from a shot this long, which is level with the middle of the board.
const opening_reach = half_length + rail_setback

var grip = Grip.idle(0)

pub live is_pulling = @grip is :pulling(_, _)

pub live lane: Lane = match @grip {
  :idle(lane) => lane
  :pulling(_, pull) => pull.lane
  :keyed(shot) => shot.lane
}

// The shot that's lined up.
pub live shot: Shot? = match @grip {
  :idle(_) => none
  :pulling(_, pull) => pull.shot()
  :keyed(shot) => shot
}

pub fn press(pointer: Int, place: Vector) {
  side = play.person_to_shoot else return
  if @grip is :pulling(holder, _) and holder != pointer { return }
  @grip = :pulling(pointer, Pull(as_seen_by(side, place), @lane))
}

pub fn drag(pointer: Int, place: Vector) {
  side = play.person_to_shoot else return
  if edit @grip is :pulling(holder, pull) and holder == pointer {
    pull.move_to(as_seen_by(side, place))
  }
}

pub fn release(pointer: Int) {
  if @grip is :pulling(holder, _) and holder == pointer { let_go() }
}

pub fn move_aim(step: Vector) {
  side = play.person_to_shoot else return
  current = @shot else Shot { lane: @lane, forward: opening_reach }
  @grip = :keyed(Shot.nearest(@lane, current.travel() + as_seen_by(side, step)))
}

pub fn move_along_rail(distance: F64) {
  side = play.person_to_shoot else return
  moved = nearest_lane(F64(@lane) + distance * F64(side.forward))
  @grip = if @shot is some(shot) { :keyed(Shot { ..shot, lane: moved }) } else { :idle(moved) }
}

pub fn let_go() {
  lined_up = @shot else return cancel()

  // The page wakes the speaker at any press, but hears of this one only after the launch.
  sound.wake()
  play.shoot(lined_up)
}

pub fn cancel() { @grip = :idle(@lane) }

// A grip belongs to one turn, whether that ends with a shot, a swap or a new match.
task start_each_turn_afresh {
  restart on play.game

  @grip = :idle(0)
}

task cancel_for_a_replay {
  run while playback.is_open

  cancel()
}

// A button that's let go in another window is never reported.
task cancel_on_leaving {
  loop {
    await Window.wait_for(["blur"])
    cancel()
  }
}
