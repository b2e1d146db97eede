// The replay that's open, if any. It has its own copy of its game, and no way to reach the match.
import ./phase { Phase }
import ./replay { Replay }
import ./side { Side }
import ./slide_show { show_slide }
import ./sound

pub var replay: Replay? = none
pub var game_number: Int? = none
var sliding: Phase? = none

pub live is_open = @replay is not none
pub live phase: Phase? = @replay.map(shown => @sliding else Phase.resting(shown.game))
pub live shooter: Side? = @replay?.shooter()

pub fn open(number: Int, take chosen: Replay) {
  stop_sliding()
  (@replay, @game_number) = (chosen, number)
}

pub fn close() {
  stop_sliding()
  (@replay, @game_number) = (none, none)
}

// A step in either direction cuts short the slide that's on show.
pub action forward() {
  restart if running

  @sliding = none
  if edit @replay is some(shown) and shown.forward() is some(slide) {
    shot = shown.game.shots.last() else panic("a shot was just taken")
    await show_slide(slide, shot, frame => { @sliding = frame }, sound.incident)
    @sliding = none
  }
}

pub fn back() {
  stop_sliding()
  if edit @replay is some(shown) { shown.back() }
}

fn stop_sliding() {
  forward.stop()
  @sliding = none
}
