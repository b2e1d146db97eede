// How far the page has got in showing a game, and what's on show at each point.
import ./game { Game }
import ./point { Point }
import ./scoring { Bands }
import ./shot { Shot }
import ./side { Side }
import ./slide { Body, Slide, are_seen_at, are_seen_at_rest, at_rest }

pub type Phase =
  | aiming
  | sliding(slide: Slide, progress: F64)
  | snapping(seconds: F64)
  | counting(done: Size)
  | finished

pub fn Phase.bodies(self, game: Game) -> List<Body> {
  claim if self is not :sliding(_, _) { game.with_pegs_at(result) == game }

  proof are_seen_at_rest(game.pegs)
  if self is :sliding(slide, progress) { slide.bodies_at(progress) } else { at_rest(game.pegs) }
}

// The bands follow the pegs as they slide, so that the score doesn't give the outcome away.
pub fn Phase.bands(self, game: Game) -> Bands {
  claim if self is not :sliding(_, _) { result == game.bands() }

  game.with_pegs_at(@bodies(game)).bands()
}

// A claim can't take a shot, so these two rules are functions, which are only here to be proved.

// In each frame, a band goes around just those of its pegs that are drawn on the board.
pub fn bands_follow_the_pegs(
  take game: Game,
  shot: Shot,
  progress: F64,
  side: Side,
  center: Point,
) -> Bool {
  claim result

  slide = game.shoot(shot) else return true
  frame = Phase.sliding(slide, progress)
  prove are_seen_at(game.with_pegs_at(frame.bodies(game)).pegs, frame.bodies(game))
  frame.bands(game).of(side).pegs.has(center) == slide.bodies_at(progress).any(body => {
    game.owner(body.id) == side and not body.is_lost and body.place.nearest_point() == center
  })
}

// A slide's last frame has the very bands that are then scored.
pub fn bands_agree_when_the_pegs_stop(take game: Game, shot: Shot) -> Bool {
  claim result

  slide = game.shoot(shot) else return true
  prove game.with_pegs_at(slide.bodies_at(1.0)) == game
  Phase.sliding(slide, 1.0).bands(game) == game.bands()
}
