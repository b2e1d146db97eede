// How far the page has got in showing a game, and what's on show at each point.
import ./game { Game }
import ./point { Point }
import ./scorecard { Outcome }
import ./scoring { Bands, Tally, Token }
import ./shot { Shot }
import ./side { Side }
import ./slide { Body, Slide, are_seen_at, are_seen_at_rest, at_rest }

pub type Phase =
  | aiming
  | sliding(slide: Slide, progress: F64)
  | snapping(seconds: F64)
  | counting(done: Size)
  | finished

// The phase in which a game is left, once there's nothing more to show of its shots.
pub fn Phase.resting(game: Game) -> Phase {
  if game.turn() is none { :finished } else { :aiming }
}

pub fn Phase.bodies(self, game: Game) -> List<Body> {
  claim if self is not :sliding(_, _) { game.with_pegs_at(result) == game }

  proof are_seen_at_rest(game.pegs)
  if self is :sliding(slide, progress) { slide.bodies_at(progress) } else { at_rest(game.pegs) }
}

// The bands follow the pegs as they slide, so that the score doesn't give the outcome away.
pub fn Phase.bands(self, game: Game) -> Bands {
  claim if self is not :sliding(_, _) { result == game.bands() }

  game.with_pegs_at(@bodies(game)).bands()
}

// The tokens that the scores and receipts on show take into account.
pub fn Phase.counted(self, game: Game) -> List<Token> {
  match self {
    :snapping(_) => []
    :counting(done) => game.bands().count_order(game.tokens)[..done]
    else => game.tokens
  }
}

// The score that's on show.
pub fn Phase.score(self, game: Game, side: Side) -> Int {
  spec bands = game.bands()
  spec order = bands.count_order(game.tokens)
  claim if self is :aiming | :finished { result == bands.score(side, game.tokens) }

  // During a slide, it's what the bands of that moment would score.
  claim if self is :sliding(_, _) { result == @bands(game).score(side, game.tokens) }

  // The count starts from nothing, adds one token at each step, and ends on the game's score.
  claim if self is :snapping(_) { result == 0 }
  claim if self is :counting(done) {
    done <= order.size and result == bands.score(side, order[..done])
  }

  claim if self is :counting(done) and done == order.size {
    result == bands.score(side, game.tokens)
  }

  @bands(game).score(side, @counted(game))
}

// The receipt that's on show.
pub fn Phase.tally(self, game: Game, side: Side) -> Tally {
  spec bands = game.bands()
  claim result.prizes + result.penalties == result.total == @score(game, side)
  claim if self is :finished { result == bands.tally(side, game.tokens) }
  claim if self is :counting(done) {
    result == bands.tally(side, bands.count_order(game.tokens)[..done])
  }

  @bands(game).tally(side, @counted(game))
}

// This is none until the count is over, and after a draw.
pub fn Phase.winner(self, game: Game) -> Side? {
  spec bands = game.bands()
  claim every side: Side {
    (result == side)
      == (self is :finished
        and bands.score(side, game.tokens) > bands.score(side.other(), game.tokens))
  }

  if self is :finished { Outcome.of(game).winner() } else { none }
}

// A claim can't take a shot, so these two rules are functions, which are only here to be proved.

// In each frame, a band goes around just those of its pegs that are drawn on the board.
pub fn bands_follow_the_pegs(
  take game: Game,
  shot: Shot,
  progress: F64,
  side: Side,
  center: Point,
) -> Bool {
  claim result

  slide = game.shoot(shot) else return true
  bodies = slide.bodies_at(progress)
  bands = Phase.sliding(slide, progress).bands(game)
  proof survivors_are_drawn(game.with_pegs_at(bodies), bodies, side, center)
  bands.of(side).pegs.has(center) == is_drawn_at(center, bodies, game, side)
}

fn is_drawn_at(center: Point, bodies: [Body], game: Game, side: Side) -> Bool {
  bodies.any(body => {
    game.owner(body.id) == side and not body.is_lost and body.place.nearest_point() == center
  })
}

proof fn survivors_are_drawn(seen: Game, bodies: [Body], side: Side, center: Point) {
  require are_seen_at(seen.pegs, bodies)
  claim seen.survivors(side).has(center) == is_drawn_at(center, bodies, seen, side)
}

// A slide's last frame has the very bands that are then scored.
pub fn bands_agree_when_the_pegs_stop(take game: Game, shot: Shot) -> Bool {
  claim result

  slide = game.shoot(shot) else return true
  Phase.sliding(slide, 1.0).bands(game) == game.bands()
}
