// A finished game, gone through again a shot at a time. A slide depends only on the pegs and the
// shot, so taking the same shots again gives the same slides.
import ./game { Game }
import ./side { Side }
import ./slide { Slide }

// `game` is the `original` as it stood after some of its shots.
pub type Replay { pub readonly original: Game, pub readonly game: Game }

// It opens on the empty table. There's none unless the shots that were kept lead to the very game
// that was scored.
pub fn Replay.of(game: Game) -> Replay? {
  if game.turn() is not none or rewound(game, game.shots.size) != game { return none }
  Replay { original: game, game: rewound(game, 0) }
}

// How many shots have been shown.
pub fn Replay.step(self) -> Size { @game.shots.size }

// Who took the shot that was shown last.
pub fn Replay.shooter(self) -> Side? {
  if @step() == 0 { return none }
  @game.owner(@step() - 1)
}

// Takes the next shot again, and returns how it played out. After the last, it does nothing.
pub fn Replay.forward(edit self) -> Slide? { @game.shoot(try @original.shots.get(@step())) }

pub fn Replay.back(edit self) {
  if @step() > 0 { @game = rewound(@original, @step() - 1) }
}

// The game as it stood after this many shots.
fn rewound(game: Game, shots: Size) -> Game {
  var earlier = Game(game.tokens, game.first)
  for shot in game.shots[..shots] { _ = earlier.shoot(shot) }
  earlier
}
