// A finished game, gone through again a shot at a time. A slide depends only on the pegs and the
// shot, so taking the same shots again gives the same slides.
import ./game { Game }
import ./shot { Shot }
import ./side { Side }
import ./slide { Slide }

// `game` is the `original` as it stood after some of its shots.
pub type Replay { pub readonly original: Game, pub readonly game: Game }
  claim @original.turn() is none and is_all_kept(@original)
  claim @game.shots.size <= @original.shots.size
  claim as_it_stood(@original, @game.shots.size) == @game

// It opens on the empty table. There's none unless the shots that were kept lead to the very game
// that was scored.
pub fn Replay.of(game: Game) -> Replay? {
  claim (result is not none) == (game.turn() is none and is_all_kept(game))
  claim if result is some(replay) {
    replay.original == game and replay.game == Game(game.tokens, game.first)
  }

  if game.turn() is not none or rewound(game, game.shots.size) != game { return none }
  Replay { original: game, game: Game(game.tokens, game.first) }
}

// How many shots have been shown.
pub fn Replay.step(self) -> Size { @game.shots.size }

// Who took the shot that was shown last.
pub fn Replay.shooter(self) -> Side? {
  if @step() == 0 { return none }
  @game.owner(@step() - 1)
}

// Takes the next shot again, and returns how it played out. After the last, it does nothing.
pub fn Replay.forward(edit self) -> Slide? {
  claim @original == old @original
  claim match old @game.turn() {
    some(side) => @step() == old @step() + 1
      and identical(result, some(Slide(old @game.pegs, side, @original.shots[old @step()])))
    none => result is none and self == old self
  }

  (next, slide) = try after(copy @game, try @original.shots.get(@step()))
  @game = next
  slide
}

pub fn Replay.back(edit self) {
  claim @original == old @original and @step() == max(old @step() - 1, 0)

  if @step() == 0 { return }
  @game = rewound(@original, @step() - 1) else panic("these shots have been taken before")
}

// This is none if there are more shots than a game has.
fn rewound(game: Game, shots: Size) -> Game? {
  claim result == as_it_stood(game, shots)

  var earlier: Game? = Game(game.tokens, game.first)
  for i, shot in game.shots[..shots] {
    // The shots so far have led to the table as it stood then.
    invariant earlier == as_it_stood(game, i)

    if earlier is some(before) { earlier = after(before, shot).map(((next, _)) => next) }
  }

  earlier
}

fn after(take game: Game, shot: Shot) -> (Game, Slide)? {
  slide = try game.shoot(shot)
  (game, slide)
}

spec fn as_it_stood(game: Game, shots: Int) -> Game? {
  played(Game(game.tokens, game.first), game.shots[..shots])
}

spec fn is_all_kept(game: Game) -> Bool { as_it_stood(game, game.shots.size) == game }

spec fn played(start: Game, shots: [Shot]) -> Game? {
  claim if result is some(game) {
    game.shots.size == start.shots.size + shots.size
      and game.pegs.size == start.pegs.size + shots.size
  }

  if shots.is_empty() { return start }
  (game, _) = try after(try played(start, shots[..shots.size - 1]), shots[shots.size - 1])
  game
}

// A new game has all its shots, and each shot that's taken keeps that so. It also leaves every
// earlier step as it was, so a replay's steps are the very tables that were seen in play.
pub proof fn keeps_what_happened(game: Game, shot: Shot) {
  claim is_all_kept(Game(game.tokens, game.first))
  claim if is_all_kept(game) and after(game, shot) is some((next, _)) {
    is_all_kept(next)
      and every step in 0..=game.shots.size { as_it_stood(next, step) == as_it_stood(game, step) }
  }
}

// A replay ends on the very game that was scored.
pub proof fn ends_on_the_original(replay: Replay) {
  claim (replay.game.turn() is none) == (replay.step() == 10)
  claim if replay.step() == 10 { replay.game == replay.original }
}
