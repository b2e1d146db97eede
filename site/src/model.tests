// Slow, plain answers for tests to compare with. Nothing here may call the code that it checks.
import ./game { Game }
import ./point { Point }
import ./side { Side }
import ./vector { Vector }

// What each token is worth to this side, worked out from SPEC.md with none of the page's code.
pub fn model_haul(game: Game, side: Side) -> List<Int> {
  var own = List<Point>(), rival = List<Point>()
  for id, peg in game.pegs {
    center = peg else continue
    if (id % 2 == 0) == (side == game.first) { own.push(center) } else { rival.push(center) }
  }

  game.tokens
    .filter(token => is_ringed(token.center, own) and not is_ringed(token.center, rival))
    .map(token => Int(token.value))
}

// Seen from inside, every peg has another less than half a turn further round.
pub fn is_ringed(point: Point, pegs: [Point]) -> Bool {
  spokes = pegs.filter(peg => peg != point).map(peg => (peg.x - point.x, peg.y - point.y))
  not spokes.is_empty() and spokes.all(a => spokes.any(b => a.0 * b.1 > a.1 * b.0))
}

pub fn distance(a: Vector, b: Vector) -> F64 { (a.x - b.x).hypot(a.y - b.y) }
