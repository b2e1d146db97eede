// Games and matches for tests to start from.
import json
import random { Rng }

import ./computer { Level }
import ./game { Game }
import ./layout { print_tokens }
import ./point { Point, X, Y }
import ./scorecard { Length }
import ./scoring { Token }
import ./series { Series }
import ./shot { Shot, as_seen_by, nearest_lane, on_rail }
import ./side { Side }
import ./surface { Surface }
import ./vector { Vector }

pub fn at(x: X, y: Y) -> Point { Point { x, y } }

// A shot straight down the table, from a rail that's 506 from the middle.
pub fn shot_to(side: Side, target: Point) -> Shot {
  Shot { lane: target.y * side.forward, forward: 506 + target.x * side.forward }
}

pub const sample_tokens: List<Token> = [
  Token { center: at(-250, 0), value: 5 },
  Token { center: at(-200, 50), value: -2 },
  Token { center: at(0, 0), value: 9 },
  Token { center: at(250, 0), value: 1 },
  Token { center: at(200, 50), value: -3 },
  Token { center: at(0, -250), value: 7 },
]

// Ten shots that touch nothing, starting with Red's. Red's band ends up with +5, −2 and +7, and
// Blue's with +1 and −3. The +9 is in both, and each player has one peg that isn't a corner.
pub const ten_places = [
  at(-300, -200), at(300, -140),
  at(-300, 200), at(300, 140),
  at(100, 30), at(-100, -30),
  at(-200, -90), at(200, 85),
  at(20, -310), at(100, 300),
]

// The game after this many of those shots.
pub fn sample_game(shots: Size) -> Game { game_after(ten_places[..shots]) }

// Red has +5, −2 and +9, but Blue can knock off the first peg with a hard shot down the middle.
pub const exposed_corner = [at(-400, 0), at(400, 300), at(100, -200), at(400, -300), at(100, 200)]

pub fn game_after(places: [Point], tokens: List<Token> = sample_tokens) -> Game {
  var game = Game(tokens, :red)
  for id, place in places { _ = game.shoot(shot_to(game.owner(id), place)) }
  game
}

// A finished game that has left just these pegs on the board.
pub fn game_with(red: [Point], blue: [Point], tokens: List<Token>) -> Game {
  pegs = List.filled_by(10, id => if id % 2 == 0 { red.get(id / 2) } else { blue.get(id / 2) })
  older_game(tokens, :red, pegs)
}

// The game as a page from before replays would have saved it.
pub fn without_its_shots(game: Game) -> Game { older_game(game.tokens, game.first, game.pegs) }

fn older_game(tokens: List<Token>, first: Side, pegs: List<Point?>) -> Game {
  saved = json.fill(`{"tokens": ?, "first": ?, "pegs": ?}`, tokens, first, pegs)
  json.try_decode<Game>(saved) else panic("a game with no shots kept can be read")
}

// A match whose games end on these scores, with Red's first. Its latest game has had `last_shots`.
pub fn series_after(
  length: Length,
  scores: [(Int, Int)],
  last_shots: Size = 10,
  computer: Level? = none,
) -> Series {
  var series = Series(table_for(scores), computer, :polished, length)
  for i in 0..scores.size {
    if i > 0 { expect series.next_game(table_for(scores[i - i % 2..])) }
    for id in 0..if i == scores.size - 1 { last_shots } else { 10 } {
      _ = series.shoot(shot_to(series.game.owner(id), quarter_place(series.game, id)))
    }
  }

  series
}

// Each player rings a quarter of the board, at their own end. It's an upper one if Red starts.
pub fn quarter_place(game: Game, id: Int) -> Point {
  (x, y) = (if id / 2 % 2 == 0 { 400 } else { 100 }, 60 + 60 * (id / 2))
  at(-x * game.owner(id).forward, -y * game.first.forward)
}

// Those quarters hold the first two games' scores, in three tokens each.
fn table_for(scores: [(Int, Int)]) -> List<Token> {
  var tokens = List<Token>()
  for i, (red, blue) in scores[..min(2, scores.size)] {
    for (end, score) in [(-1, red), (1, blue)] {
      for j in 0..3 {
        center = at(end * (180 + 70 * j), if i == 0 { -180 } else { 180 })
        tokens.push(Token { center, value: (score + j).floor_div(3) })
      }
    }
  }

  tokens
}

// A third of these are hard shots at a peg, and the rest stop somewhere on the board, so a game of
// them has knocks, lost pegs and bands that overlap.
pub fn lively_shot(game: Game, edit rng: Rng) -> Shot {
  side = game.owner(game.pegs.size)
  pegs = game.pegs.filter_map(peg => peg)
  is_attack = not pegs.is_empty() and rng.below(3) == 0
  target = if is_attack {
    pegs[rng.below(pegs.size)]
  } else {
    at(rng.between(-430, 450) * side.forward, rng.between(-350, 350))
  }

  lane = nearest_lane(F64(rng.between(-320, 320)))
  travel = as_seen_by(side, Vector.to(target) - on_rail(side, lane))
  if not is_attack { return Shot.nearest(lane, travel) }
  Shot.nearest(lane, (travel + Vector { y: F64(rng.between(-40, 40)) }) * (1.0 + 3.0 * rng.float()))
}

// A freshly printed table after this many lively shots.
pub fn lively_game(seed: Int, shots: Size) -> Game {
  var rng = random.new(seed)
  var game = Game(print_tokens(seed), if rng.below(2) == 0 { :red } else { :blue })
  for _ in 0..shots { _ = game.shoot(lively_shot(game, edit rng)) }
  game
}

// An endless match that has got to this game. Only a save can start one partway through.
pub fn free_play(
  game: Game,
  computer: Level? = none,
  surface: Surface = :polished,
  earlier_winners: List<Side> = [],
) -> Series {
  saved = json.fill(
    `{"game": ?, "computer": ?, "surface": ?, "earlier_winners": ?}`,
    game,
    computer,
    surface,
    earlier_winners,
  )

  json.try_decode<Series>(saved) else panic("a match with no length can be read")
}
