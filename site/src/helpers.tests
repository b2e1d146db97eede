import json
import random { Rng }
import test_tabs { BrowserTab, css, open_blank_tab, role, wait }

import ./computer { Level }
import ./game { Game }
import ./layout { print_tokens }
import ./scorecard { Length }
import ./scoring { Token }
import ./point { Point, X, Y }
import ./series { Series }
import ./shot { Shot, as_seen_by, nearest_lane, on_rail }
import ./side { Side }
import ./speaker { Speaker, Tone }
import ./surface { Surface }
import ./vector { Vector }

pub fn at(x: X, y: Y) -> Point { Point { x, y } }

// A shot straight down the table, from a rail that's 506 from the middle.
pub fn shot_to(side: Side, target: Point) -> Shot {
  Shot { lane: target.y * side.forward, forward: 506 + target.x * side.forward }
}

pub const sample_tokens: List<Token> = [
  Token { center: at(-250, 0), value: 5 },
  Token { center: at(-200, 50), value: -2 },
  Token { center: at(0, 0), value: 9 },
  Token { center: at(250, 0), value: 1 },
  Token { center: at(200, 50), value: -3 },
  Token { center: at(0, -250), value: 7 },
]

// Ten shots that touch nothing, starting with Red's. Red's band ends up with +5, −2 and +7, and
// Blue's with +1 and −3. The +9 is in both, and each player has one peg that isn't a corner.
pub const ten_places = [
  at(-300, -200), at(300, -140),
  at(-300, 200), at(300, 140),
  at(100, 30), at(-100, -30),
  at(-200, -90), at(200, 85),
  at(20, -310), at(100, 300),
]

// The game after this many of those shots.
pub fn sample_game(shots: Size) -> Game { game_after(ten_places[..shots]) }

// Red has +5, −2 and +9, but Blue can knock off the first peg with a hard shot down the middle.
pub const exposed_corner = [at(-400, 0), at(400, 300), at(100, -200), at(400, -300), at(100, 200)]

pub fn game_after(places: [Point], tokens: List<Token> = sample_tokens) -> Game {
  var game = Game(tokens, :red)
  for id, place in places { _ = game.shoot(shot_to(game.owner(id), place)) }
  game
}

// A finished game that has left just these pegs on the board.
pub fn game_with(red: [Point], blue: [Point], tokens: List<Token>) -> Game {
  pegs = List.filled_by(10, id => if id % 2 == 0 { red.get(id / 2) } else { blue.get(id / 2) })
  saved = json.fill(`{"tokens": ?, "first": ?, "pegs": ?}`, tokens, Side.red, pegs)
  json.try_decode<Game>(saved) else panic("a game with no shots kept can be read")
}

// A match whose games end on these scores, with Red's first. Its latest game has had `last_shots`.
pub fn match_after(
  length: Length,
  scores: [(Int, Int)],
  last_shots: Size = 10,
  computer: Level? = none,
) -> Series {
  var series = Series(table_for(scores), computer, :polished, length)
  for i in 0..scores.size {
    if i > 0 { expect series.next_game(table_for(scores[i - i % 2..])) }
    for id in 0..if i == scores.size - 1 { last_shots } else { 10 } {
      _ = series.shoot(shot_to(series.game.owner(id), quarter_place(series.game, id)))
    }
  }

  series
}

// Each player rings a quarter of the board, at their own end. It's an upper one if Red starts.
fn quarter_place(game: Game, id: Int) -> Point {
  (x, y) = (if id / 2 % 2 == 0 { 400 } else { 100 }, 60 + 60 * (id / 2))
  at(-x * game.owner(id).forward, -y * game.first.forward)
}

// Those quarters hold the first two games' scores, in three tokens each.
fn table_for(scores: [(Int, Int)]) -> List<Token> {
  var tokens = List<Token>()
  for i, (red, blue) in scores[..min(2, scores.size)] {
    for (end, score) in [(-1, red), (1, blue)] {
      for j in 0..3 {
        center = at(end * (180 + 70 * j), if i == 0 { -180 } else { 180 })
        tokens.push(Token { center, value: (score + j).floor_div(3) })
      }
    }
  }

  tokens
}

// The game as a page from before replays would have saved it.
pub fn without_its_shots(game: Game) -> Game {
  saved = json.fill(`{"tokens": ?, "first": ?, "pegs": ?}`, game.tokens, game.first, game.pegs)
  json.try_decode<Game>(saved) else panic("an older game can still be read")
}

// A third of these are hard shots at a peg, and the rest stop somewhere on the board, so a game of
// them has knocks, lost pegs and bands that overlap.
pub fn lively_shot(game: Game, edit rng: Rng) -> Shot {
  side = game.owner(game.pegs.size)
  pegs = game.pegs.filter_map(peg => peg)
  is_attack = not pegs.is_empty() and rng.below(3) == 0
  target = if is_attack {
    pegs[rng.below(pegs.size)]
  } else {
    at(rng.between(-430, 450) * side.forward, rng.between(-350, 350))
  }

  lane = nearest_lane(F64(rng.between(-320, 320)))
  travel = as_seen_by(side, Vector.to(target) - on_rail(side, lane))
  if not is_attack { return Shot.nearest(lane, travel) }
  Shot.nearest(lane, (travel + Vector { y: F64(rng.between(-40, 40)) }) * (1.0 + 3.0 * rng.float()))
}

// A freshly printed table after this many lively shots.
pub fn lively_game(seed: Int, shots: Size) -> Game {
  var rng = random.new(seed)
  var game = Game(print_tokens(seed), if rng.below(2) == 0 { :red } else { :blue })
  for _ in 0..shots { _ = game.shoot(lively_shot(game, edit rng)) }
  game
}

// What each token is worth to this side, worked out from SPEC.md with none of the page's code.
pub fn model_haul(game: Game, side: Side) -> List<Int> {
  var own = List<Point>(), rival = List<Point>()
  for id, peg in game.pegs {
    center = peg else continue
    if (id % 2 == 0) == (side == game.first) { own.push(center) } else { rival.push(center) }
  }

  game.tokens
    .filter(token => is_ringed(token.center, own) and not is_ringed(token.center, rival))
    .map(token => Int(token.value))
}

// Seen from inside, every peg has another less than half a turn further round.
pub fn is_ringed(point: Point, pegs: [Point]) -> Bool {
  spokes = pegs.filter(peg => peg != point).map(peg => (peg.x - point.x, peg.y - point.y))
  not spokes.is_empty() and spokes.all(a => spokes.any(b => a.0 * b.1 > a.1 * b.0))
}

// An endless match that has got to this game. Only a save can start one partway through.
pub fn free_play(
  game: Game,
  computer: Level? = none,
  surface: Surface = :polished,
  earlier_winners: List<Side> = [],
) -> Series {
  saved = json.fill(
    `{"game": ?, "computer": ?, "surface": ?, "earlier_winners": ?}`,
    game,
    computer,
    surface,
    earlier_winners,
  )

  json.try_decode<Series>(saved) else panic("a match with no length can be read")
}

pub fn open_game(game: Game, surface: Surface = :polished) -> BrowserTab {
  open_series(free_play(game, surface: surface))
}

pub fn open_series(series: Series, is_touched: Bool = false) -> BrowserTab {
  open_save(json.encode(series), is_touched: is_touched)
}

pub fn open_save(saved: Str, is_touched: Bool = false) -> BrowserTab {
  tab = open_blank_tab()
  if is_touched { tab.add_touch_screen() }
  tab.store(:session, "series", saved)
  tab.set_frame_rate(10)
  tab.visit("/")
  tab
}

// Presses on the rail, and pulls straight back far enough to stop the peg at (x, y).
pub fn pull_for(tab: BrowserTab, side: Side, x: F64, y: F64) {
  forward = F64(side.forward)
  pull = 20.0 + (506.0 + x * forward - 70.0) / 8.0
  tab.point_at(css("#table"), -506.0 * forward, y)
  tab.pointer_down()
  tab.point_at(css("#table"), -(506.0 + pull) * forward, y)
}

pub fn slide_to(tab: BrowserTab, side: Side, x: F64, y: F64) {
  pull_for(tab, side, x, y)
  tab.pointer_up()
  wait(3s)
}

// Takes this shot of a game in a `match_after`, and waits for the slide.
pub fn ring_quarter(tab: BrowserTab, game: Game, id: Int) {
  place = quarter_place(game, id)
  slide_to(tab, game.owner(id), F64(place.x), F64(place.y))
}

pub fn tab_to(tab: BrowserTab, name: Str) {
  for _ in 0..20 {
    if not tab.is_focused(name) { tab.press("tab") }
  }

  expect tab.is_focused(name)
}

pub fn open_replay(tab: BrowserTab, number: Int) {
  tab.click(role(:button, "Scorecard"))
  tab.click("Replay game {number}")
}

// Whether one of this side's pegs is drawn at (x, y).
pub fn has_peg(tab: BrowserTab, side: Side, x: Int, y: Int) -> Bool {
  tab.count(css(".peg.{side.name}[transform='translate({x}.0,{y}.0)']")) == 1
}

// Stands in for the speaker. As in a browser, a tone that comes before it's woken is lost.
pub shared type Ear { pub is_awake: Bool = false, pub pitches: List<F64> = [] }

pub Ear is Speaker {
  fn wake(edit self) { @is_awake = true }

  fn play(edit self, tone: Tone) {
    if @is_awake { @pitches.push(tone.from) }
  }
}
