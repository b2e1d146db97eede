// One game: a table, and the shots that have been taken on it.
import json { Json }

import ./band { Band, encloses_just_the_surrounded, is_surrounded }
import ./point { Point }
import ./scoring { Bands, Token, two_pegs_score_nothing }
import ./shot { Shot }
import ./side { Side }
import ./slide { Body, Slide, are_seen_at, centers_of, is_knocked, leaves_the_rest }

pub const pegs_each = 5

// `pegs` has an entry for each shot so far, in order, which is none once that peg is lost.
// `shots` has them as they really went, drift and all, apart from any that an older page took.
pub type Game {
  pub readonly tokens: List<Token>,
  pub readonly first: Side,
  pub readonly pegs: List<Point?>,
  pub readonly shots: List<Shot> = [],
}
  claim @pegs.size <= 2 * pegs_each

pub Game is Json

pub fn Game.new(take tokens: List<Token>, first: Side) -> Game {
  claim result.tokens == old tokens and result.turn() == first
  claim every side: Side { result.pegs_in_hand(side) == 5 }
  claim result.shots.is_empty()

  Game { tokens, first, pegs: [] }
}

pub fn Game.owner(self, peg_id: Int) -> Side {
  if peg_id % 2 == 0 { @first } else { @first.other() }
}

pub fn Game.pegs_in_hand(self, side: Side) -> Int {
  claim result == range_list(@pegs.size, 2 * pegs_each).count(id => @owner(id) == side)
  claim 0 <= result <= pegs_each

  pegs_each - (@pegs.size + if side == @first { 1 } else { 0 }) / 2
}

// Who shoots next. It's none after the last shot.
pub fn Game.turn(self) -> Side? {
  claim (result is none) == every side: Side { @pegs_in_hand(side) == 0 }
  claim if result is some(side) { @pegs_in_hand(side) > 0 }

  if @pegs.size == 2 * pegs_each { return none }
  @owner(@pegs.size)
}

// Takes the next shot, and returns how it played out. After the last shot, it does nothing.
pub fn Game.shoot(edit self, shot: Shot) -> Slide? {
  claim @tokens == old @tokens and @first == old @first
  claim match old @turn() {
    some(side) => result is not none and @turn() != side and @pegs.size == old @pegs.size + 1
    none => result is none and identical(self, old self)
  }

  // The new peg is the shooter's, and costs them one from their hand.
  claim if old @turn() is some(side) {
    @owner(old @pegs.size) == side
      and @pegs_in_hand(side) == old @pegs_in_hand(side) - 1
      and @pegs_in_hand(side.other()) == old @pegs_in_hand(side.other())
  }

  claim if result is not none { @shots == old @shots + [shot] }

  // A lost peg never comes back.
  claim every id, peg in old @pegs {
    if peg is none { @pegs[id] is none }
  }

  // The slide is that of this shot, from the shooter's end.
  claim if old @turn() is some(side) { identical(result, some(Slide(old @pegs, side, shot))) }

  // Each peg stays where the slide leaves it, and is lost only if it's seen to fall.
  claim if result is some(slide) { are_seen_at(@pegs, slide.bodies_at(1.0)) }
  claim if result is some(slide) { @with_pegs_at(slide.bodies_at(1.0)) == self }
  claim if result is some(slide) {
    every body in slide.bodies_at(1.0) { (@pegs[body.id] is none) == body.is_lost }
  }

  // A peg that nothing hits is neither moved nor lost.
  claim if result is some(slide) {
    every id, peg in old @pegs { is_knocked(id, slide.legs) or @pegs[id] == peg }
  }

  slide = Slide(@pegs, try @turn(), shot)
  @pegs = centers_of(slide.bodies_at(1.0), @pegs.size + 1)
  @shots.push(shot)
  proof leaves_the_rest(slide.bodies_at(1.0), old @pegs, @pegs, slide.legs)
  slide
}

pub fn Game.replace_tokens(edit self, take tokens: List<Token>) { @tokens = tokens }

// The game as it'd be if its pegs stopped where these bodies are.
pub fn Game.with_pegs_at(self, bodies: [Body]) -> Game {
  claim result.tokens == @tokens and result.first == @first
  claim result.pegs == centers_of(bodies, @pegs.size)

  Game { ..self, pegs: centers_of(bodies, @pegs.size) }
}

pub fn Game.survivors(self, side: Side) -> List<Point> {
  claim are_survivors(result, self, side) and result.size == survivor_count(self, side)

  var centers = List<Point>()
  for id, peg in @pegs {
    if peg is some(center) and @owner(id) == side { centers.push(center) }
  }

  centers
}

// These are the centers of all of this side's pegs that aren't lost, and of no others.
spec fn are_survivors(centers: [Point], game: Game, side: Side) -> Bool {
  every center: Point {
    centers.has(center) == any id, peg in game.pegs { peg == center and game.owner(id) == side }
  }
}

spec fn survivor_count(game: Game, side: Side) -> Int {
  range_list(0, game.pegs.size)
    .count(id => game.pegs.get(id) is some(some(_)) and game.owner(id) == side)
}

// The bands as they'd be if they snapped now.
pub fn Game.bands(self) -> Bands {
  claim every side: Side { are_survivors(result.of(side).pegs, self, side) }
  claim every side: Side { result.of(side).pegs == @survivors(side) }

  Bands { red: Band.around(@survivors(:red)), blue: Band.around(@survivors(:blue)) }
}

// SPEC.md's rules, all the way from the pegs on the table to the score.
pub proof fn scores_as_the_spec_says(game: Game, side: Side) {
  bands = game.bands()
  (own, rival) = (game.survivors(side), game.survivors(side.other()))
  claim bands.score(side, game.tokens) == game.tokens.sum(token => due(token, own, rival))
  claim if survivor_count(game, side) < 3 { bands.score(side, game.tokens) == 0 }

  prove every token in game.tokens {
    bands.of(side).encloses(token.center) == is_surrounded(token.center, own)
      and bands.of(side.other()).encloses(token.center) == is_surrounded(token.center, rival)
  } by {
    // Each band encloses just what its pegs surround.
    encloses_just_the_surrounded(bands.of(side), token.center)
    encloses_just_the_surrounded(bands.of(side.other()), token.center)
  }

  if survivor_count(game, side) < 3 { two_pegs_score_nothing(bands, side, game.tokens) }
}

spec fn due(token: Token, own: [Point], rival: [Point]) -> Int {
  if is_surrounded(token.center, own) and not is_surrounded(token.center, rival) {
    token.value
  } else {
    0
  }
}
