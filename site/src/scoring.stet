// Who gets each token, and what that adds up to.
import json { Json }

import ./band { Band, needs_three_pegs }
import ./point { Point }
import ./side { Side }

pub type Value = Int where -9 <= it <= 9

// A prize has a positive value, and a penalty has a negative one.
pub data Token { center: Point, value: Value }
pub Token is Json

pub type Fate = free | held(Side) | shared

pub data Bands { red: Band, blue: Band }

pub fn Bands.of(self, side: Side) -> read Band {
  if side == :red { @red } else { @blue }
}

pub fn Bands.fate(self, token: Token) -> Fate {
  claim every side: Side {
    (result == :held(side))
      == (@of(side).encloses(token.center) and not @of(side.other()).encloses(token.center))
  }

  claim (result == :shared) == (@red.encloses(token.center) and @blue.encloses(token.center))

  match (@red.encloses(token.center), @blue.encloses(token.center)) {
    (true, true) => :shared
    (true, false) => :held(:red)
    (false, true) => :held(:blue)
    (false, false) => :free
  }
}

fn Bands.haul(self, side: Side, tokens: [Token]) -> List<Token> {
  tokens.filter(token => @fate(token) == :held(side))
}

pub fn Bands.score(self, side: Side, tokens: [Token]) -> Int {
  claim result == tokens.sum(token => worth(token, @of(side), @of(side.other())))

  @haul(side, tokens).sum(token => token.value)
}

spec fn worth(token: Token, own: Band, rival: Band) -> Int {
  if own.encloses(token.center) and not rival.encloses(token.center) { token.value } else { 0 }
}

// One player's score, in the lines that their receipt has.
pub data Tally { prizes: Int, penalties: Int, total: Int }

pub fn Bands.tally(self, side: Side, tokens: [Token]) -> Tally {
  claim result.prizes == tokens.sum(token => max(worth(token, @of(side), @of(side.other())), 0))
  claim result.penalties == tokens.sum(token => min(worth(token, @of(side), @of(side.other())), 0))
  claim result.prizes + result.penalties == result.total == @score(side, tokens)

  haul = @haul(side, tokens)
  prizes = haul.sum(token => max(token.value, 0))
  penalties = haul.sum(token => min(token.value, 0))
  Tally { prizes, penalties, total: prizes + penalties }
}

// The final count starts small, and saves the biggest prizes and penalties for last.
pub fn Bands.count_order(self, tokens: [Token]) -> List<Token> {
  // It has each token that's inside exactly one band, once, and no other.
  claim is_permutation(
    result,
    tokens.filter(token => @red.encloses(token.center) != @blue.encloses(token.center)),
  )
  claim every i in 1..result.size { result[i - 1].value.abs() <= result[i].value.abs() }
  claim every side: Side { @score(side, result) == @score(side, tokens) }
  claim every side: Side { @tally(side, result) == @tally(side, tokens) }

  tokens.filter(token => @fate(token) is :held(_)).sorted_by(token => token.value.abs())
}

// A player who is down to two pegs can neither win a prize nor be charged a penalty.
pub proof fn two_pegs_score_nothing(bands: Bands, side: Side, tokens: [Token]) {
  require bands.of(side).pegs.size < 3
  claim bands.score(side, tokens) == 0

  prove every token in tokens { not bands.of(side).encloses(token.center) } by {
    needs_three_pegs(bands.of(side), token.center)
  }
}
