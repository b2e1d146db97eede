// A run of games between the same two players.
import json { Json }

import ./computer { Level }
import ./game { Game }
import ./scoring { Token }
import ./side { Side }
import ./surface { Surface }

// If there's a computer, it plays Blue.
pub data Series {
  game: Game,
  computer: Level? = none,
  surface: Surface,
  earlier_winners: List<Side> = [],
}

pub Series is Json

// The last shot is an advantage, so the players take turns to have it.
pub fn Series.next_game(edit self, take tokens: List<Token>) {
  claim if old @game.turn() is not none {
    identical(self, old self)
  } else {
    @game.first != old @game.first and @game.pegs.is_empty() and @game.tokens == old tokens
  }

  claim @computer == old @computer and @surface == old @surface
  claim @earlier_winners.starts_with(old @earlier_winners)

  // A decided game adds one to its winner, and a draw adds none.
  claim every side: Side {
    @earlier_wins(side) == old @earlier_wins(side) + if has_won(old @game, side) { 1 } else { 0 }
  }

  if @game.turn() is not none { return }
  if @game.bands().leader(@game.tokens) is some(winner) { @earlier_winners.push(winner) }
  @game = Game(tokens, @game.first.other())
}

// The game is over, and this side has the higher score.
pub spec fn has_won(game: Game, side: Side) -> Bool {
  game.turn() is none
    and game.bands().score(side, game.tokens) > game.bands().score(side.other(), game.tokens)
}

// This leaves out the game that's on the table.
pub fn Series.earlier_wins(self, side: Side) -> Int {
  claim result == @earlier_winners.count_of(side)

  @earlier_winners.count(winner => winner == side)
}

pub fn Series.is_computer(self, side: Side) -> Bool { @computer is not none and side == :blue }
