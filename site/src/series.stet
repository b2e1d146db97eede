// A run of games between the same two players.
import json { Json }

import ./computer { Level }
import ./game { Game }
import ./scoring { Token }
import ./side { Side }
import ./surface { Surface }

// If there's a computer, it plays Blue.
pub data Series {
  game: Game,
  computer: Level? = none,
  surface: Surface,
  earlier_winners: List<Side> = [],
}

pub Series is Json

// The last shot is an advantage, so the players take turns to have it.
pub fn Series.next_game(edit self, take tokens: List<Token>) {
  claim if old @game.turn() is not none {
    identical(self, old self)
  } else {
    @game.first != old @game.first and @game.pegs.is_empty()
  }

  if @game.turn() is not none { return }
  if @game.bands().leader(@game.tokens) is some(winner) { @earlier_winners.push(winner) }
  @game = Game(tokens, @game.first.other())
}

pub fn Series.is_computer(self, side: Side) -> Bool { @computer is not none and side == :blue }
