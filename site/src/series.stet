// A run of games between the same two players.
import json { Json }

import ./game { Game }
import ./scoring { Token }
import ./side { Side }
import ./surface { Surface }

pub data Series { game: Game, surface: Surface, earlier_winners: List<Side> = [] }
pub Series is Json

// The last shot is an advantage, so the players take turns to have it.
pub fn Series.next_game(edit self, take tokens: List<Token>) {
  claim if old @game.turn() is not none {
    identical(self, old self)
  } else {
    @game.first != old @game.first and @game.pegs.is_empty()
  }

  if @game.turn() is not none { return }
  if @game.bands().leader(@game.tokens) is some(winner) { @earlier_winners.push(winner) }
  @game = Game(tokens, @game.first.other())
}
