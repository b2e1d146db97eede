// A match: a run of games between the same two players.
//
// The page and the comments say "match", but every name in the code says "series", since `match` is
// one of Stet's keywords.
import json { Json }

import ./computer { Level }
import ./game { Game }
import ./scorecard { Length, Outcome, Scorecard, Victory }
import ./scoring { Token }
import ./shot { Shot }
import ./side { Side }
import ./slide { Slide }
import ./surface { Surface }

// If there's a computer, it plays Blue. A match that an older page saved has no length and no
// `earlier_games`, and only such a match has `earlier_winners`.
pub type Series {
  pub readonly game: Game,
  pub readonly computer: Level? = none,
  pub readonly surface: Surface,
  pub readonly length: Length = :free,
  pub readonly earlier_games: List<Game> = [],
  pub readonly earlier_winners: List<Side> = [],
}
  claim every earlier in @earlier_games { earlier.turn() is none }
  claim @length == :free or @earlier_winners.is_empty()
  // Each table is played twice running, and Red and then Blue start on it.
  claim @length == :free or is_paired(@game, @earlier_games)
  claim @length == :free
    or every i, earlier in @earlier_games { is_paired(earlier, @earlier_games[..i]) }
  // No game is played once the match is won.
  claim @length == :free or every played in 0..=@earlier_games.size {
    victory_after(@length, @earlier_games[..played]) is none
  }

pub Series is Json

// The claims above check the code by this, so it counts the games for itself.
fn is_paired(game: Game, before: [Game]) -> Bool {
  if before.size % 2 == 0 { return game.first == :red }
  game.first == :blue and game.tokens == before[before.size - 1].tokens
}

fn victory_after(length: Length, games: [Game]) -> Victory? {
  Scorecard { length, outcomes: games.map(Outcome.of) }.victory()
}

pub fn Series.new(
  take tokens: List<Token>,
  computer: Level?,
  surface: Surface,
  length: Length,
) -> Series {
  claim result.computer == computer and result.surface == surface and result.length == length
  claim result.game == Game(old tokens, :red)
  claim result.earlier_games.is_empty() and result.earlier_winners.is_empty()

  Series { game: Game(tokens, :red), computer, surface, length }
}

pub fn Series.shoot(edit self, shot: Shot) -> Slide? {
  claim identical(self, Series { ..old self, game: @game })
  claim if old @game.turn() is none {
    result is none and identical(self, old self)
  } else {
    result is not none and @game.shots == old @game.shots + [shot]
  }

  @game.shoot(shot)
}

// The last shot is an advantage, so the players take turns to have it. The second game of a pair
// keeps its table, and any other is played on `tokens`.
pub fn Series.next_game(edit self, take tokens: List<Token>) -> Bool {
  spec card = old @scorecard(is_counted: true)
  spec keeps_table = old @length != :free and old @earlier_games.size % 2 == 0
  claim result == (old @game.turn() is none and card.victory() is none)
  claim if result {
    @game.first != old @game.first
      and @game.pegs.is_empty()
      and @game.shots.is_empty()
      and @game.tokens == if keeps_table { old @game.tokens } else { old tokens }
  } else {
    identical(self, old self)
  }

  claim @computer == old @computer and @surface == old @surface and @length == old @length

  // The game that's over is kept as it was, and counts neither twice nor not at all.
  claim if result { @earlier_games == old @earlier_games + [old @game] }
  claim every is_counted: Bool { not result or @scorecard(is_counted) == card }

  if @game.turn() is not none or @victory(is_counted: true) is not none { return false }
  next = Game(if @is_first_of_pair() { @game.tokens } else { tokens }, @game.first.other())
  @earlier_games.push(replace(edit @game, next))
  true
}

// The second game of a pair can't be swapped, since the first has been played on its table.
pub fn Series.can_swap_table(self) -> Bool {
  spec has_had_no_shot = every side: Side { @game.pegs_in_hand(side) == 5 }
  claim result == (has_had_no_shot and (@length == :free or @game_number() % 2 == 1))

  @game.pegs.is_empty() and (@length == :free or @is_first_of_pair())
}

// Whether the game on the table is the first of the two that it gets. Free play has no pairs.
fn Series.is_first_of_pair(self) -> Bool { @length != :free and @earlier_games.size % 2 == 0 }

pub fn Series.swap_table(edit self, take tokens: List<Token>) -> Bool {
  claim result == old @can_swap_table()
  claim if result { @game.tokens == old tokens } else { identical(self, old self) }

  // Nothing changes but the tokens of a game that has had no shot.
  claim identical(self, Series { ..old self, game: @game })
  claim @game.first == old @game.first and @game.pegs == old @game.pegs
  claim @game.shots == old @game.shots
  claim @game.pegs.is_empty() or @game == old @game

  // It's never counted as a game, a win or a turn, and never uses up the chance of another.
  claim every is_counted: Bool { @scorecard(is_counted) == (old self).scorecard(is_counted) }
  claim @game_number() == old @game_number() and @game.turn() == old @game.turn()
  claim @can_swap_table() == result

  if not @can_swap_table() { return false }
  @game.replace_tokens(tokens)
  true
}

// This has the game on the table only once it's over, and its count is too.
pub fn Series.finished_games(self, is_counted: Bool) -> List<Game> {
  if is_counted and @game.turn() is none { @earlier_games + [@game] } else { @earlier_games }
}

pub fn Series.scorecard(self, is_counted: Bool) -> Scorecard {
  spec earlier = @earlier_games.map(Outcome.of)
  claim result.length == @length and result.earlier_winners == @earlier_winners
  claim result.outcomes
    == if is_counted and @game.turn() is none { earlier + [Outcome.of(@game)] } else { earlier }

  // A line's replay is of the game that's in the same place here.
  claim result.outcomes == @finished_games(is_counted).map(Outcome.of)

  Scorecard {
    length: @length,
    earlier_winners: @earlier_winners,
    outcomes: @finished_games(is_counted).map(Outcome.of),
  }
}

pub fn Series.victory(self, is_counted: Bool) -> Victory? {
  claim result == @scorecard(is_counted).victory()

  // The match has no winner before its deciding game has been counted.
  claim if result is not none { is_counted and @game.turn() is none }

  victory_after(@length, @finished_games(is_counted))
}

pub fn Series.has_had_a_shot(self) -> Bool {
  not (@game.pegs.is_empty() and @earlier_games.is_empty() and @earlier_winners.is_empty())
}

// The first game is number 1.
pub fn Series.game_number(self) -> Int { @earlier_games.size + 1 }

pub fn Series.is_computer(self, side: Side) -> Bool { @computer is not none and side == :blue }
