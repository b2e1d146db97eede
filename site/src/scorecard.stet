// The results of a match so far, and what they come to.
import json { Json }

import ./game { Game }
import ./side { Side }

// `games` is how many were chosen. A match can end sooner, or grow.
pub table Length | title: Str  | games: Int? {
  two            | "2 games"   | 2
  four           | "4 games"   | 4
  six            | "6 games"   | 6
  free           | "Free play" | none
}

pub Length is Json

// The result of one game. That of a whole match is a Victory.
pub data Outcome { first: Side, red: Int, blue: Int }

pub fn Outcome.of(game: Game) -> Outcome {
  claim result.first == game.first
  claim every side: Side { result.score(side) == game.bands().score(side, game.tokens) }

  bands = game.bands()
  Outcome {
    first: game.first,
    red: bands.score(:red, game.tokens),
    blue: bands.score(:blue, game.tokens),
  }
}

pub fn Outcome.score(self, side: Side) -> Int {
  if side == :red { @red } else { @blue }
}

// This is none for a draw.
pub fn Outcome.winner(self) -> Side? {
  claim every side: Side { (result == side) == (@score(side) > @score(side.other())) }

  if @red == @blue { return none }
  if @red > @blue { Side.red } else { Side.blue }
}

// How many points the winner won by. It's 0 for a draw.
pub fn Outcome.margin(self) -> Int {
  claim if @winner() is some(side) { result == @score(side) - @score(side.other()) }
  claim (result == 0) == (@winner() is none)

  (@red - @blue).abs()
}

// `earlier_winners` won the games that an older page kept no scores for.
pub data Scorecard { length: Length, earlier_winners: List<Side> = [], outcomes: List<Outcome> }

pub fn Scorecard.earlier_wins(self, side: Side) -> Int {
  claim result == @earlier_winners.count_of(side)

  @earlier_winners.count(winner => winner == side)
}

pub fn Scorecard.wins(self, side: Side) -> Int {
  claim result
    == @earlier_winners.count_of(side)
      + @outcomes.count(outcome => outcome.score(side) > outcome.score(side.other()))

  @earlier_wins(side) + @outcomes.count(outcome => outcome.winner() == side)
}

// A saved match is checked by its totals as it's read, so they mustn't be able to overflow.
pub fn Scorecard.total(self, side: Side) -> i128 {
  claim result == @outcomes.sum(outcome => outcome.score(side))

  @outcomes.sum(outcome => i128(outcome.score(side)))
}

// How many games the match has, now that it has grown as far as it's had to. It's none in Free
// play.
pub fn Scorecard.planned_games(self) -> Int? {
  spec played = @outcomes.size
  spec is_level = @wins(:red) == @wins(:blue) and @total(:red) == @total(:blue)
  claim (result is none) == (@length == :free)
  claim if result is some(games) and @length.games is some(chosen) {
    if played < chosen {
      games == chosen
    } else if played % 2 == 1 {
      games == played + 1
    } else {
      games == played + if is_level { 2 } else { 0 }
    }
  }

  games = max(try @length.games, @outcomes.size + @outcomes.size % 2)
  if @has_just_grown() { games + 2 } else { games }
}

// The latest game was to be the last, but left both the wins and the totals level.
pub fn Scorecard.has_just_grown(self) -> Bool {
  chosen = @length.games else return false
  @outcomes.size >= chosen
    and @outcomes.size % 2 == 0
    and @wins(:red) == @wins(:blue)
    and @total(:red) == @total(:blue)
}

pub type Grounds = wins | points

// Who won a whole match, and how.
pub data Victory { winner: Side, grounds: Grounds }

// This is none for as long as the match goes on.
pub fn Scorecard.victory(self) -> Victory? {
  claim every side: Side {
    (result == Victory { winner: side, grounds: :wins })
      == (@planned_games() is some(games)
        and @wins(side) - @wins(side.other()) > games - @outcomes.size)
  }

  claim every side: Side {
    (result == Victory { winner: side, grounds: :points })
      == (@planned_games() == @outcomes.size
        and @wins(side) == @wins(side.other())
        and @total(side) > @total(side.other()))
  }

  // Nobody loses a match in which they've won more games, and nobody loses on points before they've
  // had every game that was chosen, and as many last shots as their rival.
  claim if result is some(won) { @wins(won.winner) >= @wins(won.winner.other()) }
  claim if result is some(won) and won.grounds == :points {
    @outcomes.size % 2 == 0 and @length.games is some(chosen) and @outcomes.size >= chosen
  }

  // A match is never left with no winner and no game to play.
  claim if result is none and @planned_games() is some(games) { games > @outcomes.size }

  games_left = (try @planned_games()) - @outcomes.size
  lead = @wins(:red) - @wins(:blue)
  if lead.abs() > games_left {
    return Victory { winner: if lead > 0 { :red } else { :blue }, grounds: :wins }
  }

  if games_left > 0 { return none }
  Victory { winner: if @total(:red) > @total(:blue) { :red } else { :blue }, grounds: :points }
}
