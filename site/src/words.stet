// What the page says.
import ./game { Game, pegs_each }
import ./replay { Replay }
import ./scorecard { Scorecard, Victory }
import ./series { Series }
import ./side { Side }

// A token's value, which always has its sign.
pub fn signed(value: Int) -> Text {
  if value > 0 { "+{value}" } else { points(value) }
}

pub fn points(value: i128) -> Text {
  if value < 0 { "−{-value}" } else { "{value}" }
}

expect [signed(3), signed(-4), signed(0), points(3)] == ["+3", "−4", "0", "3"]

pub fn name(series: Series, side: Side) -> Text {
  if series.computer is none { return side.title }
  if series.is_computer(side) { "Computer" } else { "You" }
}

pub fn whose_shot(series: Series, side: Side) -> Text {
  if is_solo_player(series, side) { "Your shot" } else { "{name(series, side)}’s shot" }
}

pub fn game_won(series: Series, side: Side, margin: Int) -> Text {
  "{wins(series, side)} by {margin}"
}

pub fn series_won(series: Series, won: Victory) -> Text { "{wins(series, won.winner)} the match" }

fn wins(series: Series, side: Side) -> Text {
  verb = if is_solo_player(series, side) { "win" } else { "wins" }
  "{name(series, side)} {verb}"
}

pub fn grounds(card: Scorecard, won: Victory) -> Text {
  (winner, loser) = (won.winner, won.winner.other())
  match won.grounds {
    :wins => "On wins, {card.wins(winner)} to {card.wins(loser)}"
    :points => "On points, {points(card.total(winner))} to {points(card.total(loser))}"
  }
}

pub fn replay_step(series: Series, replay: Replay) -> Text {
  side = replay.shooter() else return "The empty table"
  who = if is_solo_player(series, side) { "you" } else { name(series, side) }
  "Shot {replay.step()} of {2 * pegs_each}, by {who}"
}

pub fn earlier_wins(series: Series, card: Scorecard) -> Text {
  each_side = Side.all.map(side => "{name(series, side)} {card.earlier_wins(side)}")
  "Earlier wins: {each_side.join(", ")}"
}

pub fn which_game(card: Scorecard, number: Int) -> Text {
  games = card.planned_games() else return "Free play, game {number}"
  "Game {number} of {games}"
}

fn is_solo_player(series: Series, side: Side) -> Bool { series.is_computer(side.other()) }

// The most useful thing to tell the player whose shot it is.
pub fn advice(game: Game, side: Side) -> Str {
  in_hand = game.pegs_in_hand(side)
  on_board = game.survivors(side).size
  if in_hand == pegs_each {
    return "A band will snap around your five pegs. Surround the gold, and leave out the black."
  }

  if on_board + in_hand < 3 {
    return "You can’t make a band now, but you can still spoil theirs."
  }

  if game.pegs_in_hand(side.other()) == 0 { return "This is the last shot. Then the bands snap." }
  if on_board < 3 { return "It takes three pegs to enclose anything." }
  "Reach for more prizes, or knock out one of their corners."
}
