import ./computer { Level }
import ./samples { free_play, sample_game }
import ./shot { Shot }

test "a solo player is spoken to, and everyone else is named" {
  solo = free_play(sample_game(0), computer: Level.shark)
  expect game_won(solo, :red, 3) == "You win by 3"
  expect game_won(solo, :blue, 3) == "Computer wins by 3"
  expect game_won(free_play(sample_game(0)), :blue, 3) == "Blue wins by 3"
}

test "a player is told that a band is out of reach only once three pegs are lost" {
  var game = sample_game(0)
  lost_each = each(2, 3)
  for _ in 0..2 * lost_each { _ = game.shoot(Shot { lane: 0, forward: 1200 }) }
  expect advice(game, :red).starts_with("You can’t make a band") == (lost_each == 3)
}

test "only the tenth shot is called the last" {
  expect advice(sample_game(8), :red).starts_with("Reach for more")
  expect advice(sample_game(9), :blue).starts_with("This is the last shot")
}
