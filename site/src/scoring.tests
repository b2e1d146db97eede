import ./point { X }
import ./samples { at, game_with }
import ./scorecard { Outcome }

fn square(left: X, right: X) -> List<Point> {
  [at(left, -50), at(right, -50), at(right, 50), at(left, 50)]
}

const tokens = [
  Token { center: at(-99, 0), value: 5 },
  Token { center: at(-60, 0), value: -2 },
  Token { center: at(0, 0), value: 9 },
  Token { center: at(60, 0), value: -4 },
  Token { center: at(101, 0), value: 7 },
]

test "a token scores in full, and only for a band that has it alone" {
  game = game_with(square(-100, 20), square(-20, 100), tokens)
  bands = game.bands()
  expect tokens.map(token => bands.fate(token))
    == [:held(:red), :held(:red), :shared, :held(:blue), :free]
  expect bands.score(:red, tokens) == 3 and bands.score(:blue, tokens) == -4
  expect Outcome.of(game).winner() == Side.red
}

test "enclosing nothing beats enclosing a penalty" {
  expect Outcome.of(game_with(square(40, 80), [], tokens)).winner() == Side.blue
}

test "two bands in the same place draw" {
  expect Outcome.of(game_with(square(-100, 20), square(-100, 20), tokens)).winner() is none
}
