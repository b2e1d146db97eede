import ./samples { at, exposed_corner, game_after }

test "the players take turns until each has slid five pegs" (first: Side, shots: [Shot; 11]) {
  var game = Game([], first)
  for i, shot in shots[..10] {
    side = if i % 2 == 0 { first } else { first.other() }
    expect game.turn() == side and game.pegs_in_hand(side) == 5 - i / 2
    expect game.shoot(shot) is not none
  }

  expect game.turn() is none
  expect game.shoot(shots[10]) is none
}

test "knocking off a corner collapses a rival's band" {
  var game = game_after(exposed_corner)
  expect game.bands().score(:red, game.tokens) == 12

  _ = game.shoot(Shot { lane: 0, forward: 1200 })
  expect game.survivors(:red) == [at(100, -200), at(100, 200)]
  expect game.bands().score(:red, game.tokens) == 0
}
