import ./helpers { at, shot_to }

test "the players take turns until each has slid five pegs" (first: Side, shots: [Shot; 11]) {
  var game = Game([], first)
  for i, shot in shots[..10] {
    side = if i % 2 == 0 { first } else { first.other() }
    expect game.turn() == side and game.pegs_in_hand(side) == 5 - i / 2
    expect game.shoot(shot) is not none
  }

  expect game.turn() is none
  expect game.shoot(shots[10]) is none
}

test "knocking off a corner collapses a rival's band" {
  var game = Game([Token { center: at(-100, 0), value: 5 }], :red)
  for target in [at(-300, -200), at(400, 300), at(-300, 200), at(400, -300), at(100, 0)] {
    _ = game.shoot(shot_to(game.owner(game.pegs.size), target))
  }

  expect game.bands().score(:red, game.tokens) == 5

  _ = game.shoot(Shot { lane: 0, forward: 1400 })
  expect game.survivors(:red) == [at(-300, -200), at(-300, 200)]
  expect game.bands().score(:red, game.tokens) == 0
}
