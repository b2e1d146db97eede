fn pull_along(path: [(F64, F64)]) -> Pull {
  places = path.map(((x, y)) => Vector { x, y })
  var pull = Pull(places[0], 77)
  for place in places { pull.move_to(place) }
  pull
}

test "the peg goes the opposite way to the pull" {
  expect pull_along([(-506.0, 100.0), (-576.0, 110.0)]).shot()
    == Shot { lane: 100, forward: 470, sideways: -80 }
}

test "a pull on the board is finer, and leaves the peg in its lane" {
  expect pull_along([(0.0, 100.0), (-70.0, 110.0)]).shot()
    == Shot { lane: 77, forward: 270, sideways: -40 }
}

test "a wild pull stays on the rail, and has no more than full power" {
  expect pull_along([(-506.0, 390.0), (-9000.0, 390.0)]).shot() == Shot { lane: 320, forward: 1200 }
}

test "a tap, a push and a pull that's taken back aren't shots" {
  expect pull_along([(-506.0, 0.0)]).shot() is none
  expect pull_along([(-506.0, 0.0), (-200.0, 0.0)]).shot() is none
  expect pull_along([(-506.0, 0.0), (-650.0, 30.0), (-510.0, 5.0)]).shot() is none
}

test "an unsteady hand can carry the peg along the rail without shooting it" {
  pull = pull_along(List.filled_by(31, i => (-506.0 - 3.0 * F64(i), 10.0 * F64(i))))
  expect pull.lane == 300 and pull.shot() is none
}

test "a quick sweep along the rail doesn't shoot the peg either" {
  pull = pull_along([(-506.0, 0.0), (-536.0, 100.0), (-566.0, 200.0), (-596.0, 300.0)])
  expect pull.shot() is none and pull.lane == 300
}
