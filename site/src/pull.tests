fn pull_along(path: [(F64, F64)]) -> Pull {
  places = path.map(((x, y)) => Vector { x, y })
  var pull = Pull(places[0], 77)
  for place in places { pull.move_to(place) }
  pull
}

test "the peg goes the opposite way to the pull" {
  expect pull_along([(-506.0, 100.0), (-576.0, 110.0)]).shot()
    == Shot { lane: 100, forward: 470, sideways: -80 }
}

test "a pull on the board is finer, and leaves the peg in its lane" {
  expect pull_along([(0.0, 100.0), (-70.0, 110.0)]).shot()
    == Shot { lane: 77, forward: 270, sideways: -40 }
}

test "a wild pull stays on the rail, and has no more than full power" {
  expect pull_along([(-506.0, 390.0), (-9000.0, 390.0)]).shot() == Shot { lane: 320, forward: 1200 }
}

test "a tap, a push and a pull that's taken back aren't shots" {
  expect pull_along([(-506.0, 0.0)]).shot() is none
  expect pull_along([(-506.0, 0.0), (-200.0, 0.0)]).shot() is none
  expect pull_along([(-506.0, 0.0), (-650.0, 30.0), (-510.0, 5.0)]).shot() is none
}

test "an unsteady hand can carry the peg along the rail without shooting it" {
  pull = pull_along(List.filled_by(31, i => (-506.0 - 3.0 * F64(i), 10.0 * F64(i))))
  expect pull.lane == 300 and pull.shot() is none
}

test "a quick sweep along the rail doesn't shoot the peg either" {
  pull = pull_along([(-506.0, 0.0), (-536.0, 100.0), (-566.0, 200.0), (-596.0, 300.0)])
  expect pull.shot() is none and pull.lane == 300
}

type Stroke = Int where -320 <= it <= 320
type Reports = Int where 1 <= it <= 40

// A fast hand, or a slow screen, reports the same stroke in fewer and longer moves.
test "whether a stroke from the rail is a shot depends on its shape, and not on its speed" (
  back: Stroke,
  along: Stroke,
  reports: Reports,
) {
  // The half keeps it off the very border between the two.
  (x, y) = (F64(back) + 0.5, F64(along))
  pull = pull_along(List.filled_by(reports + 1, i => {
    share = F64(i) / F64(reports)
    (-506.0 - x * share, y * share)
  }))

  is_shot = x - 0.4 * y.abs() > 20.0
  expect (pull.shot() is not none) == is_shot
  expect is_shot or pull.lane == along
}
