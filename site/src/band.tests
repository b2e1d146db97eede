import ./samples { at }

test "the band touches only the outermost pegs" {
  band = Band.around([at(50, 50), at(100, 100), at(0, 0), at(0, 100), at(100, 0)])
  expect band.corners() == [at(0, 0), at(100, 0), at(100, 100), at(0, 100)]
}

test "a peg partway along an edge isn't a corner" {
  band = Band.around([at(0, 50), at(0, 0), at(50, 0), at(100, 0), at(0, 100)])
  expect band.corners() == [at(0, 0), at(100, 0), at(0, 100)]
}

test "a point on the band isn't inside it" {
  band = Band.around([at(0, 0), at(100, 0), at(0, 100)])
  expect band.encloses(at(49, 50))
  expect not band.encloses(at(50, 50)) and not band.encloses(at(0, 0))
  expect not band.encloses(at(51, 50))
}

test "the middle of a square is inside, though it's strictly inside no triangle of its pegs" {
  band = Band.around([at(0, 0), at(100, 100), at(100, 0), at(0, 100)])
  expect band.encloses(at(50, 50))
}

test "too few pegs, or pegs in a line, enclose nothing" {
  pegs = [at(0, 0), at(100, 100), at(40, 40), at(-70, -70)]
  expect not Band.around(pegs[..each(0..=4)]).encloses(each(at(0, 0), at(20, 20), at(20, 21)))
}

// A point is outside if some line through it has no peg on one side. Such a line can be turned
// until it meets a peg, so only the lines to the pegs need trying.
fn model_encloses(point: Point, pegs: [Point]) -> Bool {
  others = pegs.filter(peg => peg != point)
  not others.is_empty() and others.all(a => others.any(b => turn(point, a, b) < 0))
}

// On so small a grid, pegs often coincide or line up.
type Crowded = Int where -3 <= it <= 3

test "it agrees with a model on a crowded grid" (places: List<(Crowded, Crowded)>) {
  pegs = places.map(((x, y)) => at(x, y))
  band = Band.around(pegs)
  expect Set.of(band.corners()).size == band.edges.size
  for x in -3..=3 {
    for y in -3..=3 {
      expect band.encloses(at(x, y)) == model_encloses(at(x, y), pegs)
    }
  }
}

test "it agrees with a model anywhere on the board" (pegs: List<Point>, point: Point) {
  expect Band.around(pegs).encloses(point) == model_encloses(point, pegs)
}
