import random

import ./band { Band }
import ./marks { Marks }
import ./model { is_ringed }
import ./samples { at, lively_game }
import ./scoring { Token }

fn expect_by_its_center(red: [Point], blue: [Point], center: Point) {
  bands = Bands { red: Band.around(red), blue: Band.around(blue) }
  place = Marks.of(bands, Token { center, value: 1 }).value_at
  expect (center, is_ringed(place, red), is_ringed(place, blue))
    == (center, is_ringed(center, red), is_ringed(center, blue))
  expect F64(place.x - center.x).hypot(F64(place.y - center.y)) < 23.0
}

test "in a game, each value is by its token, and inside just the bands that its center is" {
  game = lively_game(each(0..50), 10)
  for token in game.tokens {
    expect_by_its_center(game.survivors(:red), game.survivors(:blue), token.center)
  }
}

test "that holds for bands that are narrow or tiny, and at the edge of the board" {
  var rng = random.new(each(0..20))
  for _ in 0..50 {
    center = if rng.below(5) == 0 { at(440, -345) } else { at(0, 0) }
    expect_by_its_center(pegs_near(center, edit rng), pegs_near(center, edit rng), center)
  }
}

fn pegs_near(center: Point, edit rng: random.Rng) -> List<Point> {
  spreads = rng.sample([2, 10, 30, 60, 300], 2)
  List
    .filled_by(5, _ => {
      Point.on_board(
        center.x + rng.between(-spreads[0], spreads[0]),
        center.y + rng.between(-spreads[1], spreads[1]),
      )
    })
    .filter_map(peg => peg)
}
