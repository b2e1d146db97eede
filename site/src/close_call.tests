import ./samples { at }

fn calls_at(x: Int, y: Int, blue: List<Point> = []) -> List<CloseCall> {
  red = Band.around([at(-200, -100), at(200, -100), at(200, 100), at(-200, 100)])
  close_calls(Bands { red, blue: Band.around(blue) }, at(x, y))
}

test "a center is called in by a hair, out by a hair, and out if it's exactly on the band" {
  (y, is_inside) = each((99, true), (100, false), (101, false))
  [call] = calls_at(50, y) else panic("there's one call")
  expect call.side == :red and call.is_inside == is_inside
  expect call.away == Vector { y: if is_inside { -1.0 } else { 1.0 } }
  expect call.nearest == Vector { y: F64(100 - y) } and call.along == Vector { x: -1.0 }
}

test "there's a call only where a band crosses the token" {
  expect [72, 73, 127, 128].map(y => calls_at(0, y).size) == [0, 1, 1, 0]
  expect calls_at(240, 100).is_empty()
  expect calls_at(0, 0, blue: [at(-100, 0), at(100, 0)]).is_empty()
}

test "a corner shows both its edges, and each band has its own call" {
  expect calls_at(190, 95).map(call => call.stretches.size) == [2]
  calls = calls_at(0, 90, blue: [at(2, 300), at(2, -300), at(300, 0)])
  expect calls.map(call => (call.side, call.is_inside)) == [(:blue, false), (:red, true)]
}
