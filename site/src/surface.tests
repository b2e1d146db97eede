test "a shot misses by no more than its spread, give or take rounding" (
  raw: Shot,
  seed: Int,
  surface: Surface,
) {
  aimed = Shot.nearest(raw.lane, raw.travel())
  var rng = random.new(seed)
  taken = surface.disturb(aimed, edit rng)
  expect taken.lane == aimed.lane
  expect (taken.travel() - aimed.travel()).length() <= surface.spread(aimed) + 3.0
}

// A shot at full stretch can be a little longer than the limit, since its parts are rounded.
test "on a polished table, every shot goes exactly where it's aimed" (raw: Shot, seed: Int) {
  aimed = Shot.nearest(raw.lane, raw.travel())
  var rng = random.new(seed)
  expect Surface.polished.disturb(aimed, edit rng) == aimed
}

test "a polished table doesn't shorten a shot at full stretch" {
  aimed = Shot { lane: 0, forward: 251, sideways: 1174 }
  var rng = random.new(0)
  expect Surface.polished.disturb(aimed, edit rng) == aimed
}

test "on a worn table, shots miss by up to 9% of their distance, to every side" {
  forward = each(200, 1000)
  var rng = random.new(1)
  misses = List.filled_by(2000, _ => {
    taken = Surface.worn.disturb(Shot { lane: 0, forward }, edit rng)
    Vector { x: F64(taken.forward - forward), y: F64(taken.sideways) }
  })

  limit = F64(forward) * 9.0 / 100.0
  expect misses.all(miss => miss.length() < limit + 0.71)
  for eighth in 0..8 {
    expect misses.any(miss => miss.dot(Vector.at_angle(tau * F64(eighth) / 8.0)) > 0.9 * limit)
  }
}
