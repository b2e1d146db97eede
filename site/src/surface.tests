test "a shot misses by no more than its spread, give or take rounding" (
  raw: Shot,
  seed: Int,
  surface: Surface,
) {
  aimed = Shot.nearest(raw.lane, raw.travel())
  var rng = random.new(seed)
  taken = surface.disturb(aimed, edit rng)
  expect taken.lane == aimed.lane
  expect (taken.travel() - aimed.travel()).length() <= surface.spread(aimed) + 3.0
}
