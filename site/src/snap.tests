import ./point { Point }

test "a closing band never catches on a peg that's inside the others" (
  pegs: [Point; 5],
  openness: u8,
) {
  band = Band.around(pegs)
  for place in closing(band, F64(openness) / 255.0) {
    expect not pegs.any(peg => band.encloses(peg) and Vector.to(peg) == place)
  }
}

test "a band with no pegs shrinks to nothing" {
  expect closing(Band.around([]), 0.0).all(place => place.length() == 0.0)
  expect band_path(Band.around([]), caught_at) == ""
}
