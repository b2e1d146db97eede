test "a table is the same from both ends" (seed: Int) {
  tokens = print_tokens(seed)
  expect tokens.count(token => token.value > 0) == 16
    and tokens.count(token => token.value < 0) == 8
  for token in tokens {
    expect tokens.has(Token { ..token, center: Point { x: -token.center.x, y: -token.center.y } })
  }
}

test "tokens keep clear of each other and of the gutter" (seed: Int) {
  centers = print_tokens(seed).map(token => token.center)
  for i, a in centers {
    expect a.x.abs() <= 350 and a.y.abs() <= 275
    for b in centers[..i] {
      expect F64(a.x - b.x).hypot(F64(a.y - b.y)) > F64(2 * token_radius)
    }
  }
}

expect print_tokens(1) != print_tokens(2)
