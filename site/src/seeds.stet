// Where the page's luck comes from. It's a port so that a test can know what's coming.
pub port Seeds {
  next() -> Int
}

pub data RandomSeeds {}

pub RandomSeeds is Seeds {
  fn next(self) -> Int { Random.below(1_000_000_000) }
}
