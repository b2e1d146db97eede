// What the page says.

// A token's value, which always has its sign.
pub fn signed(value: Int) -> Text {
  if value > 0 { "+{value}" } else { points(value) }
}

pub fn points(value: Int) -> Text {
  if value < 0 { "−{-value}" } else { "{value}" }
}

expect [signed(3), signed(-4), signed(0), points(3)] == ["+3", "−4", "0", "3"]
