// Prints a table with prizes and penalties.
import random

import ./point { Point }
import ./scoring { Token, Value }

pub const token_radius = 28

// Half of the board is a grid of cells, and a token strays only so far from the middle of its own.
// That keeps tokens apart, and leaves room for a peg between them and the gutter.
const column_middles = [64, 192, 320]
const row_middles = [-244, -122, 0, 122, 244]
const stray = 29

// The stakes are higher toward the edges, so reaching far pays more and risks more.
const inner_values: List<Value> = [2, 1, 1, 1, -2, -3]
const outer_values: List<Value> = [5, 3, 3, 2, -4, -6]

// Each token has a twin straight across the middle, so the table looks the same from both ends.
pub fn print_tokens(seed: Int) -> List<Token> {
  claim result.size == 24
  claim every token in result { result.has(twin(token)) }

  var rng = random.new(seed)
  values = rng.sample(inner_values, inner_values.size) + rng.sample(outer_values, outer_values.size)
  places = scatter(edit rng, values.size).sorted_by(place => place.x * place.x + place.y * place.y)

  var tokens = List<Token>()
  for i, center in places {
    tokens.push(Token { center, value: values[i] })
    tokens.push(Token { center: Point { x: -center.x, y: -center.y }, value: values[i] })
  }

  tokens
}

spec fn twin(token: Token) -> Token {
  Token { ..token, center: Point { x: -token.center.x, y: -token.center.y } }
}

fn scatter(edit rng: random.Rng, count: Size) -> List<Point> {
  var places = List<Point>()
  for x in column_middles {
    for y in row_middles {
      places.push(Point { x: x + rng.between(-stray, stray), y: y + rng.between(-stray, stray) })
    }
  }

  rng.sample(places, count)
}
