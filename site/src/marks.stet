// What's drawn on a token once the bands are at rest. It's worked out here once, and the table and
// the labels both go by that.
import ./close_call { CloseCall, close_calls }
import ./point { Point }
import ./scoring { Bands, Token }
import ./side { Side }
import ./value_place { value_place }

// `calls` has one for each band that crosses the token, with the closest first.
pub data Marks { token: Token, calls: List<CloseCall>, value_at: Point }

pub fn Marks.of(bands: Bands, token: Token) -> Marks {
  claim result.token == token
  claim every call in result.calls { call.is_inside == bands.of(call.side).encloses(token.center) }
  claim every side: Side {
    bands.of(side).encloses(result.value_at) == bands.of(side).encloses(token.center)
  }

  calls = close_calls(bands, token.center)
  value_at = value_place(bands, token.center, calls.first())
  Marks { token, calls, value_at }
}

pub fn Marks.is_crossed(self) -> Bool { not @calls.is_empty() }

pub fn mark_tokens(bands: Bands, tokens: [Token]) -> List<Marks> {
  tokens.map(token => Marks.of(bands, token))
}
