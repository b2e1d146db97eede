import random

import ./band { Band }
import ./close_call { close_calls }
import ./layout { print_tokens }
import ./model { distance }
import ./samples { at, lively_game }

fn expect_all_plain(bands: Bands, tokens: [Token], longest_stem: F64) {
  all_marks = mark_tokens(bands, tokens)
  labels = place_labels(all_marks)
  for i, token in tokens {
    calls = close_calls(bands, token.center)
    expect labels.filter(label => label.center == token.center).map(label => label.side)
      == calls.filter(call => call.nearest.length() < 12.0).map(call => call.side)

    (center, value) = (Vector.to(token.center), Vector.to(all_marks[i].value_at))
    for label in labels {
      stem = distance(label.place, Vector.to(label.center))
      expect stem < longest_stem and distance(label.place, value) > 42.9
      if label.center != token.center {
        expect distance(label.place, center) > max(54.9, stem + 9.9)
      }
    }
  }

  for i, label in labels {
    expect labels[..i].all(other => distance(label.place, other.place) > 45.9)
  }
}

test "two neighbors on one band have their labels at their far sides" {
  red = Band.around([at(-300, -120), at(300, -120), at(0, 250)])
  tokens = [Token { center: at(-38, -125), value: 2 }, Token { center: at(38, -115), value: -3 }]
  labels = place_labels(mark_tokens(Bands { red, blue: Band.around([]) }, tokens))
  expect labels.map(label => (label.center, label.is_inside, label.place.nearest_point()))
    == [(at(-38, -125), false, at(-76, -125)), (at(38, -115), true, at(76, -115))]
}

test "in a game, each close call has one label, which is by its own token and covers nothing" {
  game = lively_game(each(0..50), 10)
  expect_all_plain(game.bands(), game.tokens, 55.0)
}

// These four are as near to one another as tokens are ever printed.
const huddle = [at(-35, -93), at(35, -93), at(-35, -29), at(35, -29)]

test "that holds where both bands cross the most crowded tokens" {
  set_time_limit(120s)
  seed = each(0..20)
  var rng = random.new(seed)
  others = print_tokens(seed)
    .filter(token => token.center.x.abs() > 128 or not (-183 < token.center.y < 61))
  tokens = huddle.map(center => Token { center, value: -6 }) + others
  for _ in 0..50 {
    expect_all_plain(
      Bands { red: band_across_huddle(edit rng), blue: band_across_huddle(edit rng) },
      tokens,
      80.0,  // A second label may have to go beyond its token's value.
    )
  }
}

// One of its sides all but meets the centers of two of them.
fn band_across_huddle(edit rng: random.Rng) -> Band {
  ends = rng.sample(huddle, 2).map(center => {
    (center.x + rng.between(-8, 8), center.y + rng.between(-8, 8))
  })

  [a, b] = ends else panic("two were chosen")
  beyond = [at(2 * a.0 - b.0, 2 * a.1 - b.1), at(2 * b.0 - a.0, 2 * b.1 - a.1)]
  Band.around(beyond + [at(rng.between(-300, 300), rng.between(-300, 300))])
}
