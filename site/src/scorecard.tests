fn card_after(length: Length, scores: [(Int, Int)]) -> Scorecard {
  outcomes = List.filled_by(scores.size, i => {
    Outcome { first: Side.all[i % 2], red: scores[i].0, blue: scores[i].1 }
  })

  Scorecard { length, outcomes }
}

const red_on_wins = Victory { winner: :red, grounds: :wins }
const red_on_points = Victory { winner: :red, grounds: :points }

test "level wins are settled by the totals" {
  card = card_after(:two, [(12, 5), (3, 8)])
  expect Side.all.map(side => (card.wins(side), card.total(side))) == [(1, 15), (1, 13)]
  expect card.victory() == red_on_points
}

test "a match ends once the lead is more than the games left, and a draw uses one up" {
  expect card_after(:four, [(5, 1), (5, 1)]).victory() is none
  expect card_after(:four, [(5, 1), (5, 1), (4, 4)]).victory() == red_on_wins
}

test "wins come before points" {
  card = card_after(:four, [(1, 0), (2, 1), (0, 20), (3, 3)])
  expect Side.all.map(side => (card.wins(side), card.total(side))) == [(2, 6), (1, 24)]
  expect card.victory() == red_on_wins
}

test "a match that's level on both grows by two games" {
  scores = [(7, 4), (-2, 1), (0, 6), (9, 2)]
  cards = List.filled_by(5, played => card_after(:two, scores[..played]))
  expect cards.map(card => card.planned_games()) == [2, 2, 4, 4, 4]
  expect cards.map(card => card.victory()) == [none, none, none, none, red_on_points]
}

test "Free play never ends" {
  card = card_after(:free, List.filled(each(0..9), (9, 0)))
  expect card.victory() is none and card.planned_games() is none
}

// Plays every way that the match could go on, beside a model that follows the rules game by game.
fn expect_model(length: Length, scores: [(Int, Int)], games_so_far: Int) {
  lead = scores.count(((red, blue)) => red > blue) - scores.count(((red, blue)) => blue > red)
  margin = scores.sum(((red, blue)) => red - blue)
  var games = games_so_far, victory: Victory? = none
  if lead > games - scores.size {
    victory = red_on_wins
  } else if -lead > games - scores.size {
    victory = Victory { winner: :blue, grounds: :wins }
  } else if scores.size == games {
    if margin > 0 { victory = red_on_points }
    if margin < 0 { victory = Victory { winner: :blue, grounds: :points } }
    if margin == 0 { games += 2 }
  }

  card = card_after(length, scores)
  expect (scores, card.planned_games(), card.victory()) == (scores, games, victory)
  if victory is not none or scores.size == 8 { return }
  for next in [(1, 0), (-1, -3), (2, 2), (-1, 0), (1, 3)] {
    expect_model(length, scores + [next], games)
  }
}

test "every small match agrees with a model" {
  (length, games) = each((Length.two, 2), (Length.four, 4), (Length.six, 6))
  expect_model(length, [], games)
}
