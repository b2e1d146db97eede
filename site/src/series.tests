import json

import ./layout { print_tokens }
import ./samples { free_play, sample_game, sample_tokens, series_after, without_its_shots }

test "each table is played twice, Red and then Blue start on it, and a tie brings more" {
  var series = Series(print_tokens(0), none, :worn, each(Length.two, Length.four, Length.six))
  for i in 0..10 {
    expect series.game == Game(print_tokens(i - i % 2), if i % 2 == 0 { :red } else { :blue })
    for _ in 0..10 {
      expect not series.next_game([])
      _ = series.shoot(Shot { lane: 0, forward: 1200 })
    }

    expect series.next_game(print_tokens(i + 1))
  }

  expect series.scorecard(is_counted: true).outcomes.size == 10
}

test "nothing is played once the match is won" {
  won = series_after(:four, [(5, 1), (5, 1), (4, 4)])
  var series = copy won
  expect not series.next_game(sample_tokens)
    and series.shoot(Shot { lane: 0, forward: 500 }) is none
  expect series == won
}

test "a game is on the scorecard once, from the end of its count" {
  var series = series_after(:four, [(12, 5), (3, 8)])
  both = [Outcome { first: :red, red: 12, blue: 5 }, Outcome { first: :blue, red: 3, blue: 8 }]
  expect series.scorecard(is_counted: false).outcomes == both[..1]
  expect series.scorecard(is_counted: true).outcomes == both
  expect series.next_game(sample_tokens)
  expect series.scorecard(is_counted: each(false, true)).outcomes == both
}

test "a saved match is refused if it breaks the pairing, or goes on after it was won" {
  saved = json.encode(series_after(:four, [(5, 1), (5, 1), (4, 4)]))
  expect json.try_decode<Series>(saved) is not none
  (right, wrong) = each((`"length":"four"`, `"length":"two"`), (`"first":"blue"`, `"first":"red"`))
  expect json.try_decode<Series>(saved.replace(right, wrong)) is none
}

test "a swap gives both games of a pair the new table, and the second can't be swapped" {
  var series = Series(sample_tokens, Level.shark, :worn, each(Length.two, Length.four, Length.six))
  for i in 0..10 {
    card = series.scorecard(is_counted: true)
    expect series.swap_table(print_tokens(i)) == (i % 2 == 0)
    expect series.game == Game(print_tokens(i - i % 2), if i % 2 == 0 { :red } else { :blue })
    expect series.scorecard(is_counted: true) == card and series.game_number() == i + 1
    for _ in 0..10 {
      _ = series.shoot(Shot { lane: 0, forward: 1200 })
      expect not series.swap_table([])
    }

    expect series.next_game(sample_tokens)
  }
}

test "in Free play Blue's game can be swapped too, and the game before keeps its table" {
  var series = free_play(sample_game(10))
  expect series.next_game(sample_tokens) and series.swap_table(print_tokens(1))
  expect series.game == Game(print_tokens(1), :blue) and series.earlier_games == [sample_game(10)]
}

test "a game that an older page began can't be swapped, though it kept no shots" {
  begun = free_play(without_its_shots(sample_game(1)))
  var series = copy begun
  expect not series.swap_table([]) and series == begun
}
