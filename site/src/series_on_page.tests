// How a match goes from game to game and is won, as a person meets it on the page.
import test_tabs { css, open_tab, wait }

import ./computer { Level }
import ./driving { caption, open_game, open_series, ring_quarter, saved_series }
import ./samples { free_play, game_after, sample_game, sample_tokens, series_after, ten_places }
import ./scoring { Token }
import ./series { Series }

with test_tabs

test "a first visit gets two games" {
  expect open_tab("/").texts(css(".which-game")) == ["Game 1 of 2"]
}

test "the second game of a pair has the same table, and Blue starts it" {
  tab = open_series(series_after(:two, [(12, 5)]))
  before = tab.texts(css(".token"))
  expect caption(tab) == ["Red wins by 7", "Next game"] and tab.is_visible("Game 1 of 2")
  tab.click("Next game")
  expect tab.is_visible("Game 2 of 2") and tab.is_visible("Blue’s shot")
  expect tab.texts(css(".token")) == before and tab.count(css(".peg")) == 0
}

test "a match is won on points, and a rematch starts afresh" {
  tab = open_series(series_after(:two, [(12, 5), (3, 8)]))
  expect caption(tab) == ["Red wins the match", "On points, 15 to 13", "Rematch"]
  expect tab.texts(css(".wins")) == ["1 win", "1 win"]
  tab.click("Rematch")
  expect tab.is_visible("Game 1 of 2") and tab.is_visible("Red’s shot")
  expect tab.count(css(".token")) == 24 and tab.count(css(".wins, .peg")) == 0
}

test "a match goes on while the other player could draw level" {
  tab = open_series(series_after(:four, [(5, 1), (6, 1)]))
  expect caption(tab) == ["Red wins by 5", "Next game"]
  tab.click("Next game")
  expect tab.is_visible("Game 3 of 4") and tab.is_visible("Red’s shot")
  expect tab.count(css(".token")) == 24
}

test "a match that's won early has no more games, even after a reload" {
  tab = open_series(series_after(:four, [(5, 1), (6, 1), (4, 4)]))
  for _ in 0..2 {
    expect caption(tab) == ["Red wins the match", "On wins, 2 to 0", "Rematch"]
    expect tab.is_visible("Game 3 of 4")
    tab.reload()
  }
}

test "more wins take the match from a higher total" {
  tab = open_series(series_after(:four, [(1, 0), (2, 1), (0, 20), (3, 3)]))
  expect caption(tab) == ["Red wins the match", "On wins, 2 to 1", "Rematch"]
}

test "a level match grows by two games on a new table" {
  tab = open_series(series_after(:two, [(7, 4), (-2, 1)]))
  expect caption(tab) == ["Blue wins by 3", "All level, so two more games", "Next game"]
  tab.click("Next game")
  expect tab.is_visible("Game 3 of 4") and tab.count(css(".token")) == 24
}

test "a match of draws grows a second time" {
  series = series_after(:two, List.filled(4, (5, 5)), last_shots: 9)
  tab = open_series(series)
  ring_quarter(tab, series.game, 9)
  wait(10s)
  expect tab.is_visible("Game 4 of 6")
  expect caption(tab) == ["It’s a draw", "All level, so two more games", "Next game"]
  tab.click("Next game")
  expect tab.is_visible("Game 5 of 6") and tab.is_visible("Red’s shot")
  expect tab.is_visible("Swap table")
  tab.click("Scorecard")
  expect tab.count(css("tbody tr")) == 4 and tab.count(css("td", text: "Draw")) == 4
  expect tab.texts(css(".standings dd")) == ["0 wins", "Total 20", "0 wins", "Total 20"]
}

test "a match that has grown is played out, and its rematch has the chosen length" {
  scores = [(7, 4), (-2, 1), (0, 6), (9, 2)]
  expect caption(open_series(series_after(:two, scores[..3]))) == ["Blue wins by 6", "Next game"]
  tab = open_series(series_after(:two, scores))
  expect caption(tab) == ["Red wins the match", "On points, 14 to 13", "Rematch"]
  expect tab.is_visible("Game 4 of 4")
  tab.click("Rematch")
  expect tab.is_visible("Game 1 of 2")
}

test "a rematch keeps the opponent and the surface" {
  tab = open_series(series_after(:four, [(0, 1), (-3, -2), (0, 4)], computer: Level.shark))
  expect caption(tab) == ["Computer wins the match", "On wins, 3 to 0", "Rematch"]
  tab.click("Rematch")
  saved = saved_series(tab)
  expect saved == Series(saved.game.tokens, Level.shark, :polished, :four)
}

test "the same table again swaps who starts, and the win is counted once" {
  tab = open_game(sample_game(10))
  before = tab.texts(css(".token"))
  tab.reload()
  expect tab.texts(css(".red .wins")) == ["1 win"]
  tab.click("Same table again")
  expect tab.texts(css(".wins")) == ["1 win"] and tab.texts(css(".red .wins")) == ["1 win"]
  expect tab.is_visible("Blue’s shot") and tab.texts(css(".token")) == before
  expect tab.count(css(".peg")) == 0 and tab.count(css(".band")) == 0
}

test "a game adds a win to its winner's earlier ones, and a draw adds none" {
  upside_down = sample_tokens.map(token => Token { ..token, value: -token.value })
  (tokens, red, blue) = each(
    (sample_tokens, "4 wins", "1 win"),
    (upside_down, "3 wins", "2 wins"),
    (List<Token>(), "3 wins", "1 win"),
  )

  tab = open_series(free_play(game_after(ten_places, tokens), earlier_winners: [
    :red, :blue, :red, :red,
  ]))

  expect tab.texts(css(".wins")) == [red, blue]
  tab.click("Next table")
  expect tab.texts(css(".wins")) == [red, blue]
  tab.reload()
  expect tab.texts(css(".wins")) == [red, blue] and tab.is_visible("Blue’s shot")
}

test "the next table is a fresh one" {
  tab = open_game(sample_game(10))
  tab.click("Next table")
  expect tab.count(css(".token")) == 24 and tab.texts(css(".score")) == ["0", "0"]
}
