import json
import test_tabs { css, open_blank_tab, open_tab, wait }

import ./driving { has_peg, open_game, open_series, pull_for, saved_series, slide_to }
import ./samples { at, free_play, game_after, sample_game, sample_tokens, ten_places }

with test_tabs

test "reloading keeps a table that hasn't been played on" {
  tab = open_tab("/")
  before = tab.texts(css(".token"))
  tab.reload()
  expect tab.texts(css(".token")) == before
}

test "reloading in the middle of a slide doesn't take the shot back" {
  tab = open_game(sample_game(2))
  pull_for(tab, :red, 0.0, 100.0)
  tab.pointer_up()
  tab.reload()
  expect has_peg(tab, :red, 0, 100) and has_peg(tab, :blue, 300, -140)
  expect tab.is_visible(css(".launcher.blue"))
}

test "a save that can't be read gives a new game" {
  tab = open_blank_tab()
  tab.store(:session, "series", `{"game": 3}`)
  tab.visit("/")
  expect tab.count(css(".token")) == 24
}

test "a save with an eleventh peg, a place off the board or too high a value gives a new game" {
  (right, wrong) =
    each((`"pegs":[`, `"pegs":[null,`), (`"x":-300`, `"x":-451`), (`"value":9`, `"value":10`))

  text = json.encode(free_play(sample_game(10), surface: :worn))
  tab = open_blank_tab()
  tab.store(:session, "series", text.replace(right, wrong))
  tab.visit("/")
  expect tab.count(css(".token")) == 24 and tab.count(css(".peg")) == 0
}

test "after the last shot, the bands snap around the outermost pegs" {
  tab = open_game(sample_game(9))
  expect tab.is_visible("This is the last shot. Then the bands snap.")
    and tab.count(css(".band")) == 0
  slide_to(tab, :blue, 100.0, 300.0)
  wait(10s)
  expect tab.attribute(css(".red .rubber"), "d")
    == "M -300.0,-200.0 20.0,-310.0 100.0,30.0 -300.0,200.0 Z"
  expect tab.attribute(css(".blue .rubber"), "d")
    == "M -100.0,-30.0 300.0,-140.0 300.0,140.0 100.0,300.0 Z"

  slide_to(tab, :red, -400.0, 0.0)
  expect tab.count(css(".peg")) == 10
}

test "the same table again swaps who starts, and the win is counted once" {
  tab = open_game(sample_game(10))
  before = tab.texts(css(".token"))
  tab.reload()
  expect tab.texts(css(".red .wins")) == ["1 win"]
  tab.click("Same table again")
  expect tab.texts(css(".wins")) == ["1 win"] and tab.texts(css(".red .wins")) == ["1 win"]
  expect tab.is_visible("Blue’s shot") and tab.texts(css(".token")) == before
  expect tab.count(css(".peg")) == 0 and tab.count(css(".band")) == 0
}

test "a game adds a win to its winner's earlier ones, and a draw adds none" {
  upside_down = sample_tokens.map(token => Token { ..token, value: -token.value })
  (tokens, red, blue) = each(
    (sample_tokens, "4 wins", "1 win"),
    (upside_down, "3 wins", "2 wins"),
    (List<Token>(), "3 wins", "1 win"),
  )

  tab = open_series(free_play(game_after(ten_places, tokens), earlier_winners: [
    :red, :blue, :red, :red,
  ]))

  expect tab.texts(css(".wins")) == [red, blue]
  tab.click("Next table")
  expect tab.texts(css(".wins")) == [red, blue]
  tab.reload()
  expect tab.texts(css(".wins")) == [red, blue] and tab.is_visible("Blue’s shot")
}

test "on a worn table, the pegs drift from where they're aimed" {
  tab = open_game(sample_game(0), surface: :worn)
  aims = [at(200, -250), at(-200, -80), at(200, 80), at(-200, 250)]
  for id, aim in aims {
    slide_to(tab, if id % 2 == 0 { :red } else { :blue }, F64(aim.x), F64(aim.y))
  }

  after = saved_series(tab)
  misses = List.filled_by(aims.size, id => {
    peg = after.game.pegs[id] else panic("a peg was lost")
    F64(peg.x - aims[id].x).hypot(F64(peg.y - aims[id].y))
  })

  // Each was sent 706, and 9% of that is about 64.
  expect misses.all(miss => miss < 65.0) and misses.any(miss => miss > 20.0)
}

test "another tab has a match of its own" {
  first = open_game(sample_game(4))
  second = open_tab("/")
  expect second.count(css(".peg")) == 0
  first.reload()
  expect first.count(css(".peg")) == 4
}

test "the next table is a fresh one" {
  tab = open_game(sample_game(10))
  tab.click("Next table")
  expect tab.count(css(".token")) == 24 and tab.texts(css(".score")) == ["0", "0"]
}
