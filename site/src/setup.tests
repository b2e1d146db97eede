import test_tabs { css, open_tab, wait }

import ./driving { has_peg, open_game, open_series, pull_for, saved_series, slide_to, tab_to }
import ./samples { free_play, sample_game, series_after }

with test_tabs

const warning = "Starting a new match drops this one and its scorecard."

test "two friends can play on a polished table, even after a reload" {
  tab = open_tab("/")
  tab.click("New match")
  tab.click(css("#friend"))
  tab.click(css("#polished"))
  tab.click("Start match")
  tab.reload()
  slide_to(tab, :red, 400.0, 100.0)
  wait(5s)
  expect has_peg(tab, :red, 400, 100) and tab.is_visible("Blue’s shot")
}

test "backing out of the dialog changes nothing" {
  tab = open_game(sample_game(4))
  tab.click("New match")
  tab.click(css("#shark"))
  tab.click("Keep playing")
  expect tab.count(css(".peg")) == 4 and tab.is_visible("Red’s shot")
  tab.click("New match")
  expect tab.is_checked(css("#friend"))
}

test "a new match cuts short the slide, the snap or the count" {
  tab = open_game(sample_game(9))
  pull_for(tab, :blue, 100.0, 300.0)
  tab.pointer_up()
  wait(each(300ms, 3s, 5s))
  tab.click("New match")
  tab.click("Start match")
  wait(10s)
  expect tab.is_visible("Red’s shot") and tab.count(css(".peg, .band, .receipt, .wins")) == 0
}

test "a new match has the chosen computer and table, and none of the last one's wins" {
  (level, surface) = (each(Level.all), each(Surface.all))
  tab = open_series(free_play(sample_game(10), surface: :worn, earlier_winners: [:blue]))
  expect tab.texts(css(".wins")) == ["1 win", "1 win"]
  tab.click("New match")
  tab.click(css("#{level.name}"))
  tab.click(css("#{surface.name}"))
  tab.click("Start match")

  saved = saved_series(tab)
  expect saved.computer == level and saved.surface == surface
  expect tab.count(css(".wins")) == 0
}

test "a new match has the chosen length, even after a reload" {
  (id, shown) = each(
    ("two", "Game 1 of 2"),
    ("four", "Game 1 of 4"),
    ("six", "Game 1 of 6"),
    ("free", "Free play, game 1"),
  )

  tab = open_tab("/")
  tab.click("New match")
  tab.click(css("#{id}"))
  tab.click("Start match")
  tab.reload()
  expect tab.texts(css(".which-game")) == [shown]
  tab.click("New match")
  expect tab.is_checked(css("#{id}"))
}

test "Enter twice on New match keeps the match, and the dialog says what a new one would drop" {
  tab = open_series(series_after(:two, [(5, 0), (0, 0)], last_shots: 0))
  before = tab.stored(:session, "series")
  tab.press_in("New match", "enter")
  tab.press("enter")
  expect tab.stored(:session, "series") == before and tab.is_visible(warning)

  tab_to(tab, "Start match")
  tab.press("enter")
  expect tab.is_visible("Game 1 of 2")
  tab.click("Scorecard")
  expect tab.is_visible("Each game is listed here once it’s been counted.")
}

test "of every key on every control in the dialog, only a press of Start match starts a match" {
  set_time_limit(120s)
  key = each("enter", "shift+enter", "space", "escape", "left", "down")
  tab = open_series(series_after(:two, [(5, 0), (0, 0)], last_shots: 1))
  for place in 0..6 {
    before = tab.stored(:session, "series")
    tab.press_in("New match", "enter")
    for _ in 0..place { tab.press("tab") }
    is_pressed = tab.is_focused("Start match") and key is "enter" | "shift+enter" | "space"
    tab.press(key)
    expect (place, tab.stored(:session, "series") != before) == (place, is_pressed)
    if tab.count(css("dialog")) > 0 { tab.press("escape") }
  }
}

test "the dialog warns just when the match has had a shot" {
  (series, is_warned) = each(
    (series_after(:two, [(0, 0)], last_shots: 0), false),
    (series_after(:two, [(0, 0)], last_shots: 1), true),
    (series_after(:two, [(5, 0), (0, 0)], last_shots: 0), true),
    (series_after(:two, [(5, 0), (5, 0)]), true),
    (free_play(sample_game(0), earlier_winners: [:blue]), true),
  )

  tab = open_series(series)
  tab.click("New match")
  expect tab.is_visible(warning) == is_warned
}
