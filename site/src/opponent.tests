import json
import random
import test_tabs { becomes_true, css, open_tab, wait }

import ./computer { Level }
import ./driving { open_series, pull_for }
import ./fakes { KnownSeeds }
import ./samples { free_play, lively_game }
import ./side { Side }
import ./surface { Surface }

with test_tabs

test "the computer answers each shot to the end, and opens the next game" {
  set_time_limit(120s)
  tab = open_tab("/")
  tab.set_frame_rate(5)
  for (x, y) in [(-350.0, -250.0), (-350.0, 250.0), (200.0, 0.0), (0.0, 180.0), (0.0, -180.0)] {
    expect becomes_true(10s, () => tab.is_visible("Your shot"))
    pull_for(tab, :red, x, y)
    tab.pointer_up()
  }

  expect becomes_true(30s, () => tab.is_visible("final score"))
  expect tab.count(css(".spent")) == 10 and tab.texts(css(".name")) == ["You", "Computer"]

  tab.click("Next game")
  expect tab.is_visible("Computer’s shot")
  expect becomes_true(10s, () => tab.is_visible("Your shot"))
  expect tab.count(css(".blue .spent")) == 1
}

test "a person can't take the computer's shot" {
  tab = open_tab("/")
  pull_for(tab, :red, 0.0, 0.0)
  tab.pointer_up()
  expect becomes_true(5s, () => tab.is_visible("Computer’s shot"))
  pull_for(tab, :blue, 0.0, 100.0)
  tab.pointer_up()
  expect tab.count(css(".blue .spent")) == 0
}

test "a new match drops the shot that the computer was lining up" {
  tab = open_tab("/")
  pull_for(tab, :red, 0.0, 0.0)
  tab.pointer_up()
  expect becomes_true(5s, () => tab.is_visible("Computer’s shot"))
  tab.click("New match")
  tab.click("Start match")
  wait(5s)
  expect tab.is_visible("Your shot") and tab.count(css(".spent")) == 0
}

test "the computer takes its shot behind the scorecard, which stays open" {
  tab = open_tab("/")
  for key in ["right", "space"] { tab.press(key) }
  tab.click("Scorecard")
  expect tab.count(css(".blue .spent")) == 0
  wait(10s)
  expect tab.count(css(".blue .spent")) == 1 and tab.texts(css("footer strong")) == ["Your shot"]
  expect tab.texts(css("dialog h2")) == ["Scorecard"]
}

test "the shark takes its shot" {
  tab = open_tab("/")
  tab.click("New match")
  tab.click(css("#shark"))
  tab.click("Start match")
  for key in ["right", "space"] { tab.press(key) }
  wait(7s)
  expect tab.count(css(".spent")) == 2 and tab.is_visible("Your shot")
}

const fixed_seed = 7

test "the computer plays at the match's level, and its peg drifts as a person's does"
    with Seeds = KnownSeeds { seed: fixed_seed } {
  (level, surface) = (each(Level.all), each(Surface.all))
  var game = lively_game(3, 4)
  expect game.turn() == Side.blue
  tab = open_series(free_play(game, computer: level, surface: surface))
  expect becomes_true(10s, () => tab.is_visible("Your shot"))

  var rng = random.new(fixed_seed)
  _ = game.shoot(surface.disturb(choose_shot(game, :blue, level, surface, fixed_seed), edit rng))
  expect tab.stored(:session, "series")
    == json.encode(free_play(game, computer: level, surface: surface))
}
