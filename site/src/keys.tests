import test_tabs { css, wait }

import ./driving { has_peg, open_game, pull_for }
import ./fakes { Ear }
import ./samples { at, game_after, sample_game }
import ./side { Side }
import ./speaker { Speaker }

with test_tabs

test "the keys move the same way on the screen for both players" {
  tab = open_game(sample_game(0))
  for key in ["w", "w", "right", "up", "shift+left", "space"] { tab.press(key) }
  wait(3s)
  for key in ["left", "down", "s", "shift+down", "enter"] { tab.press(key) }
  wait(3s)
  expect has_peg(tab, :red, 18, -60) and has_peg(tab, :blue, -20, 42)
}

test "when the table stands up, up is away from Red" {
  tab = open_game(sample_game(0))
  tab.resize(390, 800)
  for key in ["up", "up", "right", "space"] { tab.press(key) }
  wait(3s)
  expect has_peg(tab, :red, 40, 20)
}

test "Space doesn't shoot until there's an aim, or shoot twice" {
  tab = open_game(sample_game(0))
  for key in ["space", "right", "space", "right", "space"] { tab.press(key) }
  wait(3s)
  tab.press("space")
  expect tab.count(css(".spent")) == 1
}

test "Escape abandons a pull" {
  tab = open_game(sample_game(0))
  pull_for(tab, :red, 0.0, 0.0)
  tab.press("escape")
  tab.pointer_up()
  expect tab.count(css(".spent")) == 0
}

test "Tab drops an aim, and spends no peg" {
  tab = open_game(sample_game(0))
  tab.press("right")
  expect tab.count(css(".guide")) == 1
  tab.press("tab")
  expect tab.count(css(".guide, .spent")) == 0 and tab.is_visible("Red’s shot")
}

test "an aim doesn't carry over into a new match" {
  tab = open_game(sample_game(1))
  tab.press("left")
  expect tab.count(css(".guide")) == 1
  tab.click("New match")
  tab.click("Start match")
  expect tab.count(css(".guide")) == 0
}

// Only a peg within 2 of lane 10 passes straight between these two.
test "the keys can send a peg through a narrow gap" {
  tab = open_game(game_after([at(-100, -44), at(-100, 64)]))
  for _ in 0..5 { tab.press("shift+s") }
  for key in ["right", "space"] { tab.press(key) }
  wait(3s)
  expect has_peg(tab, :red, 20, 10)
}

test "the keys can bring the peg to within a unit of any place on the rail" with Speaker = Ear {} {
  set_time_limit(120s)
  side = each(Side.all)
  (key, sign) = each(("w", -1), ("s", 1))
  tab = open_game(sample_game(if side == :red { 0 } else { 1 }))
  for distance in 2..=320 by 2 {
    tab.press("shift+{key}")
    expect tab.attribute(css(".launcher.{side.name}"), "transform")
      == "translate({-506 * side.forward}.0,{distance * sign}.0)"
  }
}
