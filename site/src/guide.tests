import test_tabs { css, wait }

import ./driving { drawn_place, open_game, pull_for }
import ./model { distance }
import ./samples { sample_game }

with test_tabs

test "the guide shows where the peg would stop, and the outline that it would make" {
  tab = open_game(sample_game(4))
  pull_for(tab, :red, 100.0, 30.0)
  expect tab.attribute(css(".phantom"), "transform") == "translate(100.0,30.0)"
  expect tab.attribute(css(".prospect"), "points") == "-300.0,-200.0 100.0,30.0 -300.0,200.0"
}

test "the guide stops at a peg that's in the way" {
  tab = open_game(sample_game(4))
  pull_for(tab, :red, 700.0, 140.0)
  expect tab.attribute(css(".phantom"), "transform") == "translate(248.0,140.0)"
  expect tab.count(css(".rebound")) == 2 and tab.count(css(".prospect")) == 0
}

test "a struck peg's arrow is drawn over the tokens' values" {
  tab = open_game(sample_game(4))
  pull_for(tab, :red, 700.0, 140.0)
  expect tab.count(css(".value ~ .guide .rebound")) == 2 and tab.count(css(".guide ~ .value")) == 0
}

test "the guide warns of a shot that would leave the board" {
  tab = open_game(sample_game(5))
  pull_for(tab, :blue, -600.0, -60.0)
  expect tab.attribute(css(".cross"), "transform") == "translate(-450.5,-60.0)"
}

test "on a worn table, the peg drifts to somewhere inside the ring" {
  tab = open_game(sample_game(0), surface: :worn)
  pull_for(tab, :red, 294.0, 0.0)
  expect tab.attribute(css(".spread"), "r") == "72"
  tab.pointer_up()
  wait(3s)

  expect 0.0 < distance(drawn_place(tab, ".peg"), Vector { x: 294.0 }) <= 73.0
}
