import test_tabs { becomes_true, css, wait }

import ./helpers { exposed_corner, game_after, has_peg, open_game, pull_for, sample_game }

with test_tabs

test "tokens and tints are drawn where the rules have them" {
  tab = open_game(sample_game(6))
  expect tab.attribute(css(".token", text: "−2"), "transform") == "translate(-200.0,50.0)"
  expect tab.texts(css("[transform='translate(-200.0,50.0)'] > .raised")) == ["−2"]
  expect tab.attribute(css(".territory.blue"), "points") == "-100.0,-30.0 300.0,-140.0 300.0,140.0"
}

test "the outlines hold still when the pegs stop" {
  tab = open_game(sample_game(7))
  pull_for(tab, :blue, -420.0, 30.0)
  tab.pointer_up()

  var outlines = List<Text?>()
  while not tab.is_visible("Red’s shot") {
    outlines = Side.all.map(side => tab.attribute(css(".dashes.{side.name}"), "points"))
    wait(50ms)
  }

  expect not has_peg(tab, :red, 100, 30)
  expect outlines == Side.all.map(side => tab.attribute(css(".dashes.{side.name}"), "points"))
}

test "the score holds until the knock that changes it is seen" {
  tab = open_game(game_after(exposed_corner))
  pull_for(tab, :blue, -800.0, 0.0)
  tab.pointer_up()

  // On its way, the sliding peg stretches Blue's own outline over the +1 and the −3.
  expect becomes_true(500ms, () => tab.texts(css(".score")) == ["12", "−2"])
  wait(3s)
  expect tab.texts(css(".red .score")) == ["0"]
}

test "a shared token's value is drawn over the pegs and the bands" {
  tab = open_game(sample_game(10))
  expect tab.texts(css(".band ~ .value > .spoiled")) == ["+9"]
  expect tab.count(css(".raised")) == 6 and tab.count(css(".value ~ :is(.peg, .band)")) == 0
}
