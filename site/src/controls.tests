import test_tabs { css, open_tab, wait }

import ./driving { has_peg, open_game, pull_for, slide_to }
import ./samples { sample_game }
import ./side

with test_tabs

test "each player in turn pulls back and lets go" {
  tab = open_game(sample_game(0))
  slide_to(tab, :red, -100.0, 200.0)
  expect tab.is_visible(css(".launcher.blue"))
  slide_to(tab, :blue, -300.0, -50.0)
  expect has_peg(tab, :red, -100, 200) and has_peg(tab, :blue, -300, -50)
}

test "a tap on the deck only moves the peg along the rail" {
  tab = open_tab("/")
  tab.point_at(css("#table"), -600.0, 150.0)
  tab.pointer_down()
  tab.pointer_up()
  expect tab.attribute(css(".launcher.red"), "transform") == "translate(-506.0,150.0)"
}

test "a pull that starts while pegs are sliding isn't the next player's shot" {
  tab = open_game(sample_game(0))
  pull_for(tab, :red, 0.0, 100.0)
  tab.pointer_up()
  pull_for(tab, :blue, 0.0, -100.0)
  wait(3s)
  tab.pointer_up()
  expect tab.count(css(".peg")) == 1 and tab.is_visible(css(".launcher.blue"))
}

test "neither a second finger nor an interrupted touch takes the shot" {
  tab = open_tab("/")
  tab.finger_down(css("#table"), -506.0, 0.0)
  tab.finger_move(css("#table"), -600.0, 0.0)
  tab.finger_down(css("#table"), 0.0, 0.0, finger: 2)
  tab.finger_up(finger: 2)
  expect tab.count(css(".spring")) == 1
  tab.cancel_touch()
  expect tab.count(css(".spring")) == 0 and tab.count(css(".peg")) == 0
}

test "on a phone, Red pulls down to shoot up the screen" {
  tab = open_game(sample_game(0))
  tab.resize(390, 800)
  tab.finger_down(css("#table"), 100.0, 506.0)

  // It pulls straight at first, since until then a sideways move carries the peg along the rail.
  tab.finger_move(css("#table"), 100.0, 576.0)
  tab.finger_move(css("#table"), 110.0, 576.0)
  tab.finger_up()
  wait(3s)
  expect has_peg(tab, :red, -36, 20)
}

test "turning the phone drops a pull, and leaves the peg where it was on the rail" {
  tab = open_tab("/")
  tab.resize(844, 390)
  tab.finger_down(css("#table"), -506.0, 100.0)
  tab.finger_move(css("#table"), -600.0, 100.0)
  expect tab.count(css(".spring")) == 1
  tab.resize(390, 844)
  expect tab.count(css(".spring")) == 0
  tab.finger_up()
  expect tab.count(css(".peg, .spent")) == 0 and tab.is_visible("Swap table")
  expect tab.attribute(css(".launcher.red"), "transform") == "translate(-506.0,100.0)"
}

test "lifting a finger that was pulling in the last match doesn't shoot in the new one" {
  tab = open_game(sample_game(1))
  tab.finger_down(css("#table"), 506.0, 0.0)
  tab.finger_move(css("#table"), 600.0, 0.0)
  tab.click("New match")
  tab.click("Start match")
  tab.finger_up()
  expect tab.count(css(".spent")) == 0
}

type Handling = carried_by_keys | aimed_by_keys | tapped | held | pulled

test "a new match starts with the peg in the middle and no aim, whatever either player was doing" {
  side = each(side.Side.red, side.Side.blue)
  rail = -506.0 * F64(side.forward)
  tab = open_game(sample_game(if side == :red { 0 } else { 1 }))
  handling = each(Handling.all)
  if handling is :carried_by_keys | :aimed_by_keys {
    tab.press("s")
    if handling == :aimed_by_keys { tab.press("up") }
  } else {
    tab.finger_down(css("#table"), rail, 150.0)
    if handling == :pulled { tab.finger_move(css("#table"), 1.2 * rail, 150.0) }
    if handling == :tapped { tab.finger_up() }
  }

  tab.click("New match")
  tab.click("Start match")
  expect tab.attribute(css(".launcher.red"), "transform") == "translate(-506.0,0.0)"
  expect tab.count(css(".guide, .spring, .pulling")) == 0
}
