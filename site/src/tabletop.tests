import test_tabs { BrowserTab, becomes_true, css, open_tab, wait }

import ./driving { drawn_place, has_peg, open_game, pull_for }
import ./game { Game }
import ./model { is_ringed }
import ./point { Point }
import ./samples { at, exposed_corner, game_after, game_with, sample_game, shot_to }
import ./scoring { Token }
import ./shot { Shot }

with test_tabs

test "the table is printed with prizes and penalties" {
  tab = open_tab("/")
  expect tab.count(css(".prize")) == 16 and tab.count(css(".penalty")) == 8
  expect tab.count(css(".token", text: "+5")) == 2 and tab.count(css(".token", text: "−6")) == 2
}

test "tokens and tints are drawn where the rules have them" {
  tab = open_game(sample_game(6))
  expect tab.attribute(css(".token", text: "−2"), "transform") == "translate(-200.0,50.0)"
  expect tab.texts(css("[transform='translate(-200.0,50.0)'] > .raised")) == ["−2"]
  expect tab.attribute(css(".territory.blue"), "points") == "-100.0,-30.0 300.0,-140.0 300.0,140.0"
}

test "the outlines hold still when the pegs stop" {
  tab = open_game(sample_game(7))
  pull_for(tab, :blue, -420.0, 30.0)
  tab.pointer_up()

  var outlines = List<Text?>()
  while not tab.is_visible("Red’s shot") {
    outlines = Side.all.map(side => tab.attribute(css(".dashes.{side.name}"), "points"))
    wait(50ms)
  }

  expect not has_peg(tab, :red, 100, 30)
  expect outlines == Side.all.map(side => tab.attribute(css(".dashes.{side.name}"), "points"))
}

test "the score holds until the knock that changes it is seen" {
  tab = open_game(game_after(exposed_corner))
  pull_for(tab, :blue, -800.0, 0.0)
  tab.pointer_up()

  // On its way, the sliding peg stretches Blue's own outline over the +1 and the −3.
  expect becomes_true(500ms, () => tab.texts(css(".score")) == ["12", "−2"])
  wait(3s)
  expect tab.texts(css(".red .score")) == ["0"]
}

test "a shared token's value is drawn over the pegs and the bands" {
  tab = open_game(sample_game(10))
  expect tab.texts(css(".band ~ .value > .spoiled")) == ["+9"]
  expect tab.count(css(".raised")) == 6 and tab.count(css(".value ~ :is(.peg, .band)")) == 0
}

test "a close call shows the token's center, says in or out, and moves the value to that side" {
  (y, tag, value_at) = each((-199, "in", -177), (-200, "out", -222), (-220, "", -242))
  tokens = [Token { center: at(-100, y), value: 4 }]
  places = [at(100, -200), at(400, 0), at(-300, -200), at(400, 100), at(-200, 200)]
  tab = open_game(game_after(places, tokens))
  expect tab.attribute(css(".ruling:has(.pin)"), "transform") == "translate(-100.0,{y}.0)"
  expect tab.texts(css(".red > .tag")).join("") == tag and tab.count(css(".token .crossed")) == 1
  expect tab.attribute(css(".value"), "transform") == "translate(-100.0,{value_at}.0)"
}

test "two neighbors on one band each have a label of their own, whichever way up the table is" {
  tokens = [Token { center: at(-38, -125), value: 2 }, Token { center: at(38, -115), value: -3 }]
  var game = Game(tokens, :red)
  for place in [at(300, -120), at(-300, -120), at(0, 250)] {
    _ = game.shoot(shot_to(:red, place))
    _ = game.shoot(Shot { lane: 320, forward: 1200 })
  }

  expect game.survivors(:red).size == 3 and game.survivors(:blue).is_empty()
  tab = open_game(game)
  expect tab.texts(css(".score")) == ["−3", "0"]
  for (stem, place, word) in [
    ("-38.0,-125.0", "-76.0,-125.0", "out"), ("38.0,-115.0", "76.0,-115.0", "in"),
  ] {
    expect tab.texts(css("[transform='translate({place})'] > .tag")) == [word]
    expect tab.count(css(".stem[points='{stem} {place}']")) == 1
  }

  for (width, height) in [(1280, 800), (320, 568)] {
    tab.resize(width, height)
    [out, inside] = tab.bounding_boxes(css(".tag rect")) else panic("there are two labels")
    (prize, penalty) = (tab.bounding_box(css(".prize")), tab.bounding_box(css(".penalty")))
    expect not out.overlaps(inside) and not out.overlaps(penalty) and not inside.overlaps(prize)
  }
}

test "a center on a band is labeled out, and pegs in a line get no label" {
  red = [at(-200, -100), at(200, -100), at(0, 200)]
  blue = [at(300, 0), at(350, 0), at(400, 0)]
  tokens = [
    Token { center: at(0, -100), value: 5 },
    Token { center: at(0, 0), value: 2 },
    Token { center: at(320, 0), value: 3 },
  ]

  tab = open_game(game_with(red, blue, tokens))
  expect tab.is_visible("Red wins by 2") and tab.texts(css(".score")) == ["2", "0"]
  expect tab.texts(css(".tag")) == ["out"] and tab.texts(css(".red > .tag")) == ["out"]
  expect tab.count(css(".stem[points^='0.0,-100.0 ']")) == 1
}

// Where the middle of the table's one value is drawn, to the nearest unit.
fn value_middle(tab: BrowserTab) -> Point {
  drawn_place(tab, ".value").nearest_point() else panic("it's on the board")
}

test "a value stays inside a narrow band that scores it" {
  red = [at(300, 0), at(-300, -30), at(-300, 30)]
  tab = open_game(game_with(red, [], [Token { center: at(180, 0), value: 5 }]))
  expect is_ringed(value_middle(tab), red) and tab.texts(css(".score")) == ["5", "0"]
}

test "a value that both bands cross stays on its center's side of each" {
  red = [at(-408, 123), at(-302, -325), at(-61, -247), at(0, 188), at(-352, 334)]
  blue = [at(-337, -274), at(335, -320), at(174, 272), at(-307, 278)]
  tab = open_game(game_with(red, blue, [Token { center: at(-339, -125), value: -4 }]))
  expect is_ringed(value_middle(tab), red) and not is_ringed(value_middle(tab), blue)
  expect tab.texts(css(".red > .tag")) == ["in"] and tab.texts(css(".blue > .tag")) == ["out"]
  expect tab.texts(css(".score")) == ["−4", "0"]
}
