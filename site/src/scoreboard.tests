import test_tabs { BrowserTab, becomes_true, css, wait }

import ./driving { open_game, pull_for, slide_to }
import ./game { Game }
import ./model { model_haul }
import ./samples { exposed_corner, game_after, lively_game, sample_game }
import ./shot { Shot }

with test_tabs

test "the third peg makes an outline, which marks its tokens and scores them" {
  tab = open_game(sample_game(4))
  expect tab.texts(css(".score")) == ["0", "0"]
  expect tab.is_visible("It takes three pegs to enclose anything.")

  slide_to(tab, :red, 100.0, 30.0)
  expect tab.attribute(css(".dashes.red"), "points") == "-300.0,-200.0 100.0,30.0 -300.0,200.0"
  expect tab.texts(css(".token.red")) == ["+5", "−2", "+9"]
  expect tab.texts(css(".score")) == ["12", "0"]
  expect tab.name_of(css(".red .hand")) == "2 pegs left" and tab.count(css(".blue .spent")) == 2
  expect tab.is_visible("Blue’s shot")
}

test "a token in both outlines is struck out, and scores for neither" {
  tab = open_game(sample_game(6))
  expect tab.texts(css(".token.shared")) == ["+9"] and tab.texts(css(".token.blue")) == ["+1", "−3"]
  expect tab.texts(css(".score")) == ["3", "−2"]
}

test "knocking a corner off the board takes its score away" {
  tab = open_game(game_after(exposed_corner))
  expect tab.texts(css(".red .score")) == ["12"]
  slide_to(tab, :blue, -800.0, 0.0)
  expect tab.count(css(".peg.red")) == 2 and tab.count(css(".token.red")) == 0
  expect tab.texts(css(".red .score")) == ["0"]
}

test "the tokens are counted from nothing, and only then is there a winner" {
  tab = open_game(sample_game(9))
  slide_to(tab, :blue, 100.0, 300.0)
  expect tab.is_visible("Snap!") and tab.texts(css(".score")) == ["0", "0"]
  expect becomes_true(5s, () => tab.texts(css(".score")) == ["−2", "1"])
  expect tab.count(css(".winning")) == 0

  expect becomes_true(5s, () => tab.is_visible("Red wins by 12"))
  expect tab.texts(css(".score")) == ["10", "−2"]
  expect tab.texts(css(".receipt.red text")) == ["Red", "Prizes", "+12", "Penalties", "−2", "10"]
  expect tab.texts(css(".receipt.blue text")) == ["Blue", "Prizes", "+1", "Penalties", "−3", "−2"]
  expect tab.count(css(".red .winning")) == 1 and tab.count(css(".blue .winning")) == 0
}

test "the last slide's running score doesn't give the result away" {
  tab = open_game(sample_game(9))
  pull_for(tab, :blue, 100.0, 300.0)
  tab.pointer_up()
  expect tab.is_visible("last shot")
  while not tab.is_visible("Snap!") {
    expect tab.texts(css(".score")) == ["?", "?"]
    wait(100ms)
  }
}

fn numbers(tab: BrowserTab, selector: Str) -> List<Int> {
  tab.texts(css(selector)).map(text => text.replace("−", "-").to_int() else panic("not a number"))
}

fn expect_final_figures(tab: BrowserTab, game: Game) {
  for side in Side.all {
    haul = model_haul(game, side)
    lead = haul.sum() - model_haul(game, side.other()).sum()
    expect numbers(tab, ".token.{side.name}") == haul
    expect numbers(tab, ".{side.name} .score") == [haul.sum()]
    expect numbers(tab, ".{side.name} .total") == [haul.sum()]
    expect numbers(tab, ".{side.name} .amount")
      == [haul.filter(value => value > 0).sum(), haul.filter(value => value < 0).sum()]
    expect tab.count(css(".{side.name} .winning, .{side.name} .wins"))
      == if lead > 0 { 2 } else { 0 }
    if lead > 0 { expect tab.is_visible("{side.title} wins by {lead}") }
    expect tab.is_visible("It’s a draw") == (lead == 0)
  }
}

test "the final figures agree with a model" {
  game = lively_game(each(0..20), 10)
  expect_final_figures(open_game(game), game)
}

test "the count pays each token once, in a step of its own, and ends on the final figures" {
  set_time_limit(120s)
  var game = lively_game(each(0..4), 9)
  tab = open_game(game)

  // The first arrow key aims down the middle, and goes 20 past the opening reach.
  side = game.owner(9)
  for key in [if side == :red { "right" } else { "left" }, "space"] { tab.press(key) }
  _ = game.shoot(Shot { lane: 0, forward: 526 })
  expect becomes_true(10s, () => tab.count(css(".receipt")) == 2)

  var paid = 0
  while not tab.is_visible("final score") {
    now_paid = tab.count(css(".token.red, .token.blue"))
    expect now_paid == paid or now_paid == paid + 1
    paid = now_paid
    sums = Side.all.map(owner => numbers(tab, ".token.{owner.name}").sum())
    expect numbers(tab, ".score") == sums and numbers(tab, ".total") == sums
    wait(100ms)
  }

  expect paid == Side.all.sum(owner => model_haul(game, owner).size) and paid > 0
  expect_final_figures(tab, game)
}

test "a game in which every peg is lost is a draw" {
  var game = sample_game(0)
  for _ in 0..9 { _ = game.shoot(Shot { lane: 0, forward: 1200 }) }
  tab = open_game(game)
  slide_to(tab, :blue, -800.0, 0.0)
  expect becomes_true(10s, () => tab.is_visible("It’s a draw"))
  expect tab.texts(css(".total")) == ["0", "0"] and tab.count(css(".winning")) == 0
}
