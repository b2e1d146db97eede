// Swapping the table, as a person meets it on the page.
import test_tabs { BrowserTab, becomes_true, css, open_tab, wait }

import ./computer { Level, choose_shot }
import ./driving { open_game, open_replay, open_series, pull_for, ring_quarter, saved_series }
import ./fakes { KnownSeeds }
import ./game { Game }
import ./layout { print_tokens }
import ./model { model_haul }
import ./samples { at, free_play, sample_game, series_after }
import ./scoring { Token }
import ./seeds { Seeds }
import ./series { Series }
import ./side { Side }
import ./words

with test_tabs

// Whether these tokens are drawn, each in its place, and no others.
fn shows(tab: BrowserTab, tokens: [Token]) -> Bool {
  tab.count(css(".token")) == tokens.size and tokens.all(token => {
    place = "translate({token.center.x}.0,{token.center.y}.0)"
    tab.texts(css(".token[transform='{place}']")) == [words.signed(token.value)]
  })
}

test "each press gives a new table for the same game, and a reload shows the last" {
  tab = open_tab("/")
  var seen: List<List<Token>> = [saved_series(tab).game.tokens]
  for _ in 0..3 {
    tab.click("Swap table")
    tokens = saved_series(tab).game.tokens
    expect not seen.has(tokens) and tokens.size == 24 and shows(tab, tokens)
    expect tokens.all(token => {
      tokens.has(Token { ..token, center: at(-token.center.x, -token.center.y) })
    })

    seen.push(tokens)
  }

  for _ in 0..2 {
    expect shows(tab, seen[3]) and saved_series(tab) == Series(seen[3], Level.regular, :worn, :two)
    expect tab.is_visible("Game 1 of 2") and tab.is_visible("Your shot")
    expect tab.count(css(".hand i")) == 10 and tab.count(css(".spent")) == 0
    tab.click("Scorecard")
    expect tab.is_visible("Each game is listed here once it’s been counted.")
    tab.reload()
  }
}

test "a swap in game 3 leaves the scorecard and the earlier replays as they were" {
  set_time_limit(120s)
  series = series_after(:four, [(12, 5), (3, 8)])
  tab = open_series(series)
  tab.click("Next game")
  before = saved_series(tab).game.tokens
  tab.click("Swap table")
  expect tab.count(css(".token")) == 24 and not shows(tab, before)
  expect tab.is_visible("Game 3 of 4") and tab.is_visible("Red’s shot")
  tab.click("Scorecard")
  expect tab.texts(css(".standings dd")) == ["1 win", "Total 15", "1 win", "Total 13"]
  tab.click("Close")
  expect saved_series(tab).earlier_games == series.finished_games(is_counted: true)
  for (number, red, blue) in [(1, "12", "5"), (2, "3", "8")] {
    open_replay(tab, number)
    for _ in 0..10 { tab.press("right") }
    wait(3s)
    expect shows(tab, series.game.tokens) and tab.texts(css(".score")) == [red, blue]
  }
}

test "the second game of a pair has no swap" {
  tab = open_series(series_after(:four, [(12, 5)]))
  tab.click("Next game")
  for _ in 0..2 {
    expect tab.is_visible("Blue’s shot") and not tab.is_visible("Swap table")
    tab.reload()
  }
}

test "the computer lines up again, and takes one shot, which it chose for the new table"
    with Seeds = KnownSeeds { seed: 1 } {
  tab = open_series(free_play(sample_game(10), computer: Level.regular))
  tab.click("Next table")
  expect becomes_true(2s, () => tab.count(css(".spring")) == 1)
  wait(each(0ms, 600ms))
  Seeds.change_to(2)
  tab.click("Swap table")
  expect tab.is_visible("Computer’s shot") and tab.count(css(".spring")) == 0
  wait(1s)
  expect tab.count(css(".spent")) == 0
  wait(1m)
  expect tab.is_visible("Your shot") and not tab.is_visible("Swap table")

  plan = choose_shot(Game(print_tokens(2), :blue), :blue, :regular, :polished, 2)
  expect plan != choose_shot(Game(print_tokens(1), :blue), :blue, :regular, :polished, 2)
  game = saved_series(tab).game
  expect game.tokens == print_tokens(2) and game.shots == [plan]
}

test "an aim from the keys is dropped, and no peg is spent" {
  tab = open_game(sample_game(0))
  for key in ["s", "right", "up"] { tab.press(key) }
  expect tab.count(css(".guide")) == 1
  match each("mouse", "enter", "space") {
    "mouse" => tab.click("Swap table")
    key => tab.press_in("Swap table", key)
  }

  wait(3s)
  expect tab.count(css(".token")) == 24 and tab.count(css(".guide, .spring, .spent")) == 0
  expect tab.is_visible("Red’s shot")
  expect tab.attribute(css(".launcher.red"), "transform") == "translate(-506.0,0.0)"
}

test "lifting a finger that was pulling before a swap doesn't shoot" {
  tab = open_game(sample_game(0))
  tab.finger_down(css("#table"), -506.0, 0.0)
  tab.finger_move(css("#table"), -600.0, 0.0)
  expect tab.count(css(".spring")) == 1
  tab.click("Swap table")
  tab.finger_up()
  expect tab.count(css(".token")) == 24 and tab.count(css(".spring, .spent")) == 0
}

test "quick presses all count, by mouse, touch or keys"
    with Seeds = KnownSeeds { seed: 1, step: 1 } {
  tab = open_series(free_play(sample_game(0)), is_touched: true)
  tab.double_click("Swap table")
  for _ in 0..2 { tab.tap("Swap table") }
  tab.focus(css("#table"))
  for key in ["tab", "enter", "space"] { tab.press(key) }
  expect shows(tab, print_tokens(6)) and tab.is_focused("Swap table")

  // The keys go on to the table from there.
  for key in ["right", "space"] { tab.press(key) }
  expect shows(tab, print_tokens(6)) and tab.count(css(".spent")) == 1
}

test "a double click on the button that was there before doesn't swap the table" {
  tab = open_series(free_play(sample_game(10)))
  (width, height) = each((320, 568), (568, 280), (1280, 800))
  tab.resize(width, height)
  tab.double_click("Same table again")
  open_replay(tab, 1)
  tab.double_click("Close replay")
  expect tab.is_visible("Swap table") and shows(tab, sample_game(0).tokens)
}

test "it's too late from the moment that the first shot is let go, even if it's lost" {
  tab = open_tab("/")
  for name in ["New match", css("#friend"), "Start match"] { tab.click(name) }
  pull_for(tab, :red, 690.0, 0.0)
  expect tab.is_visible("Swap table")
  tab.pointer_up()
  expect not becomes_true(5s, () => tab.is_visible("Swap table"))
  expect saved_series(tab).game.pegs == [none]
  tab.reload()
  expect tab.is_visible("Blue’s shot") and not tab.is_visible("Swap table")
}

test "a replay shows the table that was played, and there's no swap while it's open" {
  set_time_limit(120s)
  tab = open_game(sample_game(0))
  tab.click("Swap table")
  swapped = saved_series(tab).game
  for id in 0..10 { ring_quarter(tab, swapped, id) }
  wait(10s)
  scores = Side.all.map(side => words.points(model_haul(saved_series(tab).game, side).sum()))
  expect swapped.tokens.size == 24 and scores != ["0", "0"]
  for is_next_begun in [false, true] {
    if is_next_begun { tab.click("Next table") }
    tab.click("Scorecard")
    expect tab.texts(css("td b"))[..2] == scores
    tab.click("Replay game 1")
    expect shows(tab, swapped.tokens) and not tab.is_visible("Swap table")
    for _ in 0..10 { tab.press("right") }
    wait(3s)
    expect tab.texts(css(".score")) == scores and not tab.is_visible("Swap table")
    tab.click("Close replay")
    expect tab.is_visible("Swap table") == is_next_begun
  }
}
