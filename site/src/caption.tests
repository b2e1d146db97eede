import random
import test_tabs { BrowserTab, css, open_tab, role, wait }

import ./computer { Level }
import ./driving { open_replay, open_series, saved_series, tab_to }
import ./samples { match_after }
import ./scorecard { Length }
import ./series { Series }

with test_tabs

fn caption(tab: BrowserTab) -> List<Text> {
  tab.texts(css("footer strong, footer span, footer button"))
}

test "a first visit gets two games" {
  expect open_tab("/").texts(css(".which-game")) == ["Game 1 of 2"]
}

test "the second game of a pair has the same table, and Blue starts it" {
  tab = open_series(match_after(:two, [(12, 5)]))
  before = tab.texts(css(".token"))
  expect caption(tab) == ["Red wins by 7", "Next game"] and tab.is_visible("Game 1 of 2")
  tab.click("Next game")
  expect tab.is_visible("Game 2 of 2") and tab.is_visible("Blue’s shot")
  expect tab.texts(css(".token")) == before and tab.count(css(".peg")) == 0
}

test "a match is won on points, and a rematch starts afresh" {
  tab = open_series(match_after(:two, [(12, 5), (3, 8)]))
  expect caption(tab) == ["Red wins the match", "On points, 15 to 13", "Rematch"]
  expect tab.texts(css(".wins")) == ["1 win", "1 win"]
  tab.click("Rematch")
  expect tab.is_visible("Game 1 of 2") and tab.is_visible("Red’s shot")
  expect tab.count(css(".token")) == 24 and tab.count(css(".wins, .peg")) == 0
}

test "a match goes on while the other player could draw level" {
  tab = open_series(match_after(:four, [(5, 1), (6, 1)]))
  expect caption(tab) == ["Red wins by 5", "Next game"]
  tab.click("Next game")
  expect tab.is_visible("Game 3 of 4") and tab.is_visible("Red’s shot")
  expect tab.count(css(".token")) == 24
}

test "a match that's won early has no more games, even after a reload" {
  tab = open_series(match_after(:four, [(5, 1), (6, 1), (4, 4)]))
  for _ in 0..2 {
    expect caption(tab) == ["Red wins the match", "On wins, 2 to 0", "Rematch"]
    expect tab.is_visible("Game 3 of 4")
    tab.reload()
  }
}

test "more wins take the match from a higher total" {
  tab = open_series(match_after(:four, [(1, 0), (2, 1), (0, 20), (3, 3)]))
  expect caption(tab) == ["Red wins the match", "On wins, 2 to 1", "Rematch"]
}

test "a level match grows by two games on a new table" {
  tab = open_series(match_after(:two, [(7, 4), (-2, 1)]))
  expect caption(tab) == ["Blue wins by 3", "All level, so two more games", "Next game"]
  tab.click("Next game")
  expect tab.is_visible("Game 3 of 4") and tab.count(css(".token")) == 24
}

test "a match that has grown is played out, and its rematch has the chosen length" {
  scores = [(7, 4), (-2, 1), (0, 6), (9, 2)]
  expect caption(open_series(match_after(:two, scores[..3]))) == ["Blue wins by 6", "Next game"]
  tab = open_series(match_after(:two, scores))
  expect caption(tab) == ["Red wins the match", "On points, 14 to 13", "Rematch"]
  expect tab.is_visible("Game 4 of 4")
  tab.click("Rematch")
  expect tab.is_visible("Game 1 of 2")
}

test "a rematch keeps the opponent and the surface" {
  tab = open_series(match_after(:four, [(0, 1), (-3, -2), (0, 4)], computer: Level.shark))
  expect caption(tab) == ["Computer wins the match", "On wins, 3 to 0", "Rematch"]
  tab.click("Rematch")
  saved = saved_series(tab)
  expect saved == Series(saved.game.tokens, Level.shark, :polished, :four)
}

fn expect_keys_to_keep_the_win(tab: BrowserTab) {
  for key in ["space", "enter"] { tab.press(key) }
  expect caption(tab) == ["Red wins the match", "On wins, 2 to 0", "Rematch"]
  tab.click("Scorecard")
  expect tab.count(css("button.replay")) == 2
  tab.click("Close")
}

test "one Space too many doesn't start a rematch, but Tab and then Space or Enter does" {
  set_time_limit(120s)
  tab = open_series(match_after(:two, [(5, 0), (4, 1)], last_shots: 9))
  for key in ["right", "space"] { tab.press(key) }
  wait(10s)
  expect_keys_to_keep_the_win(tab)
  tab.reload()
  expect_keys_to_keep_the_win(tab)
  open_replay(tab, 1)
  tab.press("escape")
  expect_keys_to_keep_the_win(tab)

  tab_to(tab, "Rematch")
  tab.press(each("space", "enter"))
  expect tab.is_visible("Game 1 of 2")
  tab.click("Scorecard")
  expect tab.is_visible("Each game is listed here once it’s been counted.")
}

test "Next game and Next table take the focus, since they lose nothing" {
  (length, name) = each((Length.two, "Next game"), (Length.free, "Next table"))
  expect open_series(match_after(length, [(5, 0)])).is_focused(name)
}

// All that a person might do at the end of a match, short of going to Rematch or Start match.
type Fidget =
  | space
  | enter
  | escape
  | left
  | pause
  | reload
  | replay
  | scorecard
  | help
  | new_match
  | mute
  | dismiss

fn fidget(tab: BrowserTab, step: Fidget) {
  if step is :space | :enter | :escape | :left { return tab.press(step.name) }
  if step == :pause { return wait(10s) }
  if step == :reload { return tab.reload() }
  if tab.count(css("dialog")) > 0 { tab.press("escape") }
  match step {
    :replay => open_replay(tab, 1)
    :scorecard => tab.click(role(:button, "Scorecard"))
    :help => tab.click(role(:button, "How to play"))
    :new_match => tab.click("New match")
    :mute => tab.click("Mute")
    else => {
      tab.set_storage_full(true)
      tab.click("Mute")
      if tab.is_visible("Dismiss") { tab.press_in("Dismiss", "space") }
      tab.set_storage_full(false)
    }
  }
}

test "Rematch never takes the focus, and a won match stays, whatever else is done" {
  set_time_limit(120s)
  var rng = random.new(each(0..6))
  tab = open_series(match_after(:two, [(5, 0), (4, 1)], last_shots: 9))
  for key in ["right", "space"] { tab.press(key) }
  won = tab.stored(:session, "series")
  for _ in 0..3 {
    for step in rng.sample(Fidget.all, Fidget.all.size) {
      fidget(tab, step)
      expect (step, tab.count(css("button:focus", text: "Rematch"))) == (step, 0)
      expect tab.stored(:session, "series") == won
    }
  }
}
