import random
import test_tabs { BrowserTab, css, role, wait }

import ./driving { caption, open_replay, open_series, tab_to }
import ./samples { series_after }
import ./scorecard { Length }

with test_tabs

fn expect_keys_to_keep_the_win(tab: BrowserTab) {
  for key in ["space", "enter"] { tab.press(key) }
  expect caption(tab) == ["Red wins the match", "On wins, 2 to 0", "Rematch"]
  tab.click("Scorecard")
  expect tab.count(css("button.replay")) == 2
  tab.click("Close")
}

test "one Space too many doesn't start a rematch, but Tab and then Space or Enter does" {
  set_time_limit(120s)
  tab = open_series(series_after(:two, [(5, 0), (4, 1)], last_shots: 9))
  for key in ["right", "space"] { tab.press(key) }
  wait(10s)
  expect_keys_to_keep_the_win(tab)
  tab.reload()
  expect_keys_to_keep_the_win(tab)
  open_replay(tab, 1)
  tab.press("escape")
  expect_keys_to_keep_the_win(tab)

  tab_to(tab, "Rematch")
  tab.press(each("space", "enter"))
  expect tab.is_visible("Game 1 of 2")
  tab.click("Scorecard")
  expect tab.is_visible("Each game is listed here once it’s been counted.")
}

test "Next game and Next table take the focus, since they lose nothing" {
  (length, name) = each((Length.two, "Next game"), (Length.free, "Next table"))
  expect open_series(series_after(length, [(5, 0)])).is_focused(name)
}

// All that a person might do at the end of a match, short of going to Rematch or Start match.
type Fidget =
  | space
  | enter
  | escape
  | left
  | pause
  | reload
  | replay
  | scorecard
  | help
  | new_match
  | mute
  | dismiss

fn fidget(tab: BrowserTab, step: Fidget) {
  if step is :space | :enter | :escape | :left { return tab.press(step.name) }
  if step == :pause { return wait(10s) }
  if step == :reload { return tab.reload() }
  if tab.count(css("dialog")) > 0 { tab.press("escape") }
  match step {
    :replay => open_replay(tab, 1)
    :scorecard => tab.click(role(:button, "Scorecard"))
    :help => tab.click(role(:button, "How to play"))
    :new_match => tab.click("New match")
    :mute => tab.click("Mute")
    else => {
      tab.set_storage_full(true)
      tab.click("Mute")
      if tab.is_visible("Dismiss") { tab.press_in("Dismiss", "space") }
      tab.set_storage_full(false)
    }
  }
}

test "Rematch never takes the focus, and a won match stays, whatever else is done" {
  set_time_limit(120s)
  var rng = random.new(each(0..6))
  tab = open_series(series_after(:two, [(5, 0), (4, 1)], last_shots: 9))
  for key in ["right", "space"] { tab.press(key) }
  won = tab.stored(:session, "series")
  for _ in 0..3 {
    for step in rng.sample(Fidget.all, Fidget.all.size) {
      fidget(tab, step)
      expect (step, tab.count(css("button:focus", text: "Rematch"))) == (step, 0)
      expect tab.stored(:session, "series") == won
    }
  }
}
