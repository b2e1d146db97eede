import json
import test_tabs { BrowserTab, css, open_blank_tab, open_tab, role, wait }

import ./computer { Level }
import ./driving { has_peg, open_game, open_series, pull_for, slide_to }
import ./samples { free_play, match_after, sample_game }

with test_tabs

const refusal = "This match can’t go on"

test "reloading keeps a table that hasn't been played on" {
  tab = open_tab("/")
  before = tab.texts(css(".token"))
  tab.reload()
  expect tab.texts(css(".token")) == before
}

test "reloading in the middle of a slide doesn't take the shot back" {
  tab = open_game(sample_game(2))
  pull_for(tab, :red, 0.0, 100.0)
  tab.pointer_up()
  tab.reload()
  expect has_peg(tab, :red, 0, 100) and has_peg(tab, :blue, 300, -140)
  expect tab.is_visible(css(".launcher.blue"))
}

test "a save that can't be read gives a new game" {
  tab = open_blank_tab()
  tab.store(:session, "series", `{"game": 3}`)
  tab.visit("/")
  expect tab.count(css(".token")) == 24
}

test "a save with an eleventh peg, a place off the board or too high a value gives a new game" {
  (right, wrong) =
    each((`"pegs":[`, `"pegs":[null,`), (`"x":-300`, `"x":-451`), (`"value":9`, `"value":10`))

  text = json.encode(free_play(sample_game(10), surface: :worn))
  tab = open_blank_tab()
  tab.store(:session, "series", text.replace(right, wrong))
  tab.visit("/")
  expect tab.count(css(".token")) == 24 and tab.count(css(".peg")) == 0
}

test "another tab has a match of its own" {
  first = open_game(sample_game(4))
  second = open_tab("/")
  expect second.count(css(".peg")) == 0
  first.reload()
  expect first.count(css(".peg")) == 4
}

test "a match whose latest change wasn't saved can be read after a reload, but not played on" {
  (shots, button) = each((0, "Swap table"), (10, "Next game"))
  tab = open_series(match_after(:four, [(5, 0), (0, 3), (4, 1)], shots, computer: Level.regular))
  tab.set_storage_full(true)
  tab.click(button)
  tab.set_storage_full(each(true, false))
  before = tab.stored(:session, "series")
  for _ in 0..2 {
    tab.reload()
    for key in ["right", "space"] { tab.press(key) }
    wait(5s)
    expect tab.is_visible(refusal) and tab.count(css("footer button, .launcher")) == 0
    expect tab.stored(:session, "series") == before
  }

  tab.click("Scorecard")
  tab.click("Replay game 2")
  tab.click("Close replay")
  tab.set_storage_full(false)
  for name in ["New match", "Start match"] { tab.click(name) }
  tab.reload()
  expect tab.is_visible("Game 1 of 4") and tab.is_visible("Your shot")
}

test "full storage costs nothing if the match hasn't changed, or if a later save works" {
  tab = open_series(match_after(:two, [(5, 0)], last_shots: 0))
  tab.set_storage_full(true)
  for _ in 0..2 { tab.reload() }
  slide_to(tab, :red, 0.0, 100.0)
  tab.set_storage_full(false)
  slide_to(tab, :blue, 0.0, -100.0)
  tab.reload()
  expect tab.count(css(".peg")) == 2 and tab.is_visible("Red’s shot")
  expect tab.count(role(:alert)) == 0
}

// Takes a shot, and then puts the session storage back as it was, as Chromium can seem to.
fn shoot_and_turn_back(tab: BrowserTab) {
  before = tab.stored_keys(:session).map(key => (key, tab.stored(:session, key)))
  slide_to(tab, :red, 0.0, 100.0)
  for (key, text) in before { tab.store(:session, key, text, is_heard: false) }
}

test "a visit whose session storage is out of date takes the spare, or refuses if that has gone" {
  tab = open_series(match_after(:two, [(5, 0)], last_shots: 0))
  shoot_and_turn_back(tab)
  is_spare_kept = each(true, false)
  for key in tab.stored_keys(:local) {
    if key.starts_with("spare/") and not is_spare_kept { tab.store(:local, key, none) }
  }

  tab.reload()
  expect tab.is_visible(if is_spare_kept { "Blue’s shot" } else { refusal })
  expect tab.count(css(".peg")) == if is_spare_kept { 1 } else { 0 }
}

test "a duplicate that's slow to load has none of its original's later shots" {
  original = open_series(match_after(:two, [(5, 0)], last_shots: 0))
  duplicate = open_blank_tab()
  for key in original.stored_keys(:session) {
    duplicate.store(:session, key, original.stored(:session, key))
  }

  slide_to(original, :red, 0.0, 100.0)
  duplicate.visit("/")
  expect duplicate.count(css(".peg")) == 0 and duplicate.is_visible("Red’s shot")
}
