import json
import test_tabs { BrowserTab, TabStorageArea, css, open_blank_tab, open_tab, role, wait }

import ./computer { Level }
import ./driving { has_peg, open_game, open_series, pull_for, slide_to }
import ./samples { free_play, sample_game, series_after }

with test_tabs

const refusal = "This match can’t go on"

test "reloading keeps a table that hasn't been played on" {
  tab = open_tab("/")
  before = tab.texts(css(".token"))
  tab.reload()
  expect tab.texts(css(".token")) == before
}

test "reloading in the middle of a slide doesn't take the shot back" {
  tab = open_game(sample_game(2))
  pull_for(tab, :red, 0.0, 100.0)
  tab.pointer_up()
  tab.reload()
  expect has_peg(tab, :red, 0, 100) and has_peg(tab, :blue, 300, -140)
  expect tab.is_visible(css(".launcher.blue"))
}

test "a save that can't be read gives a new game" {
  tab = open_blank_tab()
  tab.store(:session, "series", `{"game": 3}`)
  tab.visit("/")
  expect tab.count(css(".token")) == 24
  expect tab.stored(:session, "series.unread") == `{"game": 3}`
}

test "a save with an eleventh peg, a place off the board or too high a value gives a new game" {
  (right, wrong) =
    each((`"pegs":[`, `"pegs":[null,`), (`"x":-300`, `"x":-451`), (`"value":9`, `"value":10`))

  text = json.encode(free_play(sample_game(10), surface: :worn))
  tab = open_blank_tab()
  tab.store(:session, "series", text.replace(right, wrong))
  tab.visit("/")
  expect tab.count(css(".token")) == 24 and tab.count(css(".peg")) == 0
}

test "another tab has a match of its own" {
  first = open_game(sample_game(4))
  second = open_tab("/")
  expect second.count(css(".peg")) == 0
  first.reload()
  expect first.count(css(".peg")) == 4
}

test "a match whose latest change wasn't saved can be read after a reload, but not played on" {
  (shots, button) = each((0, "Swap table"), (10, "Next game"))
  tab = open_series(series_after(:four, [(5, 0), (0, 3), (4, 1)], shots, computer: Level.regular))
  tab.set_storage_full(true)
  tab.click(button)
  tab.set_storage_full(each(true, false))
  before = tab.stored(:session, "series")
  for _ in 0..2 {
    tab.reload()
    for key in ["right", "space"] { tab.press(key) }
    wait(5s)
    expect tab.is_visible(refusal) and tab.count(css("footer button, .launcher")) == 0
    expect tab.stored(:session, "series") == before
  }

  tab.click("Scorecard")
  tab.click("Replay game 2")
  tab.click("Close replay")
  tab.set_storage_full(false)
  for name in ["New match", "Start match"] { tab.click(name) }
  tab.reload()
  expect tab.is_visible("Game 1 of 4") and tab.is_visible("Your shot")
}

test "a rematch that wasn't saved leaves the won match to be read, with no Rematch" {
  tab = open_series(series_after(:two, [(5, 0), (5, 0)]))
  tab.set_storage_full(true)
  tab.click("Rematch")
  expect tab.is_visible("Game 1 of 2") and tab.count(role(:alert)) == 1
  tab.reload()
  expect tab.is_visible(refusal) and not tab.is_visible("Rematch")
  tab.click("Scorecard")
  expect tab.count(css("tbody tr")) == 2 and tab.texts(css(".verdict b")) == ["Red wins the match"]
  for name in ["Close", "New match", "Start match"] { tab.click(name) }
  expect tab.is_visible("Game 1 of 2") and tab.is_visible("Red’s shot")
}

test "a Mute that wasn't saved is forgotten, and doesn't stop the match" {
  tab = open_game(sample_game(0))
  tab.set_storage_full(true)
  tab.click("Mute")
  expect tab.count(role(:alert)) == 1
  tab.set_storage_full(false)
  tab.reload()
  expect tab.attribute("Mute", "aria-pressed") == "false" and tab.count(role(:alert)) == 0
  slide_to(tab, :red, 0.0, 100.0)
  expect has_peg(tab, :red, 0, 100)
}

test "full storage costs nothing if the match hasn't changed, or if a later save works" {
  tab = open_series(series_after(:two, [(5, 0)], last_shots: 0))
  tab.set_storage_full(true)
  for _ in 0..2 { tab.reload() }
  slide_to(tab, :red, 0.0, 100.0)
  tab.set_storage_full(false)
  slide_to(tab, :blue, 0.0, -100.0)
  tab.reload()
  expect tab.count(css(".peg")) == 2 and tab.is_visible("Red’s shot")
  expect tab.count(role(:alert)) == 0
}

// Takes a shot, and then puts the session storage back as it was, as Chromium can seem to.
fn shoot_and_turn_back(tab: BrowserTab) {
  before = tab.stored_keys(:session).map(key => (key, tab.stored(:session, key)))
  slide_to(tab, :red, 0.0, 100.0)
  for (key, text) in before { tab.store(:session, key, text, is_heard: false) }
}

test "a visit whose session storage is out of date takes the spare, or refuses if that has gone" {
  tab = open_series(series_after(:two, [(5, 0)], last_shots: 0))
  shoot_and_turn_back(tab)
  is_spare_kept = each(true, false)
  for key in tab.stored_keys(:local) {
    if key.starts_with("spare/") and not is_spare_kept { tab.store(:local, key, none) }
  }

  tab.reload()
  expect tab.is_visible(if is_spare_kept { "Blue’s shot" } else { refusal })
  expect tab.count(css(".peg")) == if is_spare_kept { 1 } else { 0 }
}

test "a duplicate that's slow to load has none of its original's later shots" {
  original = open_series(series_after(:two, [(5, 0)], last_shots: 0))
  duplicate = open_blank_tab()
  for key in original.stored_keys(:session) {
    duplicate.store(:session, key, original.stored(:session, key))
  }

  slide_to(original, :red, 0.0, 100.0)
  duplicate.visit("/")
  expect duplicate.count(css(".peg")) == 0 and duplicate.is_visible("Red’s shot")
}

// People's browsers hold saves like these, so they're written out and owe nothing to today's code.
const before_the_shot = `{"game":{"tokens":[{"center":{"x":-250,"y":-200},"value":5}],`
  + `"first":"red","pegs":[],"shots":[]},`
  + `"surface":"polished","length":"two","earlier_games":[],"earlier_winners":[]}`

const after_the_shot = `{"game":{"tokens":[{"center":{"x":-250,"y":-200},"value":5}],`
  + `"first":"red","pegs":[{"x":0,"y":100}],"shots":[{"lane":100,"forward":506,"sideways":0}]},`
  + `"surface":"polished","length":"two","earlier_games":[],"earlier_winners":[]}`

fn return_to_tab_a(showing: Str, spare: Str?) -> BrowserTab {
  tab = open_blank_tab()
  tab.store(:session, "tab", "a")
  tab.store(:session, "showing", showing)
  tab.store(:session, "revision", "000000000001000")
  tab.store(:session, "series", before_the_shot)
  tab.store(:local, "revision/a", "000000000002000")
  tab.store(:local, "spare/a", spare)
  tab.visit("/")
  tab
}

fn all_stored(tab: BrowserTab, area: TabStorageArea) -> List<Text> {
  tab.stored_keys(area).sorted().map(key => "{key} = {tab.stored(area, key) else ""}")
}

test "a newer spare is opened, and everything is stored under the same keys in the same forms" {
  tab = return_to_tab_a("n", after_the_shot)
  expect tab.is_visible("Game 1 of 2") and tab.is_visible("Blue’s shot")
  expect tab.count(css(".peg")) == 1
  expect all_stored(tab, :session)
    == ["revision = 000000000002000", "series = {after_the_shot}", "showing = y", "tab = a"]
  expect all_stored(tab, :local)
    == ["revision/a = 000000000002000", "showing/a = y", "spare/a = {after_the_shot}"]
}

test "a newer revision whose spare has gone can't be played on" {
  tab = return_to_tab_a("n", none)
  expect tab.count(css(".peg")) == 0 and tab.is_visible(refusal)
}

test "a tab whose page never left takes a new id, and names it as the old one's heir" {
  tab = return_to_tab_a("y", after_the_shot)
  id = tab.stored(:session, "tab") else panic("it has an id")
  expect id != "a" and tab.stored(:local, "heir/a") == id
  expect tab.count(css(".peg")) == 0 and tab.stored(:local, "spare/{id}") == before_the_shot
}
