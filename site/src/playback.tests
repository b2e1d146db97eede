import test_tabs { BrowserTab, becomes_true, css, wait }

import ./computer { Level }
import ./driving { has_peg, open_replay, open_series, pull_for, ring_quarter, slide_to }
import ./fakes { Ear }
import ./model { model_haul }
import ./samples { at, free_play, lively_game, sample_tokens, series_after, shot_to }
import ./series { Series }
import ./speaker { Speaker }
import ./words

with test_tabs, Speaker = Ear {}

fn step_and_scores(tab: BrowserTab) -> List<Text> { tab.texts(css(".score, footer strong")) }

fn peg_places(tab: BrowserTab) -> List<Text?> {
  List.filled_by(tab.count(css(".peg")), i => {
    tab.attribute(css(":nth-child({i + 1} of .peg)"), "transform")
  })
}

// Each different frame of a slide: where its pegs are, and how many knocks and falls there's been.
fn film(tab: BrowserTab) -> List<(List<Text?>, Int, Int)> {
  var frames = List<(List<Text?>, Int, Int)>()
  for _ in 0..25 {
    frame = (peg_places(tab), tab.count(css(".knock")), tab.count(css(".lost")))
    if frames.last() != frame { frames.push(frame) }
    wait(100ms)
  }

  frames
}

test "a knock on a worn table is replayed just as it went, and the match is left as it was" {
  set_time_limit(120s)
  var series = Series(sample_tokens, none, :worn, :two)
  for id, place in [at(-400, 0), at(300, 200), at(-100, 250), at(-100, 100), at(430, -320)] {
    _ = series.shoot(shot_to(series.game.owner(id), place))
  }

  tab = open_series(series)
  pull_for(tab, :blue, -694.0, -300.0)
  tab.pointer_up()
  as_played = film(tab)
  heard = copy Speaker.pitches
  expect as_played.size > 10 and tab.count(css(".peg.red")) == 2
  for id in 6..10 { ring_quarter(tab, series.game, id) }
  wait(10s)
  (final_scores, final_places) = (tab.texts(css(".score")), peg_places(tab))
  tab.click("Next game")
  for side in [Side.blue, :red, :blue] { slide_to(tab, side, 0.0, 200.0) }
  tab.reload()
  (saved, in_play) = (tab.stored(:session, "series"), peg_places(tab))

  open_replay(tab, 1)
  expect step_and_scores(tab) == ["0", "0", "The empty table"] and tab.count(css(".peg")) == 0
  for _ in 0..6 { tab.press("right") }
  for _ in 0..2 {
    tab.press("left")
    expect tab.is_visible("Shot 5 of 10, by Red") and has_peg(tab, :red, 430, -320)
    tab.press("right")
    expect film(tab) == as_played and Speaker.pitches.ends_with(heard)
  }

  for _ in 0..4 { tab.press("right") }
  wait(3s)
  expect tab.texts(css(".score")) == final_scores and peg_places(tab) == final_places
  tab.click("Scorecard")
  expect tab.texts(css("td b"))[..2] == final_scores
  tab.click("Close")
  tab.click("Close replay")
  expect peg_places(tab) == in_play and tab.is_visible("Red’s shot")
  expect tab.stored(:session, "series") == saved and tab.is_visible("Game 2 of 2")
}

test "each step has its number, its shooter, its bands and its scores" {
  set_time_limit(120s)
  seed = each(0..4)
  var series = free_play(lively_game(seed, 10))
  expect series.next_game(sample_tokens)
  tab = open_series(series)
  open_replay(tab, 1)
  expect tab.count(css(".token")) == 24 and tab.is_visible("Free play, game 1")
  for step in 1..=10 {
    tab.click("Step forward")
    wait(3s)
    game = lively_game(seed, step)
    scores = Side.all.map(side => words.points(model_haul(game, side).sum()))
    whose = if step % 2 == 1 { game.first } else { game.first.other() }
    expect step_and_scores(tab) == scores + ["Shot {step} of 10, by {whose.title}"]
    expect tab.count(css(if step < 10 { ".dashes" } else { ".band" })) == 2
  }
}

test "the buttons work by touch, and there's no step past either end" {
  tab = open_series(series_after(:two, [(12, 5)]))
  open_replay(tab, 1)
  tab.press("left")
  expect tab.is_visible("The empty table") and tab.is_disabled("Step back")
  for name in ["Step forward", "Step forward", "Step back"] { tab.tap(name) }
  expect tab.is_visible("Shot 1 of 10, by Red") and peg_places(tab) == ["translate(-400.0,-60.0)"]
  for _ in 0..12 { tab.press("right") }
  expect step_and_scores(tab) == ["12", "5", "Shot 10 of 10, by Blue"]
  expect tab.is_disabled("Step forward")
}

test "nobody shoots while a replay is open, and the computer then takes one shot" {
  tab = open_series(series_after(:two, [(12, 5)], computer: Level.regular))
  tab.click("Next game")
  expect becomes_true(2s, () => tab.count(css(".spring")) == 1)
  open_replay(tab, 1)
  saved = tab.stored(:session, "series")
  for side in Side.all { slide_to(tab, side, 0.0, 0.0) }
  tab.press("space")
  wait(1m)
  expect tab.stored(:session, "series") == saved and tab.count(css(".peg, .launcher")) == 0

  tab.click("Close replay")
  wait(10s)
  expect tab.count(css(".spent")) == 1 and tab.is_visible("Your shot")
}

test "a person can't shoot during a replay, even with a pull that had begun" {
  tab = open_series(series_after(:two, [(12, 5), (0, 0)], last_shots: 1))
  saved = tab.stored(:session, "series")
  tab.finger_down(css("#table"), -506.0, 0.0)
  tab.finger_move(css("#table"), -600.0, 0.0)
  open_replay(tab, 1)
  tab.finger_up()
  slide_to(tab, :red, 0.0, 0.0)
  for key in ["up", "space", "escape"] { tab.press(key) }
  expect tab.is_visible("Red’s shot") and tab.count(css(".guide")) == 0
  expect tab.stored(:session, "series") == saved
}

test "a shot that was taken before a replay still counts, unseen and unheard" {
  series = series_after(:two, [(12, 5), (3, 8)], last_shots: 9)
  tab = open_series(series)
  pull_for(tab, :red, -400.0, 300.0)
  tab.pointer_up()
  open_replay(tab, 1)
  heard = copy Speaker.pitches
  wait(10s)
  expect step_and_scores(tab) == ["0", "0", "The empty table"] and Speaker.pitches == heard
  tab.click("Close replay")
  expect step_and_scores(tab) == ["3", "8", "Red wins the match"]
}

test "a reload or a new match closes the replay" {
  tab = open_series(series_after(:two, [(12, 5), (0, 0)], last_shots: 3))
  open_replay(tab, 1)
  tab.press("right")
  expect tab.count(css(".stamp")) == 4
  is_reloaded = each(true, false)
  if is_reloaded {
    tab.reload()
  } else {
    for name in ["New match", "Start match"] { tab.click(name) }
  }

  wait(3s)
  expect tab.is_visible("Red’s shot") and tab.count(css(".stamp")) == 0
  expect tab.count(css(".peg")) == if is_reloaded { 3 } else { 0 }
}

test "pressing Close replay twice doesn't start a rematch" {
  tab = open_series(series_after(:two, [(12, 5), (3, 8)]))
  tab.resize(320, 568)
  open_replay(tab, 2)
  if each(true, false) {
    tab.double_click("Close replay")
  } else {
    tab.press_in("Close replay", "enter")
    tab.press("enter")
  }

  expect tab.is_visible("Red wins the match")
}
