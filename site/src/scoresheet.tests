import test_tabs { BrowserTab, becomes_true, css, open_tab, wait }

import ./driving { has_peg, open_save, open_series, ring_quarter }
import ./game { Game }
import ./samples { series_after }
import ./scorecard { Length }

with test_tabs

fn rows(tab: BrowserTab) -> List<Text> {
  tab.texts(css("tbody tr")).map(row => Text(row.strip_suffix(" Replay") else row))
}

fn standings(tab: BrowserTab) -> List<Text> { tab.texts(css(".standings :is(dt, dd)")) }

test "the scorecard opens before any game is over" {
  tab = open_tab("/")
  tab.click("Scorecard")
  expect rows(tab) == [] and tab.is_visible("Each game is listed here once it’s been counted.")
  expect standings(tab) == ["You", "0 wins", "Total 0", "Computer", "0 wins", "Total 0"]
}

test "it lists the finished games in order, and then the wins and totals" {
  length = each(Length.six, Length.free)
  tab = open_series(series_after(length, [(1, 0), (2, -1), (0, 20), (3, 3), (9, 9)], last_shots: 7))
  tab.click("Scorecard")
  expect tab.texts(css("th")) == ["Game", "Started", "Red", "Blue", "Winner", "Replay"]
  expect rows(tab) == ["1 Red 1 0 Red", "2 Blue 2 −1 Red", "3 Red 0 20 Blue", "4 Blue 3 3 Draw"]
  expect standings(tab) == ["Red", "2 wins", "Total 6", "Blue", "1 win", "Total 22"]
  expect tab.count(css(".verdict, .earlier")) == 0
}

test "a rematch has an empty scorecard" {
  tab = open_series(series_after(:two, [(12, 5), (3, 8)]))
  tab.click("Scorecard")
  expect rows(tab).size == 2
  expect tab.texts(css(".verdict > *")) == ["Red wins the match", "On points, 15 to 13"]
  tab.click("Close")
  tab.click("Rematch")
  tab.click("Scorecard")
  expect rows(tab) == [] and tab.count(css(".verdict")) == 0
}

test "a deciding game is listed once its count is over, or is cut short by a reload" {
  series = series_after(:two, [(12, 5), (3, 8)], last_shots: 9)
  tab = open_series(series)
  ring_quarter(tab, series.game, 9)
  tab.click("Scorecard")
  expect becomes_true(5s, () => tab.count(css(".receipt")) == 2)
  wait(1s)
  expect tab.is_visible("adding up") and not tab.screen().contains("the match")
  expect rows(tab) == ["1 Red 12 5 Red"] and tab.texts(css(".wins")) == ["1 win"]
  expect standings(tab) == ["Red", "1 win", "Total 12", "Blue", "0 wins", "Total 5"]

  if each(false, true) {
    tab.reload()
    tab.click("Scorecard")
  } else {
    wait(2s)
  }

  expect rows(tab) == ["1 Red 12 5 Red", "2 Blue 3 8 Blue"] and tab.screen().contains("the match")
  expect tab.texts(css(".verdict b, footer strong")) == List.filled(2, "Red wins the match")
}

test "a match isn't seen to grow before the count is over" {
  series = series_after(:two, [(7, 4), (-2, 1)], last_shots: 9)
  tab = open_series(series)
  ring_quarter(tab, series.game, 9)
  expect becomes_true(5s, () => tab.count(css(".receipt")) == 2) and tab.is_visible("Game 2 of 2")
  expect becomes_true(5s, () => tab.is_visible("final score")) and tab.is_visible("Game 2 of 4")
}

test "a long scorecard scrolls to its last game, which can be replayed" {
  scores = List.filled_by(61, i => if i < 60 { (2, 1) } else { (7, 3) })
  tab = open_series(series_after(:free, scores))
  tab.click("Scorecard")
  tab.scroll_by(css(".games"), 0.0, 10000.0)
  expect becomes_true(1s, () => rows(tab).last() == "61 Red 7 3 Red")
  expect standings(tab) == ["Red", "61 wins", "Total 127", "Blue", "0 wins", "Total 63"]
  tab.click("Replay game 61")
  expect tab.is_visible("The empty table") and tab.is_visible("Free play, game 61")
}

// The page saved this before matches had lengths.
const older_save = `{"game":{"tokens":[{"center":{"x":-250,"y":-180},"value":6},`
  + `{"center":{"x":250,"y":-180},"value":2}],"first":"red","pegs":[{"x":-400,"y":-60},`
  + `{"x":400,"y":-60},{"x":-100,"y":-120},{"x":100,"y":-120}]},"surface":"polished",`
  + `"earlier_winners":["red","blue","red"]}`

test "an older page's match opens as Free play, with its game and its wins" {
  set_time_limit(120s)
  tab = open_save(older_save)
  expect tab.is_visible("Free play, game 1") and tab.texts(css(".wins")) == ["2 wins", "1 win"]
  expect tab.count(css(".peg")) == 4 and has_peg(tab, :blue, 100, -120)

  for id in 4..10 { ring_quarter(tab, Game([], :red), id) }
  expect becomes_true(10s, () => tab.is_visible("Red wins by 4")) and tab.is_visible("Next table")
  tab.click("Same table again")
  for id in 0..10 { ring_quarter(tab, Game([], :blue), id) }
  tab.reload()
  tab.click("Scorecard")
  expect tab.texts(css(".earlier")) == ["Earlier wins: Red 2, Blue 1"]
  expect rows(tab) == ["1 Red 6 2 Red No replay", "2 Blue 0 0 Draw"]
  expect standings(tab) == ["Red", "3 wins", "Total 6", "Blue", "1 win", "Total 2"]
  expect tab.count(css("tbody button")) == 1 and tab.is_visible("Replay game 2")
}
