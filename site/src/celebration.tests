import test_tabs { becomes_true, css }

import ./driving { open_replay, open_series, ring_quarter }
import ./fakes { Ear }
import ./samples { series_after }
import ./scorecard { Length }
import ./speaker { Speaker }

with test_tabs, Speaker = Ear {}

test "a match's winner gets cups, a banner and a fanfare, which a game's doesn't" {
  (length, is_won) = each((Length.two, true), (Length.four, false))
  series = series_after(length, [(12, 5), (3, 8)], last_shots: 9)
  tab = open_series(series)
  ring_quarter(tab, series.game, 9)
  expect tab.count(css(".celebration")) == 0
  expect becomes_true(10s, () => tab.is_visible("final score"))

  // Blue won the last game, but it's Red's match.
  expect tab.texts(css(".celebration.red text"))
    == if is_won { ["Red wins the match", "On points, 15 to 13"] } else { [] }
  expect tab.count(css(".cup")) == if is_won { 3 } else { 0 }
  expect Speaker.pitches.ends_with([392.0, 494.0, 587.0, 784.0]) == is_won

  open_replay(tab, 2)
  expect tab.count(css(".celebration")) == 0
}
