import test_tabs { css, role, wait }

import ./driving { expect_to_fit, open_series, ring_quarter }
import ./samples { series_after }

with test_tabs

test "with storage full, the warning, the verdict and Next game can all be seen at once" {
  set_time_limit(120s)
  series = series_after(:two, [(5, 0)], last_shots: 9)
  tab = open_series(series)
  tab.set_storage_full(true)
  ring_quarter(tab, series.game, 9)
  wait(10s)
  for (width, height) in [(1280, 800), (390, 664), (320, 568), (568, 280)] {
    tab.resize(width, height)
    targets = [role(:alert), css("strong", text: "Red wins by 5"), "Next game"]
    expect_to_fit(targets.map(target => tab.bounding_box(target)), width, height)
  }

  tab.click("Next game")
  expect tab.is_visible("Game 2 of 2") and tab.has_text(role(:alert), "couldn't be saved")
  tab.click("Dismiss")
  expect tab.count(role(:alert)) == 0
}

test "the warning goes once a save works, and one that's dismissed waits for a fresh failure" {
  tab = open_series(series_after(:two, [(0, 0)], last_shots: 0))
  for (is_full, button, warnings) in [
    (true, "Swap table", 1), (false, "Swap table", 0), (true, "Swap table", 1),
    (true, "Dismiss", 0), (true, "Swap table", 0), (false, "Swap table", 0),
    (true, "Mute", 1), (true, "Dismiss", 0), (true, "Swap table", 1),
  ] {
    tab.set_storage_full(is_full)
    tab.click(button)
    wait(1s)
    expect (button, tab.count(role(:alert))) == (button, warnings)
  }
}
